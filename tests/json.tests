import crossings { Point, Segment }
import json { Json }

data Layer is Json { name: Text, segments: List<Segment> }

test "a layer of segments is written with every digit, and reads back" {
  layer = Layer { name: "a", segments: [Segment(0, 0, Int.max_value(), Int.min_value())] }
  text = `{"name":"a","segments":[{"from":{"x":0,"y":0},`
    + `"to":{"x":9223372036854775807,"y":-9223372036854775808}}]}`
  expect json.encode(layer) == text
  expect json.decode<Layer>(text) == layer
}

test "a segment keeps its direction, whatever order its fields come in" {
  segment = json.decode<Segment>(`{"to":{"y":2,"x":-1},"from":{"y":4,"x":3}}`)
  expect segment == Segment(3, 4, -1, 2)
  expect json.encode(segment) == `{"from":{"x":3,"y":4},"to":{"x":-1,"y":2}}`
}

test "a point needs two whole numbers that fit in an Int" {
  expect json.decode<Point>(`{"x":1}`) fails json.Error { path: "y", .. }
  x = each("1.5", "9223372036854775808", "-9223372036854775809", `"1"`, "null")
  expect json.decode<Point>("\{\"x\":{x},\"y\":2}") fails json.Error { path: "x", .. }
}

test "a segment needs both its ends" {
  expect json.decode<Segment>(`{"from":{"x":1,"y":2}}`) fails json.Error { path: "to", .. }
}

test "any segment reads back" (segment: Segment) {
  expect json.decode<Segment>(json.encode(segment)) == segment
}

test "points and segments don't print as JSON" {
  expect "{Point { x: 1, y: 2 }}" == "(1, 2)"
  expect "{Segment(1, 2, 3, 4)}" == "(1, 2) to (3, 4)"
}
