import crossings { Point, Segment }
import random
import ./drawings { Style }
import ./model

test "left is above a line that heads to the right" {
  line = Segment(0, 0, 4, 0)
  expect Point { x: 9, y: 1 }.side_of(line) == :left
  expect Point { x: 9, y: 0 }.side_of(line) == :on
  expect Point { x: 9, y: -1 }.side_of(line) == :right
  expect Point { x: 9, y: 1 }.side_of(line.reversed()) == :right
}

test "every point is in line with a segment that has no length" {
  expect Point { x: 9, y: 1 }.side_of(Segment(2, 2, 2, 2)) == :on
}

test "a point that's 2^-64 from the longest line is beside it" {
  (low, high) = (Int.min_value(), Int.max_value())
  line = Segment(low, low, high, high - 1)
  expect Point { x: low + 1, y: low + 1 }.side_of(line) == :left
  expect Point { x: high - 1, y: high - 2 }.side_of(line) == :right
}

test "a point's side agrees with the model" (seed: Int) {
  var rng = random.new(seed)
  for style in Style.all {
    line = drawings.segment(edit rng, style)
    point = drawings.point(edit rng, style)
    expect point.side_of(line) == model.side(model.vector(point), line)
  }
}
