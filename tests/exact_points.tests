import crossings { Point, Segment }
import random
import ./drawings { Style, crossing }
import ./model { exact_vector }

test "crossings that are 2^-126 apart are told apart, and ordered along their segment" {
  axis = Segment(-5, 0, 5, 0)
  first = crossing(axis, Segment(0, -1, 1, Int.max_value()))
  second = crossing(axis, Segment(0, -1, 1, Int.max_value() - 1))
  expect first != second and first.compare(second) == -1
  expect axis.compare_along(first, second) == -1
  expect axis.reversed().compare_along(first, second) == 1
  expect second.side_of(Segment(0, -1, 1, Int.max_value())) == :right
}

test "points that are off a segment are ordered by where they're beside it" {
  segment = Segment(0, 0, 4, 2)
  (left, right, behind) = (Point { x: 1, y: 3 }, Point { x: 3, y: -1 }, Point { x: 2, y: 0 })
  expect segment.compare_along(left.exact(), right.exact()) == 0
  expect segment.compare_along(behind.exact(), left.exact()) == -1
  expect segment.reversed().compare_along(behind.exact(), left.exact()) == 1
  expect Segment(2, 2, 2, 2).compare_along(behind.exact(), left.exact()) == 0
}

test "a point is on a segment only between its ends" {
  point = crossing(Segment(0, 0, 1, 1), Segment(0, 1, 1, 0))
  expect point.is_on(Segment(9, 9, -9, -9))
  expect point.side_of(Segment(1, 1, 9, 9)) == :on and not point.is_on(Segment(1, 1, 9, 9))
  expect not point.is_on(Segment(1, 1, 1, 1))
  expect Point { x: 1, y: 1 }.exact().is_on(Segment(1, 1, 1, 1))
}

test "a crossing is on both its segments, strictly between their ends" (seed: Int) {
  var rng = random.new(seed)
  for style in Style.all {
    found = drawings.any_crossing(edit rng, style)
    for segment in [found.a, found.b] {
      expect found.point.is_on(segment)
      expect segment.compare_along(segment.from.exact(), found.point) == -1
      expect segment.compare_along(found.point, segment.to.exact()) == -1
    }
  }
}

test "exact points compare, and lie against lines, as the model says" (seed: Int) {
  var rng = random.new(seed)
  for style in Style.all {
    first = drawings.any_crossing(edit rng, style).point
    line = drawings.segment(edit rng, style)
    for second in [
      first,
      drawings.any_crossing(edit rng, style).point,
      drawings.point(edit rng, style).exact(),
    ] {
      (first_vector, second_vector) = (exact_vector(first), exact_vector(second))
      expect first.compare(second) == first_vector.compare(second_vector)
      expect (first == second) == (first_vector == second_vector)
      expect line.compare_along(first, second)
        == model.compare_along(line, first_vector, second_vector)
      expect second.side_of(line) == model.side(second_vector, line)
      expect second.is_on(line) == model.is_on(second_vector, line)
    }
  }
}
