import crossings { Point, Segment, meet }
import random
import ./drawings { Style, crossing }
import ./model

const low = Int.min_value()
const high = Int.max_value()

fn described(a: Segment, b: Segment) -> Text { "{meet(a, b)}" }

test described {
  Segment(0, 0, 4, 4), Segment(0, 4, 4, 0)                     => "cross((2, 2))"
  Segment(0, 0, 3, 1), Segment(0, 1, 1, -1)                    => "cross((3/7, 1/7))"
  Segment(0, 0, 4, 0), Segment(2, 0, 2, 5)                     => "touch((2, 0))"
  Segment(0, 0, 4, 0), Segment(4, 0, 9, 0)                     => "touch((4, 0))"
  Segment(0, 0, 4, 0), Segment(3, 0, 3, 0)                     => "touch((3, 0))"
  Segment(1, 1, 1, 1), Segment(1, 1, 1, 1)                     => "touch((1, 1))"
  Segment(0, 9, 0, 2), Segment(0, 5, 0, 0)                     => "overlap((0, 2) to (0, 5))"
  Segment(0, 0, 4, 0), Segment(5, 0, 9, 0)                     => "miss"
  Segment(0, 0, 4, 0), Segment(0, 1, 4, 1)                     => "miss"
  Segment(0, 0, 4, 4), Segment(3, 1, 3, 1)                     => "miss"
  Segment(1, 1, 1, 1), Segment(2, 2, 2, 2)                     => "miss"
  Segment(low, low, high, high), Segment(low, high, high, low) => "cross((-1/2, -1/2))"
}

fn expect_as_model(a: Segment, b: Segment) {
  found: model.Meeting = match meet(a, b) {
    :miss => :miss
    :touch(point) => :touch(point)
    :cross(point) => :cross(model.exact_vector(point))
    :overlap(stretch) => :overlap(stretch)
  }

  expect found == model.meet(a, b)
}

test "every pair on a 3 by 3 grid meets as the model says, however far apart its lines are" {
  segments = drawings.grid_segments(each([-1, 0, 1], [low, 0, high]))
  for a in segments {
    for b in segments { expect_as_model(a, b) }
  }
}

test "segments meet as the model says" (seed: Int) {
  var rng = random.new(seed)
  for style in Style.all {
    expect_as_model(drawings.segment(edit rng, style), drawings.segment(edit rng, style))
  }
}

test "swapping or reversing segments doesn't change how they meet" (seed: Int) {
  var rng = random.new(seed)
  for style in Style.all {
    (a, b) = (drawings.segment(edit rng, style), drawings.segment(edit rng, style))
    expect meet(b, a) == meet(a, b)
    expect meet(a.reversed(), b) == meet(a, b)
    expect meet(a, b.reversed()) == meet(a, b)
  }
}

test "three lines through one point cross at equal points" {
  (a, b, c) = (Segment(0, 0, 1, 1), Segment(0, 1, 1, -1), Segment(-3, 2, 5, -2))
  expect "{crossing(a, b)}" == "(1/3, 1/3)"
  expect crossing(a, b) == crossing(a, c) and crossing(a, b) == crossing(b, c)
}

test "a crossing at whole coordinates equals that point" {
  expect crossing(Segment(0, 0, 4, 4), Segment(0, 4, 4, 0)) == Point { x: 2, y: 2 }.exact()
}
