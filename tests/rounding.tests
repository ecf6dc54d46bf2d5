import big { Integer }
import crossings { ExactPoint, Point, Segment }
import random
import ./drawings { Style, crossing }
import ./model { Ratio, exact_vector }

// Rounds the point (2.5, -1.5).
fn rounded_tie(rounding: Round) -> Text {
  "{crossing(Segment(2, -2, 3, -1), Segment(2, -1, 3, -2)).round(rounding)}"
}

test rounded_tie {
  :floor     => "(2, -2)"
  :ceiling   => "(3, -1)"
  :down      => "(2, -1)"
  :up        => "(3, -2)"
  :half_down => "(2, -1)"
  :half_up   => "(3, -2)"
  :half_even => "(2, -2)"
}

// Rounds the point (x + 0.5, y + 0.5), without saying how.
fn rounded_by_default(x: Int, y: Int) -> Text {
  "{crossing(Segment(x, y, x + 1, y + 1), Segment(x, y + 1, x + 1, y)).round()}"
}

test rounded_by_default {
  2, 3   => "(2, 4)"
  3, 2   => "(4, 2)"
  -3, -4 => "(-2, -4)"
  -4, -3 => "(-4, -2)"
}

test "a crossing in the very corner rounds to a point that fits" {
  (low, high) = (Int.min_value(), Int.max_value())
  point = crossing(Segment(high, low, low, high), Segment(high - 1, low, high, high))
  expect point.round(:up) == Point { x: high, y: low }
  expect point.round() == Point { x: high - 1, y: low + 1 }
}

test "a whole point rounds to itself" (point: Point, rounding: Round) {
  expect point.exact().round(rounding) == point
  expect point.exact().to_floats() == (F64(point.x), F64(point.y))
}

test "a float is rounded once, and not once for each half of its fraction" {
  // x is 3 + 3 / 2^53, which is nearest to the float after 3. Rounding 2^53 + 1 first would give 3.
  point = crossing(Segment(0, 0, 4, 0), Segment(0, -(1 << 53) - 1, 6, (1 << 53) - 1))
  expect point.to_floats() == (F64(3.0).nextafter(4.0), 0.0)

  // x is 1 / (2^53 + 1), whose denominator is the first integer that isn't a float.
  tiny = crossing(Segment(0, 0, 1, 0), Segment(0, -1, 1, 1 << 53))
  expect tiny.to_floats().0 == (1.0 / F64(1 << 53)).nextafter(0.0)
}

// A float is a fraction too. The tests only need those from 2^-300 to 2^200.
fn ratio_of(float: F64) -> Ratio {
  top = Integer.from_float(float.ldexp(400)) else panic("the float is finite")
  model.ratio(top, Integer.from_int(1).shl(400))
}

// Checks that neither of a float's neighbors is nearer, and that a tie went to the even one.
fn expect_nearest(float: F64, exact: Ratio) {
  if exact.top.is_zero() {
    expect float.bits() == 0
    return
  }

  for way in [-1, 1] {
    neighbor = float.nextafter(F64(way) * F64.infinity())
    midpoint = ratio_of(float).plus(ratio_of(neighbor)).over(model.whole(2))
    expect midpoint.compare(exact) == way or (midpoint == exact and float.bits() % 2 == 0)
  }
}

fn expect_nearest_floats(point: ExactPoint) {
  expect_nearest(point.to_floats().0, exact_vector(point).x)
  expect_nearest(point.to_floats().1, exact_vector(point).y)
}

test "floats are the nearest, on both sides of each limit of the quick division" {
  (sign, bits) = (each(-1, 1), each(52, 53, 54, 55))
  for small in [3, 5, 7] {
    for step in -8..=8 {
      // These cross at (large / small, 0), which is stored as just that fraction.
      large = sign * (1 << bits) + step
      (whole, rest) = (large.floor_div(small), large.floor_mod(small))
      if rest != 0 {
        slanted = Segment(whole, -rest, whole + 1, small - rest)
        expect_nearest_floats(crossing(Segment(whole, 0, whole + 1, 0), slanted))
      }

      // And these at (0, small / large).
      shallow = Segment(-small, 0, large.abs() - small, sign)
      expect_nearest_floats(crossing(Segment(0, 0, 0, sign), shallow))
    }
  }
}

test "no float is nearer to a crossing than the ones that it's given" (seed: Int) {
  var rng = random.new(seed)
  for style in Style.all {
    expect_nearest_floats(drawings.any_crossing(edit rng, style).point)
  }
}

test "rounding agrees with dividing big integers" (seed: Int, rounding: Round) {
  var rng = random.new(seed)
  for style in Style.all {
    point = drawings.any_crossing(edit rng, style).point
    (x, y) = (exact_vector(point).x, exact_vector(point).y)
    expect point.round(rounding).x == x.top.div_rounded(x.bottom, rounding)?.to_int()
    expect point.round(rounding).y == y.top.div_rounded(y.bottom, rounding)?.to_int()
    expect point.to_floats().0 == x.top.divide_to_float(x.bottom)
    expect point.to_floats().1 == y.top.divide_to_float(y.bottom)
  }
}
