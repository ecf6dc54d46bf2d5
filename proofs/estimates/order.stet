// Why estimates that are clearly apart can't be in the wrong order.

part of estimates

proof fn positive_order(a: F64, a_top: Int, a_bottom: Int, b: F64, b_top: Int, b_bottom: Int) {
  require a_top > 0, is_in_range(a_top, a_bottom), b_top > 0, is_in_range(b_top, b_bottom)

  spec (first, second) = (quotient(a_top, a_bottom), quotient(b_top, b_bottom))

  require 1e-41 <= a <= 1e38, first.is_normal(), is_near(a * base, first.float(), 300e-16)
  require 1e-41 <= b <= 1e38, second.is_normal(), is_near(b * base, second.float(), 300e-16)
  require are_clearly_apart(a, b) or are_clearly_apart(-a, -b)

  claim a != b
  claim if a < b { a_top * b_bottom < b_top * a_bottom }
  claim if b < a { b_top * a_bottom < a_top * b_bottom }

  if a_top * b_bottom <= b_top * a_bottom {
    quotients_keep_order(a_top, a_bottom, b_top, b_bottom)
    close_calls_are_left(a, b, first.float(), second.float())
  }

  if b_top * a_bottom <= a_top * b_bottom {
    quotients_keep_order(b_top, b_bottom, a_top, a_bottom)
    close_calls_are_left(b, a, second.float(), first.float())
  }
}

proof fn close_calls_are_left(a: F64, b: F64, near_a: F64, near_b: F64) {
  require 1e-41 <= a <= 1e38, 1e-41 <= b <= 1e38, near_a <= near_b * (1.0 + 30e-16)
  require is_near(a * base, near_a, 300e-16), is_near(b * base, near_b, 300e-16)
  claim a <= b or not (are_clearly_apart(a, b) or are_clearly_apart(b, a))
  claim a <= b or not (are_clearly_apart(-a, -b) or are_clearly_apart(-b, -a))
}

proof fn quotients_keep_order(a_top: Int, a_bottom: Int, b_top: Int, b_bottom: Int) {
  require a_top > 0, is_in_range(a_top, a_bottom), b_top > 0, is_in_range(b_top, b_bottom)
  require a_top * b_bottom <= b_top * a_bottom
  require quotient(a_top, a_bottom).is_normal(), quotient(b_top, b_bottom).is_normal()
  claim quotient(a_top, a_bottom).float() <= quotient(b_top, b_bottom).float() * (1.0 + 30e-16)

  (a, b) = (quotient(a_top, a_bottom), quotient(b_top, b_bottom))
  quotient_is_close(a_top, a_bottom)
  quotient_is_close(b_top, b_bottom)
  scaled_keep_order(a.scaled(), a_top, a_bottom, b.scaled(), b_top, b_bottom)
  floats_keep_order(a, b)
}

// Whether a is at most b, give or take one part in 2^54.
spec fn is_up_to(a: Int, b: Int) -> Bool { a << 54 <= b * ((1 << 54) + 1) }

proof fn scaled_keep_order(a: Int, a_top: Int, a_bottom: Int, b: Int, b_top: Int, b_bottom: Int) {
  require a_top > 0, a_bottom > 0, b_bottom > 0, a_top * b_bottom <= b_top * a_bottom
  require is_about(a * a_bottom, a_top << 240, 10), is_about(b * b_bottom, b_top << 240, 10)
  claim is_up_to(a, b)

  scaling_about(a * a_bottom, a_top << 240, 10, b_bottom)
  scaling_about(b * b_bottom, b_top << 240, 10, a_bottom)
  canceling(a, b, a_bottom * b_bottom)
}

proof fn canceling(a: Int, b: Int, factor: Int) {
  require factor > 0, is_up_to(a * factor, b * factor)
  claim is_up_to(a, b)
}

proof fn floats_keep_order(a: Scientific, b: Scientific) {
  require a.is_normal(), a.place <= 1, b.is_normal(), b.place <= 1, is_up_to(a.scaled(), b.scaled())
  claim a.float() <= b.float() * (1.0 + 30e-16)

  (t, u) = (two_limbs(a.digits), two_limbs(b.digits))
  places_are_apart(a.place, b.place)
  places_are_apart(b.place, a.place)
  if a.place == b.place {
    in_one_place(a.digits, b.digits)
    scaling_keeps_order(t, u, power(a.place))
  } else if a.place + 1 == b.place {
    canceling(a.digits, b.digits << 60, weight(a.place))
    from_the_place_below(a.digits, b.digits)
    raising_the_greater(t, u, power(a.place))
  } else if a.place == b.place + 1 {
    from_the_place_above(a.digits, b.digits)
    raising_the_lesser(t, u, power(b.place))
  } else if a.place < b.place {
    far_below(t, u, power(a.place), power(b.place))
  } else {
    prove a.scaled() >= weight(a.place) << 59 and b.scaled() <= weight(b.place) << 121
  }
}

proof fn places_are_apart(low: Int, high: Int) {
  require -3 <= low <= 1, -3 <= high <= 1
  claim if low + 1 == high {
    weight(high) == weight(low) << 60 and power(high) == power(low) * base
  }

  claim if low + 1 < high {
    weight(high) >= weight(low) << 120 and power(high) >= power(low) * base * 16.0
  }
}

proof fn in_one_place(a: Int, b: Int) {
  require 1 << 59 <= a < 1 << 121, 1 << 59 <= b < 1 << 121, is_up_to(a, b)
  claim two_limbs(a) <= two_limbs(b) * (1.0 + 16e-16)

  unfold two_limbs(a)
}

proof fn one_limb(n: Int) {
  require 1 << 59 <= n < 1 << 63
  claim is_near(two_limbs(n), F64(n), 6e-16) by { unfold two_limbs(n) }
}

proof fn from_the_place_below(a: Int, b: Int) {
  require 1 << 59 <= a < 1 << 121, 1 << 59 <= b < 1 << 121, is_up_to(a, b << 60)
  claim two_limbs(a) <= two_limbs(b) * base * (1.0 + 20e-16)
}

proof fn from_the_place_above(a: Int, b: Int) {
  require 1 << 59 <= a < 1 << 121, 1 << 59 <= b < 1 << 121, is_up_to(a << 60, b)
  claim two_limbs(a) * base <= two_limbs(b) * (1.0 + 20e-16)

  one_limb(a)
  prove F64(a) * base <= two_limbs(b) * (1.0 + 9e-16) by { unfold two_limbs(b) }
}

proof fn scaling_keeps_order(a: F64, b: F64, unit: F64) {
  require 5e17 <= a <= 3e36, 5e17 <= b <= 3e36, 1e-55 <= unit <= 1.2e18, a <= b * (1.0 + 16e-16)
  claim a * unit <= b * unit * (1.0 + 30e-16)
}

proof fn raising_the_greater(a: F64, b: F64, unit: F64) {
  require 5e17 <= a <= 3e36, 5e17 <= b <= 3e36, 1e-55 <= unit <= 1.0, a <= b * base * (1.0 + 20e-16)
  claim a * unit <= b * (unit * base) * (1.0 + 30e-16)
}

proof fn raising_the_lesser(a: F64, b: F64, unit: F64) {
  require 5e17 <= a <= 3e36, 5e17 <= b <= 3e36, 1e-55 <= unit <= 1.0, a * base <= b * (1.0 + 20e-16)
  claim a * (unit * base) <= b * unit * (1.0 + 30e-16)
}

proof fn far_below(a: F64, b: F64, s: F64, t: F64) {
  require 5e17 <= a <= 3e36, 5e17 <= b <= 3e36, 1e-55 <= s <= 1.0, s * base * 16.0 <= t <= 1.2e18
  claim a * s <= b * t * (1.0 + 30e-16)
}
