// Why dividing two estimates gives a float that's close to `quotient`'s.
//
// The prover follows only a few roundings at once, and needs a range below 1e60 for every value. So
// most lemmas here are one step of algebra on floats, and the chains add up those steps' errors.

part of estimates

// Dividing the estimates of two integers gives an estimate of their fraction.
pub proof fn of_quotient(top_estimate: F64, top: Int, bottom_estimate: F64, bottom: Int) {
  require is_of_integer(top_estimate, top), is_of_integer(bottom_estimate, bottom)
  require is_in_range(top, bottom)
  claim is_of_fraction(top_estimate / bottom_estimate, top, bottom)

  if top != 0 {
    (a, b) = (leading(top.abs()), leading(bottom))
    quotient_is_close(top.abs(), bottom)
    dividing_leads(top_estimate, bottom_estimate, a, b, quotient(top.abs(), bottom))
  }
}

// Divides the digits and the places separately, and then puts them back together.
proof fn dividing_leads(top: F64, bottom: F64, a: Scientific, b: Scientific, quotient: Scientific) {
  require a.is_normal(), 1 << 60 <= a.digits < 1 << 120, -1 <= a.place <= b.place + 2
  require b.is_normal(), 1 << 60 <= b.digits < 1 << 120, b.place >= -1
  require b.place <= 0 or (b.place == 1 and b.digits < 1 << 70)

  spec front = ratio(a.digits, b.digits)

  require quotient == Scientific { digits: front.digits, place: front.place + a.place - b.place }
  require front.is_normal(), -1 <= front.place <= 0, quotient.is_normal(), quotient.place <= 1
  require 0.5 <= top.abs() <= 1e59, is_near(top.abs(), a.float(), 16e-16)
  require 0.5 <= bottom <= 1e59, is_near(bottom, b.float(), 16e-16)

  claim (top / bottom < 0.0) == (top < 0.0) and 1e-41 <= (top / bottom).abs() <= 1e38
  claim is_near((top / bottom).abs() * base, quotient.float(), 300e-16)

  (t, u, shift) = (two_limbs(a.digits), two_limbs(b.digits), a.place - b.place)
  ratio_is_near(a.digits, b.digits)
  powers_divide(a.place, b.place)
  powers_multiply(front.place, shift)
  dividing_scientific(top, bottom, t, u, power(a.place), power(b.place))
  prove 3e-19 <= t / u <= 3e18
  placing(
    (top / bottom).abs(),
    t / u,
    two_limbs(front.digits),
    power(front.place),
    power(shift),
    power(quotient.place),
  )
}

proof fn powers_divide(i: Int, j: Int) {
  require -1 <= i <= 2, -1 <= j <= 1, i - j <= 2
  claim power(i) / power(j) == power(i - j) by { cases i, j }
}

proof fn powers_multiply(i: Int, j: Int) {
  require -1 <= i <= 0, -2 <= j <= 2
  claim (power(i) == 1.0 and power(j) == power(i + j))
    or (power(i) == 1.0 / base and power(j) == power(i + j) * base)
}

proof fn dividing_scientific(top: F64, bottom: F64, a: F64, b: F64, s: F64, t: F64) {
  require 0.5 <= top.abs() <= 1e59, 0.5 <= bottom <= 1e59, 1e18 <= a <= 3e36, 1e18 <= b <= 3e36
  require 8e-19 <= s <= 1.4e36, 8e-19 <= t <= 1.2e18
  require s <= 1.2e18 or (a <= 4e22 and t >= 1.0), t <= 1.0 or b <= 1.2e21
  require is_near(top.abs(), a * s, 16e-16), is_near(bottom, b * t, 16e-16)
  claim (top / bottom < 0.0) == (top < 0.0) and 1e-41 <= (top / bottom).abs() <= 3e59
  claim is_near((top / bottom).abs(), a / b * (s / t), 75e-16)

  prove 0.7 <= b * t <= 1.5e39 by { cases t <= 1.0 }
  prove 0.7 <= a * s <= 6e58 by { cases s <= 1.2e18 }
  prove bottom <= 2e40

  dividing_sizes(top, bottom)
  dividing(top.abs(), a * s, bottom, b * t)
  dividing_factors(a, b, s, t)
  prove 1e-41 <= top.abs() / bottom <= 3e59
  chain((top / bottom).abs(), top.abs() / bottom, a * s / (b * t), a / b * (s / t))
}

proof fn chain(a: F64, b: F64, c: F64, d: F64) {
  require 1e-41 <= a <= 3e59, is_near(a, b, 5e-16), is_near(b, c, 42e-16), is_near(c, d, 20e-16)
  require 1e-41 <= b <= 3e59, 0.0 <= c <= 3e59, 0.0 <= d <= 3e59
  claim is_near(a, d, 75e-16)
}

proof fn dividing_sizes(a: F64, b: F64) {
  require 0.5 <= a.abs() <= 1e59, 0.5 <= b <= 2e40
  claim is_near((a / b).abs(), a.abs() / b, 5e-16)
  claim (a / b < 0.0) == (a < 0.0) and 1e-41 <= (a / b).abs() <= 3e59
}

proof fn dividing(a: F64, near_a: F64, b: F64, near_b: F64) {
  require 0.4 <= a <= 2e59, 0.4 <= near_a <= 2e59, 0.4 <= b <= 3e40, 0.4 <= near_b <= 3e40
  require is_near(a, near_a, 16e-16), is_near(b, near_b, 16e-16)
  claim is_near(a / b, near_a / near_b, 42e-16)
}

// The three cases keep each product within the range that the prover allows.
proof fn dividing_factors(a: F64, b: F64, s: F64, t: F64) {
  require 1e18 <= a <= 3e36, 1e18 <= b <= 3e36, 8e-19 <= s <= 1.4e36, 8e-19 <= t <= 1.2e18
  require 0.7 <= a * s <= 6e58, 0.7 <= b * t <= 1.5e39
  require s <= 1.2e18 or (a <= 4e22 and t >= 1.0), t <= 1.0 or b <= 1.2e21
  claim is_near(a * s / (b * t), a / b * (s / t), 20e-16)

  if s > 1.2e18 {
    dividing_a_large_one(a, b, s, t)
    short_chain(a * s / (b * t), a * (s / t) / b, a / b * (s / t))
  } else if t > 1.0 {
    dividing_by_a_large_one(a, b, s, t)
  } else {
    dividing_small_ones(a, b, s, t)
  }
}

proof fn short_chain(a: F64, b: F64, c: F64) {
  require 1e-19 <= a <= 3e59, 1e-19 <= b <= 3e59, 1e-19 <= c <= 3e59
  require is_near(a, b, 9e-16), is_near(b, c, 7e-16)
  claim is_near(a, c, 20e-16)
}

proof fn dividing_a_large_one(a: F64, b: F64, s: F64, t: F64) {
  require 1e18 <= a <= 4e22, 1e18 <= b <= 3e36, 1e18 <= s <= 1.4e36, 1.0 <= t <= 1.2e18
  claim is_near(a * s / (b * t), a * (s / t) / b, 9e-16)
  claim is_near(a * (s / t) / b, a / b * (s / t), 7e-16)
}

proof fn dividing_by_a_large_one(a: F64, b: F64, s: F64, t: F64) {
  require 1e18 <= a <= 3e36, 1e18 <= b <= 1.2e21, 8e-19 <= s <= 1.2e18, 1.0 <= t <= 1.2e18
  claim is_near(a * s / (b * t), a / b * (s / t), 12e-16)
}

proof fn dividing_small_ones(a: F64, b: F64, s: F64, t: F64) {
  require 1e18 <= a <= 3e36, 1e18 <= b <= 3e36, 8e-19 <= s <= 1.2e18, 8e-19 <= t <= 1.0
  claim is_near(a * s / (b * t), a / b * (s / t), 12e-16)
}

// Moves the quotient of the digits to its place.
proof fn placing(estimate: F64, front: F64, digits: F64, s: F64, t: F64, unit: F64) {
  require 1e-55 <= unit <= 1.2e18,
    (s == 1.0 and t == unit) or (s == 1.0 / base and t == unit * base)
  require 1e-41 <= estimate <= 3e59, 3e-19 <= front <= 3e18, 5e17 <= digits <= 3e36
  require 8e-19 <= s <= 1.0, 7e-37 <= t <= 1.4e36, t <= 1.2e18 or s <= 9e-19
  require is_near(estimate, front * t, 75e-16), is_near(front * base, digits * s, 170e-16)
  claim estimate <= 1e38 and is_near(estimate * base, digits * unit, 300e-16)

  prove 0.3 <= digits * s <= 4e36 and 0.3 <= front * base <= 4e36
  prove t <= 1.2e18 or (digits * s <= 3e18 and front * base <= 4e18)

  scaling(front * base, digits * s, t)
  prove 1e-37 <= digits * s * t <= 6e54 and 1e-37 <= front * base * t <= 6e54 by {
    cases t <= 1.2e18
  }

  swapping(front, t)
  associating(digits, s, t, unit)
  prove 4e-38 <= digits * unit <= 6e54
  long_chain(estimate, front * t, front * base * t, digits * s * t, digits * unit)
}

proof fn long_chain(a: F64, b: F64, c: F64, d: F64, e: F64) {
  require 1e-41 <= a <= 3e59,
    0.0 <= b <= 1e37,
    1e-37 <= c <= 6e54,
    1e-37 <= d <= 6e54,
    4e-38 <= e <= 6e54
  require is_near(a, b, 75e-16),
    is_near(b * base, c, 8e-16),
    is_near(c, d, 180e-16),
    is_near(d, e, 8e-16)
  claim a <= 1e38 and is_near(a * base, e, 300e-16)
}

proof fn scaling(a: F64, b: F64, t: F64) {
  require 0.3 <= a <= 4e36, 0.3 <= b <= 4e36, 7e-37 <= t <= 1.4e36, is_near(a, b, 170e-16)
  require t <= 1.2e18 or (a <= 4e18 and b <= 4e18)
  claim is_near(a * t, b * t, 180e-16)
}

proof fn swapping(a: F64, t: F64) {
  require 3e-19 <= a <= 3e18, 7e-37 <= t <= 1.4e36, t <= 1.2e18 or a * base <= 4e18
  claim a * t <= 1e37
  claim is_near(a * t * base, a * base * t, 8e-16)
}

proof fn associating(a: F64, s: F64, t: F64, unit: F64) {
  require 5e17 <= a <= 3e36, 1e-55 <= unit <= 1.2e18
  require (s == 1.0 and t == unit) or (s == 1.0 / base and t == unit * base)
  claim is_near(a * s * t, a * unit, 8e-16)

  if s != 1.0 {
    prove is_near(a * (1.0 / base) * (unit * base), a * unit, 8e-16)
  }
}

// Each number is split into its top bits and a power of two, which are both Ints: a is about m * p,
// b is about d * q, and their ratio is y * s.
proof fn ratio_is_near(a: Int, b: Int) {
  require 1 << 60 <= a < 1 << 120, 1 << 60 <= b < 1 << 120, ratio(a, b).is_normal()
  claim is_near(two_limbs(a) / two_limbs(b) * base, ratio(a, b).float(), 170e-16)

  (m, d, p, q, s) = (top_bits(a), top_bits(b), unit_of(a), unit_of(b), unit_ratio(a, b))
  y = (m << 60) / d
  place = ratio(a, b).place
  unfold ratio(a, b)
  unit_ratio_is_whole(a, b)
  digits_are_close(m, d)
  two_limbs_as_product(a, m, p)
  two_limbs_as_product(b, d, q)
  two_limbs_as_product(y * s, y, s)
  digits_are_near(m, d, y, (m << 60) - y * d)
  units_are_near(p, q, s, place)
  dividing_products(two_limbs(a), two_limbs(b), F64(m), F64(p), F64(d), F64(q))
  multiplying_ratios(
    two_limbs(a) / two_limbs(b),
    F64(m) / F64(d),
    F64(p) / F64(q),
    F64(y),
    F64(s),
    power(place),
    two_limbs(y * s),
  )
}

proof fn two_limbs_as_product(n: Int, digits: Int, unit: Int) {
  require 1 << 59 <= n < 1 << 121, 1 << 59 <= digits < 1 << 61, 1 <= unit <= 1 << 60
  require 0 <= n - digits * unit < unit
  claim is_near(two_limbs(n), F64(digits) * F64(unit), 11e-16)

  limbs_as_product(n >> 60, n % (1 << 60), digits, unit, n - digits * unit)
}

proof fn limbs_as_product(high: Int, low: Int, digits: Int, unit: Int, rest: Int) {
  require 0 <= high < 1 << 61, 0 <= low < 1 << 60, 1 << 59 <= digits < 1 << 61
  require 1 <= unit <= 1 << 60, 0 <= rest < unit, (high << 60) + low == digits * unit + rest
  claim is_near(F64(high) * base + F64(low), F64(digits) * F64(unit), 11e-16)
}

proof fn digits_are_near(m: Int, d: Int, digits: Int, rest: Int) {
  require 1 << 60 <= m < 1 << 61, 1 << 60 <= d < 1 << 61, 1 << 59 <= digits < 1 << 61
  require 0 <= rest < d, m << 60 == digits * d + rest
  claim 0.4 <= F64(m) / F64(d) <= 3.0 and is_near(F64(m) / F64(d) * base, F64(digits), 8e-16)
}

proof fn units_are_near(p: Int, q: Int, s: Int, place: Int) {
  require 1 <= p <= 1 << 60, 1 <= q <= 1 << 60, 1 <= s <= 1 << 60, -1 <= place <= 0
  require s * q == if place == 0 { p } else { p << 60 }
  claim 8e-19 <= F64(p) / F64(q) <= 1.2e18
  claim is_near(F64(p) / F64(q), F64(s) * power(place), 9e-16)
}

proof fn dividing_products(a: F64, b: F64, m: F64, p: F64, d: F64, q: F64) {
  require 1e18 <= a <= 3e36, 1e18 <= m <= 2.4e18, 0.9 <= p <= 1.2e18, is_near(a, m * p, 11e-16)
  require 1e18 <= b <= 3e36, 1e18 <= d <= 2.4e18, 0.9 <= q <= 1.2e18, is_near(b, d * q, 11e-16)
  claim 3e-19 <= a / b <= 3e18 and is_near(a / b, m / d * (p / q), 75e-16)

  dividing(a, m * p, b, d * q)
  dividing_factors(m, d, p, q)
  chain(a / b, a / b, m * p / (d * q), m / d * (p / q))
}

proof fn multiplying_ratios(
  ratio: F64,
  digits: F64,
  units: F64,
  y: F64,
  s: F64,
  t: F64,
  front: F64,
) {
  require 3e-19 <= ratio <= 3e18, 0.4 <= digits <= 3.0, 8e-19 <= units <= 1.2e18
  require 5e17 <= y <= 2.4e18, 0.9 <= s <= 1.2e18, 8e-19 <= t <= 1.0, 5e17 <= front <= 3e36
  require is_near(ratio, digits * units, 75e-16), is_near(digits * base, y, 8e-16)
  require is_near(units, s * t, 9e-16), is_near(front, y * s, 11e-16)
  claim is_near(ratio * base, front * t, 170e-16)

  prove is_near(digits * units * base, digits * base * units, 8e-16) by { swapping(digits, units) }

  multiplying(digits * base, y, units, s * t)
  prove is_near(y * (s * t), y * s * t, 8e-16) by { reassociating(y, s, t) }
  multiplying(front, y * s, t, t)
  last_chain(ratio, digits * units, digits * base * units, y * (s * t), y * s * t, front * t)
}

proof fn reassociating(a: F64, s: F64, t: F64) {
  require 5e17 <= a <= 2.4e18, 0.9 <= s <= 1.2e18, 8e-19 <= t <= 1.0
  claim is_near(a * (s * t), a * s * t, 8e-16)
}

proof fn multiplying(a: F64, near_a: F64, b: F64, near_b: F64) {
  require 1e17 <= a <= 3e36, 1e17 <= near_a <= 3e36, 1e-19 <= b <= 2e18, 1e-19 <= near_b <= 2e18
  require is_near(a, near_a, 11e-16), is_near(b, near_b, 9e-16)
  claim is_near(a * b, near_a * near_b, 28e-16)
}

proof fn last_chain(a: F64, b: F64, c: F64, d: F64, e: F64, f: F64) {
  require 3e-19 <= a <= 3e18, 1e-19 <= b <= 4e18, 0.1 <= c <= 5e36, 0.1 <= d <= 5e36
  require 0.1 <= e <= 5e36, 0.1 <= f <= 5e36, is_near(a, b, 75e-16), is_near(b * base, c, 8e-16)
  require is_near(c, d, 28e-16), is_near(d, e, 8e-16), is_near(f, e, 28e-16)
  claim is_near(a * base, f, 170e-16)
}
