// Why `quotient` is close to the fraction that it stands for. There are no floats here.

part of estimates

// Whether two positive integers differ by at most this many parts in 2^59.
spec fn is_about(a: Int, b: Int, parts: Int) -> Bool {
  a << 59 <= b * ((1 << 59) + parts) and b << 59 <= a * ((1 << 59) + parts)
}

proof fn scaling_about(a: Int, b: Int, parts: Int, factor: Int) {
  require is_about(a, b, parts), factor >= 0
  claim is_about(a * factor, b * factor, parts)
}

proof fn quotient_is_close(top: Int, bottom: Int) {
  require top > 0, is_in_range(top, bottom)
  claim quotient(top, bottom).is_normal() and quotient(top, bottom).place <= 1
  claim is_about(quotient(top, bottom).scaled() * bottom, top << 240, 10)

  (a, b) = (leading(top), leading(bottom))
  (front, whole) = (ratio(a.digits, b.digits), quotient(top, bottom))
  ratio_is_close(a.digits, b.digits)
  leading_is_close(top)
  leading_is_close(bottom)
  products_are_about(
    front.digits,
    a.digits,
    b.digits,
    weight(front.place),
    weight(a.place),
    weight(b.place),
    weight(whole.place),
    top,
    bottom,
  )
}

proof fn leading_is_close(n: Int) {
  require 1 <= n <= 1 << 194
  claim is_about(leading(n).scaled(), n << 180, 1)
}

proof fn products_are_about(
  n: Int,
  a: Int,
  b: Int,
  n_unit: Int,
  a_unit: Int,
  b_unit: Int,
  unit: Int,
  top: Int,
  bottom: Int,
) {
  require n > 0, unit > 0, a_unit > 0, top > 0, unit * b_unit == n_unit * a_unit
  require is_about(a * a_unit, top << 180, 1), is_about(b * b_unit, bottom << 180, 1)
  require is_about(n * n_unit * b, a << 240, 6)
  claim is_about(n * unit * bottom, top << 240, 10)

  scaling_about(b * b_unit, bottom << 180, 1, n * unit)
  scaling_about(n * n_unit * b, a << 240, 6, a_unit)
}

proof fn ratio_is_close(a: Int, b: Int) {
  require 1 << 60 <= a < 1 << 120, 1 << 60 <= b < 1 << 120
  claim 1 << 59 <= ratio(a, b).digits < 1 << 121 and -1 <= ratio(a, b).place <= 0
  claim is_about(ratio(a, b).scaled() * b, a << 240, 6)

  (m, d, p, q, s) = (top_bits(a), top_bits(b), unit_of(a), unit_of(b), unit_ratio(a, b))
  y = (m << 60) / d
  unfold ratio(a, b)
  unit_ratio_is_whole(a, b)
  digits_are_close(m, d)
  scaling_about(b, d * q, 1, y * s)
  scaling_about(y * d, m << 60, 2, s * q)
  if a >= b {
    prove m * (s * q) == m * p and weight(0) == 1 << 180
  } else {
    prove m * (s * q) == (m * p) << 60 and weight(-1) == 1 << 120
  }
}

proof fn units_divide(a: Int, b: Int) {
  require 1 << 60 <= b <= a
  claim unit_of(a) % unit_of(b) == 0

  if b >= 1 << 61 { units_divide(a / 2, b / 2) }
}

proof fn unit_ratio_is_whole(a: Int, b: Int) {
  require 1 << 60 <= a < 1 << 120, 1 << 60 <= b < 1 << 120
  claim unit_ratio(a, b) * unit_of(b) == if a >= b { unit_of(a) } else { unit_of(a) << 60 }
  claim 1 <= unit_ratio(a, b) <= 1 << 60

  unfold unit_ratio(a, b)
  if a >= b {
    units_divide(a, b)
  } else {
    units_divide(b, a)
    units_divide(1 << 120, b)
    prove unit_of(1 << 120) == 1 << 60
  }
}

proof fn digits_are_close(m: Int, d: Int) {
  require 1 << 60 <= m < 1 << 61, 1 << 60 <= d < 1 << 61

  spec digits = (m << 60) / d
  claim 1 << 59 <= digits < 1 << 61 and 0 <= (m << 60) - digits * d < d
}
