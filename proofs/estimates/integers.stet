// Why a sum of limbs is close to its integer.

part of estimates

// Adding up an integer's limbs from the top gives an estimate of it.
pub proof fn of_limbs(estimate: F64, n: Int, a: Int, b: Int, c: Int, d: Int) {
  require 0 <= a < 1 << 60, 0 <= b < 1 << 60, 0 <= c < 1 << 60, 0 <= d < 1 << 60
  require n.abs() == (a << 180) + (b << 120) + (c << 60) + d, n.abs() <= 1 << 194

  spec sum = ((F64(a) * base + F64(b)) * base + F64(c)) * base + F64(d)

  require identical(estimate, if n < 0 { -sum } else { sum })

  claim is_of_integer(estimate, n)

  if n != 0 { sum_of_limbs(a, b, c, d) }
}

proof fn sum_of_limbs(a: Int, b: Int, c: Int, d: Int) {
  require 0 <= a < 1 << 15, 0 <= b < 1 << 60, 0 <= c < 1 << 60, 0 <= d < 1 << 60

  spec n = (a << 180) + (b << 120) + (c << 60) + d

  require 1 <= n <= 1 << 194

  spec sum = ((F64(a) * base + F64(b)) * base + F64(c)) * base + F64(d)
  claim 0.5 <= sum <= 1e59 by { cases a > 0, b > 0, c > 0 }
  claim is_near(sum, leading(n).float(), 16e-16)

  digits = leading(n).digits
  unfold two_limbs(digits)
  if a > 0 {
    prove digits >> 60 == a and digits % (1 << 60) == b
    two_more_limbs(two_limbs(digits), F64(c), F64(d))
  } else if b > 0 {
    prove digits >> 60 == b and digits % (1 << 60) == c
    one_more_limb(two_limbs(digits), F64(d))
  } else if c > 0 {
    prove digits >> 60 == c and digits % (1 << 60) == d
    prove power(0) == 1.0
    prove sum == two_limbs(digits)
  } else {
    prove digits >> 60 == d and digits % (1 << 60) == 0
    prove sum == F64(d)
    no_more_limbs(F64(d))
  }
}

proof fn no_more_limbs(limb: F64) {
  require 0.9 <= limb <= 1.2e18
  claim is_near(limb, (limb * base + 0.0) * power(-1), 16e-16)
}

proof fn one_more_limb(front: F64, limb: F64) {
  require 1e18 <= front <= 3e36, 0.0 <= limb <= 1.2e18
  claim is_near(front * base + limb, front * power(1), 16e-16)
}

proof fn two_more_limbs(front: F64, third: F64, fourth: F64) {
  require 1e18 <= front <= 4e22, 0.0 <= third <= 1.2e18, 0.0 <= fourth <= 1.2e18
  claim is_near((front * base + third) * base + fourth, front * power(2), 16e-16)

  prove is_near((front * base + third) * base + fourth, front * base * base, 8e-16)
}

// Converting an Int gives an estimate of it.
pub proof fn of_int(n: Int) {
  require Int.min_value() <= n <= Int.max_value()
  claim is_of_fraction(F64(n), n, 1)

  prove is_of_integer(F64(n), n) by {
    unfold is_of_integer(F64(n), n)
    if n != 0 {
      digits = leading(n.abs()).digits
      unfold two_limbs(digits)
      if n.abs() < 1 << 60 {
        prove digits >> 60 == n.abs() and digits % (1 << 60) == 0
        prove power(-1) == 1.0 / base
        small_int(n, n.abs())
      } else {
        prove power(0) == 1.0
        large_int(n, digits >> 60, digits % (1 << 60))
      }
    }
  }

  of_limbs(1.0, 1, 0, 0, 0, 1)
  of_quotient(F64(n), n, 1.0, 1)
  prove identical(F64(n) / 1.0, F64(n))
}

proof fn small_int(n: Int, size: Int) {
  require size == n.abs(), 1 <= size < 1 << 60
  claim is_near(F64(n).abs(), (F64(size) * base + 0.0) * (1.0 / base), 16e-16)
}

proof fn large_int(n: Int, high: Int, low: Int) {
  require Int.min_value() <= n <= Int.max_value(), 1 <= high <= 8, 0 <= low < 1 << 60
  require n.abs() == (high << 60) + low
  claim is_near(F64(n).abs(), (F64(high) * base + F64(low)) * 1.0, 16e-16)
}
