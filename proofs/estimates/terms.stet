// Why an estimate is close to the number that it stands for.
//
// Only an Int can be turned into a float, so a wider number is cut down to its two leading limbs
// and a place. Each lemma takes a few roundings at a time, and the errors add up along the way.

part of estimates

const base = F64(1 << 60)

// Whether two positive floats differ by at most this share of either.
spec fn is_near(a: F64, b: F64, error: F64) -> Bool {
  a <= b * (1.0 + error) and b <= a * (1.0 + error)
}

// The number digits * 2^(60 * place).
spec data Scientific { digits: Int, place: Int }

spec fn Scientific.is_normal(self) -> Bool {
  1 << 59 <= @digits < 1 << 121 and -3 <= @place <= 2 and (@place < 2 or @digits < 1 << 75)
}

spec fn Scientific.float(self) -> F64 {
  require @is_normal()

  two_limbs(@digits) * power(@place)
}

// The number times 2^180, which makes it whole.
spec fn Scientific.scaled(self) -> Int { @digits * weight(@place) }

spec fn two_limbs(n: Int) -> F64 {
  opaque

  require 1 << 59 <= n < 1 << 121
  claim 5e17 <= result <= 2.7e36
  claim if n < 1 << 75 { result <= 4e22 }
  claim if n < 1 << 70 { result <= 1.2e21 }
  claim if n >= 1 << 60 { result >= 1.1e18 }

  F64(n >> 60) * base + F64(n % (1 << 60))
}

spec fn power(place: Int) -> F64 {
  opaque

  claim 1e-55 <= result <= 1.4e36
  claim if place <= 1 { result <= 1.2e18 }
  claim if place <= 0 { result <= 1.0 }
  claim if place <= -1 { result <= 9e-19 }
  claim if place >= -2 { result >= 7e-37 }
  claim if place >= -1 { result >= 8e-19 }
  claim if place >= 0 { result >= 1.0 }

  if place <= -3 { return 1.0 / base / base / base }
  match place {
    -2 => 1.0 / base / base
    -1 => 1.0 / base
    0 => 1.0
    1 => base
    else => base * base
  }
}

spec fn weight(place: Int) -> Int {
  opaque

  claim result >= 1

  if place <= -3 { return 1 }
  match place {
    -2 => 1 << 60
    -1 => 1 << 120
    0 => 1 << 180
    1 => 1 << 240
    else => 1 << 300
  }
}

spec fn leading(n: Int) -> Scientific {
  require 1 <= n <= 1 << 194
  claim result.is_normal() and 1 << 60 <= result.digits < 1 << 120 and result.place >= -1

  if n < 1 << 60 { return Scientific { digits: n << 60, place: -1 } }
  if n < 1 << 120 { return Scientific { digits: n, place: 0 } }
  if n < 1 << 180 { return Scientific { digits: n >> 60, place: 1 } }
  Scientific { digits: n >> 120, place: 2 }
}

// The power of two that leaves 61 bits of n when it's divided out.
spec fn unit_of(n: Int) -> Int {
  opaque

  require n >= 1 << 60
  claim result >= 1 and result << 60 <= n < result << 61

  if n < 1 << 61 { 1 } else { 2 * unit_of(n / 2) }
}

// 2^60 * a / b, for two numbers of two limbs each.
spec fn ratio(a: Int, b: Int) -> Scientific {
  opaque

  require 1 << 60 <= a < 1 << 120, 1 << 60 <= b < 1 << 120

  digits = (top_bits(a) << 60) / top_bits(b) * unit_ratio(a, b)
  Scientific { digits, place: if a >= b { 0 } else { -1 } }
}

spec fn top_bits(n: Int) -> Int {
  opaque

  require n >= 1 << 60
  claim 1 << 60 <= result < 1 << 61 and 0 <= n - result * unit_of(n) < unit_of(n)

  n / unit_of(n)
}

spec fn unit_ratio(a: Int, b: Int) -> Int {
  opaque

  require 1 << 60 <= a < 1 << 120, 1 << 60 <= b < 1 << 120

  (if a >= b { unit_of(a) } else { unit_of(a) << 60 }) / unit_of(b)
}

// 2^60 * top / bottom.
spec fn quotient(top: Int, bottom: Int) -> Scientific {
  opaque

  require top > 0, is_in_range(top, bottom)

  (a, b) = (leading(top), leading(bottom))
  front = ratio(a.digits, b.digits)
  Scientific { digits: front.digits, place: front.place + a.place - b.place }
}
