// Floats that stand in for exact numbers, and the test of whether two of them decide an order.

part proofs/estimates/terms
part proofs/estimates/integers
part proofs/estimates/exact_quotient
part proofs/estimates/division
part proofs/estimates/order

// Two estimates decide an order only if they differ by this share of their sizes. That's several
// times their real error, since `decide_order` has to take the worst case of each rounding in its
// proof as well as in the code.
const margin = 1.0 / F64(1 << 44)

pub fn are_clearly_apart(a: F64, b: F64) -> Bool { (a - b).abs() > (a.abs() + b.abs()) * margin }

// Whether a float has an integer's sign, and is within a few roundings of it.
pub spec fn is_of_integer(estimate: F64, n: Int) -> Bool {
  opaque
  if n == 0 { return estimate == 0.0 }
  n.abs() <= 1 << 194
    and (estimate < 0.0) == (n < 0)
    and 0.5 <= estimate.abs() <= 1e59
    and is_near(estimate.abs(), leading(n.abs()).float(), 16e-16)
}

// The same, for the fraction top / bottom.
pub spec fn is_of_fraction(estimate: F64, top: Int, bottom: Int) -> Bool {
  opaque
  if not is_in_range(top, bottom) { return false }
  if top == 0 { return estimate == 0.0 }
  (estimate < 0.0) == (top < 0)
    and 1e-41 <= estimate.abs() <= 1e38
    and quotient(top.abs(), bottom).is_normal()
    and is_near(estimate.abs() * base, quotient(top.abs(), bottom).float(), 300e-16)
}

pub spec fn is_in_range(top: Int, bottom: Int) -> Bool {
  1 <= bottom <= 1 << 129 and top.abs() <= bottom << 63
}

// Estimates that are clearly apart are in the order of the fractions that they stand for.
pub proof fn decide_order(a: F64, a_top: Int, a_bottom: Int, b: F64, b_top: Int, b_bottom: Int) {
  require is_of_fraction(a, a_top, a_bottom), is_of_fraction(b, b_top, b_bottom)
  require are_clearly_apart(a, b)
  claim if a < b {
    a_top * b_bottom < b_top * a_bottom
  } else {
    b_top * a_bottom < a_top * b_bottom
  }

  if a_top > 0 and b_top > 0 {
    positive_order(a, a_top, a_bottom, b, b_top, b_bottom)
  } else if a_top < 0 and b_top < 0 {
    positive_order(-a, -a_top, a_bottom, -b, -b_top, b_bottom)
  }
}
