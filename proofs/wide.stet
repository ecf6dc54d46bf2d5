// What a list of limbs stands for, and a lemma for multiplying.

part of wide

// It's written out, so that proofs need no induction. The widest formula has seven limbs.
spec fn value_of(limbs: [Int]) -> Int {
  require limbs.size <= 7

  digit(limbs, 0)
    + (digit(limbs, 1) << 60)
    + (digit(limbs, 2) << 120)
    + (digit(limbs, 3) << 180)
    + (digit(limbs, 4) << 240)
    + (digit(limbs, 5) << 300)
    + (digit(limbs, 6) << 360)
}

spec fn digit(limbs: [Int], i: Int) -> Int {
  if 0 <= i < limbs.size { limbs[i] } else { 0 }
}

// What n is worth in this column.
spec fn placed(n: Int, column: Int) -> Int {
  match column {
    0 => n
    1 => n << 60
    2 => n << 120
    3 => n << 180
    4 => n << 240
    5 => n << 300
    else => n << 360
  }
}

// One column of a long multiplication. The widest factor has five limbs.
spec fn column_of(a: [Int], b: [Int], column: Int) -> Int {
  digit(a, 0) * digit(b, column)
    + digit(a, 1) * digit(b, column - 1)
    + digit(a, 2) * digit(b, column - 2)
    + digit(a, 3) * digit(b, column - 3)
    + digit(a, 4) * digit(b, column - 4)
}

spec fn columns_of(a: [Int], b: [Int]) -> [Int] {
  range_list(0, 7).map(column => column_of(a, b, column))
}

proof fn product_bound(a: Int, b: Int, most_a: Int, most_b: Int) {
  require -most_a <= a <= most_a, -most_b <= b <= most_b
  claim -(most_a * most_b) <= a * b <= most_a * most_b
}
