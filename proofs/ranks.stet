// Gives each point a whole number that's in the same order, so that proofs about order need no
// algebra.

part of crossings

// Two different fractions whose denominators are at most 2^129 are more than 2^-260 apart.
internal spec fn Spot.rank(self) -> Int {
  opaque
  ((@x << 260).floor_div(@scale) << 330) + (@y << 260).floor_div(@scale)
}

internal spec fn Spot.has_rank(self) -> Bool { @scale <= 1 << 129 and is_coordinate(@y, @scale) }

internal spec fn ExactPoint.rank(self) -> Int { @spot().rank() }
internal spec fn Point.rank(self) -> Int { @spot().rank() }

internal proof fn ranks_are_in_order(a: Spot, b: Spot) {
  require a.has_rank(), b.has_rank()
  claim (a.rank() < b.rank()) == a.is_before(b) and (b.rank() < a.rank()) == b.is_before(a)
  claim (a.rank() == b.rank()) == a.is_same(b)

  floors_are_in_order(a.x, a.scale, b.x, b.scale)
  floors_are_in_order(b.x, b.scale, a.x, a.scale)
  floors_are_in_order(a.y, a.scale, b.y, b.scale)
  floors_are_in_order(b.y, b.scale, a.y, a.scale)

  // Neither y can reach the bits that x has.
  floor_is_in_range(a.y, a.scale)
  floor_is_in_range(b.y, b.scale)
}

internal proof fn rank_is_bounded(point: Point) { claim point.rank() < 1 << 654 }

proof fn floors_are_in_order(a: Int, a_scale: Int, b: Int, b_scale: Int) {
  require 0 < a_scale <= 1 << 129, 0 < b_scale <= 1 << 129

  spec (a_floor, b_floor) = ((a << 260).floor_div(a_scale), (b << 260).floor_div(b_scale))
  claim (a_floor < b_floor) == (a * b_scale < b * a_scale)

  both = a_scale * b_scale
  prove a_floor * both <= (a << 260) * b_scale < (a_floor + 1) * both
  prove b_floor * both <= (b << 260) * a_scale < (b_floor + 1) * both
  if a_floor < b_floor {
    prove (a_floor + 1) * both <= b_floor * both
  } else {
    prove b_floor * both <= a_floor * both
  }
}

proof fn floor_is_in_range(scaled: Int, scale: Int) {
  require is_coordinate(scaled, scale)
  claim -(1 << 323) <= (scaled << 260).floor_div(scale) <= 1 << 323
}
