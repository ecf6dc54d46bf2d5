// Lemmas about points and segments on paper.

part of crossings

// If (u, v) is in line with (dx, dy), then u says how far along v is.
proof fn keeps_pace(dx: Int, dy: Int, u: Int, v: Int, scale: Int) {
  require dx > 0, dx * v == dy * u
  claim if u == 0 { v == 0 }
  claim if u == dx * scale { v == dy * scale }
  claim if 0 <= u <= dx * scale { is_between(v, 0, dy * scale) }
}

// Along one line, being on a segment is being between its ends in the order of points.
proof fn on_segment_by_order(spot: Spot, segment: Segment) {
  require segment.from <= segment.to, spot.leftness(segment) == 0
  claim spot.is_on(segment)
    == not (spot.is_before(segment.from.spot()) or segment.to.spot().is_before(spot))

  (from, to) = (segment.from, segment.to)
  (u, v) = (spot.x - from.x * spot.scale, spot.y - from.y * spot.scale)
  if from.x < to.x { keeps_pace(to.x - from.x, to.y - from.y, u, v, spot.scale) }
}

proof fn reversing_swaps_sides(spot: Spot, segment: Segment) {
  claim spot.leftness(segment.reversed()) == -spot.leftness(segment)
  claim spot.is_on(segment.reversed()) == spot.is_on(segment)
}

proof fn sameness_is_transitive(spot: Spot, first: Spot, second: Spot) {
  require spot.is_same(first), spot.is_same(second)
  claim first.is_same(second)
}

proof fn on_segment_is_in_range(spot: Spot, segment: Segment) {
  require spot.is_on(segment)
  claim spot.is_in_range()
}

proof fn part_way_stays_in_range(from: Int, to: Int, share: Int, scale: Int) {
  require is_coordinate(from, 1), is_coordinate(to, 1), 0 < share < scale
  claim is_coordinate(from * scale + (to - from) * share, scale)
}

proof fn rounding_stays_in_range(quotient: Int, scaled: Int, scale: Int) {
  require is_coordinate(scaled, scale), -scale < quotient * scale - scaled < scale
  claim Int.min_value() <= quotient <= Int.max_value()
}
