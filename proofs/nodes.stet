// Why a point that two segments share leads to a node that they share.

part of crossings

spec fn band_of(scaled: Int, scale: Int, spacing: Int) -> Int {
  opaque

  require is_coordinate(scaled, scale), spacing >= 1
  claim is_coordinate(result, 1) and is_in_band(scaled, scale, result, spacing)

  (2 * scaled + spacing * scale).floor_div(2 * spacing * scale)
}

spec fn Spot.cell(self, spacing: Int) -> Point {
  opaque

  require @is_in_range(), spacing >= 1
  claim @is_in_cell(result, spacing)

  Point { x: band_of(@x, @scale, spacing), y: band_of(@y, @scale, spacing) }
}

spec fn later_start(a: Segment, b: Segment) -> Point { max(a.ascending().from, b.ascending().from) }
spec fn earlier_end(a: Segment, b: Segment) -> Point { min(a.ascending().to, b.ascending().to) }

// Parallel segments that meet have a stretch in common, whose ends are ends of theirs.
proof fn parallels_share_ends(a: Segment, b: Segment, spot: Spot) {
  require cross_product(a, b) == 0, spot.is_on(a), spot.is_on(b)

  spec (start, end) = (later_start(a, b).spot(), earlier_end(a, b).spot())
  claim start.is_on(a) and start.is_on(b) and end.is_on(a) and end.is_on(b)
  claim not spot.is_before(start) and not end.is_before(spot)

  (first, second) = (a.ascending(), b.ascending())
  ascending_parallels_share_ends(first, second, spot)
}

proof fn ascending_parallels_share_ends(a: Segment, b: Segment, spot: Spot) {
  require a.from <= a.to, b.from <= b.to, cross_product(a, b) == 0, spot.is_on(a), spot.is_on(b)

  spec (start, end) = (max(a.from, b.from).spot(), min(a.to, b.to).spot())
  claim start.is_on(a) and start.is_on(b) and end.is_on(a) and end.is_on(b)
  claim not spot.is_before(start) and not end.is_before(spot)

  same_side_as_ends(spot, a, b)
  same_side_as_ends(spot, b, a)
  on_segment_by_order(spot, a)
  on_segment_by_order(spot, b)
  order_is_transitive(spot, min(max(a.from, b.from), min(a.to, b.to)), max(a.from, b.from))
  prove max(a.from, b.from) <= min(a.to, b.to)
  on_segment_by_order(start, a)
  on_segment_by_order(start, b)
  on_segment_by_order(end, a)
  on_segment_by_order(end, b)
}

proof fn shared_point_is_a_shared_node(
  snapped: Snapped,
  segments: [Segment],
  spacing: Int,
  a: Size,
  b: Size,
  spot: Spot,
) {
  require snapped.is_of(segments, spacing), a < segments.size, b < segments.size
  require spot.is_on(segments[a]), spot.is_on(segments[b]), spot.is_end_or_crossing(segments)
  claim any node in snapped.path(a) { snapped.path(b).has(node) }

  on_segment_is_in_range(spot, segments[a])
  cell = spot.cell(spacing)
  prove cell.is_node(segments, spacing)
  prove segments[a].reaches(cell, spacing) and segments[b].reaches(cell, spacing)
  unfold is_snapped_path(snapped.path(a), snapped.nodes, segments[a], spacing)
  if snapped.nodes.find(cell) is some(node) {
    prove snapped.path(a).has(node) and snapped.path(b).has(node)
  }
}
