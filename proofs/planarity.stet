// Why two edges never cross. If they did, so would the stretches of segment that they stand for,
// and that crossing would have made another node, in the middle of both.

part of crossings

// Whether a stretch runs from left to right, and a point is over it, on it or under it.
spec fn Stretch.is_beside(self, spot: Spot) -> Bool {
  x_gap(@p, @q) > 0 and x_gap(@p, spot) >= 0 and x_gap(spot, @q) >= 0
}

// Returns the point of a stretch that has the same x as another.
spec fn Stretch.at(self, spot: Spot) -> Spot {
  opaque
  mix(@p, x_gap(spot, @q), @q, x_gap(@p, spot))
}

proof fn mix_of_gaps(p: Spot, m: Int, q: Spot, n: Int, other: Spot) {
  require are_weights(m, n)

  spec mixed = mix(p, m, q, n)
  claim x_gap(other, mixed) == m * x_gap(other, p) + n * x_gap(other, q)
  claim y_gap(other, mixed) == m * y_gap(other, p) + n * y_gap(other, q)
}

proof fn gaps_add_up(a: Spot, b: Spot, c: Spot) {
  claim x_gap(a, c) * b.scale == x_gap(a, b) * c.scale + x_gap(b, c) * a.scale
  claim if x_gap(a, b) >= 0 and x_gap(b, c) >= 0 {
    x_gap(a, c) >= 0 and (x_gap(a, c) > 0) == (x_gap(a, b) > 0 or x_gap(b, c) > 0)
  }
}

proof fn stretch_has_width(stretch: Stretch) {
  require stretch.is_valid(), x_gap(stretch.p, stretch.q) > 0
  claim stretch.segment.width() > 0

  (p, q, x) = (stretch.p, stretch.q, stretch.segment.from.x)
  prove if stretch.segment.width() <= 0 { p.x == x * p.scale and q.x == x * q.scale }
}

// Of two points with the same x, the higher is to the left of a line through the other.
proof fn higher_is_left(on_line: Spot, spot: Spot, line: Segment) {
  require line.width() > 0, on_line.leftness(line) == 0, x_gap(on_line, spot) == 0
  claim spot.leftness(line).sign() == y_gap(on_line, spot).sign()

  gaps_change_leftness(on_line, spot, line)
}

proof fn stretch_is_at(stretch: Stretch, spot: Spot) {
  require stretch.is_valid(), stretch.is_beside(spot)

  spec at = stretch.at(spot)
  claim stretch.has(at) and at.is_on(stretch.segment) and x_gap(at, spot) == 0
  claim spot.leftness(stretch.segment).sign() == y_gap(at, spot).sign()

  (p, q) = (stretch.p, stretch.q)
  gaps_add_up(p, spot, q)
  stretch_has_its_ends(stretch)
  stretch_has_mixes(stretch, p, x_gap(spot, q), q, x_gap(p, spot))
  prove x_gap(at, spot) == 0
  stretch_has_width(stretch)
  unfold stretch.has(at)
  higher_is_left(at, spot, stretch.segment)
}

// In a node's column, a step has a point on the same side of the node's cell as its edge is.
proof fn step_passes_the_cell(stretch: Stretch, segments: [Segment], node: Point, spot: Spot) {
  spec (a, b, spacing) = (stretch.a, stretch.b, stretch.spacing)

  require stretch.is_step(segments), a.x < b.x, a.x <= node.x <= b.x
  require node.is_node(segments, spacing), node.spot().leftness(stretch.edge()) != 0
  require spot.is_in_cell(node, spacing)

  spec passing = stretch.in_column(node.x)
  claim stretch.has(passing) and is_in_band(passing.x, passing.scale, node.x, spacing)
  claim y_gap(passing, spot).sign() == node.spot().leftness(stretch.edge()).sign()

  on_edge = mix(a.spot(), b.x - node.x, b.spot(), node.x - a.x)
  mix_is_on(a.spot(), b.x - node.x, b.spot(), node.x - a.x, stretch.edge())
  twin_is_around(stretch, on_edge)
  prove node.spot().leftness(stretch.edge()) == node.y * on_edge.scale - on_edge.y
  around_and_band(passing.x, passing.scale, on_edge.x, on_edge.scale, node.x, spacing)
  around_and_band(passing.y, passing.scale, on_edge.y, on_edge.scale, node.y, spacing)

  // It can't be in the cell, since the node isn't an end of this step.
  if passing.is_in_cell(node, spacing) { step_has_no_other_node(stretch, segments, node, passing) }
  outside_the_band(passing.y, passing.scale, spot.y, spot.scale, node.y, spacing)
}

// Returns the twin of the point where a stretch's edge is in a column.
spec fn Stretch.in_column(self, x: Int) -> Spot {
  opaque
  @twin(mix(@a.spot(), @b.x - x, @b.spot(), x - @a.x))
}

proof fn around_and_band(p: Int, m: Int, z: Int, n: Int, line: Int, spacing: Int) {
  require spacing >= 1, m > 0, n > 0, is_around(p, m, z, n, spacing)
  claim if z >= line * n { (2 * line - 1) * spacing * m <= 2 * p }
  claim if z <= line * n { 2 * p < (2 * line + 1) * spacing * m }
}

proof fn outside_the_band(p: Int, m: Int, q: Int, n: Int, line: Int, spacing: Int) {
  require m > 0, n > 0, is_in_band(q, n, line, spacing)
  claim if 2 * p < (2 * line - 1) * spacing * m { p * n < q * m }
  claim if 2 * p >= (2 * line + 1) * spacing * m { p * n > q * m }

  prove (2 * line - 1) * spacing * m * n <= 2 * q * m < (2 * line + 1) * spacing * m * n
}

proof fn mix_is_in_column(p: Spot, m: Int, q: Spot, n: Int, node: Point, spacing: Int) {
  require are_weights(m, n)
  require is_in_band(p.x, p.scale, node.x, spacing), is_in_band(q.x, q.scale, node.x, spacing)
  claim is_in_band(mix(p, m, q, n).x, mix(p, m, q, n).scale, node.x, spacing)
}

// A point in another node's cell is on the same side of a step as that node is of its edge.
// Otherwise the step would have gone through the cell, to get from one side of it to the other.
proof fn side_is_kept(stretch: Stretch, segments: [Segment], node: Point, spot: Spot) {
  spec (a, b, spacing) = (stretch.a, stretch.b, stretch.spacing)

  require stretch.is_step(segments), a.x < b.x, stretch.is_beside(spot)
  require node.is_node(segments, spacing), node.spot().leftness(stretch.edge()) != 0
  require spot.is_in_cell(node, spacing)

  claim spot.leftness(stretch.segment).sign() == node.spot().leftness(stretch.edge()).sign()

  cells_are_in_order(stretch.p, spot, a, node, spacing)
  cells_are_in_order(spot, stretch.q, node, b, spacing)
  step_passes_the_cell(stretch, segments, node, spot)
  stretch_is_at(stretch, spot)
  (passing, at) = (stretch.in_column(node.x), stretch.at(spot))
  if y_gap(at, spot).sign() != y_gap(passing, spot).sign() {
    (m, n) = (y_gap(at, spot).abs(), y_gap(passing, spot).abs())
    level = mix(passing, m, at, n)
    prove y_gap(spot, level) == 0
    one_band_each(spot.x, spot.scale, at.x, at.scale, node.x, node.x, spacing)
    one_band_each(spot.y, spot.scale, level.y, level.scale, node.y, node.y, spacing)
    mix_is_in_column(passing, m, at, n, node, spacing)
    stretch_has_mixes(stretch, passing, m, at, n)
    step_has_no_other_node(stretch, segments, node, level)
  }
}

proof fn cells_are_in_order(p: Spot, q: Spot, a: Point, b: Point, spacing: Int) {
  require spacing >= 1, p.is_in_cell(a, spacing), q.is_in_cell(b, spacing)
  claim if a.x < b.x { x_gap(p, q) > 0 }
  claim if b.x < a.x { x_gap(p, q) < 0 }

  bands_are_in_order(p.x, p.scale, q.x, q.scale, a.x, b.x, spacing)
}

// Whether a point is on the second stretch, and beside the first, on the side that has this sign.
spec fn is_flank(spot: Spot, first: Stretch, second: Stretch, sign: Int) -> Bool {
  opaque
  second.has(spot) and first.is_beside(spot) and spot.leftness(first.segment).sign() == sign
}

// If an end of the first stretch is on one side of the second, the second is on its other side.
proof fn flank_is_opposite(first: Stretch, second: Stretch, end: Spot) {
  require first.is_valid(), second.is_valid(), end == first.p or end == first.q
  require x_gap(first.p, first.q) > 0, second.is_beside(end)
  claim is_flank(second.at(end), first, second, -end.leftness(second.segment).sign())

  at = second.at(end)
  stretch_is_at(second, end)
  stretch_has_width(first)
  higher_is_left(end, at, first.segment)
  gaps_add_up(first.p, end, at)
  gaps_add_up(at, end, first.q)
}

spec fn are_apart(first: Stretch, second: Stretch, segments: [Segment]) -> Bool {
  first.is_step(segments)
    and second.is_step(segments)
    and first.spacing == second.spacing
    and first.a != second.a
    and first.a != second.b
    and first.b != second.a
    and first.b != second.b
}

// Two steps that share no node can't change sides, since their crossing would be in a node's cell.
proof fn sides_never_change(
  first: Stretch,
  second: Stretch,
  segments: [Segment],
  u: Spot,
  v: Spot,
) {
  require are_apart(first, second, segments)
  claim not (is_flank(u, first, second, 1) and is_flank(v, first, second, -1))

  if is_flank(u, first, second, 1) and is_flank(v, first, second, -1) {
    (m, n) = (-v.leftness(first.segment), u.leftness(first.segment))
    crossing = mix(u, m, v, n)
    stretch_has_mixes(second, u, m, v, n)
    mix_of_leftness(u, m, v, n, first.segment)
    mix_is_beside(first, u, m, v, n)
    stretch_is_at(first, crossing)
    if cross_product(first.segment, second.segment) == 0 {
      same_side_as_ends(u, second.segment, first.segment)
      same_side_as_ends(v, second.segment, first.segment)
    }

    crossing_is_a_common_node(first, second, segments, first.at(crossing), crossing)
  }
}

proof fn mix_is_beside(stretch: Stretch, u: Spot, m: Int, v: Spot, n: Int) {
  require are_weights(m, n), stretch.is_beside(u), stretch.is_beside(v)
  claim stretch.is_beside(mix(u, m, v, n))

  mix_of_gaps(u, m, v, n, stretch.q)
  weights_keep_signs(x_gap(stretch.p, u), m, x_gap(stretch.p, v), n)
}

proof fn crossing_is_a_common_node(
  first: Stretch,
  second: Stretch,
  segments: [Segment],
  p: Spot,
  q: Spot,
) {
  require first.has(p),
    second.has(q),
    p.is_same(q),
    cross_product(first.segment, second.segment) != 0
  claim not are_apart(first, second, segments)

  if are_apart(first, second, segments) {
    form_is_ignored(p, q, second.segment)
    strands_cross(first.segment, second.segment, segments, p)
    on_segment_is_in_range(p, first.segment)
    node = p.cell(first.spacing)
    prove node.is_node(segments, first.spacing)
    one_cell_each(p, q, node, node, first.spacing)

    // That node has to be an end of both.
    step_has_no_other_node(first, segments, node, p)
    step_has_no_other_node(second, segments, node, q)
  }
}

// Returns a point of the second stretch at the left end of where they're beside each other.
spec fn left_flank(first: Stretch, second: Stretch) -> Spot {
  if x_gap(first.p, second.p) >= 0 { second.p } else { second.at(first.p) }
}

spec fn right_flank(first: Stretch, second: Stretch) -> Spot {
  if x_gap(second.q, first.q) >= 0 { second.q } else { second.at(first.q) }
}

// If the edges cross, each end of the second is on its own side of the first, and so is each flank.
proof fn flanks_are_on_both_sides(first: Stretch, second: Stretch, segments: [Segment]) {
  spec (a, b, c, d, spacing) = (first.a, first.b, second.a, second.b, first.spacing)

  require are_apart(first, second, segments), a.x < b.x, a.x < d.x, c.x < b.x
  require crosses_line(first.edge(), second.edge()), crosses_line(second.edge(), first.edge())

  spec side = c.spot().leftness(first.edge()).sign()
  claim is_flank(left_flank(first, second), first, second, side)
  claim is_flank(right_flank(first, second), first, second, -side)

  cross_product_from_ends(first.edge(), second.edge())
  stretch_has_its_ends(second)
  cells_are_in_order(first.p, first.q, a, b, spacing)
  cells_are_in_order(second.p, second.q, c, d, spacing)
  cells_are_in_order(first.p, second.p, a, c, spacing)
  cells_are_in_order(first.p, second.q, a, d, spacing)
  cells_are_in_order(second.p, first.q, c, b, spacing)
  cells_are_in_order(second.q, first.q, d, b, spacing)
  if x_gap(first.p, second.p) >= 0 {
    side_is_kept(first, segments, c, second.p)
  } else {
    side_is_kept(second, segments, a, first.p)
    flank_is_opposite(first, second, first.p)
  }

  if x_gap(second.q, first.q) >= 0 {
    side_is_kept(first, segments, d, second.q)
  } else {
    side_is_kept(second, segments, b, first.q)
    flank_is_opposite(first, second, first.q)
  }
}

proof fn steps_never_cross(first: Stretch, second: Stretch, segments: [Segment], spot: Spot) {
  spec (e, f) = (first.edge(), second.edge())

  require first.is_step(segments), second.is_step(segments), first.spacing == second.spacing
  require first.a.x < first.b.x, spot.is_on(e), spot.is_on(f)

  claim not (crosses_line(e, f) and crosses_line(f, e))

  if crosses_line(e, f) and crosses_line(f, e) {
    ends_are_in_line(e)
    crossing_is_between_columns(e, f, spot)
    flanks_are_on_both_sides(first, second, segments)
    (u, v) = (left_flank(first, second), right_flank(first, second))
    sides_never_change(first, second, segments, u, v)
    sides_never_change(first, second, segments, v, u)
  }
}

proof fn crossing_is_between_columns(e: Segment, f: Segment, spot: Spot) {
  require e.from.x < e.to.x, f.from <= f.to, crosses_line(e, f), spot.is_on(e), spot.is_on(f)
  claim e.from.x < f.to.x and f.from.x < e.to.x

  (from, to) = (e.from, e.to)
  (u, v) = (spot.x - from.x * spot.scale, spot.y - from.y * spot.scale)
  keeps_pace(to.x - from.x, to.y - from.y, u, v, spot.scale)
  if spot.is_same(from.spot()) { form_is_ignored(spot, from.spot(), f) }
  if spot.is_same(to.spot()) { form_is_ignored(spot, to.spot(), f) }
  prove from.x * spot.scale < spot.x < to.x * spot.scale
}

// Whether a point is at an end of both edges.
spec fn is_common_end(spot: Spot, e: Segment, f: Segment) -> Bool {
  opaque
  (spot.is_same(e.from.spot()) and (e.from == f.from or e.from == f.to))
    or (spot.is_same(e.to.spot()) and (e.to == f.from or e.to == f.to))
}

// Whether each end of one edge is either an end of another, or else isn't on it.
spec fn has_no_end_inside(e: Segment, f: Segment) -> Bool {
  (e.from == f.from or e.from == f.to or not e.from.spot().is_on(f))
    and (e.to == f.from or e.to == f.to or not e.to.spot().is_on(f))
}

proof fn meeting_is_an_end_or_a_crossing(e: Segment, f: Segment, spot: Spot) {
  require e.from < e.to, f.from < f.to, e != f, spot.is_on(e), spot.is_on(f)
  require has_no_end_inside(e, f), has_no_end_inside(f, e)
  claim is_common_end(spot, e, f)
    or (crosses_line(e, f) and crosses_line(f, e) and cross_product(e, f) != 0)

  if cross_product(e, f) == 0 {
    // Both ends of what they share are ends of both, so different edges can share only a point.
    ascending_parallels_share_ends(e, f, spot)
  } else {
    // Unless they meet at an end, each crosses the other's line.
    cross_product_from_ends(e, f)
    end_in_line_is_the_meeting(e, f, spot)
    end_in_line_is_the_meeting(f, e, spot)
  }
}

proof fn end_in_line_is_the_meeting(e: Segment, f: Segment, spot: Spot) {
  require cross_product(e, f) != 0, spot.is_on(e), spot.is_on(f), has_no_end_inside(e, f)
  claim crosses_line(e, f) or (is_common_end(spot, e, f) and is_common_end(spot, f, e))

  if not straddles(e, f) { same_side_as_ends(spot, e, f) }
  if not crosses_line(e, f) {
    end = if e.from.spot().leftness(f) == 0 { e.from } else { e.to }
    lines_meet_once(e, f, spot, end.spot())
    form_is_ignored(spot, end.spot(), f)
  }
}

proof fn steps_meet_at_an_end(first: Stretch, second: Stretch, segments: [Segment], spot: Spot) {
  spec (e, f) = (first.edge(), second.edge())

  require first.is_step(segments), second.is_step(segments), first.spacing == second.spacing
  require e != f, spot.is_on(e), spot.is_on(f)

  claim is_common_end(spot, e, f)

  if e.from.spot().is_on(f) { node_on_edge_is_an_end(second, segments, e.from) }
  if e.to.spot().is_on(f) { node_on_edge_is_an_end(second, segments, e.to) }
  if f.from.spot().is_on(e) { node_on_edge_is_an_end(first, segments, f.from) }
  if f.to.spot().is_on(e) { node_on_edge_is_an_end(first, segments, f.to) }
  meeting_is_an_end_or_a_crossing(e, f, spot)

  // Edges that cross aren't both upright.
  if e.from.x < e.to.x { steps_never_cross(first, second, segments, spot) }
  if f.from.x < f.to.x { steps_never_cross(second, first, segments, spot) }
}
