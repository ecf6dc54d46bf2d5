// Why edges that meet only at their ends in columns and rows still do so at their positions.

part of crossings

// Returns the same point in columns and rows.
spec fn Spot.in_grid_units(self, spacing: Int) -> Spot {
  require spacing >= 1

  Spot { x: @x, y: @y, scale: @scale * spacing }
}

spec fn Point.is_multiple(self, node: Point, spacing: Int) -> Bool {
  @x == node.x * spacing and @y == node.y * spacing
}

proof fn units_are_ignored(spot: Spot, segment: Segment, course: Segment, spacing: Int) {
  require spacing >= 1
  require segment.from.is_multiple(course.from, spacing), segment.to.is_multiple(course.to, spacing)

  spec small = spot.in_grid_units(spacing)
  claim spot.is_on(segment) == small.is_on(course)
  claim spot.is_end_of(segment) == small.is_end_of(course)

  prove spot.leftness(segment) == spacing * small.leftness(course)
}

proof fn edge_segment_has_length(
  snapped: Snapped,
  segments: [Segment],
  spacing: Int,
  segment: Segment,
) {
  require snapped.is_of(segments, spacing), snapped.has_edge_segment(segment)
  claim segment.from != segment.to
}

proof fn edge_segments_meet_at_ends(
  snapped: Snapped,
  segments: [Segment],
  spacing: Int,
  a: Segment,
  b: Segment,
  spot: Spot,
) {
  require snapped.is_of(segments, spacing), snapped.has_edge_segment(a), snapped.has_edge_segment(b)
  claim if a != b and spot.is_on(a) and spot.is_on(b) { spot.is_end_of(a) }

  prove every first in snapped.edges {
    every second in snapped.edges {
      if snapped.is_at(first.from, a.from)
          and snapped.is_at(first.to, a.to)
          and snapped.is_at(second.from, b.from)
          and snapped.is_at(second.to, b.to)
          and a != b
          and spot.is_on(a)
          and spot.is_on(b) {
        spot.is_end_of(a)
      }
    }
  } by {
    units_are_ignored(spot, a, snapped.course(first.from, first.to), spacing)
    units_are_ignored(spot, b, snapped.course(second.from, second.to), spacing)
    small = spot.in_grid_units(spacing)
    edges_meet_only_at_their_ends(snapped, segments, spacing, first, second, small)
  }
}

proof fn edge_is_cut_only_at_its_ends(
  snapped: Snapped,
  segments: [Segment],
  spacing: Int,
  edges: [Segment],
  edge: Segment,
  spot: Spot,
) {
  require snapped.is_of(segments, spacing), snapped.has_edge_segment(edge)
  require every other in edges { snapped.has_edge_segment(other) }
  require spot.is_end_or_crossing(edges), spot.is_on(edge)
  claim spot.is_end_of(edge)

  // An end of another edge is on that edge, and a crossing is on at least one besides this.
  prove every other in edges {
    if other != edge and spot.is_on(other) { spot.is_end_of(edge) }
  } by {
    edge_segments_meet_at_ends(snapped, segments, spacing, edge, other, spot)
  }

  prove every other in edges {
    if spot.is_end_of(other) { spot.is_on(other) }
  }

  unfold spot.is_end_or_crossing(edges)
}

proof fn path_of_ends_has_two_points(path: [Size], points: [ExactPoint], segment: Segment) {
  require is_path(path, points, segment), segment.from != segment.to
  require every point in points {
    if point.spot().is_on(segment) { point.spot().is_end_of(segment) }
  }

  claim path.size == 2

  (first, last) = (points[path[0]].spot(), points[path[path.size - 1]].spot())
  if path.size == 1 {
    sameness_is_transitive(first, segment.from.spot(), segment.to.spot())
  }

  // A point between the first and the last would be the same as one of them.
  if path.size > 2 {
    second = points[path[1]].spot()
    prove path.has(path[1]) and second.is_end_of(segment)
    prove first.is_passed_before(second, segment) and second.is_passed_before(last, segment)
    if second.is_same(segment.from.spot()) {
      same_is_passed_together(first, second, segment.from, segment)
    } else {
      same_is_passed_together(second, last, segment.to, segment)
    }
  }
}

proof fn same_is_passed_together(first: Spot, second: Spot, end: Point, segment: Segment) {
  require first.is_same(end.spot()), second.is_same(end.spot())
  claim not first.is_passed_before(second, segment)
}
