// The rules that are about more than one call. Each is proved for all its arguments.

part of crossings

// A point is on both segments exactly when it's part of what `meet` says that they have in common.
pub proof fn meeting_is_what_both_have(a: Segment, b: Segment, spot: Spot) {
  claim (spot.is_on(a) and spot.is_on(b)) == meet(a, b).has(spot)

  // Either each segment reaches the other's line, or they're on one line, or one is off to a side.
  cross_product_from_ends(a, b)
  ends_are_in_line(a)
  ends_are_in_line(b)
  if straddles(a, b) and straddles(b, a) {
    lines_meet_on_segment(a, b)

    // A touch and a crossing are both the point that's on both lines.
    if meet(a, b) is :touch(point) { straddling_segments_meet(a, b, point.spot(), spot) }
    if meet(a, b) is :cross(point) { straddling_segments_meet(a, b, point.spot(), spot) }
  } else if is_along(a, b) and is_along(b, a) {
    segments_in_line_meet(a.ascending(), b.ascending(), spot)
  } else {
    if spot.is_on(a) and not straddles(a, b) { same_side_as_ends(spot, a, b) }
    if spot.is_on(b) and not straddles(b, a) { same_side_as_ends(spot, b, a) }
  }
}

// Swapping two segments, or reversing either, changes neither how they meet nor where.
pub proof fn order_is_ignored(a: Segment, b: Segment) {
  claim meet(b, a) == meet(a, b) by { swapping_is_ignored(a, b) }
  claim meet(a.reversed(), b) == meet(a, b) by { reversing_is_ignored(a, b) }
  claim meet(a, b.reversed()) == meet(a, b) by { reversing_the_second_is_ignored(a, b) }
}

// If three segments pass through one point, then two pairs that cross do so at equal points.
pub proof fn three_segments_share_one_point(a: Segment, b: Segment, c: Segment, spot: Spot) {
  require spot.is_on(a), spot.is_on(b), spot.is_on(c)
  claim if meet(a, b) is :cross(first) and meet(b, c) is :cross(second) { first == second }

  // Each crossing is the only point that its pair have in common, so both are this spot.
  meeting_is_what_both_have(a, b, spot)
  meeting_is_what_both_have(b, c, spot)
  if meet(a, b) is :cross(first) and meet(b, c) is :cross(second) {
    sameness_is_transitive(spot, first.spot(), second.spot())
  }
}

// Unless it's told otherwise, `round` goes to the nearest whole number, and a tie to the even one.
pub proof fn ties_round_to_even(point: ExactPoint) {
  spec spot = point.spot()
  claim big.is_rounded_quotient(point.round().x, spot.x, spot.scale, :half_even)
  claim big.is_rounded_quotient(point.round().y, spot.y, spot.scale, :half_even)
}

// A segment's path has a point exactly when that's one of its ends, or `meet` says that another
// segment touches it, crosses it, or starts or stops overlapping it there.
pub proof fn cuts_are_where_segments_meet(segments: [Segment], index: Size, point: ExactPoint) {
  require index < segments.size <= Size.max_items()

  // Release trick 3: `meet` claims never to panic and to terminate, so this holds. But a user's
  // release can't prove this law unless it's told.
  require every other in segments { meet(segments[index], other) returns _ }

  spec (cuts, segment, spot) = (cut(segments), segments[index], point.spot())
  claim (any at in cuts.path(index) { cuts.points[at].spot().is_same(spot) })
    == (spot.is_end_of(segment) or any other in segments { meet(segment, other).cuts_at(spot) })

  path_has_its_points(cuts.path(index), cuts.points, segments, segment, point)
  meetings_are_ends_or_crossings(segments, index, spot)
}

// If two paths pass through one place, they name it by the same index. So however many segments
// pass through a point, it's one shared point.
pub proof fn paths_share_their_points(segments: [Segment], a: Size, b: Size) {
  require a < segments.size, b < segments.size, segments.size <= Size.max_items()

  spec cuts = cut(segments)
  claim every first in cuts.path(a) {
    every second in cuts.path(b) {
      (first == second) == (cuts.points[first] == cuts.points[second])
    }
  }

  unfold is_path(cuts.path(a), cuts.points, segments[a])
  unfold is_path(cuts.path(b), cuts.points, segments[b])
  unfold are_in_order(cuts.points)
}

// Two segments that have a point in common share a node once they're snapped.
pub proof fn snapping_keeps_meetings(
  snapped: Snapped,
  segments: [Segment],
  spacing: Int,
  a: Size,
  b: Size,
  spot: Spot,
) {
  require snapped.is_of(segments, spacing), a < segments.size, b < segments.size
  require spot.is_on(segments[a]), spot.is_on(segments[b])
  claim any node in snapped.path(a) { snapped.path(b).has(node) }

  // If they don't cross, then one has an end on the other.
  (first, second) = (segments[a], segments[b])
  shared = if cross_product(first, second) != 0 { spot } else { later_start(first, second).spot() }
  if cross_product(first, second) == 0 { parallels_share_ends(first, second, spot) }
  shared_point_is_a_shared_node(snapped, segments, spacing, a, b, shared)
}

// Each point of a snapped segment is at most half a spacing from some point of the given one. The
// point is between a node of the path and the next, or is the last node.
pub proof fn snapping_stays_near(
  snapped: Snapped,
  segments: [Segment],
  spacing: Int,
  index: Size,
  step: Size,
  spot: Spot,
) {
  require snapped.is_of(segments, spacing), index < segments.size

  spec path = snapped.path(index)

  require step < path.size
  require spot.is_on(snapped.course(path[step], path[min(step + 1, path.size - 1)]))

  claim any given: Spot {
    given.is_on(segments[index]) and spot.stands_near(given, spacing)
  }

  (from, to) = (path[step], path[min(step + 1, path.size - 1)])
  unfold is_snapped_path(path, snapped.nodes, segments[index], spacing)
  stretch = Stretch.of(segments[index], snapped.nodes[from], snapped.nodes[to], spacing)
  stretch_is_valid(segments[index], snapped.nodes[from], snapped.nodes[to], spacing)
  twin_is_around(stretch, spot)
  given = stretch.twin(spot)
  prove given.is_on(segments[index]) and spot.stands_near(given, spacing)
}

// The only nodes on an edge are its own two ends.
pub proof fn no_node_is_inside_an_edge(
  snapped: Snapped,
  segments: [Segment],
  spacing: Int,
  edge: Edge,
  node: Size,
) {
  require snapped.is_of(segments, spacing), snapped.edges.has(edge), node < snapped.nodes.size
  claim edge.from < edge.to < snapped.nodes.size
  claim snapped.nodes[node].spot().is_on(snapped.course(edge.from, edge.to))
    == (node == edge.from or node == edge.to)

  edge_has_a_stretch(snapped, segments, spacing, edge)
  point = snapped.nodes[node]
  if point.spot().is_on(snapped.course(edge.from, edge.to)) {
    node_on_edge_is_an_end(snapped.stretch_of(edge, segments, spacing), segments, point)
  }
}

// Two drawings have the same nodes and edges if they have the same segments, in any order and
// either way round.
pub proof fn snapping_ignores_order(
  first: Snapped,
  first_segments: [Segment],
  second: Snapped,
  second_segments: [Segment],
  spacing: Int,
) {
  require first.is_of(first_segments, spacing), second.is_of(second_segments, spacing)
  require every segment in first_segments { segment.is_among(second_segments) }
  require every segment in second_segments { segment.is_among(first_segments) }
  claim first.nodes == second.nodes and first.edges == second.edges

  same_segments_keep_nodes(first_segments, second_segments, spacing)
  same_segments_keep_nodes(second_segments, first_segments, spacing)
  same_points_in_order(first.nodes, second.nodes)
  same_segments_keep_edges(first, first_segments, second, second_segments, spacing)
  same_segments_keep_edges(second, second_segments, first, first_segments, spacing)
  same_edges_in_order(first.edges, second.edges)
}

// If two edges have a point in common, it's a node that's an end of both.
pub proof fn edges_meet_only_at_their_ends(
  snapped: Snapped,
  segments: [Segment],
  spacing: Int,
  a: Edge,
  b: Edge,
  spot: Spot,
) {
  require snapped.is_of(segments, spacing), snapped.edges.has(a), snapped.edges.has(b), a != b
  claim a.from < a.to < snapped.nodes.size and b.from < b.to < snapped.nodes.size
  claim if spot.is_on(snapped.course(a.from, a.to)) and spot.is_on(snapped.course(b.from, b.to)) {
    any node in [a.from, a.to] {
      (node == b.from or node == b.to) and spot.is_same(snapped.nodes[node].spot())
    }
  }

  edge_has_a_stretch(snapped, segments, spacing, a)
  edge_has_a_stretch(snapped, segments, spacing, b)
  unfold are_rising(snapped.nodes)
  (first, second) =
    (snapped.stretch_of(a, segments, spacing), snapped.stretch_of(b, segments, spacing))
  if spot.is_on(first.edge()) and spot.is_on(second.edge()) {
    steps_meet_at_an_end(first, second, segments, spot)
  }
}

// Cutting a snapped drawing's edges, as `edge_segment` gives them, leaves each in one piece. That
// goes for all of them or just some, in any order.
pub proof fn cutting_leaves_edges_whole(
  snapped: Snapped,
  segments: [Segment],
  spacing: Int,
  edges: [Segment],
  index: Size,
) {
  require snapped.is_of(segments, spacing), every edge in edges { snapped.has_edge_segment(edge) }
  require index < edges.size <= Size.max_items()

  spec cuts = cut(edges)
  claim cuts.path(index).size == 2 and cuts.pieces(index).size == 1

  edge = edges[index]
  prove every point in cuts.points {
    if point.spot().is_on(edge) { point.spot().is_end_of(edge) }
  } by {
    edge_is_cut_only_at_its_ends(snapped, segments, spacing, edges, edge, point.spot())
  }

  edge_segment_has_length(snapped, segments, spacing, edge)
  path_of_ends_has_two_points(cuts.path(index), cuts.points, edge)
}
