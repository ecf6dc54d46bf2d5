// Names each of the package's calls in a proof, and makes none of them in code.

import big
import crossings { Cuts, ExactPoint, Point, Segment, Snapped, Spot, cut, meet, snap }

pub proof fn segments_keep_their_ends(x1: Int, y1: Int, x2: Int, y2: Int) {
  claim Segment.new(x1, y1, x2, y2).reversed().to == Point { x: x1, y: y1 }
}

pub proof fn an_overlap_ascends(a: Segment, b: Segment) {
  claim if meet(a, b) is :overlap(stretch) { stretch.from < stretch.to }
}

pub proof fn a_point_is_as_exact_as_its_copy(point: Point, line: Segment) {
  claim point.exact().side_of(line).sign() == point.side_of(line).sign()
  claim point.exact().is_on(line) == point.spot().is_on(line)
}

pub proof fn a_point_ties_with_itself(point: ExactPoint, line: Segment) {
  claim point.compare(point) == 0 and line.compare_along(point, point) == 0
}

pub proof fn a_point_keeps_its_value(point: ExactPoint) {
  spec spot = point.spot()
  claim if point.x() returns x { x.is_ratio(spot.x, spot.scale) }
  claim if point.y() returns y { y.is_ratio(spot.y, spot.scale) }
  claim big.is_rounded_quotient(point.round(:floor).x, spot.x, spot.scale, :floor)

  // The package claims nothing of these floats, so this only names the call.
  claim if point.to_floats() returns floats { identical(floats, point.to_floats()) }
}

pub proof fn cutting_keeps_each_segment(segments: [Segment]) {
  require segments.size <= Size.max_items()

  spec cuts = cut(segments)
  claim cuts.segment_count() == segments.size
  claim every at, point in cuts.points {
    crossings.are_segments_at(cuts.segments_at(at), point.spot(), segments)
  }
}

pub proof fn pieces_join_a_path(cuts: Cuts, segment: Size) {
  require segment < cuts.segment_count()
  claim cuts.pieces(segment).size == cuts.path(segment).size - 1
}

pub proof fn snapping_keeps_a_junction(roads: [Segment], spacing: Int, spot: Spot) {
  require 2 <= roads.size <= Size.max_items(), spot.is_on(roads[0]), spot.is_on(roads[1])
  claim if snap(roads, spacing) returns map {
    any node in map.path(0) { map.path(1).has(node) }
  }

  if snap(roads, spacing) returns map {
    crossings.snapping_keeps_meetings(map, roads, spacing, 0, 1, spot)
  }
}

pub proof fn runs_follow_a_path(map: Snapped, road: Size, node: Size, edge: Size) {
  require road < map.segment_count(), node < map.nodes.size, edge < map.edges.size
  claim map.edges_of(road).size == map.path(road).size - 1
  claim map.segments_at(node).has(road) == map.path(road).has(node)
  claim every run in map.segments_along(edge) { run.edge == edge }
}

pub proof fn positions_are_grid_points(map: Snapped, road: Size, node: Size, edge: Size) {
  require road < map.segment_count(), node < map.nodes.size, edge < map.edges.size
  claim if map.position(node) returns point { map.is_at(node, point) }
  claim if map.edge_segment(edge) returns segment { map.has_edge_segment(segment) }
  claim if map.line(road) returns points { points.size == map.path(road).size }
}
