import crossings { Segment, cut, snap }
import sim
import tasks { StopReport }

const segments = [Segment(0, 0, 3, 1), Segment(0, 1, 3, 0)]

test "a cut drawing panics at one past its last index" {
  sim.allow_panics(3)
  cuts = cut(segments)
  (segment, point) = (cuts.segment_count(), cuts.points.size)
  expect segment == 2 and point == 5
  expect tasks.isolated(() => cuts.path(segment).size) fails StopReport { .. }
  expect tasks.isolated(() => cuts.pieces(segment)) fails StopReport { .. }
  expect tasks.isolated(() => cuts.segments_at(point).size) fails StopReport { .. }
}

test "a snapped drawing panics at one past its last index" {
  sim.allow_panics(3)
  snapped = snap(segments, 1)
  (segment, node, edge) = (snapped.segment_count(), snapped.nodes.size, snapped.edges.size)
  expect segment == 2 and node == 5 and edge == 4
  expect tasks.isolated(() => snapped.segments_at(node).size) fails StopReport { .. }
  expect tasks.isolated(() => snapped.segments_along(edge).size) fails StopReport { .. }
  expect tasks.isolated(() => snapped.edges_of(segment)) fails StopReport { .. }
}
