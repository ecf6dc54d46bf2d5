// Looks up nodes and segments by the indexes that a snapped drawing gives, with no proof or check.

import crossings { Point, Segment }

fn main() {
  roads = [Segment(0, 0, 100, 0), Segment(98, 3, 41, 2), Segment(40, 4, 40, 60)]
  snapped = crossings.snap(roads, 10)
  for edge in snapped.edges {
    Console.print("{snapped.nodes[edge.from]} and {snapped.nodes[edge.to]}")
  }

  for node in snapped.path(1) {
    Console.print("{snapped.nodes[node]} at {snapped.position(node)}")
  }

  for run in snapped.edges_of(1) {
    Console.print("{snapped.segments_along(run.edge).map(other => roads[other.segment])}")
  }

  for node in snapped.path(1) {
    if snapped.nodes[node] != Point { x: 4, y: 0 } { continue }
    Console.print("{snapped.segments_at(node).map(road => roads[road])}")
  }
}
