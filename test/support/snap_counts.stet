// Snaps a drawing, and checks how many nodes, edges and runs it has.

import crossings { Segment, Snapped, snap }
import ./harness { expect_equal, timed }

// A run is one segment along one edge. They're counted by segment, by edge and by line.
pub data Counts { nodes: Size, edges: Size, runs: Size }

pub fn expect_counts(drawing: Str, segments: [Segment], spacing: Int, expected: Counts) {
  snapped = timed("{drawing}, {segments.size} segments", () => snap(segments, spacing))
  expect_equal("nodes", snapped.nodes.size, expected.nodes)
  expect_equal("edges", snapped.edges.size, expected.edges)

  var by_segment = 0, by_edge = 0
  for segment in 0..segments.size { by_segment += snapped.edges_of(segment).size }
  for edge in 0..snapped.edges.size { by_edge += snapped.segments_along(edge).size }
  expect_equal("runs by segment", by_segment, expected.runs)
  expect_equal("runs by edge", by_edge, expected.runs)
  timed("  its edges and lines as positions", () => expect_positions(snapped, expected.runs))
}

// Asks for every edge as a segment and for every line, and counts the lines' steps.
fn expect_positions(snapped: Snapped, runs: Size) {
  for index, edge in snapped.edges {
    expected = Segment { from: snapped.position(edge.from), to: snapped.position(edge.to) }
    expect_equal("an edge's segment", snapped.edge_segment(index), expected)
  }

  var by_line = 0
  for segment in 0..snapped.segment_count() { by_line += snapped.line(segment).size - 1 }
  expect_equal("runs by line", by_line, runs)
}
