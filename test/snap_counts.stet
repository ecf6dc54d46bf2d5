// Snaps a drawing for the scripts beside this, prints how long that took, and checks its counts.

import crossings { Segment, Snapped }

// A run is one segment along one edge. They're counted by segment, by edge and by line.
pub data Counts { nodes: Size, edges: Size, runs: Size }
pub data WrongCounts { drawing: Text, found: Counts, expected: Counts }
pub data WrongEdge { drawing: Text, edge: Size }

fn timed_snap(drawing: Str, segments: [Segment], spacing: Int) -> Snapped {
  start = Clock.monotonic()
  snapped = crossings.snap(segments, spacing)
  time = Clock.monotonic() - start
  Console.print("{drawing}: {segments.size} segments, {snapped.nodes.size} nodes, {time}")
  snapped
}

// Asks for every edge as a segment and for every line, and counts the lines' steps.
fn timed_positions(drawing: Str, snapped: Snapped) -> Int {
  start = Clock.monotonic()
  for index, edge in snapped.edges {
    expected = Segment { from: snapped.position(edge.from), to: snapped.position(edge.to) }
    if snapped.edge_segment(index) != expected { fail WrongEdge { drawing, edge: index } }
  }

  var steps = 0
  for segment in 0..snapped.segment_count() { steps += snapped.line(segment).size - 1 }
  Console.print("  its edges and lines as positions: {Clock.monotonic() - start}")
  steps
}

pub fn check(drawing: Str, segments: [Segment], spacing: Int, expected: Counts) {
  snapped = timed_snap(drawing, segments, spacing)
  var by_segment = 0, by_edge = 0
  for segment in 0..segments.size { by_segment += snapped.edges_of(segment).size }
  for edge in 0..snapped.edges.size { by_edge += snapped.segments_along(edge).size }
  by_line = timed_positions(drawing, snapped)
  for runs in [by_segment, by_edge, by_line] {
    found = Counts { nodes: snapped.nodes.size, edges: snapped.edges.size, runs }
    if found != expected { fail WrongCounts { drawing, found, expected } }
  }
}
