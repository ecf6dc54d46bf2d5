// Snaps a drawing for the scripts beside this, prints how long that took, and checks its counts.

import crossings { Segment, Snapped }

// A run is one segment along one edge. They're counted both by segment and by edge.
pub data Counts { nodes: Size, edges: Size, runs: Size }
pub data WrongCounts { drawing: Text, found: Counts, expected: Counts }

fn timed_snap(drawing: Str, segments: [Segment], spacing: Int) -> Snapped {
  start = Clock.monotonic()
  snapped = crossings.snap(segments, spacing)
  time = Clock.monotonic() - start
  Console.print("{drawing}: {segments.size} segments, {snapped.nodes.size} nodes, {time}")
  snapped
}

pub fn check(drawing: Str, segments: [Segment], spacing: Int, expected: Counts) {
  snapped = timed_snap(drawing, segments, spacing)
  var by_segment = 0, by_edge = 0
  for segment in 0..segments.size { by_segment += snapped.edges_of(segment).size }
  for edge in 0..snapped.edges.size { by_edge += snapped.segments_along(edge).size }
  for runs in [by_segment, by_edge] {
    found = Counts { nodes: snapped.nodes.size, edges: snapped.edges.size, runs }
    if found != expected { fail WrongCounts { drawing, found, expected } }
  }
}
