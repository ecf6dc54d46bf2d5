// Snaps a crowd in which about half of all pairs of segments cross, under a limit on its memory.

import crossings { Point, Run, Segment }
import tasks

pub data WrongAnswer { part: Text }

// Checks that the nodes are a row from (0, 0), and that every segment runs along all of it.
fn check_answer(size: Size, spacing: Int, node_count: Size) {
  segments = List.filled_by(size, i => Segment(0, 10 * i, 100_000_000, 7919 * i * i % 100_003))
  snapped = crossings.snap(segments, spacing)
  if snapped.nodes != List.filled_by(node_count, x => Point { x, y: 0 }) {
    fail WrongAnswer { part: "nodes" }
  }

  whole_row = List<Size>.filled_by(node_count, node => node)
  for segment in 0..size {
    if snapped.path(segment) != whole_row { fail WrongAnswer { part: "path {segment}" } }
  }

  if snapped.edges.size != node_count - 1 { fail WrongAnswer { part: "edges" } }
  for edge in 0..snapped.edges.size {
    runs = List.filled_by(size, segment => Run { edge, segment, direction: :with_edge })
    if snapped.segments_along(edge) != runs { fail WrongAnswer { part: "edge {edge}" } }
  }
}

// Fails if the answer is wrong, or takes more than its memory. It prints how long that took.
pub fn check(size: Size, spacing: Int, node_count: Size, megabytes: Int) {
  start = Clock.monotonic()
  limits = tasks.Limits { memory: megabytes * 1_000_000 }
  tasks.isolated(limits: limits, () => check_answer(size, spacing, node_count))
  Console.print("crowd: {size} segments, {node_count} nodes, {Clock.monotonic() - start}")
}
