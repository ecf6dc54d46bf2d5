// Snaps a crowd in which about half of all pairs of segments cross, under a limit on its memory.

import crossings { Point, Run, Segment }
import tasks
import ./harness { expect_equal, timed }

// Fails if the answer is wrong, or takes more than its memory.
pub fn expect_to_fit(size: Size, spacing: Int, node_count: Size, megabytes: Int) {
  limits = tasks.Limits { memory: megabytes * 1_000_000 }
  timed("crowd, {size} segments, {node_count} nodes", () => {
    tasks.isolated(limits: limits, () => expect_one_row(size, spacing, node_count))
  })
}

// Checks that the nodes are a row from (0, 0), and that every segment runs along all of it.
fn expect_one_row(size: Size, spacing: Int, node_count: Size) {
  segments = List.filled_by(size, i => Segment(0, 10 * i, 100_000_000, 7919 * i * i % 100_003))
  snapped = crossings.snap(segments, spacing)
  expect_equal("nodes", snapped.nodes, List.filled_by(node_count, x => Point { x, y: 0 }))

  whole_row = List<Size>.filled_by(node_count, node => node)
  for segment in 0..size {
    expect_equal("path {segment}", snapped.path(segment), whole_row[..])
  }

  expect_equal("edges", snapped.edges.size, node_count - 1)
  for edge in 0..snapped.edges.size {
    runs = List.filled_by(size, segment => Run { edge, segment, direction: :with_edge })
    expect_equal("runs along edge {edge}", snapped.segments_along(edge), runs[..])
  }
}
