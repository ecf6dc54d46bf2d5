// Snaps a million road segments to grids from the finest to the coarsest.

import crossings { Point, Segment }
import random
import ./support/snap_counts { Counts, expect_counts }

// A town with n by n corners, each somewhere in its own block, and roads to the north and east.
fn check_roads(n: Size) {
  block = 1_000_000
  var rng = random.new(1), roads = List<Segment>()
  corners = List.filled_by(n * n, i => Point {
    x: block * (i / n) + rng.below(block / 4),
    y: block * (i % n) + rng.below(block / 4),
  })

  for i, from in corners {
    if i % n < n - 1 { roads.push(Segment { from, to: corners[i + 1] }) }
    if i / n < n - 1 { roads.push(Segment { from, to: corners[i + n] }) }
  }

  apart = Counts { nodes: n * n, edges: roads.size, runs: roads.size }
  expect_counts("roads, fine", roads, 1, apart)
  expect_counts("roads, a cell for each block", roads, block, apart)

  // A cell is nine blocks wide, so one road in nine leaves its cell.
  lines = (n + 3) / 9 + 1
  (edges, runs) = (2 * lines * (lines - 1), 2 * n * (lines - 1))
  expect_counts("roads, coarse", roads, 9 * block, Counts { nodes: lines * lines, edges, runs })
  expect_counts("roads, one cell", roads, Int.max_value(), Counts { nodes: 1, edges: 0, runs: 0 })
}

fn main() { check_roads(708) }
