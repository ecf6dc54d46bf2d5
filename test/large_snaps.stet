// Snaps large drawings whose answers are known, and prints how long each took. Several would never
// finish if a segment were tested against each cell that it passes, or each node that's near it.

import crossings { Segment }
import random
import ./support/snap_counts { Counts, expect_counts }

const low = Int.min_value()
const high = Int.max_value()

// Parallel segments, five cells apart, whose ends are anywhere along one long, thin strip.
fn check_hatching(drawing: Str, n: Size, run: Int, rise: Int) {
  var rng = random.new(1)
  segments = List.filled_by(n, i => {
    (start, end) = (-rng.below(1 << 50), 1 + rng.below(1 << 50))
    (x, y) = if run > rise.abs() { (0, 50 * i) } else { (50 * i, 0) }
    Segment(x + start * run, y + start * rise, x + end * run, y + end * rise)
  })

  expect_counts(drawing, segments, 10, Counts { nodes: 2 * n, edges: n, runs: n })
}

// Each of n upright segments crosses each of n level ones, so it stops n times in one column.
fn check_lattice(n: Size) {
  upright = List.filled_by(n, i => Segment(i, -1, i, n))
  level = List.filled_by(n, i => Segment(-1, i, n, i))
  edges = 2 * n * (n + 1)
  expect_counts("lattice", upright + level, 1, Counts { nodes: n * n + 4 * n, edges, runs: edges })
}

// Many copies of a segment pass right beside many nodes, and reach none of them.
fn check_near_misses(n: Size) {
  copies = List.filled(n, Segment(low, low, high, high))
  dots = List.filled_by(n, i => Segment(i, i + 1, i, i + 1))
  expect_counts("near misses", copies + dots, 1, Counts { nodes: n + 2, edges: 1, runs: n })
}

fn main() {
  check_hatching("hatching", 100_000, run: 1000, rise: 999)
  check_hatching("steep hatching", 100_000, run: 3, rise: -1000)
  check_lattice(1000)
  check_near_misses(500_000)
}
