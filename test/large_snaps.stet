// Snaps large drawings whose answers are known, and prints how long each took. Several would never
// finish if a segment were tested against each cell that it passes, or each node that's near it.

import crossings { Point, Segment, Snapped }
import random

const low = Int.min_value()
const high = Int.max_value()

// A run is one segment along one edge. They're counted both by segment and by edge.
data Counts { nodes: Size, edges: Size, runs: Size }
data WrongCounts { drawing: Text, found: Counts, expected: Counts }

fn timed_snap(drawing: Str, segments: [Segment], spacing: Int) -> Snapped {
  start = Clock.monotonic()
  snapped = crossings.snap(segments, spacing)
  time = Clock.monotonic() - start
  Console.print("{drawing}: {segments.size} segments, {snapped.nodes.size} nodes, {time}")
  snapped
}

fn check(drawing: Str, segments: [Segment], spacing: Int, expected: Counts) {
  snapped = timed_snap(drawing, segments, spacing)
  var by_segment = 0, by_edge = 0
  for segment in 0..segments.size { by_segment += snapped.edges_of(segment).size }
  for edge in 0..snapped.edges.size { by_edge += snapped.segments_along(edge).size }
  for runs in [by_segment, by_edge] {
    found = Counts { nodes: snapped.nodes.size, edges: snapped.edges.size, runs }
    if found != expected { fail WrongCounts { drawing, found, expected } }
  }
}

// A town with n by n corners, each somewhere in its own block, and roads to the north and east.
fn check_roads(n: Size) {
  block = 1_000_000
  var rng = random.new(1), roads = List<Segment>()
  corners = List.filled_by(n * n, i => Point {
    x: block * (i / n) + rng.below(block / 4),
    y: block * (i % n) + rng.below(block / 4),
  })

  for i, from in corners {
    if i % n < n - 1 { roads.push(Segment { from, to: corners[i + 1] }) }
    if i / n < n - 1 { roads.push(Segment { from, to: corners[i + n] }) }
  }

  apart = Counts { nodes: n * n, edges: roads.size, runs: roads.size }
  check("roads, fine", roads, 1, apart)
  check("roads, a cell for each block", roads, block, apart)

  // A cell is nine blocks wide, so one road in nine leaves its cell.
  lines = (n + 3) / 9 + 1
  (edges, runs) = (2 * lines * (lines - 1), 2 * n * (lines - 1))
  check("roads, coarse", roads, 9 * block, Counts { nodes: lines * lines, edges, runs })
  check("roads, one cell", roads, high, Counts { nodes: 1, edges: 0, runs: 0 })
}

// Parallel segments, five cells apart, whose ends are anywhere along one long, thin strip.
fn check_hatching(drawing: Str, n: Size, run: Int, rise: Int) {
  var rng = random.new(1)
  segments = List.filled_by(n, i => {
    (start, end) = (-rng.below(1 << 50), 1 + rng.below(1 << 50))
    (x, y) = if run > rise.abs() { (0, 50 * i) } else { (50 * i, 0) }
    Segment(x + start * run, y + start * rise, x + end * run, y + end * rise)
  })

  check(drawing, segments, 10, Counts { nodes: 2 * n, edges: n, runs: n })
}

// Each of n upright segments crosses each of n level ones, so it stops n times in one column.
fn check_lattice(n: Size) {
  upright = List.filled_by(n, i => Segment(i, -1, i, n))
  level = List.filled_by(n, i => Segment(-1, i, n, i))
  edges = 2 * n * (n + 1)
  check("lattice", upright + level, 1, Counts { nodes: n * n + 4 * n, edges, runs: edges })
}

// Many copies of a segment pass right beside many nodes, and reach none of them.
fn check_near_misses(n: Size) {
  copies = List.filled(n, Segment(low, low, high, high))
  dots = List.filled_by(n, i => Segment(i, i + 1, i, i + 1))
  check("near misses", copies + dots, 1, Counts { nodes: n + 2, edges: 1, runs: n })
}

fn main() {
  check_roads(708)
  check_hatching("hatching", 100_000, run: 1000, rise: 999)
  check_hatching("steep hatching", 100_000, run: 3, rise: -1000)
  check_lattice(1000)
  check_near_misses(500_000)
}
