// Cuts large drawings whose answers are known, and prints how long each took. Several would take
// quadratic time if pairs of segments were tested, and so would never finish.

import crossings { Point, Segment }
import random
import ./support/harness { expect_equal, timed }

const low = Int.min_value()
const high = Int.max_value()

// Checks how many points a drawing has, and how many pieces.
fn expect_counts(drawing: Str, segments: [Segment], points: Size, pieces: Size) {
  cuts = timed("{drawing}, {segments.size} segments", () => crossings.cut(segments))
  expect_equal("points", cuts.points.size, points)

  var found = 0
  for segment in 0..segments.size { found += cuts.path(segment).size - 1 }
  expect_equal("pieces", found, pieces)
}

// Each of n flat segments crosses each of n steep ones, and no two have the same slope.
fn check_weave(drawing: Str, n: Size, center: Int, reach: Int) {
  var rng = random.new(1), segments = List<Segment>()
  gap = reach / n
  for i in 0..n {
    offset = center - reach / 2 + i * gap
    segments.push(
      Segment(center - reach, offset + rng.below(gap), center + reach, offset + rng.below(gap))
    )
    segments.push(
      Segment(offset + rng.below(gap), center - reach, offset + rng.below(gap), center + reach)
    )
  }

  expect_counts(drawing, segments, points: n * n + 4 * n, pieces: 2 * n * (n + 1))
}

// Whole columns of crossings have the same x.
fn check_lattice(n: Size) {
  rising = List.filled_by(n, i => Segment(i - 1, -i - 1, i + n, n - i))
  falling = List.filled_by(n, i => Segment(i - 1, i + 1, i + n, i - n))
  expect_counts("lattice", rising + falling, points: n * n + 4 * n, pieces: 2 * n * (n + 1))
}

// They all pass through (-1/2, -1/2).
fn check_star(n: Size) {
  segments = List.filled_by(n, i => Segment(low, low + i, high, high - i))
  expect_counts("star", segments, points: 2 * n + 1, pieces: 2 * n)
}

// Every two have overlapping bounding boxes, but none meet.
fn check_hatching(n: Size) {
  segments = List.filled_by(n, i => Segment(i, 0, n + i, n))
  expect_counts("hatching", segments, points: 2 * n, pieces: n)
}

fn check_copies(n: Size) {
  expect_counts("copies", List.filled(n, Segment(low, low, high, high)), points: 2, pieces: n)
}

// Short segments that are joined end to end, as on a map.
fn check_contours(n: Size) {
  var rng = random.new(1), segments = List<Segment>()
  for row in 0..n {
    corners = List.filled_by(n + 1, i => Point {
      x: 1000 * i + rng.below(1000),
      y: 1000 * row + rng.below(1000),
    })

    for i in 0..n {
      segments.push(Segment { from: corners[i], to: corners[i + 1] })
    }
  }

  expect_counts("contours", segments, points: n * (n + 1), pieces: n * n)
}

fn main() {
  check_contours(1000)
  check_weave("32-bit weave", 1000, center: 0, reach: 1 << 31)
  check_weave("64-bit weave", 1000, center: 0, reach: high)
  check_weave("far weave", 1000, center: high - 10_000, reach: 10_000)
  check_lattice(1000)
  check_star(1_000_000)
  check_hatching(1_000_000)
  check_copies(1_000_000)
}
