// Makes drawings that are full of the cases that break geometry code.

import crossings { ExactPoint, Point, Segment, meet }
import random { Rng }

pub type Style =
  | small_grid   // Many segments share points and lines.
  | huge_grid    // The same, stretched over all the coordinates that there are.
  | nudged_grid  // A huge grid whose points are moved by up to 1, so that most calls are close.
  | far_grid     // A small grid in a corner, where floats can't tell its points apart.
  | extremes     // Each coordinate is at an edge of an Int, or of half an Int.
  | any_size     // Each coordinate has a random number of bits.
  | anywhere

const extremes = [
  Int.min_value(),
  Int.min_value() + 1,
  -(1 << 62),
  -1,
  0,
  1,
  1 << 62,
  Int.max_value() - 1,
  Int.max_value(),
]

// Three of these steps each way from 0 come within 1 of the largest Int.
const huge_step = Int.max_value() / 3

fn coordinate(edit rng: Rng, style: Style) -> Int {
  line = rng.below(7) - 3
  match style {
    :small_grid => line
    :huge_grid => line * huge_step
    :nudged_grid => line * huge_step + (rng.below(3) - 1)
    :far_grid => Int.max_value() - 3 + line
    :extremes => extremes[rng.below(extremes.size)]
    :any_size => Int.wrap(rng.next()) >> rng.below(64)
    :anywhere => Int.wrap(rng.next())
  }
}

pub fn point(edit rng: Rng, style: Style) -> Point {
  Point { x: coordinate(edit rng, style), y: coordinate(edit rng, style) }
}

pub fn segment(edit rng: Rng, style: Style) -> Segment {
  Segment { from: point(edit rng, style), to: point(edit rng, style) }
}

pub fn segments(edit rng: Rng, style: Style, count: Size) -> List<Segment> {
  List.filled_by(count, _ => segment(edit rng, style))
}

// Returns all 81 segments between the points of a 3 by 3 grid, whose lines are at these x and y.
pub fn grid_segments(lines: [Int; 3]) -> List<Segment> {
  points = List.filled_by(9, i => Point { x: lines[i / 3], y: lines[i % 3] })
  List.filled_by(81, i => Segment { from: points[i / 9], to: points[i % 9] })
}

// Returns the same drawing, with its segments shuffled and about half of them reversed.
pub fn shuffled_and_reversed(edit rng: Rng, drawing: [Segment]) -> List<Segment> {
  var changed = drawing.map(given => if rng.chance(0.5) { given.reversed() } else { given })
  rng.shuffle(edit changed)
  changed
}

// Returns a spacing for a grid. It's often one whose borders and corners the drawing lands on.
pub fn spacing(edit rng: Rng, style: Style) -> Int {
  small = 1 + rng.below(4)
  if rng.chance(0.25) { return small }
  match style {
    :small_grid | :far_grid => small
    :huge_grid | :nudged_grid => huge_step * min(small, 3)
    :extremes => extremes[5 + rng.below(4)]
    :any_size => max(1, Int(rng.next() >> 1) >> rng.below(63))
    :anywhere => max(1, Int(rng.next() >> 1) >> rng.below(5))
  }
}

pub fn crossing(a: Segment, b: Segment) -> ExactPoint {
  :cross(point) = meet(a, b) else panic("they should cross")
  point
}

pub data Crossing { a: Segment, b: Segment, point: ExactPoint }

// Draws pairs of segments until one of them crosses.
pub fn any_crossing(edit rng: Rng, style: Style) -> Crossing {
  loop {
    (a, b) = (segment(edit rng, style), segment(edit rng, style))
    if meet(a, b) is :cross(at) { return Crossing { a, b, point: at } }
  }
}
