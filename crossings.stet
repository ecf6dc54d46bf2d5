// Decides exactly how line segments with 64-bit coordinates meet, and snaps them to a grid.

pub module

part exact_point
part meeting
part rounding
part cuts
part grid
part snapping
part snapping/stops
part snapping/paths
part snapping/edges
part positions
part on_paper
part laws
part proofs/cuts
part proofs/edges
part proofs/gaps
part proofs/geometry
part proofs/grid
part proofs/levels
part proofs/meeting
part proofs/neighbors
part proofs/nodes
part proofs/planarity
part proofs/positions
part proofs/ranks
part proofs/snapping
part proofs/steps
part proofs/stops
part proofs/stretches
part proofs/symmetry

import big
import json { Json }
import ./estimates
import ./sweep/columns
import ./sweep/lists { Entry, Lists, is_rising }
import ./sweep/strand
import ./sweep/sweep { Tour }
import ./sweep/visits
import ./wide { Wide }

// Any two Ints make a point. Points are ordered by x, and then by y.
pub data Point { x: Int, y: Int }

Point is Ordered
Point is Json

Point is Shown {
  fn text(self) -> Text { "({@x}, {@y})" }
}

// A segment includes both its ends. They may be the same, and then it's just that point.
pub data Segment { from: Point, to: Point }

Segment is Json

Segment is Shown {
  fn text(self) -> Text { "{@from} to {@to}" }
}

// Where a point is, as seen when looking along a line with x to the right and y up. On a screen
// whose y goes down, left and right change places.
pub type Side = left | on | right

pub fn Segment.new(x1: Int, y1: Int, x2: Int, y2: Int) -> Segment {
  Segment { from: Point { x: x1, y: y1 }, to: Point { x: x2, y: y2 } }
}

pub fn Segment.reversed(self) -> Segment {
  claim result.from == @to and result.to == @from

  Segment { from: @to, to: @from }
}

// Returns the same segment, starting from the lesser of its ends.
internal fn Segment.ascending(self) -> Segment {
  if @from <= @to { self } else { @reversed() }
}

// Says which side of the endless line through a segment this point is on. If the segment has no
// length, every point is in line with it, and so is `:on`.
pub fn Point.side_of(self, line: Segment) -> Side {
  claim result.sign() == @spot().leftness(line).sign()
  claim never panics

  line.turn_to(Segment { from: line.from, to: self })
}

// Says which way the other segment heads, compared with this one. It's `:on` if they're parallel.
internal inline fn Segment.turn_to(self, other: Segment) -> Side {
  claim result.sign() == cross_product(self, other).sign()

  // Unless a segment spans half of all the coordinates, the products fit in an i128.
  if @to.x.checked_sub(@from.x) is some(dx)
      and @to.y.checked_sub(@from.y) is some(dy)
      and other.to.x.checked_sub(other.from.x) is some(other_dx)
      and other.to.y.checked_sub(other.from.y) is some(other_dy) {
    leftward = i128(dx) * other_dy
    rightward = i128(dy) * other_dx
    return side_by_sign(Int(leftward > rightward) - Int(leftward < rightward))
  }

  side_by_sign(@dx().times(other.dy()).compare(@dy().times(other.dx())))
}

// Returns the cross product of the two segments' directions.
inline fn Segment.cross(self, other: Segment) -> Wide<129> {
  claim result.value() == cross_product(self, other)

  @dx().times(other.dy()).minus(@dy().times(other.dx()))
}

inline fn Segment.dx(self) -> Wide<64> { wide.difference(@to.x, @from.x) }
inline fn Segment.dy(self) -> Wide<64> { wide.difference(@to.y, @from.y) }

fn side_by_sign(sign: Int) -> Side {
  if sign > 0 { :left } else if sign < 0 { :right } else { :on }
}
