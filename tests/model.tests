// A plain, slow version of the geometry, in fractions of any size. It calls nothing of the package.

import big { Integer }
import crossings { ExactPoint, Point, Segment, Side }

// A fraction in lowest terms, with a positive denominator.
pub data Ratio { top: Integer, bottom: Integer }

pub fn ratio(top: Integer, bottom: Integer) -> Ratio {
  common = Integer.from_sign_and_magnitude(bottom.negative, top.magnitude.gcd(bottom.magnitude))
  reduced_top = top.div_rem_floor(common) else panic("a denominator is 0")
  reduced_bottom = bottom.div_rem_floor(common) else panic("a denominator is 0")
  Ratio { top: reduced_top.quotient, bottom: reduced_bottom.quotient }
}

pub fn whole(n: Int) -> Ratio {
  Ratio { top: Integer.from_int(n), bottom: Integer.from_int(1) }
}

pub fn Ratio.plus(self, other: Ratio) -> Ratio {
  ratio(@top.mul(other.bottom).add(other.top.mul(@bottom)), @bottom.mul(other.bottom))
}

pub fn Ratio.minus(self, other: Ratio) -> Ratio { @plus(Ratio { ..other, top: other.top.neg() }) }

pub fn Ratio.times(self, other: Ratio) -> Ratio {
  ratio(@top.mul(other.top), @bottom.mul(other.bottom))
}

pub fn Ratio.over(self, other: Ratio) -> Ratio {
  ratio(@top.mul(other.bottom), @bottom.mul(other.top))
}

pub fn Ratio.compare(self, other: Ratio) -> Int {
  @top.mul(other.bottom).compare(other.top.mul(@bottom))
}

pub data Vector { x: Ratio, y: Ratio }

pub fn vector(point: Point) -> Vector { Vector { x: whole(point.x), y: whole(point.y) } }

// Reads an answer of the package's, so that a test can compare it with the model's.
pub fn exact_vector(point: ExactPoint) -> Vector {
  Vector {
    x: Ratio { top: point.x().numerator, bottom: point.x().denominator },
    y: Ratio { top: point.y().numerator, bottom: point.y().denominator },
  }
}

fn Vector.dot(self, other: Vector) -> Ratio { @x.times(other.x).plus(@y.times(other.y)) }

fn Vector.minus(self, other: Vector) -> Vector {
  Vector { x: @x.minus(other.x), y: @y.minus(other.y) }
}

fn Vector.cross(self, other: Vector) -> Ratio { @x.times(other.y).minus(@y.times(other.x)) }

fn direction(segment: Segment) -> Vector { vector(segment.to).minus(vector(segment.from)) }

pub fn side(point: Vector, line: Segment) -> Side {
  match direction(line).cross(point.minus(vector(line.from))).top.sign() {
    1 => :left
    0 => :on
    else => :right
  }
}

pub fn Vector.compare(self, other: Vector) -> Int {
  if @x != other.x { @x.compare(other.x) } else { @y.compare(other.y) }
}

pub fn compare_along(segment: Segment, first: Vector, second: Vector) -> Int {
  first.minus(second).dot(direction(segment)).top.sign()
}

// A point is on a segment if it's in line with it, and the ends aren't both the same way from it.
pub fn is_on(point: Vector, segment: Segment) -> Bool {
  side(point, segment) == :on
    and vector(segment.from).minus(point).dot(vector(segment.to).minus(point)).top.sign() <= 0
}

// Returns where two endless lines meet, unless they're parallel.
fn lines_meet(a: Segment, b: Segment) -> Vector? {
  turn = direction(a).cross(direction(b))
  if turn.top.is_zero() { return none }
  start = vector(a.from)
  share = vector(b.from).minus(start).cross(direction(b)).over(turn)
  Vector {
    x: start.x.plus(direction(a).x.times(share)),
    y: start.y.plus(direction(a).y.times(share)),
  }
}

pub type Meeting = miss | touch(Point) | cross(Vector) | overlap(Segment)

pub fn meet(a: Segment, b: Segment) -> Meeting {
  var shared =
    [a.from, a.to, b.from, b.to].filter(end => is_on(vector(end), a) and is_on(vector(end), b))
  shared.sort_by(end => (end.x, end.y))
  shared.dedup()
  match shared {
    [only] => :touch(only)
    [from, to] => :overlap(Segment { from, to })
    [] => if lines_meet(a, b) is some(at) and is_on(at, a) and is_on(at, b) {
      :cross(at)
    } else {
      :miss
    }
    else => panic("a shared stretch has only two ends")
  }
}

// Returns all the points where a segment ends or meets another, in order along it.
pub fn path(segment: Segment, all: [Segment]) -> List<Vector> {
  var points: List<Vector> = [vector(segment.from), vector(segment.to)]
  for other in all {
    match meet(segment, other) {
      :miss => {}
      :touch(point) => points.push(vector(point))
      :cross(point) => points.push(point)
      :overlap(stretch) => points.extend([vector(stretch.from), vector(stretch.to)])
    }
  }

  points.sort_with((a, b) => compare_along(segment, a, b) < 0)
  points.dedup()
  points
}

// Returns the column or row that holds a coordinate. A border belongs to the greater.
fn grid_line(coordinate: Ratio, spacing: Int) -> Int {
  shifted = coordinate.over(whole(spacing)).plus(whole(1).over(whole(2)))
  floor = shifted.top.div_rem_floor(shifted.bottom) else panic("a denominator is 0")
  floor.quotient.to_int() else panic("a column or a row doesn't fit in an Int")
}

// Returns the grid points whose cells hold an end or a crossing, in order.
pub fn nodes(segments: [Segment], spacing: Int) -> List<Point> {
  var found = Set<Point>()
  for segment in segments {
    for at in path(segment, segments) { found.add(at.cell(spacing)) }
  }

  found.keys().sorted_by(node => (node.x, node.y))
}

fn Vector.cell(self, spacing: Int) -> Point {
  Point { x: grid_line(@x, spacing), y: grid_line(@y, spacing) }
}

fn point_along(segment: Segment, share: Ratio) -> Vector {
  (start, step) = (vector(segment.from), direction(segment))
  Vector { x: start.x.plus(step.x.times(share)), y: start.y.plus(step.y.times(share)) }
}

// Returns the shares of the way from one coordinate to another at which a column or a row's
// borders are passed.
fn border_shares(from: Int, to: Int, line: Int, spacing: Int) -> List<Ratio> {
  if from == to { return [] }
  [-1, 1]
    .map(side => whole(line).plus(whole(side).over(whole(2))).times(whole(spacing)))
    .map(border => border.minus(whole(from)).over(whole(to).minus(whole(from))))
    .filter(share => share.top.sign() > 0 and share.compare(whole(1)) < 0)
}

// Walks along a segment, and returns the nodes whose cells it finds itself in. It looks at each
// place where it passes the line of a node's border, and halfway from each of those to the next.
pub fn snapped_path(segment: Segment, all_nodes: [Point], spacing: Int) -> List<Point> {
  var shares: List<Ratio> = [whole(0), whole(1)]
  for node in all_nodes {
    shares.append(border_shares(segment.from.x, segment.to.x, node.x, spacing))
    shares.append(border_shares(segment.from.y, segment.to.y, node.y, spacing))
  }

  shares.sort_with((a, b) => a.compare(b) < 0)
  shares.dedup()
  halfway = List.filled_by(shares.size - 1, i => shares[i].plus(shares[i + 1]).over(whole(2)))
  shares.append(halfway)
  shares.sort_with((a, b) => a.compare(b) < 0)

  var cells = shares.map(share => point_along(segment, share).cell(spacing))
  cells.dedup()
  cells.filter(cell => all_nodes.has(cell))
}

fn Ratio.abs(self) -> Ratio {
  if @top.negative { whole(0).minus(self) } else { self }
}

// Whether the square around a grid point, with all its borders, meets a segment. If it doesn't,
// there's a gap between them across x, across y or across the segment.
pub fn is_within_half_a_spacing(node: Point, segment: Segment, spacing: Int) -> Bool {
  (zero, one, half) = (whole(0), whole(1), whole(spacing).over(whole(2)))
  center = Vector { x: whole(node.x).times(whole(spacing)), y: whole(node.y).times(whole(spacing)) }
  across = Vector { x: direction(segment).y, y: zero.minus(direction(segment).x) }
  [Vector { x: one, y: zero }, Vector { x: zero, y: one }, across].all(axis => {
    reach = half.times(axis.x.abs().plus(axis.y.abs()))
    offsets = [segment.from, segment.to].map(end => vector(end).minus(center).dot(axis))
    offsets.any(offset => offset.compare(reach) <= 0)
      and offsets.any(offset => offset.compare(zero.minus(reach)) >= 0)
  })
}

// Returns where a grid point stands, or none if a Point can't hold that.
pub fn position(node: Point, spacing: Int) -> Point? {
  (x, y) = (whole(node.x).times(whole(spacing)), whole(node.y).times(whole(spacing)))
  Point { x: try x.top.to_int(), y: try y.top.to_int() }
}
