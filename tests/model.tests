// A plain, slow version of the geometry, in fractions of any size. It calls nothing of the package.

import big { Integer }
import crossings { Point, Segment, Side }

// A fraction in lowest terms, with a positive denominator.
pub data Ratio { top: Integer, bottom: Integer }

pub fn ratio(top: Integer, bottom: Integer) -> Ratio {
  common = Integer.from_sign_and_magnitude(bottom.negative, top.magnitude.gcd(bottom.magnitude))
  reduced_top = top.div_rem_floor(common) else panic("a denominator is 0")
  reduced_bottom = bottom.div_rem_floor(common) else panic("a denominator is 0")
  Ratio { top: reduced_top.quotient, bottom: reduced_bottom.quotient }
}

pub fn whole(n: Int) -> Ratio {
  Ratio { top: Integer.from_int(n), bottom: Integer.from_int(1) }
}

pub fn Ratio.plus(self, other: Ratio) -> Ratio {
  ratio(@top.mul(other.bottom).add(other.top.mul(@bottom)), @bottom.mul(other.bottom))
}

pub fn Ratio.minus(self, other: Ratio) -> Ratio { @plus(Ratio { ..other, top: other.top.neg() }) }

pub fn Ratio.times(self, other: Ratio) -> Ratio {
  ratio(@top.mul(other.top), @bottom.mul(other.bottom))
}

pub fn Ratio.compare(self, other: Ratio) -> Int {
  @top.mul(other.bottom).compare(other.top.mul(@bottom))
}

pub data Vector { x: Ratio, y: Ratio }

pub fn vector(point: Point) -> Vector { Vector { x: whole(point.x), y: whole(point.y) } }

fn Vector.minus(self, other: Vector) -> Vector {
  Vector { x: @x.minus(other.x), y: @y.minus(other.y) }
}

fn Vector.cross(self, other: Vector) -> Ratio { @x.times(other.y).minus(@y.times(other.x)) }

fn direction(segment: Segment) -> Vector { vector(segment.to).minus(vector(segment.from)) }

pub fn side(point: Vector, line: Segment) -> Side {
  match direction(line).cross(point.minus(vector(line.from))).top.sign() {
    1 => :left
    0 => :on
    else => :right
  }
}
