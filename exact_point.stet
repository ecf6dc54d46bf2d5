// Points whose coordinates are fractions.

part of crossings

// The point (scaled_x / scale, scaled_y / scale). It's stored inline, and is never rounded.
//
// The scale is positive. The fractions aren't reduced, since a greatest common divisor would cost
// far more than finding the point did, so one point has many forms. `==` compares values.
pub type ExactPoint { scaled_x: Wide<194>, scaled_y: Wide<194>, scale: Wide<129> }

ExactPoint is Equal {
  fn equals(self, other: ExactPoint) -> Bool { @compare(other) == 0 }
}

ExactPoint is Shown {
  fn text(self) -> Text { "({@x()}, {@y()})" }
}

// A coordinate in lowest terms. Its denominator is positive.
pub data Fraction { numerator: big.Integer, denominator: big.Integer }

Fraction is Shown {
  fn text(self) -> Text {
    if @denominator.to_int() == 1 { "{@numerator}" } else { "{@numerator}/{@denominator}" }
  }
}

pub fn Point.exact(self) -> ExactPoint {
  ExactPoint {
    scaled_x: wide.of(@x).widened(),
    scaled_y: wide.of(@y).widened(),
    scale: wide.of(1).widened(),
  }
}

// Returns the point where two segments cross. The caller has to know that they do.
internal fn crossing_of(a: Segment, b: Segment) -> ExactPoint {
  // The point is `progress / scale` of the way along a.
  var scale = a.cross(b), progress = Segment { from: a.from, to: b.from }.cross(b)
  if scale.is_negative() { (scale, progress) = (scale.negated(), progress.negated()) }

  ExactPoint {
    scaled_x: wide.of(a.from.x).times(scale).plus(a.dx().times(progress)),
    scaled_y: wide.of(a.from.y).times(scale).plus(a.dy().times(progress)),
    scale,
  }
}

pub fn ExactPoint.x(self) -> Fraction { in_lowest_terms(@scaled_x, @scale) }
pub fn ExactPoint.y(self) -> Fraction { in_lowest_terms(@scaled_y, @scale) }

// Returns -1, 0 or 1, as this point comes before the other, is the same or comes after it. Points
// are ordered by x, and then by y.
pub fn ExactPoint.compare(self, other: ExactPoint) -> Int {
  by_x = compare_ratios(@scaled_x, @scale, other.scaled_x, other.scale)
  if by_x != 0 {
    by_x
  } else {
    compare_ratios(@scaled_y, @scale, other.scaled_y, other.scale)
  }
}

// Returns -1, 0 or 1, as someone who walks along this segment passes the first point before the
// second, at the same time or after it. A point that's off the line is passed when it's directly
// to one side. If the segment has no length, the answer is always 0.
pub fn Segment.compare_along(self, first: ExactPoint, second: ExactPoint) -> Int {
  compare_ratios(@scaled_dot(first), first.scale, @scaled_dot(second), second.scale)
}

fn Segment.scaled_dot(self, point: ExactPoint) -> Wide<259> {
  @dx().times(point.scaled_x).plus(@dy().times(point.scaled_y))
}

// Says which side of the endless line through a segment this point is on, as `Point.side_of` does.
pub fn ExactPoint.side_of(self, line: Segment) -> Side {
  offset_x = @scaled_x.minus(wide.of(line.from.x).times(@scale))
  offset_y = @scaled_y.minus(wide.of(line.from.y).times(@scale))
  side_by_sign(line.dx().times(offset_y).compare(line.dy().times(offset_x)))
}

// Returns true if this point is on the segment, which includes its ends.
pub fn ExactPoint.is_on(self, segment: Segment) -> Bool {
  ends = segment.ascending()
  @side_of(segment) == :on and @compare(ends.from.exact()) >= 0 and @compare(ends.to.exact()) <= 0
}

// Returns x with a relative error below 2^-49: 2^-52 for each of 7 limbs, and 2^-53 for dividing.
internal fn ExactPoint.estimate_x(self) -> F64 { @scaled_x.estimate() / @scale.estimate() }

// Compares a / a_scale with b / b_scale. Both scales are positive.
fn compare_ratios<bits>(
  a: Wide<bits>,
  a_scale: Wide<129>,
  b: Wide<bits>,
  b_scale: Wide<129>,
) -> Int {
  if a_scale == b_scale { a.compare(b) } else { a.times(b_scale).compare(b.times(a_scale)) }
}

fn in_lowest_terms(scaled: Wide<194>, scale: Wide<129>) -> Fraction {
  (top, bottom) = (scaled.to_big(), scale.to_big())
  common = top.magnitude.gcd(bottom.magnitude).to_integer()
  Fraction { numerator: divided(top, common), denominator: divided(bottom, common) }
}

fn divided(number: big.Integer, factor: big.Integer) -> big.Integer {
  division = number.div_rem_truncated(factor) else panic("a scale has no factor of 0")
  division.quotient
}
