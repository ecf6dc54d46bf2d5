// Points whose coordinates are fractions.

part of crossings

// The point (scaled_x / scale, scaled_y / scale). It's stored inline, and is never rounded.
//
// The fractions aren't reduced, since a greatest common divisor would cost far more than finding
// the point did, so one point has many forms. `==` compares values.
pub type ExactPoint { scaled_x: Wide<194>, scaled_y: Wide<194>, scale: Wide<129> }
  claim is_coordinate(@scaled_x.value(), @scale.value())
  claim is_coordinate(@scaled_y.value(), @scale.value())

ExactPoint is Equal {
  fn equals(self, other: ExactPoint) -> Bool {
    claim result == @spot().is_same(other.spot())
    claim never panics

    @compare(other) == 0
  }
}

ExactPoint is Shown {
  fn text(self) -> Text { "({@x()}, {@y()})" }
}

// A coordinate in lowest terms. Its denominator is positive.
pub data Fraction { numerator: big.Integer, denominator: big.Integer }

Fraction is Shown {
  fn text(self) -> Text {
    if @denominator.to_int() == 1 { "{@numerator}" } else { "{@numerator}/{@denominator}" }
  }
}

pub fn Point.exact(self) -> ExactPoint {
  claim result.spot() == @spot()
  claim never panics

  ExactPoint {
    scaled_x: wide.of(@x).widened(),
    scaled_y: wide.of(@y).widened(),
    scale: wide.of(1).widened(),
  }
}

// Returns the point where two segments cross. The caller has to know that they do.
internal fn crossing_of(a: Segment, b: Segment) -> ExactPoint {
  proved require crosses_line(a, b)
  claim cross_product(a, b) != 0 and result.spot() == lines_meet(a, b)
  claim never panics

  var scale = a.cross(b), share = Segment { from: a.from, to: b.from }.cross(b)
  prove share.value() == a.from.spot().leftness(b)
  prove scale.value() == a.from.spot().leftness(b) - a.to.spot().leftness(b)
  if scale.is_negative() { (share, scale) = (share.negated(), scale.negated()) }
  a.point_along(share, scale)
}

// Returns the point that's `share / scale` of the way along this segment.
fn Segment.point_along(self, share: Wide<129>, scale: Wide<129>) -> ExactPoint {
  // Release trick 2: if this were a `proved require`, a user couldn't release a proof about `meet`,
  // `cut` or `snap` from a file that doesn't call it.
  require share.is_positive(), share.compare(scale) < 0
  claim result.spot() == part_way(self, share.value(), scale.value())

  proof part_way_stays_in_range(@from.x, @to.x, share.value(), scale.value())
  proof part_way_stays_in_range(@from.y, @to.y, share.value(), scale.value())
  ExactPoint {
    scaled_x: wide.of(@from.x).times(scale).plus(@dx().times(share)),
    scaled_y: wide.of(@from.y).times(scale).plus(@dy().times(share)),
    scale,
  }
}

pub fn ExactPoint.x(self) -> Fraction {
  claim result.is_ratio(@spot().x, @spot().scale)

  in_lowest_terms(@scaled_x, @scale)
}

pub fn ExactPoint.y(self) -> Fraction {
  claim result.is_ratio(@spot().y, @spot().scale)

  in_lowest_terms(@scaled_y, @scale)
}

// Returns -1, 0 or 1, as this point comes before the other, is the same or comes after it. Points
// are ordered by x, and then by y.
pub fn ExactPoint.compare(self, other: ExactPoint) -> Int {
  claim (result == -1) == @spot().is_before(other.spot())
  claim (result == 0) == @spot().is_same(other.spot())
  claim (result == 1) == other.spot().is_before(@spot())
  claim never panics

  by_x = compare_ratios(@scaled_x, @scale, other.scaled_x, other.scale)
  if by_x != 0 {
    by_x
  } else {
    compare_ratios(@scaled_y, @scale, other.scaled_y, other.scale)
  }
}

// Returns -1, 0 or 1, as someone who walks along this segment passes the first point before the
// second, at the same time or after it. A point that's off the line is passed when it's directly
// to one side. If the segment has no length, the answer is always 0.
pub fn Segment.compare_along(self, first: ExactPoint, second: ExactPoint) -> Int {
  claim result
    == (
      first.spot().progress(self) * second.spot().scale
        - second.spot().progress(self) * first.spot().scale
    ).sign()
  claim never panics

  compare_ratios(@scaled_dot(first), first.scale, @scaled_dot(second), second.scale)
}

fn Segment.scaled_dot(self, point: ExactPoint) -> Wide<259> {
  @dx().times(point.scaled_x).plus(@dy().times(point.scaled_y))
}

// Says which side of the endless line through a segment this point is on, as `Point.side_of` does.
pub fn ExactPoint.side_of(self, line: Segment) -> Side {
  claim result.sign() == @spot().leftness(line).sign()
  claim never panics

  offset_x = @scaled_x.minus(wide.of(line.from.x).times(@scale))
  offset_y = @scaled_y.minus(wide.of(line.from.y).times(@scale))
  side_by_sign(line.dx().times(offset_y).compare(line.dy().times(offset_x)))
}

// Returns true if this point is on the segment, which includes its ends.
pub fn ExactPoint.is_on(self, segment: Segment) -> Bool {
  claim result == @spot().is_on(segment)
  claim never panics

  ends = segment.ascending()
  proof reversing_swaps_sides(@spot(), segment)
  proof if @spot().leftness(ends) == 0 { on_segment_by_order(@spot(), ends) }
  @side_of(segment) == :on and @compare(ends.from.exact()) >= 0 and @compare(ends.to.exact()) <= 0
}

// Returns a float that's close to x, and is quicker to find than the nearest.
internal fn ExactPoint.estimate_x(self) -> F64 {
  claim estimates.is_of_fraction(result, @spot().x, @spot().scale)

  (top, bottom) = (@scaled_x.estimate(), @scale.estimate())
  proof estimates.of_quotient(top, @scaled_x.value(), bottom, @scale.value())
  top / bottom
}

// Compares a / a_scale with b / b_scale. Both scales are positive.
fn compare_ratios<bits>(
  a: Wide<bits>,
  a_scale: Wide<129>,
  b: Wide<bits>,
  b_scale: Wide<129>,
) -> Int {
  proved require a_scale.value() > 0
  claim result == (a.value() * b_scale.value() - b.value() * a_scale.value()).sign()

  if a_scale == b_scale { a.compare(b) } else { a.times(b_scale).compare(b.times(a_scale)) }
}

fn in_lowest_terms(scaled: Wide<194>, scale: Wide<129>) -> Fraction {
  proved require scale.value() > 0
  claim result.is_ratio(scaled.value(), scale.value())

  (top, bottom) = (scaled.to_big(), scale.to_big())
  common = top.magnitude.gcd(bottom.magnitude).to_integer()
  Fraction { numerator: divided(top, common), denominator: divided(bottom, common) }
}

// Nothing is proved of the library's `gcd`, so this checks that it gave a factor.
fn divided(number: big.Integer, factor: big.Integer) -> big.Integer {
  claim factor.value() != 0 and result.value() * factor.value() == number.value()

  division = number.div_rem_truncated(factor) else panic("a scale has no factor of 0")
  if not division.remainder.is_zero() { panic("a common divisor leaves no remainder") }
  division.quotient
}
