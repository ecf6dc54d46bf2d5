// Why segments keep their order from bottom to top, wherever they don't end or cross.

part of crossings

// A whole number that's in the same order as the segments' heights at an x.
internal spec fn Segment.level(self, x: Int) -> Int {
  opaque
  (@height(x) << 260).floor_div(max(@width(), 1))
}

internal spec fn Segment.is_under_at(self, other: Segment, x: Int) -> Bool {
  opaque
  @height(x) * other.width() < other.height(x) * @width()
}

internal proof fn levels_are_in_order(a: Segment, b: Segment, x: Int) {
  require a.width() > 0, b.width() > 0
  claim (a.level(x) < b.level(x)) == a.is_under_at(b, x)

  floors_are_in_order(a.height(x), a.width(), b.height(x), b.width())
}

internal spec fn Segment.is_strand_of(self, segments: [Segment]) -> Bool {
  opaque
  any segment in segments { self == segment.ascending() }
}

// Whether this is from one border up to another, but not on the second.
internal spec fn Spot.is_within(self, left: Int, right: Int) -> Bool {
  left * @scale <= 2 * @x < right * @scale
}

// Whether none of a drawing's ends and crossings is on this segment, between two borders.
internal spec fn Segment.runs_clear(self, segments: [Segment], left: Int, right: Int) -> Bool {
  opaque
  every spot: Spot {
    not (spot.is_on(self) and spot.is_end_or_crossing(segments) and spot.is_within(left, right))
  }
}

internal proof fn clear_has_no_ends(segments: [Segment], index: Size, left: Int, right: Int) {
  require index < segments.size, segments[index].ascending().runs_clear(segments, left, right)

  spec ends = segments[index].ascending()
  claim not (left <= 2 * ends.from.x < right) and not (left <= 2 * ends.to.x < right)
  claim ends.is_strand_of(segments)

  prove ends.from.spot().is_on(ends) and ends.from.spot().is_end_or_crossing(segments)
  prove ends.to.spot().is_on(ends) and ends.to.spot().is_end_or_crossing(segments)
}

// If two segments changed their order between two borders, they'd cross there.
internal proof fn order_is_kept(a: Segment, b: Segment, all: [Segment], left: Int, right: Int) {
  require a.is_strand_of(all), b.is_strand_of(all), a.runs_clear(all, left, right)
  require 2 * max(a.from.x, b.from.x) < left <= right <= 2 * min(a.to.x, b.to.x)
  require a.level(left) <= b.level(left)
  claim a.level(right) <= b.level(right)

  levels_are_in_order(b, a, left)
  if b.is_under_at(a, right) {
    changing_order_crosses(a, b, left, right)
    spot = level_crossing(a, b)
    strands_cross(a, b, all, spot)
  }
}

spec fn level_crossing(a: Segment, b: Segment) -> Spot {
  opaque
  if cross_product(a, b) == 0 { a.from.spot() } else { lines_meet(a, b) }
}

proof fn changing_order_crosses(a: Segment, b: Segment, left: Int, right: Int) {
  require 2 * max(a.from.x, b.from.x) <= left <= right <= 2 * min(a.to.x, b.to.x)
  require a.width() > 0, b.width() > 0, not b.is_under_at(a, left), b.is_under_at(a, right)

  spec spot = level_crossing(a, b)
  claim cross_product(a, b) != 0 and spot.is_on(a) and spot.is_on(b) and spot.is_within(left, right)

  turn = cross_product(a, b)
  gap_left = b.height(left) * a.width() - a.height(left) * b.width()
  gap_right = b.height(right) * a.width() - a.height(right) * b.width()
  prove gap_left >= 0 and gap_right < 0
  prove gap_right - gap_left == turn * (right - left)
  prove turn < 0
  prove spot == lines_meet(a, b)
  prove spot.is_within(left, right)

  // Both segments go from one border to the other, so the point is on both.
  on_line_within_ends(spot, a, left, right)
  on_line_within_ends(spot, b, left, right)
}

proof fn on_line_within_ends(spot: Spot, segment: Segment, left: Int, right: Int) {
  require segment.width() > 0, spot.leftness(segment) == 0, spot.is_within(left, right)
  require 2 * segment.from.x <= left, right <= 2 * segment.to.x
  claim spot.is_on(segment)

  (from, to) = (segment.from, segment.to)
  (u, v) = (spot.x - from.x * spot.scale, spot.y - from.y * spot.scale)
  keeps_pace(to.x - from.x, to.y - from.y, u, v, spot.scale)
}

proof fn strands_cross(a: Segment, b: Segment, all: [Segment], spot: Spot) {
  require a.is_strand_of(all), b.is_strand_of(all)
  require spot.is_on(a), spot.is_on(b), cross_product(a, b) != 0
  claim spot.is_end_or_crossing(all)

  if all.find_where(segment => a == segment.ascending()) is some(i)
      and all.find_where(segment => b == segment.ascending()) is some(j) {
    prove spot.is_on(all[i]) and spot.is_on(all[j]) and cross_product(all[i], all[j]) != 0
  }
}

// Two segments go right across a cell's column, and the first is never over the second.
internal proof fn lower_passes_lower(a: Segment, b: Segment, square: Square) {
  spec (left, right) = (square.left, square.right)

  require 2 * max(a.from.x, b.from.x) < min(left, right),
    max(left, right) <= 2 * min(a.to.x, b.to.x)
  require a.level(left) <= b.level(left), a.level(right) <= b.level(right)

  claim if b.passes_under(square) { a.passes_under(square) }
  claim if a.passes_over(square) { b.passes_over(square) }

  lower_is_lower(a, b, left, square.bottom)
  lower_is_lower(a, b, right, square.bottom)
  lower_is_lower(a, b, left, square.top)
  lower_is_lower(a, b, right, square.top)
}

proof fn lower_is_lower(a: Segment, b: Segment, x: Int, y: Int) {
  require 2 * max(a.from.x, b.from.x) < x <= 2 * min(a.to.x, b.to.x), a.level(x) <= b.level(x)
  claim if b.height(x) < b.width() * y { a.height(x) < a.width() * y }
  claim if b.height(x) <= b.width() * y { a.height(x) <= a.width() * y }
  claim if 2 * max(b.from.y, b.to.y) < y { b.height(x) < b.width() * y }
  claim if 2 * min(a.from.y, a.to.y) >= y { a.height(x) >= a.width() * y }

  levels_are_in_order(b, a, x)
  prove (a.height(x) - a.width() * y) * b.width() <= (b.height(x) - b.width() * y) * a.width()
}

// Going up a column, the cells under a segment come first, and those over it come last.
internal proof fn higher_cell_is_higher(segment: Segment, a: Point, b: Point, spacing: Int) {
  require spacing >= 1, a.x == b.x, a.y <= b.y
  claim if segment.passes_under(a.square(spacing)) { segment.passes_under(b.square(spacing)) }
  claim if segment.passes_over(b.square(spacing)) { segment.passes_over(a.square(spacing)) }

  borders_rise(a.y + 1, b.y + 1, spacing)
}
