// Why `meet` finds just the points that two segments have in common.

part of crossings

// Leftness changes steadily along a segment, so if both ends are on one side, all of it is.
proof fn same_side_as_ends(spot: Spot, segment: Segment, line: Segment) {
  require spot.is_on(segment)
  require segment.from.spot().leftness(line).sign() == segment.to.spot().leftness(line).sign()
  claim spot.leftness(line).sign() == segment.from.spot().leftness(line).sign()

  (from, to, scale) = (segment.from, segment.to, spot.scale)
  (start, end, here) = (from.spot().leftness(line), to.spot().leftness(line), spot.leftness(line))
  if from.x != to.x {
    prove here * (to.x - from.x)
      == (to.x * scale - spot.x) * start
        + (spot.x - from.x * scale) * end
        + (line.to.x - line.from.x) * spot.leftness(segment)
    blend_keeps_sign(
      here,
      to.x - from.x,
      scale,
      to.x * scale - spot.x,
      spot.x - from.x * scale,
      start,
      end,
    )
  } else if from.y != to.y {
    prove here * (to.y - from.y)
      == (to.y * scale - spot.y) * start
        + (spot.y - from.y * scale) * end
        + (line.to.y - line.from.y) * spot.leftness(segment)
    blend_keeps_sign(
      here,
      to.y - from.y,
      scale,
      to.y * scale - spot.y,
      spot.y - from.y * scale,
      start,
      end,
    )
  } else {
    prove here == start * scale
  }
}

proof fn blend_keeps_sign(
  blend: Int,
  length: Int,
  scale: Int,
  ahead: Int,
  behind: Int,
  start: Int,
  end: Int,
) {
  require length != 0,
    scale > 0,
    ahead + behind == length * scale,
    is_between(behind, 0, length * scale)
  require blend * length == ahead * start + behind * end, start.sign() == end.sign()
  claim blend.sign() == start.sign()
}

// Two lines that aren't parallel have only one point in common.
proof fn lines_meet_once(a: Segment, b: Segment, first: Spot, second: Spot) {
  require cross_product(a, b) != 0
  require first.leftness(a) == 0,
    first.leftness(b) == 0,
    second.leftness(a) == 0,
    second.leftness(b) == 0
  claim first.is_same(second)

  (u, v) = (
    first.x * second.scale - second.x * first.scale,
    first.y * second.scale - second.y * first.scale,
  )
  off_a = first.leftness(a) * second.scale - second.leftness(a) * first.scale
  off_b = first.leftness(b) * second.scale - second.leftness(b) * first.scale

  // This is Cramer's rule. Both offsets are 0, so u and v are too.
  prove u * cross_product(a, b) == (b.to.x - b.from.x) * off_a - (a.to.x - a.from.x) * off_b
  prove v * cross_product(a, b) == (b.to.y - b.from.y) * off_a - (a.to.y - a.from.y) * off_b
}

// A point's form doesn't affect which lines and segments it's on.
proof fn form_is_ignored(first: Spot, second: Spot, segment: Segment) {
  require first.is_same(second)
  claim (first.leftness(segment) == 0) == (second.leftness(segment) == 0)
  claim first.is_on(segment) == second.is_on(segment)

  (from, to, m, n) = (segment.from, segment.to, first.scale, second.scale)
  gaps_change_leftness(first, second, segment)
  scaling_keeps_sign(first.leftness(segment), n, second.leftness(segment), m)

  // Both forms are on the same side of each edge of the segment's bounding box.
  scaling_keeps_sign(first.x - from.x * m, n, second.x - from.x * n, m)
  scaling_keeps_sign(first.x - to.x * m, n, second.x - to.x * n, m)
  scaling_keeps_sign(first.y - from.y * m, n, second.y - from.y * n, m)
  scaling_keeps_sign(first.y - to.y * m, n, second.y - to.y * n, m)
}

proof fn scaling_keeps_sign(a: Int, a_factor: Int, b: Int, b_factor: Int) {
  require a_factor > 0, b_factor > 0, a * a_factor == b * b_factor
  claim a.sign() == b.sign()
}

// Whether a segment's ends are on different sides of a line, counting `:on` as a side.
spec fn straddles(segment: Segment, line: Segment) -> Bool {
  segment.from.spot().leftness(line).sign() != segment.to.spot().leftness(line).sign()
}

proof fn cross_product_from_ends(a: Segment, b: Segment) {
  claim cross_product(a, b) == a.from.spot().leftness(b) - a.to.spot().leftness(b)
  claim cross_product(a, b) == b.to.spot().leftness(a) - b.from.spot().leftness(a)
  claim cross_product(b, a) == -cross_product(a, b)
}

proof fn ends_are_in_line(segment: Segment) {
  claim segment.from.spot().leftness(segment) == 0 and segment.to.spot().leftness(segment) == 0
}

proof fn part_way_is_on(segment: Segment, share: Int, scale: Int) {
  require 0 <= share <= scale, scale > 0
  claim part_way(segment, share, scale).is_on(segment)
}

proof fn lines_meet_on_segment(a: Segment, b: Segment) {
  require straddles(a, b), cross_product(a, b) != 0
  claim lines_meet(a, b).is_on(a) and lines_meet(a, b).leftness(b) == 0

  (start, end) = (a.from.spot().leftness(b), a.to.spot().leftness(b))

  // Leftness passes through 0 between the ends, whether it falls or rises.
  if start > end {
    part_way_is_on(a, start, start - end)
  } else {
    part_way_is_on(a, -start, end - start)
  }
}

// If two segments straddle each other's lines, they have in common just the point on both lines.
proof fn straddling_segments_meet(a: Segment, b: Segment, point: Spot, spot: Spot) {
  require straddles(a, b), straddles(b, a), point.leftness(a) == 0, point.leftness(b) == 0
  claim (spot.is_on(a) and spot.is_on(b)) == spot.is_same(point)

  lines_meet_on_segment(a, b)
  if spot.is_same(point) {
    form_is_ignored(spot, point, a)
    form_is_ignored(spot, point, b)
    lines_meet_once(a, b, spot, lines_meet(a, b))
    lines_meet_once(a, b, spot, lines_meet(b, a))
    form_is_ignored(spot, lines_meet(a, b), a)
    form_is_ignored(spot, lines_meet(b, a), b)
  } else if spot.is_on(a) and spot.is_on(b) {
    lines_meet_once(a, b, spot, point)
  }
}

spec fn is_along(segment: Segment, line: Segment) -> Bool {
  segment.from.spot().leftness(line) == 0 and segment.to.spot().leftness(line) == 0
}

// Any three points of one line are in line with each other.
proof fn in_line_with_stretch(spot: Spot, stretch: Segment, line: Segment) {
  require line.from != line.to, is_along(stretch, line), spot.leftness(line) == 0
  claim spot.leftness(stretch) == 0

  (from, to) = (stretch.from, stretch.to)
  off = spot.leftness(line) - spot.scale * from.spot().leftness(line)
  tilt = to.spot().leftness(line) - from.spot().leftness(line)
  prove spot.leftness(stretch) * (line.to.x - line.from.x)
    == (to.x - from.x) * off - (spot.x - from.x * spot.scale) * tilt
  prove spot.leftness(stretch) * (line.to.y - line.from.y)
    == (to.y - from.y) * off - (spot.y - from.y * spot.scale) * tilt
}

proof fn order_is_transitive(spot: Spot, lesser: Point, greater: Point) {
  require lesser <= greater
  claim if spot.is_before(lesser.spot()) { spot.is_before(greater.spot()) }
  claim if greater.spot().is_before(spot) { lesser.spot().is_before(spot) }
  claim if lesser < greater {
    spot.is_before(greater.spot()) or lesser.spot().is_before(spot)
  }
}

proof fn segments_in_line_meet(a: Segment, b: Segment, spot: Spot) {
  require a.from <= a.to, b.from <= b.to, is_along(a, b), is_along(b, a)
  claim (spot.is_on(a) and spot.is_on(b)) == meet_in_line(a, b).has(spot)

  stretch = Segment { from: max(a.from, b.from), to: min(a.to, b.to) }
  ends_are_in_line(a)
  ends_are_in_line(b)
  order_is_transitive(spot, a.from, stretch.from)
  order_is_transitive(spot, b.from, stretch.from)
  order_is_transitive(spot, stretch.to, a.to)
  order_is_transitive(spot, stretch.to, b.to)
  if spot.leftness(a) == 0 { on_segment_by_order(spot, a) }
  if spot.leftness(b) == 0 { on_segment_by_order(spot, b) }
  if stretch.to < stretch.from {
    order_is_transitive(spot, stretch.to, stretch.from)
  } else {
    if spot.leftness(stretch) == 0 { on_segment_by_order(spot, stretch) }
    if spot.is_on(stretch) {
      same_side_as_ends(spot, stretch, a)
      same_side_as_ends(spot, stretch, b)
    }

    if stretch.from < stretch.to and spot.leftness(a) == 0 {
      in_line_with_stretch(spot, stretch, a)
    }
  }
}

proof fn crossing_is_no_end(a: Segment, b: Segment) {
  require straddles(a, b), cross_product(a, b) != 0
  require a.from.spot().leftness(b) != 0, a.to.spot().leftness(b) != 0
  require b.from.spot().leftness(a) != 0, b.to.spot().leftness(a) != 0
  claim every end in [a.from, a.to, b.from, b.to] { not lines_meet(a, b).is_same(end.spot()) }

  lines_meet_on_segment(a, b)
  spot = lines_meet(a, b)
  if spot.is_same(a.from.spot()) { form_is_ignored(spot, a.from.spot(), b) }
  if spot.is_same(a.to.spot()) { form_is_ignored(spot, a.to.spot(), b) }
  if spot.is_same(b.from.spot()) { form_is_ignored(spot, b.from.spot(), a) }
  if spot.is_same(b.to.spot()) { form_is_ignored(spot, b.to.spot(), a) }
}
