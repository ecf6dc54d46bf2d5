// How two segments that are neighbors on a sweep line lie, as the line moves on.
//
// The sweep's proofs use only these terms and lemmas, so they need no algebra of their own.

part of crossings

// 1 if the point is to the left of the line, 0 if it's on it and -1 if it's to the right.
internal spec fn Spot.side(self, line: Segment) -> Int {
  opaque

  claim -1 <= result <= 1

  @leftness(line).sign()
}

// 1 if b heads to the left of a, 0 if they're parallel and -1 if it heads to the right.
internal spec fn turn(a: Segment, b: Segment) -> Int {
  opaque

  claim -1 <= result <= 1

  cross_product(a, b).sign()
}

// Whether a sweep that has just visited this point has an ascending segment on its line.
internal spec fn Segment.spans(self, spot: Spot) -> Bool {
  @from.rank() <= spot.rank() < @to.rank()
}

// 1 if the sweep meets a's line below b's when it's at this point, 0 if the lines meet there, and
// otherwise -1. The second number settles it when the first is 0, as y does for the order of
// points.
spec fn gap(a: Segment, b: Segment, spot: Spot) -> Int {
  opaque

  claim -1 <= result <= 1

  by_x = gap_along(b.to.x - b.from.x, a.to.x - a.from.x, spot.leftness(a), spot.leftness(b))
  by_y = gap_along(b.to.y - b.from.y, a.to.y - a.from.y, spot.leftness(a), spot.leftness(b))
  if by_x != 0 { by_x.sign() } else { by_y.sign() }
}

spec fn gap_along(b_step: Int, a_step: Int, a_leftness: Int, b_leftness: Int) -> Int {
  b_step * a_leftness - a_step * b_leftness
}

// Whether both segments are on the line just after this point, with a below b or along it.
internal spec fn is_lower_after(a: Segment, b: Segment, spot: Spot) -> Bool {
  opaque
  spot.has_rank()
    and a.spans(spot)
    and b.spans(spot)
    and (gap(a, b, spot) > 0 or (gap(a, b, spot) == 0 and turn(a, b) >= 0))
}

internal spec fn ends_beyond(lower: Segment, upper: Segment) -> Bool {
  lower.to.spot().side(upper) == 1 and upper.to.spot().side(lower) == -1
}

// Where two neighbors will cross, if they will.
internal spec fn next_crossing(lower: Segment, upper: Segment) -> Spot? {
  opaque
  if ends_beyond(lower, upper) and cross_product(lower, upper) != 0 {
    lines_meet(lower, upper)
  } else {
    none
  }
}

internal proof fn points_are_in_order(a: Point, b: Point) {
  claim (a < b) == (a.rank() < b.rank()) and (a == b) == (a.rank() == b.rank())

  ranks_are_in_order(a.spot(), b.spot())
}

internal proof fn equal_ranks_lie_alike(first: Spot, second: Spot, line: Segment) {
  require first.has_rank(), second.has_rank(), first.rank() == second.rank()
  claim (first.side(line) == 0) == (second.side(line) == 0)

  ranks_are_in_order(first, second)
  form_is_ignored(first, second, line)
}

// What's known of any point and an ascending segment.
internal proof fn on_segment_by_rank(spot: Spot, segment: Segment) {
  require spot.has_rank()

  spec ends = segment.ascending()
  claim ends.from.rank() <= ends.to.rank()
  claim spot.is_on(segment)
    == (spot.side(ends) == 0 and ends.from.rank() <= spot.rank() <= ends.to.rank())
  claim if spot.rank() == ends.from.rank() or spot.rank() == ends.to.rank() { spot.side(ends) == 0 }

  points_are_in_order(ends.from, ends.to)
  ranks_are_in_order(spot, ends.from.spot())
  ranks_are_in_order(spot, ends.to.spot())
  reversing_swaps_sides(spot, segment)
  unfold spot.side(ends)
  if spot.leftness(ends) == 0 { on_segment_by_order(spot, ends) }
}

internal proof fn turns_are_opposite(a: Segment, b: Segment) {
  claim turn(b, a) == -turn(a, b) and turn(a, a) == 0
}

// Ascending segments can be sorted by the way that they head.
internal proof fn turns_are_in_order(a: Segment, b: Segment, c: Segment) {
  require a.from.rank() < a.to.rank(), b.from.rank() < b.to.rank(), c.from.rank() < c.to.rank()
  claim if turn(a, c) > 0 { turn(a, b) > 0 or turn(b, c) > 0 }

  points_are_in_order(a.from, a.to)
  points_are_in_order(b.from, b.to)
  points_are_in_order(c.from, c.to)
  (ab, bc, ac) = (cross_product(a, b), cross_product(b, c), cross_product(a, c))
  prove ac * (b.to.x - b.from.x) == ab * (c.to.x - c.from.x) + bc * (a.to.x - a.from.x)
}

spec fn heading(dx: Int, dy: Int) -> Int {
  if dx != 0 { dx.sign() } else { dy.sign() }
}

// Unless a point is on the same side of both lines, its sides say which of them is below.
proof fn gap_by_sides(a: Segment, b: Segment, spot: Spot) {
  require a.from.rank() < a.to.rank(), b.from.rank() < b.to.rank()
  claim if spot.side(a) != spot.side(b) or spot.side(a) == 0 {
    gap(a, b, spot) == (spot.side(a) - spot.side(b)).sign()
  }

  points_are_in_order(a.from, a.to)
  points_are_in_order(b.from, b.to)
  unfold spot.side(b)
}

// The gap keeps growing if the lines spread, keeps shrinking if they close, and otherwise stays.
proof fn gap_follows_turn(a: Segment, b: Segment, early: Spot, late: Spot) {
  require early.has_rank(), late.has_rank(), early.rank() <= late.rank()

  spec (first, second) = (gap(a, b, early), gap(a, b, late))
  claim if turn(a, b) == 0 or early.rank() == late.rank() {
    second == first
  } else if turn(a, b) > 0 {
    second > 0 or first < 0
  } else {
    second < 0 or first > 0
  }

  ranks_are_in_order(early, late)
  (a_dx, a_dy, b_dx, b_dy) =
    (a.to.x - a.from.x, a.to.y - a.from.y, b.to.x - b.from.x, b.to.y - b.from.y)
  (early_x, late_x) = (
    gap_along(b_dx, a_dx, early.leftness(a), early.leftness(b)),
    gap_along(b_dx, a_dx, late.leftness(a), late.leftness(b)),
  )
  (early_y, late_y) = (
    gap_along(b_dy, a_dy, early.leftness(a), early.leftness(b)),
    gap_along(b_dy, a_dy, late.leftness(a), late.leftness(b)),
  )
  (dx, dy) =
    (late.x * early.scale - early.x * late.scale, late.y * early.scale - early.y * late.scale)
  moving_a_gap(
    cross_product(a, b),
    dx,
    dy,
    early.scale,
    late_x,
    late_y,
    late.scale,
    early_x,
    early_y,
  )
}

proof fn moving_a_gap(
  rate: Int,
  dx: Int,
  dy: Int,
  m: Int,
  late_x: Int,
  late_y: Int,
  n: Int,
  early_x: Int,
  early_y: Int,
) {
  require m > 0, n > 0, heading(dx, dy) >= 0
  require m * late_x - n * early_x == rate * dx, m * late_y - n * early_y == rate * dy

  spec (first, second) = (heading(early_x, early_y), heading(late_x, late_y))
  claim if rate == 0 or heading(dx, dy) == 0 {
    second == first
  } else if rate > 0 {
    second > 0 or first < 0
  } else {
    second < 0 or first > 0
  }
}

// Two segments become neighbors at a point that's between them, or that they both leave.
internal proof fn parting_at(a: Segment, b: Segment, spot: Spot) {
  require spot.has_rank(), a.spans(spot), b.spans(spot), spot.side(a) >= 0, spot.side(b) <= 0
  require spot.side(a) > 0 or spot.side(b) < 0 or turn(a, b) >= 0
  claim is_lower_after(a, b, spot)
  claim if spot.side(a) == 0 and spot.side(b) == 0 { next_crossing(a, b) is none }

  gap_by_sides(a, b, spot)
  crossing_is_ahead(a, b, spot)
}

proof fn ends_by_gap(a: Segment, b: Segment) {
  require a.from.rank() < a.to.rank(), b.from.rank() < b.to.rank()
  claim gap(a, b, a.from.spot()) == -a.from.spot().side(b)
    and gap(a, b, a.to.spot()) == -a.to.spot().side(b)
  claim gap(a, b, b.to.spot()) == b.to.spot().side(a)

  prove a.from.spot().side(a) == 0 and a.to.spot().side(a) == 0 and b.to.spot().side(b) == 0

  gap_by_sides(a, b, a.from.spot())
}

// If each of two neighbors ends beyond the other, they really do cross, and the sweep isn't there
// yet.
internal proof fn crossing_is_ahead(a: Segment, b: Segment, spot: Spot) {
  require is_lower_after(a, b, spot)
  claim ends_beyond(a, b) == (next_crossing(a, b) is not none)
  claim if next_crossing(a, b) is some(at) {
    crosses_line(a, b)
      and turn(a, b) < 0
      and at == lines_meet(a, b)
      and at.has_rank()
      and at.side(a) == 0
      and at.side(b) == 0
      and spot.rank() < at.rank() < min(a.to.rank(), b.to.rank())
  }

  if ends_beyond(a, b) {
    ends_by_gap(a, b)
    gap_follows_turn(a, b, spot, a.to.spot())
    gap_follows_turn(a, b, a.from.spot(), spot)
    crossing_is_on_both(a, b)
    at = lines_meet(a, b)
    gap_by_sides(a, b, at)
    if at.rank() <= spot.rank() { gap_follows_turn(a, b, at, spot) }
    if a.to.rank() <= at.rank() { gap_follows_turn(a, b, a.to.spot(), at) }
    if b.to.rank() <= at.rank() { gap_follows_turn(a, b, b.to.spot(), at) }
  }
}

proof fn crossing_is_on_both(a: Segment, b: Segment) {
  require a.from.spot().side(b) == -1, a.to.spot().side(b) == 1
  claim crosses_line(a, b) and cross_product(a, b) != 0
  claim lines_meet(a, b).has_rank()
    and lines_meet(a, b).side(a) == 0
    and lines_meet(a, b).side(b) == 0

  lines_meet_on_segment(a, b)
  cross_product_is_bounded(a, b)
  at = lines_meet(a, b)
  prove at.scale == -cross_product(a, b)
  on_segment_is_in_range(at, a)
}

proof fn cross_product_is_bounded(a: Segment, b: Segment) {
  claim cross_product(a, b).abs() <= 1 << 129
}

// Two neighbors keep their order up to the next point where they cross or end.
internal proof fn moving_on(a: Segment, b: Segment, spot: Spot, next: Spot) {
  require is_lower_after(a, b, spot),
    next.has_rank(),
    spot.rank() < next.rank() <= min(a.to.rank(), b.to.rank())
  require if next_crossing(a, b) is some(at) { next.rank() <= at.rank() }

  spec is_on_both = next.side(a) == 0 and next.side(b) == 0
  spec do_both_go_on = next.rank() < min(a.to.rank(), b.to.rank())
  claim next.side(a) >= next.side(b)
  claim if do_both_go_on and not is_on_both { is_lower_after(a, b, next) }
  claim if is_on_both { turn(a, b) <= 0 }
  claim if is_on_both and do_both_go_on and turn(a, b) != 0 {
    next_crossing(a, b) is some(at) and at.rank() == next.rank()
  }

  unfold is_lower_after(a, b, spot)
  crossing_is_ahead(a, b, spot)
  ends_by_gap(a, b)
  gap_by_sides(a, b, next)
  gap_follows_turn(a, b, spot, next)
  gap_follows_turn(a, b, next, a.to.spot())
  gap_follows_turn(a, b, next, b.to.spot())
  if next_crossing(a, b) is some(at) {
    gap_by_sides(a, b, at)
    gap_follows_turn(a, b, next, at)
    if at.rank() == next.rank() { equal_ranks_lie_alike(next, at, a) }
  }
}
