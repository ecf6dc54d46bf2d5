// Why `meet` doesn't depend on the order of its segments, or of their ends.

part of crossings

// If ends of both segments are at the meeting point, it doesn't matter which is reported.
proof fn touching_ends_are_equal(a: Segment, b: Segment, a_end: Point, b_end: Point) {
  require cross_product(a, b) != 0,
    a_end == a.from or a_end == a.to,
    b_end == b.from or b_end == b.to
  claim if a_end.spot().leftness(b) == 0 and b_end.spot().leftness(a) == 0 { a_end == b_end }

  if a_end.spot().leftness(b) == 0 and b_end.spot().leftness(a) == 0 {
    lines_meet_once(a, b, a_end.spot(), b_end.spot())
  }
}

proof fn swapping_is_ignored(a: Segment, b: Segment) {
  claim meet(b, a) == meet(a, b)

  cross_product_from_ends(a, b)
  if straddles(a, b) and straddles(b, a) {
    touching_ends_are_equal(a, b, a.from, b.from)
    touching_ends_are_equal(a, b, a.from, b.to)
    touching_ends_are_equal(a, b, a.to, b.from)
    touching_ends_are_equal(a, b, a.to, b.to)

    // A crossing is on both lines, whichever segment it's measured along.
    lines_meet_on_segment(a, b)
    lines_meet_on_segment(b, a)
    lines_meet_once(a, b, lines_meet(b, a), lines_meet(a, b))
  }
}

proof fn reversing_is_ignored(a: Segment, b: Segment) {
  claim meet(a.reversed(), b) == meet(a, b)

  cross_product_from_ends(a, b)
  cross_product_from_ends(a.reversed(), b)

  // Settling the sides first leaves no algebra in the many paths through the two calls.
  prove b.from.side_of(a.reversed()).sign() == -b.from.side_of(a).sign()
  prove b.to.side_of(a.reversed()).sign() == -b.to.side_of(a).sign()
  prove a.reversed().ascending() == a.ascending()
  if straddles(a, b) { reversing_keeps_crossing(a, b) }
}

// Release trick 3: this would follow from the two lemmas above, if their other calls of `meet` were
// known to return. Proved that way, `order_is_ignored` fails in a user's release.
proof fn reversing_the_second_is_ignored(a: Segment, b: Segment) {
  claim meet(a, b.reversed()) == meet(a, b)

  cross_product_from_ends(a, b)
  cross_product_from_ends(a, b.reversed())
  prove a.from.side_of(b.reversed()).sign() == -a.from.side_of(b).sign()
  prove a.to.side_of(b.reversed()).sign() == -a.to.side_of(b).sign()
  prove b.reversed().ascending() == b.ascending()
  if straddles(a, b) { prove lines_meet(a, b.reversed()) == lines_meet(a, b) }
}

proof fn reversing_keeps_crossing(a: Segment, b: Segment) {
  require cross_product(a, b) != 0, cross_product(a.reversed(), b) != 0
  claim lines_meet(a.reversed(), b) == lines_meet(a, b)
}
