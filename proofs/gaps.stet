// How the gaps between two points say which of them a segment passes first.

part of crossings

// These are positive if the second point is further right, or higher up, than the first.
spec fn x_gap(first: Spot, second: Spot) -> Int { second.x * first.scale - first.x * second.scale }
spec fn y_gap(first: Spot, second: Spot) -> Int { second.y * first.scale - first.y * second.scale }

// From one point to another, leftness changes by the cross product of the line and the gaps.
proof fn gaps_change_leftness(first: Spot, second: Spot, line: Segment) {
  claim second.leftness(line) * first.scale - first.leftness(line) * second.scale
    == (line.to.x - line.from.x) * y_gap(first, second)
      - (line.to.y - line.from.y) * x_gap(first, second)
}

// The gaps between two points of a segment go its way if it passes the first point first. If not,
// they go the opposite way, or the points are the same.
proof fn passing_by_gaps(first: Spot, second: Spot, segment: Segment) {
  require first.is_on(segment), second.is_on(segment)

  spec (dx, dy) = (segment.to.x - segment.from.x, segment.to.y - segment.from.y)
  spec (u, v) = (x_gap(first, second), y_gap(first, second))
  claim if first.is_passed_before(second, segment) {
    have_same_signs(dx, dy, u, v)
  } else {
    have_same_signs(dx, dy, -u, -v) or (u == 0 and v == 0)
  }

  // Both points have no leftness, so the gaps are parallel to the segment.
  gaps_change_leftness(first, second, segment)

  // Their dot product with it says which point is passed first.
  prove first.is_passed_before(second, segment) == (dx * u + dy * v > 0)
  if segment.from == segment.to { sameness_is_transitive(segment.from.spot(), first, second) }
  parallels_go_one_way(dx, dy, u, v)
}

spec fn have_same_signs(dx: Int, dy: Int, u: Int, v: Int) -> Bool {
  u.sign() == dx.sign() and v.sign() == dy.sign()
}

proof fn parallels_go_one_way(dx: Int, dy: Int, u: Int, v: Int) {
  require dx * v == dy * u
  claim if dx * u + dy * v > 0 { have_same_signs(dx, dy, u, v) }
  claim if dx * u + dy * v < 0 { have_same_signs(dx, dy, -u, -v) }
  claim if dx * u + dy * v == 0 { (dx == 0 and dy == 0) or (u == 0 and v == 0) }
}
