// Makes every call but `snap`, and builds its own claims on the package's. Each law is used even
// where the prover could do without it, since that's what makes the release prove the law again.

import big
import crossings { Cuts, ExactPoint, Fraction, Meeting, Piece, Point, Segment, Spot, cut, meet }

pub proof fn a_miss_shares_no_point(a: Segment, b: Segment, spot: Spot) {
  claim if meet(a, b) is :miss { not (spot.is_on(a) and spot.is_on(b)) }

  crossings.meeting_is_what_both_have(a, b, spot)
}

pub proof fn order_never_matters(a: Segment, b: Segment) {
  claim meet(b, a) == meet(a, b)
  claim meet(a.reversed(), b) == meet(a, b)
  claim meet(a, b.reversed()) == meet(a, b)

  crossings.order_is_ignored(a, b)
}

pub proof fn a_junction_is_one_point(a: Segment, b: Segment, c: Segment, spot: Spot) {
  require spot.is_on(a), spot.is_on(b), spot.is_on(c)
  claim if meet(a, b) is :cross(first) and meet(b, c) is :cross(second) { first == second }

  crossings.three_segments_share_one_point(a, b, c, spot)
}

pub proof fn x_rounds_to_the_nearest(point: ExactPoint) {
  claim big.is_rounded_quotient(point.round().x, point.spot().x, point.spot().scale, :half_even)

  crossings.ties_round_to_even(point)
}

pub proof fn a_meeting_is_a_stop(segments: [Segment], index: Size, point: ExactPoint) {
  require index < segments.size <= Size.max_items()
  require every other in segments { meet(segments[index], other) returns _ }

  spec (cuts, segment, spot) = (cut(segments), segments[index], point.spot())
  claim (any at in cuts.path(index) { cuts.points[at].spot().is_same(spot) })
    == (spot.is_end_of(segment) or any other in segments { meet(segment, other).cuts_at(spot) })

  crossings.cuts_are_where_segments_meet(segments, index, point)
}

pub proof fn an_index_names_a_place(segments: [Segment], a: Size, b: Size) {
  require a < segments.size, b < segments.size, segments.size <= Size.max_items()

  spec cuts = cut(segments)
  claim every first in cuts.path(a) {
    every second in cuts.path(b) {
      (first == second) == (cuts.points[first] == cuts.points[second])
    }
  }

  crossings.paths_share_their_points(segments, a, b)
}

fn network(segments: [Segment]) -> Cuts {
  claim crossings.are_in_order(result.points) and result.segment_count() == segments.size
  claim every point in result.points { point.spot().is_end_or_crossing(segments) }
  claim every point: ExactPoint {
    if point.spot().is_end_or_crossing(segments) { point.spot().is_among(result.points) }
  }

  claim every index, segment in segments {
    crossings.is_path(result.path(index), result.points, segment)
  }

  claim every index, point in result.points {
    crossings.are_segments_at(result.segments_at(index), point.spot(), segments)
  }

  claim never panics
  claim terminates

  cut(segments)
}

fn edges(cuts: Cuts, segment: Size) -> List<Piece> {
  require segment < cuts.segment_count()
  claim result.size == cuts.path(segment).size - 1
  claim every i, piece in result {
    piece.from == cuts.path(segment)[i] and piece.to == cuts.path(segment)[i + 1]
  }

  claim never panics

  cuts.pieces(segment)
}

fn is_junction(cuts: Cuts, point: Size) -> Bool {
  require point < cuts.points.size
  claim never panics

  cuts.segments_at(point).size > 1
}

fn contact(a: Segment, b: Segment) -> Meeting {
  claim if result is :touch(point) { [a.from, a.to, b.from, b.to].has(point) }
  claim if result is :cross(point) { not point.spot().is_same(a.from.spot()) }
  claim if result is :overlap(stretch) { stretch.from < stretch.to }
  claim never panics
  claim terminates
  claim never allocates

  meet(a, b)
}

fn pixel(point: ExactPoint) -> Point {
  claim big.is_rounded_quotient(result.y, point.spot().y, point.spot().scale, :floor)
  claim never panics except ["deep recursion"]

  point.round(:floor)
}

fn height(point: ExactPoint) -> Fraction {
  claim result.is_ratio(point.spot().y, point.spot().scale)

  point.y()
}

// Whether a point is on a segment, and after another both along it and from left to right.
fn is_ahead(point: ExactPoint, other: ExactPoint, segment: Segment) -> Bool {
  spec spot = point.spot()
  spec behind = other.spot()

  claim result
    == (spot.is_on(segment) and behind.is_before(spot) and behind.is_passed_before(spot, segment))

  point.is_on(segment) and other.compare(point) == -1 and segment.compare_along(other, point) < 0
}

fn cross_inside(a: Segment, b: Segment) -> Bool {
  claim never panics

  :cross(point) = contact(a, b) else return false
  start = a.from.exact()
  point.is_on(b)
    and point.side_of(a) == a.to.side_of(a)
    and point != start
    and point.compare(start) == a.compare_along(point, start)
}

fn main() {
  (a, b) = (Segment(0, 0, 3, 1), Segment(0, 1, 3, 0))
  cuts = network([a, b])
  middle = edges(cuts, 0)[0].to
  point = cuts.points[middle]
  Console.print("{cross_inside(a, b)} {cuts.segments_at(middle)}")
  Console.print("{point.x()} {height(point)} {point.round()} {point.to_floats()}")
  Console.print("{is_junction(cuts, middle)} {is_ahead(point, a.from.exact(), a)} {pixel(point)}")
}
