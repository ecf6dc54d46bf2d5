// Why what the sweep records is what `cut` claims.

part of crossings

// Whether the points and their lists are all that the sweep promises.
spec fn is_whole_record(points: [ExactPoint], lists: Lists, segments: [Segment]) -> Bool {
  visits.is_record(points, lists.all(), segments) and every spot: Spot {
    if spot.has_rank() and spot.is_end_or_crossing(segments) { visits.is_listed(points, spot) }
  }
}

proof fn record_on_paper(points: [ExactPoint], lists: Lists, segments: [Segment]) {
  require is_whole_record(points, lists, segments)
  claim lists.count() == points.size and are_in_order(points)
  claim every point in points { point.spot().is_end_or_crossing(segments) }
  claim every point: ExactPoint {
    if point.spot().is_end_or_crossing(segments) { point.spot().is_among(points) }
  } by {
    listed_is_among(points, point.spot())
  }

  claim every index, point in points { are_segments_at(lists.list(index), point.spot(), segments) }
  claim every index in 0..points.size {
    is_rising(lists.list(index)) and every item in lists.list(index) { item < segments.size }
  }

  prove every j in 0..points.size {
    every i in 0..j { points[i].spot().is_before(points[j].spot()) }
  } by {
    ranks_are_in_order(points[i].spot(), points[j].spot())
  }
}

// Returns the index of a point that's listed.
spec fn index_among(points: [ExactPoint], spot: Spot) -> Int {
  opaque

  claim if visits.is_listed(points, spot) {
    0 <= result < points.size and points[result].rank() == spot.rank()
  } by {
    unfold visits.is_listed(points, spot)
  }

  points.find_where(point => point.rank() == spot.rank()) else 0
}

proof fn listed_is_among(points: [ExactPoint], spot: Spot) {
  require spot.has_rank(), visits.is_listed(points, spot)
  claim spot.is_among(points)

  ranks_are_in_order(spot, points[index_among(points, spot)].spot())
}

// The points whose lists have a segment are its path, once they're turned to start at its first
// end.
proof fn lists_make_a_path(points: [ExactPoint], lists: Lists, segments: [Segment], index: Size) {
  require is_whole_record(points, lists, segments),
    lists.count() == points.size,
    index < segments.size

  spec (segment, path) = (segments[index], lists.lists_with(index, points.size))
  claim is_path(if segment.to < segment.from { path.reversed() } else { path }, points, segment)

  ends = segment.ascending()
  prove every at in 0..points.size { path.has(at) == points[at].spot().is_on(ends) } by {
    unfold are_segments_at(lists.list(at), points[at].spot(), segments)
  }

  ascending_path(path, points, ends)
  if segment.to < segment.from { reversed_path(path, points, ends) }
}

proof fn ascending_path(path: [Size], points: [ExactPoint], segment: Segment) {
  require points.size <= Size.max_items()
  require segment.from <= segment.to, is_rising(path), every index in path { index < points.size }
  require every at in 0..points.size { path.has(at) == points[at].spot().is_on(segment) }
  require every j in 0..points.size {
    every i in 0..j { points[i].rank() < points[j].rank() }
  }

  require visits.is_listed(points, segment.from.spot()), visits.is_listed(points, segment.to.spot())
  claim is_path(path, points, segment)

  (first, last) = (index_among(points, segment.from.spot()), index_among(points, segment.to.spot()))
  on_segment_by_rank(points[first].spot(), segment)
  on_segment_by_rank(points[last].spot(), segment)
  prove path.has(first) and path.has(last)
  prove every i in 0..path.size { points[path[i]].spot().is_on(segment) } by {
    prove path.has(path[i])
  }

  on_segment_by_rank(points[path[0]].spot(), segment)
  on_segment_by_rank(points[path[path.size - 1]].spot(), segment)
  prove path[0] == first and path[path.size - 1] == last
  ranks_are_in_order(points[first].spot(), segment.from.spot())
  ranks_are_in_order(points[last].spot(), segment.to.spot())
  prove every j in 0..path.size {
    every i in 0..j {
      points[path[i]].spot().is_passed_before(points[path[j]].spot(), segment)
    }
  } by {
    passing_in_order(points[path[i]].spot(), points[path[j]].spot(), segment)
  }

  unfold is_path(path, points, segment)
}

proof fn passing_in_order(first: Spot, second: Spot, segment: Segment) {
  require first.has_rank(), second.has_rank(), first.rank() < second.rank()
  require segment.from <= segment.to, first.is_on(segment), second.is_on(segment)
  claim first.is_passed_before(second, segment)

  ranks_are_in_order(first, second)
  passing_by_gaps(first, second, segment)
}

proof fn reversed_path(path: [Size], points: [ExactPoint], segment: Segment) {
  require is_path(path, points, segment)

  spec (back, turned) = (path.reversed(), segment.reversed())
  claim is_path(back, points, turned)

  prove every index, point in points { back.has(index) == point.spot().is_on(turned) } by {
    reversing_swaps_sides(point.spot(), segment)
  }

  prove every j in 0..back.size {
    every i in 0..j {
      points[back[i]].spot().is_passed_before(points[back[j]].spot(), turned)
    }
  } by {
    passing_the_other_way(points[back[j]].spot(), points[back[i]].spot(), segment)
  }
}

proof fn passing_the_other_way(first: Spot, second: Spot, segment: Segment) {
  claim second.is_passed_before(first, segment.reversed())
    == first.is_passed_before(second, segment)
}

proof fn path_has_its_points(
  path: [Size],
  points: [ExactPoint],
  segments: [Segment],
  segment: Segment,
  point: ExactPoint,
) {
  spec spot = point.spot()

  require is_path(path, points, segment),
    every listed in points { listed.spot().is_end_or_crossing(segments) }
  require if spot.is_end_or_crossing(segments) { spot.is_among(points) }

  claim every at in path { at < points.size }
  claim (any at in path { points[at].spot().is_same(spot) })
    == (spot.is_on(segment) and spot.is_end_or_crossing(segments))

  prove every at in path {
    if points[at].spot().is_same(spot) { spot.is_on(segment) and spot.is_end_or_crossing(segments) }
  } by {
    prove path.has(at)
    form_is_ignored(points[at].spot(), spot, segment)
    form_keeps_ends_and_crossings(points[at].spot(), spot, segments)
  }

  if spot.is_on(segment) and spot.is_end_or_crossing(segments) {
    if points.find_where(listed => spot.is_same(listed.spot())) is some(at) {
      form_is_ignored(spot, points[at].spot(), segment)
      prove path.has(at)
    }
  }
}

proof fn form_keeps_ends_and_crossings(first: Spot, second: Spot, segments: [Segment]) {
  require first.is_same(second), first.is_end_or_crossing(segments)
  claim second.is_end_or_crossing(segments)

  prove every segment in segments {
    first.is_on(segment) == second.is_on(segment)
      and (not first.is_end_of(segment) or second.is_end_of(segment))
  } by {
    form_is_ignored(first, second, segment)
    if first.is_same(segment.from.spot()) {
      sameness_is_transitive(first, second, segment.from.spot())
    }
  }
}

// On one segment, the drawing's ends and crossings are its own ends and the cuts that `meet` finds.
proof fn meetings_are_ends_or_crossings(segments: [Segment], index: Size, spot: Spot) {
  require index < segments.size, spot.has_rank()
  require every other in segments { meet(segments[index], other) returns _ }

  spec segment = segments[index]
  claim (spot.is_on(segment) and spot.is_end_or_crossing(segments))
    == (spot.is_end_of(segment) or any other in segments { meet(segment, other).cuts_at(spot) })

  prove every other in segments {
    meet(segment, other).cuts_at(spot) == is_cut_by(segment, other, spot)
  } by {
    meeting_cuts(segment, other, spot)
  }

  prove every other in segments {
    if spot.is_end_of(other) { spot.is_on(other) }
  }

  if spot.is_on(segment) and not spot.is_end_of(segment) {
    prove every a in segments {
      every b in segments {
        cross_product(a, b) == 0 or cross_product(segment, a) != 0 or cross_product(segment, b) != 0
      }
    } by {
      parallels_are_parallel(segment, a, b, spot)
    }
  }
}

spec fn is_cut_by(a: Segment, b: Segment, spot: Spot) -> Bool {
  spot.is_on(a)
    and spot.is_on(b)
    and (spot.is_end_of(a) or spot.is_end_of(b) or cross_product(a, b) != 0)
}

proof fn parallels_are_parallel(segment: Segment, a: Segment, b: Segment, spot: Spot) {
  require spot.is_on(segment), not spot.is_end_of(segment)
  claim cross_product(a, b) == 0 or cross_product(segment, a) != 0 or cross_product(segment, b) != 0

  (to_a, to_b) = (cross_product(segment, a), cross_product(segment, b))
  prove segment.from != segment.to
  prove cross_product(a, b) * (segment.to.x - segment.from.x)
    == to_b * (a.to.x - a.from.x) - to_a * (b.to.x - b.from.x)
  prove cross_product(a, b) * (segment.to.y - segment.from.y)
    == to_b * (a.to.y - a.from.y) - to_a * (b.to.y - b.from.y)
}

proof fn meeting_cuts(a: Segment, b: Segment, spot: Spot) {
  require spot.has_rank()
  claim meet(a, b).cuts_at(spot) == is_cut_by(a, b, spot)

  meeting_is_what_both_have(a, b, spot)
  cross_product_from_ends(a, b)
  if meet(a, b) is :overlap(stretch) {
    (first, second) = (a.ascending(), b.ascending())
    prove cross_product(a, b) == 0
      and stretch == Segment { from: max(first.from, second.from), to: min(first.to, second.to) }
    if spot.is_on(a) and spot.is_on(b) { ends_of_overlap(a, b, stretch, spot) }
  } else if meet(a, b) is :cross(_) {
    prove cross_product(a, b) != 0
  }
}

proof fn ends_of_overlap(a: Segment, b: Segment, stretch: Segment, spot: Spot) {
  spec (first, second) = (a.ascending(), b.ascending())

  require spot.has_rank(), spot.is_on(a), spot.is_on(b)
  require stretch == Segment { from: max(first.from, second.from), to: min(first.to, second.to) }

  claim spot.is_end_of(stretch) == (spot.is_end_of(a) or spot.is_end_of(b))

  on_segment_by_rank(spot, a)
  on_segment_by_rank(spot, b)
  prove every end in [a.from, a.to, b.from, b.to] {
    spot.is_same(end.spot()) == (spot.rank() == end.rank())
  } by {
    ranks_are_in_order(spot, end.spot())
  }

  points_are_in_order(first.from, second.from)
  points_are_in_order(first.to, second.to)
}
