// Why what the sweep records is what `cut` claims.

part of crossings

// Whether the points and their rows are all that the sweep promises.
spec fn is_whole_record(points: [ExactPoint], rows: Rows, segments: [Segment]) -> Bool {
  sweep.is_record(points, rows.closed_rows(), segments) and every spot: Spot {
    if spot.has_rank() and spot.is_end_or_crossing(segments) { sweep.is_listed(points, spot) }
  }
}

proof fn record_on_paper(points: [ExactPoint], rows: Rows, segments: [Segment]) {
  require is_whole_record(points, rows, segments)
  claim rows.count() == points.size and are_in_order(points)
  claim every point in points { point.spot().is_end_or_crossing(segments) }
  claim every point: ExactPoint {
    if point.spot().is_end_or_crossing(segments) { point.spot().is_among(points) }
  } by {
    listed_is_among(points, point.spot())
  }

  claim every index, point in points { are_segments_at(rows.row(index), point.spot(), segments) }
  claim every index in 0..points.size {
    is_rising(rows.row(index)) and every item in rows.row(index) { item < segments.size }
  } by {
    unfold are_segments_at(rows.row(index), points[index].spot(), segments)
  }

  unfold sweep.is_record(points, rows.closed_rows(), segments)
  prove every j in 0..points.size {
    every i in 0..j { points[i].spot().is_before(points[j].spot()) }
  } by {
    ranks_are_in_order(points[i].spot(), points[j].spot())
  }

  unfold are_in_order(points)
}

// Returns the index of a point that's listed.
spec fn index_among(points: [ExactPoint], spot: Spot) -> Int {
  opaque

  claim if sweep.is_listed(points, spot) {
    0 <= result < points.size and points[result].rank() == spot.rank()
  } by {
    unfold sweep.is_listed(points, spot)
  }

  points.find_where(point => point.rank() == spot.rank()) else 0
}

proof fn listed_is_among(points: [ExactPoint], spot: Spot) {
  require spot.has_rank(), sweep.is_listed(points, spot)
  claim spot.is_among(points)

  ranks_are_in_order(spot, points[index_among(points, spot)].spot())
  unfold spot.is_among(points)
}

// The points whose rows have a segment are its path, once they're turned to start at its first end.
proof fn rows_make_a_path(points: [ExactPoint], rows: Rows, segments: [Segment], index: Size) {
  require is_whole_record(points, rows, segments),
    rows.count() == points.size,
    index < segments.size

  spec (segment, path) = (segments[index], rows.rows_with(index, points.size))
  claim is_path(if segment.to < segment.from { path.reversed() } else { path }, points, segment)

  ends = segment.ascending()
  unfold sweep.is_record(points, rows.closed_rows(), segments)
  prove every at in 0..points.size { path.has(at) == points[at].spot().is_on(ends) } by {
    unfold are_segments_at(rows.row(at), points[at].spot(), segments)
    reversing_swaps_sides(points[at].spot(), segment)
  }

  prove ends.from.spot().is_end_or_crossing(segments)
      and ends.to.spot().is_end_or_crossing(segments) by {
    prove ends.from.spot().is_end_of(segment) and ends.to.spot().is_end_of(segment)
    unfold ends.from.spot().is_end_or_crossing(segments)
    unfold ends.to.spot().is_end_or_crossing(segments)
  }

  ascending_path(path, points, ends)
  if segment.to < segment.from { reversed_path(path, points, ends) }
}

proof fn ascending_path(path: [Size], points: [ExactPoint], segment: Segment) {
  require segment.from <= segment.to, is_rising(path), every index in path { index < points.size }
  require every at in 0..points.size { path.has(at) == points[at].spot().is_on(segment) }
  require every j in 0..points.size {
    every i in 0..j { points[i].rank() < points[j].rank() }
  }

  require sweep.is_listed(points, segment.from.spot()), sweep.is_listed(points, segment.to.spot())
  claim is_path(path, points, segment)

  (first, last) = (index_among(points, segment.from.spot()), index_among(points, segment.to.spot()))
  on_segment_by_rank(points[first].spot(), segment)
  on_segment_by_rank(points[last].spot(), segment)
  prove path.has(first) and path.has(last)
  prove every i in 0..path.size { points[path[i]].spot().is_on(segment) } by {
    prove path.has(path[i])
  }

  on_segment_by_rank(points[path[0]].spot(), segment)
  on_segment_by_rank(points[path[path.size - 1]].spot(), segment)
  prove path[0] == first and path[path.size - 1] == last
  ranks_are_in_order(points[first].spot(), segment.from.spot())
  ranks_are_in_order(points[last].spot(), segment.to.spot())
  prove every j in 0..path.size {
    every i in 0..j {
      points[path[i]].spot().is_passed_before(points[path[j]].spot(), segment)
    }
  } by {
    passing_in_order(points[path[i]].spot(), points[path[j]].spot(), segment)
  }

  unfold is_path(path, points, segment)
}

proof fn passing_in_order(first: Spot, second: Spot, segment: Segment) {
  require first.has_rank(), second.has_rank(), first.rank() < second.rank()
  require segment.from <= segment.to, first.is_on(segment), second.is_on(segment)
  claim first.is_passed_before(second, segment)

  on_segment_by_rank(first, segment)
  on_segment_by_rank(second, segment)
  ranks_are_in_order(first, second)
  points_are_in_order(segment.from, segment.to)
  (dx, dy) = (segment.to.x - segment.from.x, segment.to.y - segment.from.y)
  (u, v) = (
    second.x * first.scale - first.x * second.scale,
    second.y * first.scale - first.y * second.scale,
  )
  prove dx * v - dy * u
    == second.leftness(segment) * first.scale - first.leftness(segment) * second.scale
  heading_the_same_way(dx, dy, u, v)
  unfold first.is_passed_before(second, segment)
}

proof fn heading_the_same_way(dx: Int, dy: Int, u: Int, v: Int) {
  require heading(dx, dy) > 0, heading(u, v) > 0, dx * v == dy * u
  claim dx * u + dy * v > 0

  prove (dx * u + dy * v) * dx == u * (dx * dx + dy * dy)
}

proof fn reversed_path(path: [Size], points: [ExactPoint], segment: Segment) {
  require is_path(path, points, segment)

  spec (back, turned) = (path.reversed(), segment.reversed())
  claim is_path(back, points, turned)

  unfold is_path(path, points, segment)
  prove every index, point in points { back.has(index) == point.spot().is_on(turned) } by {
    reversing_swaps_sides(point.spot(), segment)
  }

  prove every j in 0..back.size {
    every i in 0..j {
      points[back[i]].spot().is_passed_before(points[back[j]].spot(), turned)
    }
  } by {
    prove back[i] == path[path.size - 1 - i] and back[j] == path[path.size - 1 - j]
    passing_the_other_way(points[back[j]].spot(), points[back[i]].spot(), segment)
  }

  unfold is_path(back, points, turned)
}

proof fn passing_the_other_way(first: Spot, second: Spot, segment: Segment) {
  claim second.is_passed_before(first, segment.reversed())
    == first.is_passed_before(second, segment)
}
