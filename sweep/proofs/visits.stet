// Why `visit_all` records each end and crossing once and in order.

part of visits

pub spec fn is_listed(points: [ExactPoint], spot: Spot) -> Bool {
  opaque
  any point in points { point.rank() == spot.rank() }
}

// Whether the points are ends and crossings, in order, each with its list.
pub spec fn is_record(points: [ExactPoint], lists: [[Size]], segments: [Segment]) -> Bool {
  opaque
  lists.size == points.size and every j in 0..points.size {
    points[j].spot().is_end_or_crossing(segments)
      and are_segments_at(lists[j], points[j].spot(), segments)
      and every i in 0..j { points[i].rank() < points[j].rank() }
  }
}

// Whether it's the record of just the ends and crossings up to and including a point.
spec fn is_record_to(
  last: Spot,
  points: [ExactPoint],
  lists: [[Size]],
  segments: [Segment],
) -> Bool {
  opaque

  claim if result { lists.size == points.size }

  lists.size == points.size
    and is_record(points, lists, segments)
    and (every point in points { point.rank() <= last.rank() })
    and every spot: Spot {
      if spot.has_rank() and spot.rank() <= last.rank() and spot.is_end_or_crossing(segments) {
        is_listed(points, spot)
      }
    }
}

proof fn record_grows(
  last: Spot,
  points: [ExactPoint],
  lists: [[Size]],
  segments: [Segment],
  point: ExactPoint,
  list: [Size],
) {
  require is_record_to(last, points, lists, segments), is_next(last, point.spot(), segments)
  require is_rising(list),
    every index: Size {
      list.has(index) == is_on_segment(segments, index, point.spot())
    }

  claim is_record_to(point.spot(), points + [point], lists + [list], segments)

  prove are_segments_at(list, point.spot(), segments)

  prove every spot: Spot {
    if spot.has_rank() and spot.rank() <= point.rank() and spot.is_end_or_crossing(segments) {
      is_listed(points + [point], spot)
    }
  } by {
    // It was listed already, or it's the new point.
    unfold is_listed(points + [point], spot)
    if spot.rank() <= last.rank() { unfold is_listed(points, spot) }
  }
}
