// Why `visit_all` records each end and crossing once and in order.

part of visits

pub spec fn is_listed(points: [ExactPoint], spot: Spot) -> Bool {
  opaque
  any point in points { point.rank() == spot.rank() }
}

// Whether the points are ends and crossings, in order, each with its row.
pub spec fn is_record(points: [ExactPoint], rows: [[Size]], segments: [Segment]) -> Bool {
  opaque
  rows.size == points.size and every j in 0..points.size {
    points[j].spot().is_end_or_crossing(segments)
      and are_segments_at(rows[j], points[j].spot(), segments)
      and every i in 0..j { points[i].rank() < points[j].rank() }
  }
}

// Whether it's the record of just the ends and crossings up to and including a point.
spec fn is_record_to(
  last: Spot,
  points: [ExactPoint],
  rows: [[Size]],
  segments: [Segment],
) -> Bool {
  opaque

  claim if result { rows.size == points.size }

  rows.size == points.size
    and is_record(points, rows, segments)
    and (every point in points { point.rank() <= last.rank() })
    and every spot: Spot {
      if spot.has_rank() and spot.rank() <= last.rank() and spot.is_end_or_crossing(segments) {
        is_listed(points, spot)
      }
    }
}

proof fn record_grows(
  last: Spot,
  points: [ExactPoint],
  rows: [[Size]],
  segments: [Segment],
  point: ExactPoint,
  row: [Size],
) {
  require is_record_to(last, points, rows, segments), is_next(last, point.spot(), segments)
  require is_rising(row),
    every index: Size {
      row.has(index) == is_on_segment(segments, index, point.spot())
    }

  claim is_record_to(point.spot(), points + [point], rows + [row], segments)

  prove are_segments_at(row, point.spot(), segments)

  prove every spot: Spot {
    if spot.has_rank() and spot.rank() <= point.rank() and spot.is_end_or_crossing(segments) {
      is_listed(points + [point], spot)
    }
  } by {
    // It was listed already, or it's the new point.
    unfold is_listed(points + [point], spot)
    if spot.rank() <= last.rank() { unfold is_listed(points, spot) }
  }
}
