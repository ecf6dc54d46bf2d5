// Records every point that the sweep visits, for `cut`.

part proofs/visits

import ../crossings { ExactPoint, Segment, Spot, are_segments_at }
import ./lists { Lists, is_rising }
import ./sweep { Tour, is_next, is_on_segment }

// The points in order, and for each of them, a list of the segments that it's on.
pub data Visits { points: List<ExactPoint>, segments_at: Lists }

pub fn visit_all(segments: [Segment]) -> Visits {
  claim is_record(result.points, result.segments_at.all(), segments)
  claim every spot: Spot {
    if spot.has_rank() and spot.is_end_or_crossing(segments) { is_listed(result.points, spot) }
  }

  claim never panics
  claim terminates

  var tour = Tour.new(segments), points = List<ExactPoint>(), lists = Lists.new()
  loop {
    invariant tour.is_of(segments)
    invariant is_record_to(tour.reached(), points, lists.all(), segments)
    decreases tour.distance_left()

    spec (last, earlier) = (tour.reached(), lists.all())
    point = tour.next() else return Visits { points, segments_at: lists }
    proof sweep.arrivals_are_the_segments_here(tour.segments_here(), segments, point.spot())
    lists.add_sorted(tour.segments_here())
    proof record_grows(last, points, earlier, segments, point, lists.list(points.size))
    points.push(point)
  }
}
