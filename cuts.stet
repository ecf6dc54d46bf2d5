// Cutting segments wherever they meet.

part of crossings

// A drawing that's been cut up. Segments are known by their indexes in the list that was cut, and
// points by their indexes in `points`, so two segments share a point if they have the same index.
pub type Cuts {
  // Each end and each crossing, just once, in order of x and then y.
  pub readonly points: List<ExactPoint>,
  segments_by_point: Lists,
  points_by_segment: Lists,
}
  // Release trick 1: if these were claims, a user who must only panic explicitly couldn't release a
  // lookup such as `cuts.points[piece.from]`.
  where points_by_segment.are_all_less(points.size),
    every segment in 0..points_by_segment.count() { points_by_segment.list(segment).size > 0 },
    segments_by_point.are_all_less(points_by_segment.count())
  claim @segments_by_point.count() == @points.size

// The part of a segment between two neighboring points, which are indexes in `Cuts.points`.
pub data Piece { from: Size, to: Size }

// Cuts each segment wherever another crosses it, touches it, or starts or stops overlapping it.
//
// The time is O(m log n), for n segments whose paths have m points in all.
pub fn cut(segments: [Segment]) -> Cuts {
  // The points are in order, so none is listed twice.
  claim are_in_order(result.points)

  // They're the ends and the crossings, all of them and nothing else.
  claim every point in result.points { point.spot().is_end_or_crossing(segments) }
  claim every point: ExactPoint {
    if point.spot().is_end_or_crossing(segments) { point.spot().is_among(result.points) }
  }

  claim result.segment_count() == segments.size
  claim every index, segment in segments { is_path(result.path(index), result.points, segment) }
  claim every index, point in result.points {
    are_segments_at(result.segments_at(index), point.spot(), segments)
  }

  claim never panics
  claim terminates

  visits.Visits { points, segments_at } = visits.visit_all(segments)
  proof record_on_paper(points, segments_at, segments)
  var paths = segments_at.transposed(segments.size)
  for index, segment in segments {
    invariant every other in 0..index { is_path(paths.list(other), points, segments[other]) }
    invariant every other in index..segments.size {
      paths.list(other) == segments_at.lists_with(other, points.size)
    }

    proof lists_make_a_path(points, segments_at, segments, index)
    if segment.to < segment.from { paths.reverse_list(index) }
  }

  proof lists.items_are_less(paths, points.size)
  proof lists.items_are_less(segments_at, segments.size)
  Cuts { points, segments_by_point: segments_at, points_by_segment: paths }
}

pub fn Cuts.segment_count(self) -> Size { @points_by_segment.count() }

// Returns the points on a segment, in order from its `from` to its `to`, including those two. A
// segment with no length has just one.
pub fn Cuts.path(self, segment: Size) -> [Size] {
  require segment < @segment_count()
  claim result.size > 0
  claim result.all(point => point < @points.size)
  claim never panics

  @points_by_segment.list(segment)
}

// Returns the pieces that a segment was cut into, in the order of its path. Where segments overlap,
// each has its own piece between the same two points.
pub fn Cuts.pieces(self, segment: Size) -> List<Piece> {
  require segment < @segment_count()
  claim result.size == @path(segment).size - 1
  claim every i, piece in result {
    piece.from == @path(segment)[i] and piece.to == @path(segment)[i + 1]
  }

  claim result.all(piece => piece.from < @points.size and piece.to < @points.size)
  claim never panics

  path = @path(segment)
  List.filled_by(path.size - 1, i => Piece { from: path[i], to: path[i + 1] })
}

// Returns the segments that a point is on, in order of index. It's shared if there are several.
pub fn Cuts.segments_at(self, point: Size) -> [Size] {
  require point < @points.size
  claim result.all(segment => segment < @segment_count())
  claim never panics

  @segments_by_point.list(point)
}
