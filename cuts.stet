// Cutting segments wherever they meet.

part of crossings

// A drawing that's been cut up. Segments are known by their indexes in the list that was cut, and
// points by their indexes in `points`, so two segments share a point if they have the same index.
pub type Cuts {
  // Each end and each crossing, just once, in order of x and then y.
  pub readonly points: List<ExactPoint>,
  segments_by_point: Rows,
  points_by_segment: Rows,
}
  claim @segments_by_point.count() == @points.size

// The part of a segment between two neighboring points, which are indexes in `Cuts.points`.
pub data Piece { from: Size, to: Size }

// Cuts each segment wherever another crosses it, touches it, or starts or stops overlapping it.
//
// The time is O(m log n), for n segments whose paths have m points in all.
pub fn cut(segments: [Segment]) -> Cuts {
  claim result.segment_count() == segments.size

  sweep.Visits { points, segments_at } = sweep.visit_all(segments)
  var paths = segments_at.transposed(segments.size)
  for index, segment in segments {
    if segment.to < segment.from { paths.reverse_row(index) }
  }

  Cuts { points, segments_by_point: segments_at, points_by_segment: paths }
}

pub fn Cuts.segment_count(self) -> Size { @points_by_segment.count() }

// Returns the points on a segment, in order from its `from` to its `to`, including those two. A
// segment with no length has just one.
pub fn Cuts.path(self, segment: Size) -> [Size] {
  require segment < @segment_count()

  @points_by_segment.row(segment)
}

// Returns the pieces that a segment was cut into, in the order of its path. Where segments overlap,
// each has its own piece between the same two points.
pub fn Cuts.pieces(self, segment: Size) -> List<Piece> {
  require segment < @segment_count()

  path = @path(segment)
  List.filled_by(path.size - 1, i => Piece { from: path[i], to: path[i + 1] })
}

// Returns the segments that a point is on, in order of index. It's shared if there are several.
pub fn Cuts.segments_at(self, point: Size) -> [Size] {
  require point < @points.size

  @segments_by_point.row(point)
}
