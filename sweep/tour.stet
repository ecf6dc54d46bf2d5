// Walks through the segments' ends in order, and moves the line to each, or to a crossing before
// it.

part of sweep

// A sweep that gives its points one at a time. It keeps none of them, so its memory goes by the
// number of segments.
pub type Tour { sweep: Sweep, segments: [Segment], ends: List<End>, ends_visited: Size }

pub fn Tour.new(segments: [Segment]) -> Tour {
  claim result.is_of(segments) and has_none_to(result.reached(), segments)
  claim never panics

  sweep = Sweep {
    lineup: Lineup.new(Strand { segment: Segment(0, 0, 0, 0), index: 0 }),
    agenda: Agenda.new(),
    arrived: [],
    leaving: [],
    segments: proof_only(segments),
    reached: proof_only(start()),
  }

  ends = sorted_ends(segments)
  proof starting(sweep, ends)
  Tour { sweep, segments, ends, ends_visited: 0 }
}

// Visits the next end or crossing, if there's one left.
pub fn Tour.next(edit self) -> ExactPoint? {
  spec was = old self

  proved require @is_valid()
  claim @is_of(was.drawing())
  claim if result is some(point) {
    @reached() == point.spot()
      and is_next(was.reached(), point.spot(), was.drawing())
      and has_each_once(@segments_here(), was.drawing(), point.spot())
      and 0 <= @distance_left() < was.distance_left()
  }

  claim if result is none { has_none_after(was.reached(), was.drawing()) }
  claim never panics
  claim terminates

  // Each crossing comes before its segments' greater ends, so none is left after the last end.
  first = @ends_visited
  if first == @ends.size {
    proof finishing(@segments, @ends, @reached())
    return none
  }

  point = @ends[first].point
  proof next_end(@segments, @ends, first, @reached().rank())
  proof crossings.rank_is_bounded(point)
  if @sweep.agenda.first_before(point) is some(slot) { return @sweep.visit_crossing(slot) }

  var end = first + 1
  while end < @ends.size and @ends[end].point == point { end += 1 }

  proof ends_together(@segments, @ends, first, end, @reached().rank())
  @sweep.visit_ends(point, @ends[first..end], @segments)
  @ends_visited = end
  point.exact()
}

// Returns the segments that the latest point is on, in no particular order.
pub fn Tour.segments_here(self) -> [Size] { @sweep.arrived }

fn sorted_ends(segments: [Segment]) -> List<End> {
  claim are_ends(result, segments) and are_sorted(result)
  claim never panics

  var ends = List<End>()
  for index, segment in segments {
    ascending = segment.ascending()
    proof one_more_pair(ends, segments, index)
    ends.push(End { point: ascending.from, starts: index })
    ends.push(End { point: ascending.to, starts: none })
  }

  spec unsorted = ends
  ends.sort_by_int(end => end.point.y)
  spec by_y = ends
  ends.sort_by_int(end => end.point.x)
  proof sorting_keeps_ends(ends, unsorted, segments)
  proof two_sorts_order_ends(ends, by_y)
  ends
}
