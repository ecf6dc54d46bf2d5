// Finds every point where segments end or cross, by the sweep of Bentley and Ottmann.
//
// A line moves across the drawing, and visits those points in order of x and then y. It's as if the
// line leaned very slightly, so a vertical segment needs no special case: it's just the steepest.
// Two segments have to be neighbors on the line just before they cross, so only neighbors are
// tested. Each visit handles all the segments through its point, so no point is found twice.

part proofs/line

import ../crossings { ExactPoint, Point, Segment, Spot, is_below, next_crossing, turn }
import ./agenda { Agenda }
import ./lineup { Lineup, Slot, edge }
import ./rows { Rows }

// The points in order, and for each of them, a row of the segments that it's on.
pub data Visits { points: List<ExactPoint>, segments_at: Rows }

// A segment that's been turned to ascend, and its index in the input.
type Strand { segment: Segment, index: Size }

// An end of a segment. If it's the lesser end, `starts` is the segment's index.
type End { point: Point, starts: Size? }

type Sweep {
  visits: Visits,
  lineup: Lineup<Strand>,  // The strands on the line, from bottom to top.
  agenda: Agenda,          // Where the strand in each slot will cross the one above it.
  leaving: List<Strand>,   // The strands that go on from the point that's being visited.
}

pub fn visit_all(segments: [Segment]) -> Visits {
  var sweep = Sweep {
    visits: Visits { points: [], segments_at: Rows.new() },
    lineup: Lineup.new(Strand { segment: Segment(0, 0, 0, 0), index: 0 }),
    agenda: Agenda.new(),
    leaving: [],
  }

  // Each crossing comes before its segments' greater ends, so none is left after the last end.
  ends = sorted_ends(segments)
  for together in ends.chunks_by(end => end.point) {
    point = together[0].point
    while sweep.agenda.first_before(point) is some(slot) { sweep.visit_crossing(slot) }
    sweep.visit_ends(point, together, segments)
  }

  take sweep.visits
}

fn sorted_ends(segments: [Segment]) -> List<End> {
  var ends = List<End>()
  for index, segment in segments {
    ascending = segment.ascending()
    ends.push(End { point: ascending.from, starts: index })
    ends.push(End { point: ascending.to, starts: none })
  }

  ends.sort_by_int(end => end.point.y)
  ends.sort_by_int(end => end.point.x)
  ends
}

// Visits the point where a slot's strand crosses the one above it. No segment ends there.
fn Sweep.visit_crossing(edit self, slot: Slot) {
  point = @agenda.point(slot)
  var below = @lineup.below(slot), above = @lineup.above(@lineup.above(slot))
  while below != edge and point.side_of(@segment(below)) == :on { below = @lineup.below(below) }
  while above != edge and point.side_of(@segment(above)) == :on { above = @lineup.above(above) }

  // They all pass through, so they leave in the opposite order.
  var passing = @lineup.below(above)
  while passing != below {
    strand = @lineup.item(passing)
    @visits.segments_at.push(strand.index)
    @leaving.push(strand)
    passing = @lineup.below(passing)
  }

  @finish_visit(point, below, above)
}

// Visits a point where some segments end or start. Others may pass through it.
fn Sweep.visit_ends(edit self, point: Point, ends: [End], segments: [Segment]) {
  below = @lineup.highest_where(strand => point.side_of(strand.segment) == :left)
  var above = @lineup.above(below)
  while above != edge and point.side_of(@segment(above)) == :on {
    @arrive(@lineup.item(above), point)
    above = @lineup.above(above)
  }

  for end in ends {
    index = end.starts else continue
    @arrive(Strand { segment: segments[index].ascending(), index }, point)
  }

  @leaving.sort_with((a, b) => a.segment.turn_to(b.segment) == :left)
  @finish_visit(point.exact(), below, above)
}

fn Sweep.arrive(edit self, strand: Strand, point: Point) {
  @visits.segments_at.push(strand.index)
  if strand.segment.to != point { @leaving.push(strand) }
}

// Records the point, and puts the leaving strands in place of those between `below` and `above`.
fn Sweep.finish_visit(edit self, point: ExactPoint, below: Slot, above: Slot) {
  @visits.points.push(point)
  @visits.segments_at.close_row()

  var top = below
  for strand in @leaving {
    // Two strands that leave one point never cross after it.
    if top != below { @agenda.cancel(top) }
    next = @lineup.above(top)
    top = if next == above { @lineup.insert_above(top, strand) } else { next }
    @lineup.set_item(top, strand)
  }

  @leaving.clear()
  while @lineup.above(top) != above {
    spare = @lineup.above(top)
    @agenda.cancel(spare)
    @lineup.remove(spare)
  }

  if top != below { @schedule(top) }
  @schedule(below)
}

// Updates the agenda for a slot that has a new strand, or a new one above it.
fn Sweep.schedule(edit self, slot: Slot) {
  above = @lineup.above(slot)
  if slot != edge and above != edge and will_cross(@segment(slot), @segment(above)) {
    @agenda.put(slot, crossings.crossing_of(@segment(slot), @segment(above)))
  } else {
    @agenda.cancel(slot)
  }
}

// Two neighbors will cross if each ends beyond the other. If they only touch, that's at an end,
// which is visited anyway.
fn will_cross(lower: Segment, upper: Segment) -> Bool {
  lower.to.side_of(upper) == :left and upper.to.side_of(lower) == :right
}

fn Sweep.segment(self, slot: Slot) -> Segment { @lineup.item(slot).segment }
