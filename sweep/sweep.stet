// Finds every point where segments end or cross, by the sweep of Bentley and Ottmann.
//
// A line moves across the drawing, and visits those points in order of x and then y. It's as if the
// line leaned very slightly, so a vertical segment needs no special case: it's just the steepest.
// Two segments have to be neighbors on the line just before they cross, so only neighbors are
// tested. Each visit handles all the segments through its point, so no point is found twice.
//
// This file has what happens to the line at a point. The Tour in tour.stet picks the points.

part tour
part proofs/ends
part proofs/line
part proofs/state
part proofs/tour

import ../crossings { ExactPoint, Point, Segment, Spot, is_lower_after, next_crossing, turn }
import ./agenda { Agenda }
import ./lineup { Lineup, Slot, sentinel, list_around, list_at }
import ./lists { has_no_repeats }
import ./strand { Strand, ascending_at }

// An end of a segment. If it's the lesser end, `starts` is the segment's index.
type End { point: Point, starts: Size? }

type Sweep {
  lineup: Lineup<Strand>,  // The strands on the line, from bottom to top.
  agenda: Agenda,          // Where the strand in each slot will cross the one above it.
  arrived: List<Size>,     // The segments that the latest point is on.
  leaving: List<Strand>,   // The strands that go on from the point that's being visited.
  segments: ProofOnly<List<Segment>>,
  reached: ProofOnly<Spot>,  // The latest point. At first it's to the left of every point.
}

// Visits the point where a slot's strand crosses the one above it. No segment ends there.
fn Sweep.visit_crossing(edit self, slot: Slot) -> ExactPoint {
  spec was = old self

  proved require @is_ready(), @can_cross_at(slot)
  claim @has_visited(result.spot(), was.reached) and was.agenda.get(slot) == result.spot()
  claim never panics

  point = @agenda.point(slot)
  proof crossing_is_next(self, slot, point.spot())
  above = @first_miss_above(@lineup.above(slot), point)
  below = @first_miss_below(slot, point)
  proof misses_bound_the_bundle(self, slot, below, above, point.spot())

  // They all pass through, so they leave in the opposite order.
  @gather_in_reverse(below, above)
  proof crossing_is_gathered(self, below, above, point.spot())
  @finish_visit(proof_only(point.spot()), below, above)
  point
}

// Goes down from a slot, and returns the first whose strand misses a point, or else the sentinel.
inline fn Sweep.first_miss_below(self, slot: Slot, point: ExactPoint) -> Slot {
  proved require @lineup.is_list(), @lineup.has(slot)
  claim @is_miss(result, point.spot())
  claim @pass_through(@lineup.index_of(result) + 1, @lineup.index_of(slot), point.spot())
  claim never panics

  spec at = @lineup.index_of(slot)
  proof list_around(@lineup, slot)
  var below = @lineup.below(slot)
  spec var low = at
  while below != sentinel and point.side_of(@segment(below)) == :on {
    invariant below == @lineup.slot_at(low - 1) and below < @lineup.slot_count()
    invariant @pass_through(low, at, point.spot())
    decreases low

    proof list_at(@lineup, low - 1)
    below = @lineup.below(below)
    spec low -= 1
  }

  proof list_at(@lineup, low - 1)
  below
}

// The same, going up.
inline fn Sweep.first_miss_above(self, slot: Slot, point: ExactPoint) -> Slot {
  proved require @lineup.is_list(), @lineup.has(slot)
  claim @is_miss(result, point.spot())
  claim @pass_through(@lineup.index_of(slot) + 1, @index_of_upper(result), point.spot())
  claim never panics

  spec at = @lineup.index_of(slot)
  proof list_around(@lineup, slot)
  var above = @lineup.above(slot)
  spec var high = at + 1
  while above != sentinel and point.side_of(@segment(above)) == :on {
    invariant above == @lineup.slot_at(high) and above < @lineup.slot_count()
    invariant @pass_through(at + 1, high, point.spot())
    decreases @lineup.size() - high

    proof list_at(@lineup, high)
    above = @lineup.above(above)
    spec high += 1
  }

  proof list_at(@lineup, high)
  above
}

// Takes the strands between two slots, from the top down, as those that arrive and leave.
fn Sweep.gather_in_reverse(edit self, below: Slot, above: Slot) {
  spec low = (old self).lineup.index_of(below) + 1
  spec high = (old self).index_of_upper(above)

  proved require @lineup.is_list(), @has_slots(below, above), low <= high, @leaving == []
  claim @has_reversed(low, high)
  claim never panics

  proof list_around(@lineup, below)
  @arrived.clear()
  var passing = @lineup.below(above)
  spec var left = high
  while passing != below {
    invariant low <= left and passing == @lineup.slot_at(left - 1) and @has_reversed(left, high)
    decreases left

    proof list_at(@lineup, left - 1)
    strand = @lineup.item(passing)
    @arrived.push(strand.index)
    @leaving.push(strand)
    passing = @lineup.below(passing)
    spec left -= 1
  }

  proof list_at(@lineup, left - 1)
}

// Visits a point where some segments end or start. Others may pass through it.
fn Sweep.visit_ends(edit self, point: Point, ends: [End], segments: [Segment]) {
  spec was = old self

  proved require @is_ready(), @segments == segments, are_ends_at(ends, segments, point)
  proved require @reached.rank() < point.rank(),
    has_no_ends(segments, @reached.rank(), point.rank())
  proved require @agenda.has_none_before(point.rank())
  claim @has_visited(point.spot(), was.reached)
  claim never panics

  spec (strands, spot) = (@lineup.items(), point.spot())
  proof point_is_next(self, spot)
  @arrived.clear()
  below = @lineup.highest_where(strand => point.side_of(strand.segment) == :left)
  spec low = @lineup.index_of(below) + 1
  proof list_around(@lineup, below)
  var above = @lineup.above(below)
  spec var high = low
  while above != sentinel and point.side_of(@segment(above)) == :on {
    invariant low <= high <= strands.size
      and above == @lineup.slot_at(high)
      and above < @lineup.slot_count()
    invariant every i in low..high { spot.side(strands[i].segment) == 0 }

    // Each strand that has been passed has arrived.
    invariant every index: Size { @arrivals(index) == copies(strands[low..high], index) }
    decreases strands.size - high

    proof list_at(@lineup, high)
    proof strand_arrives(strands, segments, @reached, spot, low, high)
    @arrive(@lineup.item(above), point)
    above = @lineup.above(above)
    spec high += 1
    proof list_at(@lineup, high)
  }

  proof list_at(@lineup, high)
  proof bundle_is_whole(strands, segments, @reached, spot, low, high)
  for done, end in ends {
    invariant @is_gathering(spot)
    invariant every index: Size {
      @arrivals(index) == copies(strands[low..high], index) + starts_in(ends[..done], index)
    }

    proof end_arrives(ends, segments, point, done)
    index = end.starts else continue
    @arrive(Strand { segment: segments[index].ascending(), index }, point)
  }

  proof ends_are_gathered(strands, segments, @reached, point, low, high, ends, @arrived)
  spec unsorted = @leaving
  proof turns_can_be_sorted(@leaving, segments, spot)
  @leaving.sort_with((a, b) => a.segment.turn_to(b.segment) == :left)
  proof sorting_fans_out(@leaving, unsorted, @arrived, segments, spot)
  @finish_visit(proof_only(spot), below, above)
}

fn Sweep.arrive(edit self, strand: Strand, point: Point) {
  proved require @is_gathering(point.spot()), strand.reaches(@segments, point.spot())
  claim @is_gathering(point.spot())
  claim every index: Size {
    @arrivals(index) == (old self).arrivals(index) + Int(index == strand.index)
  }

  proof crossings.points_are_in_order(strand.segment.to, point)
  @arrived.push(strand.index)
  if strand.segment.to != point { @leaving.push(strand) }
}

// Moves the line to a point, putting the leaving strands in place of those between `below` and
// `above`.
fn Sweep.finish_visit(edit self, spot: ProofOnly<Spot>, below: Slot, above: Slot) {
  spec was = old self
  spec low = was.lineup.index_of(below) + 1
  spec high = was.index_of_upper(above)

  proved require @has_line(), @has_slots(below, above)
  proved require can_move(@lineup.items(), @segments, @reached, spot)
  proved require is_bundle(@lineup.items(), low, high, spot)
  proved require is_gathered(@leaving, @arrived, @segments, spot)
  proved require spot.is_end_or_crossing(@segments)
  claim @has_visited(spot, was.reached)
  claim never panics

  spec strands = @lineup.items()
  proof gathered_strands_leave(@leaving, @arrived, @segments, spot)
  proof line_moves_on(strands, @segments, @reached, spot, low, high, @leaving)
  proof move_is_to_the_next(strands, @segments, @reached, spot)

  @reached = spot
  top = @replace_between(below, above)
  proof only_seams_are_stale(was, self, spot, low, high)
  proof list_at(@lineup, low - 1)
  proof list_at(@lineup, low + was.leaving.size - 1)
  if top != below { @schedule(top) }
  @schedule(below)
}

// Moves the leaving strands to the line, and returns the highest one's slot, or else `below`. The
// crossings of that slot and of `below` are left out of date.
fn Sweep.replace_between(edit self, below: Slot, above: Slot) -> Slot {
  spec was = old self
  spec low = was.lineup.index_of(below) + 1
  spec high = was.index_of_upper(above)

  proved require @is_wired(), @has_slots(below, above), low <= high
  claim @is_wired() and @leaving == []
  claim @lineup.items() == was.lineup.items()[..low] + was.leaving + was.lineup.items()[high..]
  claim @has_spliced(was, low, high, was.leaving.size, low + was.leaving.size)
  claim below == @lineup.slot_at(low - 1) and result == @lineup.slot_at(low + was.leaving.size - 1)
  claim never panics

  proof list_around(@lineup, below)
  proof list_around(@lineup, above)
  var top = below
  spec var end = high
  for done, strand in @leaving {
    invariant @is_wired()
      and end == max(high, low + done)
      and @has_spliced(was, low, high, done, end)
    invariant top == @lineup.slot_at(low + done - 1)

    spec at = low + done
    proof slots_are_apart(@lineup)
    proof list_at(@lineup, at - 1)

    // Two strands that leave one point never cross after it.
    if top != below { @agenda.cancel(top) }
    prove @is_wired()
      and @has_spliced(was, low, high, done, end)
      and (done == 0 or @crossing_at(at - 1) is none)
    next = @lineup.above(top)
    prove (next == above) == (at == end)
    top = if next == above { @lineup.insert_above(top, strand) } else { next }
    proof list_at(@lineup, at)
    @lineup.set_item(top, strand)
    proof slots_are_apart(@lineup)
    spec end = max(high, at + 1)
  }

  spec count = @leaving.size
  @leaving.clear()
  proof list_at(@lineup, low + count - 1)
  while @lineup.above(top) != above {
    invariant @is_wired() and @has_spliced(was, low, high, count, end)
    invariant top == @lineup.slot_at(low + count - 1) and top < @lineup.slot_count()
    decreases end

    proof slots_are_apart(@lineup)
    proof list_at(@lineup, low + count - 1)
    prove end > low + count
    spare = @lineup.above(top)
    @agenda.cancel(spare)
    @lineup.remove(spare)
    spec end -= 1
    proof list_at(@lineup, low + count - 1)
  }

  proof slots_are_apart(@lineup)
  proof list_at(@lineup, low + count - 1)
  proof spliced_items(was, self, low, high)
  top
}

// Updates the agenda for a slot that has a new strand, or a new one above it.
fn Sweep.schedule(edit self, slot: Slot) {
  spec at = (old self).lineup.index_of(slot)

  proved require @is_wired(),
    slot == sentinel or @lineup.has(slot),
    is_line(@lineup.items(), @segments, @reached)
  claim @is_wired()
  claim every index in 0..@lineup.size() {
    @crossing_at(index)
      == if index == at {
        crossing_above(@lineup.items(), at)
      } else {
        (old self).crossing_at(index)
      }
  }

  claim never panics

  proof list_around(@lineup, slot)
  proof slots_are_apart(@lineup)
  proof if 0 <= at < @lineup.size() - 1 {
    crossing_is_sound(@lineup.items(), @segments, @reached, at)
  }

  above = @lineup.above(slot)
  if slot != sentinel and above != sentinel and will_cross(@segment(slot), @segment(above)) {
    @agenda.put(slot, crossings.crossing_of(@segment(slot), @segment(above)))
  } else {
    @agenda.cancel(slot)
  }
}

// Two neighbors will cross if each ends beyond the other. If they only touch, that's at an end,
// which is visited anyway.
fn will_cross(lower: Segment, upper: Segment) -> Bool {
  claim result == crossings.ends_beyond(lower, upper)

  lower.to.side_of(upper) == :left and upper.to.side_of(lower) == :right
}

fn Sweep.segment(self, slot: Slot) -> Segment { @lineup.item(slot).segment }
