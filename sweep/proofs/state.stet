// What a Sweep keeps true from one visit to the next, and during one.

part of sweep

// The agenda only has crossings for slots that are on the line.
spec fn Sweep.is_wired(self) -> Bool {
  @segments.size <= Size.max_items()
    and @lineup.is_valid()
    and @agenda.is_valid()
    and every slot: Slot { @lineup.has(slot) or @agenda.get(slot) is none }
}

spec fn Sweep.crossing_at(self, index: Int) -> Spot? { @agenda.get(@lineup.slot_at(index)) }

// The line is right, and the agenda has each crossing of two neighbors.
spec fn Sweep.has_line(self) -> Bool {
  @is_wired()
    and is_line(@lineup.items(), @segments, @reached)
    and every at in 0..@lineup.size() { @crossing_at(at) == crossing_above(@lineup.items(), at) }
}

// This holds between visits.
spec fn Sweep.is_ready(self) -> Bool { @has_line() and @leaving == [] }

spec fn Sweep.has_visited(self, spot: Spot, last: Spot) -> Bool {
  @is_ready()
    and @reached == spot
    and is_next(last, spot, @segments)
    and has_each_once(@arrived, @segments, spot)
}

// Reading the line.

proof fn slots_are_apart(lineup: Lineup<Strand>) {
  require lineup.is_list()
  claim not lineup.has(sentinel) and lineup.slot_count() <= Size.max_items()
  claim every at in 0..lineup.size() {
    lineup.has(lineup.slot_at(at)) and lineup.index_of(lineup.slot_at(at)) == at
  }
}

// Choosing the next point.

proof fn point_is_next(sweep: Sweep, spot: Spot) {
  require sweep.has_line(), spot.has_rank(), sweep.reached.rank() < spot.rank()
  require has_no_ends(sweep.segments, sweep.reached.rank(), spot.rank()),
    sweep.agenda.has_none_before(spot.rank())
  claim can_move(sweep.lineup.items(), sweep.segments, sweep.reached, spot)
}

// Whether a slot's crossing is the agenda's least, and comes before any more ends.
spec fn Sweep.can_cross_at(self, slot: Slot) -> Bool {
  @agenda.get(slot) is some(spot)
    and @agenda.has_none_before(spot.rank())
    and has_no_ends(@segments, @reached.rank(), spot.rank() + 1)
}

proof fn crossing_is_next(sweep: Sweep, slot: Slot, spot: Spot) {
  require sweep.has_line(), sweep.can_cross_at(slot), sweep.agenda.get(slot) == spot

  spec (strands, at) = (sweep.lineup.items(), sweep.lineup.index_of(slot))
  claim 0 <= at < strands.size - 1 and sweep.lineup.slot_at(at) == slot
  claim sweep.lineup.has(slot) and slot < sweep.lineup.slot_count()
  claim sweep.lineup.has(sweep.lineup.above(slot))
  claim sweep.lineup.index_of(sweep.lineup.above(slot)) == at + 1
  claim can_move(strands, sweep.segments, sweep.reached, spot)
  claim spot.side(strands[at].segment) == 0 and spot.side(strands[at + 1].segment) == 0
  claim spot.is_end_or_crossing(sweep.segments)

  list_around(sweep.lineup, slot)
  list_at(sweep.lineup, at + 1)
  crossing_is_sound(strands, sweep.segments, sweep.reached, at)
  a_crossing_counts(strands, sweep.segments, sweep.reached, at, spot)
}

proof fn a_crossing_counts(
  strands: [Strand],
  segments: [Segment],
  spot: Spot,
  at: Int,
  next: Spot,
) {
  require is_line(strands, segments, spot),
    0 <= at < strands.size - 1,
    crossing_above(strands, at) == next
  claim next.is_end_or_crossing(segments)

  (i, j) = (strands[at].index, strands[at + 1].index)
  crossing_is_sound(strands, segments, spot, at)
  ascending_by_rank(segments, i, next)
  ascending_by_rank(segments, j, next)
  prove i < segments.size and j < segments.size and is_crossing(segments, i, j, next) by {
    unfold is_line(strands, segments, spot)
  }

  crossing_on_paper(segments, i, j, next)
}

// Finding the strands that pass through a crossing.

// Whether the strands in `low..high` all pass through a point.
spec fn Sweep.pass_through(self, low: Int, high: Int, spot: Spot) -> Bool {
  require @lineup.is_list()

  0 <= low <= high <= @lineup.size()
    and every at in low..high { spot.side(@lineup.items()[at].segment) == 0 }
}

// Whether a slot is the sentinel, or has a strand that misses a point.
spec fn Sweep.is_miss(self, slot: Slot, spot: Spot) -> Bool {
  slot == sentinel
    or (@lineup.has(slot) and slot < @lineup.slot_count() and spot.side(@segment(slot)) != 0)
}

proof fn misses_bound_the_bundle(sweep: Sweep, slot: Slot, below: Slot, above: Slot, spot: Spot) {
  spec at = sweep.lineup.index_of(slot)
  spec (low, high) = (sweep.lineup.index_of(below) + 1, sweep.index_of_upper(above))

  require sweep.has_line(), sweep.can_cross_at(slot), sweep.agenda.get(slot) == spot
  require sweep.is_miss(below, spot), sweep.pass_through(low, at, spot)
  require sweep.is_miss(above, spot), sweep.pass_through(at + 2, high, spot)

  claim sweep.has_slots(below, above) and is_bundle(sweep.lineup.items(), low, high, spot)

  crossing_is_next(sweep, slot, spot)
  list_around(sweep.lineup, below)
  list_around(sweep.lineup, above)
  bundle_is_whole(sweep.lineup.items(), sweep.segments, sweep.reached, spot, low, high)
}

// Gathering the strands at a point.

spec fn Sweep.arrivals(self, index: Size) -> Int { @arrived.count_of(index) }

// The leaving strands are those of the segments that arrived, apart from any that end at the point.
spec fn follows_arrivals(
  leaving: [Strand],
  arrived: [Size],
  segments: [Segment],
  spot: Spot,
) -> Bool {
  (every strand in leaving { strand.leaves(segments, spot) }) and every index: Size {
    copies(leaving, index)
      == if ascending_at(segments, index).to.rank() == spot.rank() {
        0
      } else {
        arrived.count_of(index)
      }
  }
}

spec fn Sweep.is_gathering(self, spot: Spot) -> Bool {
  follows_arrivals(@leaving, @arrived, @segments, spot)
}

pub spec fn has_each_once(arrived: [Size], segments: [Segment], spot: Spot) -> Bool {
  every index: Size {
    arrived.count_of(index) == Int(is_on_segment(segments, index, spot))
  }
}

spec fn is_gathered(leaving: [Strand], arrived: [Size], segments: [Segment], spot: Spot) -> Bool {
  opaque
  has_each_once(arrived, segments, spot)
    and follows_arrivals(leaving, arrived, segments, spot)
    and is_fanned_out(leaving)
}

proof fn gathered_strands_leave(
  leaving: [Strand],
  arrived: [Size],
  segments: [Segment],
  spot: Spot,
) {
  require spot.has_rank(), is_gathered(leaving, arrived, segments, spot)
  claim are_leaving(leaving, segments, spot) and is_fanned_out(leaving)
  claim has_each_once(arrived, segments, spot)

  prove every index: Size {
    copies(leaving, index) == Int(
      ascending_at(segments, index).spans(spot) and spot.side(ascending_at(segments, index)) == 0
    )
  } by {
    ascending_by_rank(segments, index, spot)
  }
}

proof fn indexes_are_copies(strands: [Strand], index: Size) {
  claim strands.map(strand => strand.index).count_of(index) == copies(strands, index)
  claim copies(strands.reversed(), index) == copies(strands, index)
}

// Whether the strands that arrive and leave are those in `low..high`, from the top down.
spec fn Sweep.has_reversed(self, low: Int, high: Int) -> Bool {
  require @lineup.is_list()

  0 <= low <= high <= @lineup.size()
    and @leaving == @lineup.items()[low..high].reversed()
    and @arrived == @leaving.map(strand => strand.index)
}

proof fn crossing_is_gathered(sweep: Sweep, below: Slot, above: Slot, next: Spot) {
  require sweep.lineup.is_list()

  spec (strands, segments, spot) = (sweep.lineup.items(), sweep.segments, sweep.reached)
  spec (low, high) = (sweep.lineup.index_of(below) + 1, sweep.index_of_upper(above))
  spec (leaving, arrived) = (sweep.leaving, sweep.arrived)

  require can_move(strands, segments, spot, next), is_bundle(strands, low, high, next)
  require has_no_ends(segments, spot.rank(), next.rank() + 1), sweep.has_reversed(low, high)

  claim is_gathered(leaving, arrived, segments, next)

  prove every index: Size {
    arrived.count_of(index) == copies(leaving, index)
      and copies(leaving, index) == Int(is_on_segment(segments, index, next))
      and (copies(leaving, index) == 0 or ascending_at(segments, index).to.rank() != next.rank())
  } by {
    indexes_are_copies(leaving, index)
    bundle_copies(strands, segments, spot, next, low, high, index)
    ascending_by_rank(segments, index, next)
  }

  prove every i in 0..leaving.size { leaving[i].leaves(segments, next) }

  prove every j in 0..leaving.size {
    every i in 0..j { turn(leaving[i].segment, leaving[j].segment) >= 0 }
  } by {
    sides_fall(strands, segments, spot, next, high - 1 - j, high - 1 - i)
    crossings.turns_are_opposite(leaving[i].segment, leaving[j].segment)
  }
}

proof fn strand_arrives(
  strands: [Strand],
  segments: [Segment],
  spot: Spot,
  next: Spot,
  low: Int,
  high: Int,
) {
  require can_move(strands, segments, spot, next),
    0 <= low <= high < strands.size,
    next.side(strands[high].segment) == 0
  claim strands[high].reaches(segments, next)
  claim every index: Size {
    copies(strands[low..high + 1], index)
      == copies(strands[low..high], index) + Int(strands[high].index == index)
  }
}

proof fn ends_are_gathered(
  strands: [Strand],
  segments: [Segment],
  spot: Spot,
  point: Point,
  low: Int,
  high: Int,
  ends: [End],
  arrived: [Size],
) {
  require can_move(strands, segments, spot, point.spot()),
    is_bundle(strands, low, high, point.spot())
  require are_ends_at(ends, segments, point)
  require every index: Size {
    arrived.count_of(index) == copies(strands[low..high], index) + starts_in(ends, index)
  }

  claim has_each_once(arrived, segments, point.spot()) and point.spot().is_end_or_crossing(segments)

  prove every index: Size {
    arrived.count_of(index) == Int(is_on_segment(segments, index, point.spot()))
  } by {
    bundle_copies(strands, segments, spot, point.spot(), low, high, index)
    ascending_by_rank(segments, index, point.spot())
    crossings.points_are_in_order(ascending_at(segments, index).from, point)
  }
}

proof fn turns_can_be_sorted(strands: [Strand], segments: [Segment], spot: Spot) {
  require every strand in strands { strand.leaves(segments, spot) }
  claim is_strict_weak_order(strands, (a, b) => a.segment.turn_to(b.segment) == :left)

  prove every a in strands {
    every b in strands {
      (a.segment.turn_to(b.segment) == :left) == (turn(a.segment, b.segment) > 0)
        and turn(b.segment, a.segment) == -turn(a.segment, b.segment)
    }
  }

  prove every a in strands {
    every b in strands {
      every c in strands {
        turn(a.segment, c.segment) <= 0
          or turn(a.segment, b.segment) > 0
          or turn(b.segment, c.segment) > 0
      }
    }
  } by {
    crossings.turns_are_in_order(a.segment, b.segment, c.segment)
  }
}

proof fn sorting_fans_out(
  leaving: [Strand],
  unsorted: [Strand],
  arrived: [Size],
  segments: [Segment],
  spot: Spot,
) {
  require has_each_once(arrived, segments, spot),
    follows_arrivals(unsorted, arrived, segments, spot)
  require is_permutation(leaving, unsorted),
    leaving.sorted((a, b) => a.segment.turn_to(b.segment) == :left)
  claim is_gathered(leaving, arrived, segments, spot)

  permutation_has_same_items(leaving, unsorted)

  prove every j in 0..leaving.size {
    every i in 0..j { turn(leaving[i].segment, leaving[j].segment) >= 0 }
  }
}

// Putting them on the line.

spec fn Sweep.has_slots(self, below: Slot, above: Slot) -> Bool {
  (below == sentinel or @lineup.has(below)) and (above == sentinel or @lineup.has(above))
}

spec fn Sweep.index_of_upper(self, above: Slot) -> Int {
  if above == sentinel { @lineup.size() } else { @lineup.index_of(above) }
}

// The line is as it was, but for its stretch `low..high`, which now stops at `end` and begins with
// the first `count` of the leaving strands. Only the last of those can have a crossing.
spec fn Sweep.has_spliced(self, was: Sweep, low: Int, high: Int, count: Int, end: Int) -> Bool {
  require @lineup.is_list(), was.lineup.is_list()

  0 <= low <= high <= was.lineup.size()
    and 0 <= count <= was.leaving.size
    and low + count <= end
    and @lineup.size() == was.lineup.size() + end - high
    and @lineup.slot_at(low - 1) == was.lineup.slot_at(low - 1)
    and @lineup.slot_at(end) == was.lineup.slot_at(high)
    and every at in 0..@lineup.size() {
      if at < low or at >= end {
        old_at = if at < low { at } else { at - end + high }
        @lineup.item_at(at) == was.lineup.item_at(old_at)
          and @crossing_at(at) == was.crossing_at(old_at)
      } else {
        (at >= low + count or @lineup.item_at(at) == was.leaving[at - low])
          and (at >= low + count - 1 or @crossing_at(at) is none)
      }
    }
}

proof fn spliced_items(was: Sweep, now: Sweep, low: Int, high: Int) {
  require was.lineup.is_list(),
    now.lineup.is_list(),
    now.has_spliced(was, low, high, was.leaving.size, low + was.leaving.size)
  claim now.lineup.items() == was.lineup.items()[..low] + was.leaving + was.lineup.items()[high..]
}

// After a splice, every slot has its crossing, apart from the two at the seams.
proof fn only_seams_are_stale(was: Sweep, now: Sweep, spot: Spot, low: Int, high: Int) {
  require was.lineup.is_list(), now.lineup.is_list(), spot.has_rank()

  spec (strands, line, top) = (was.lineup.items(), now.lineup.items(), low + was.leaving.size)

  require now.has_spliced(was, low, high, was.leaving.size, top)
  require are_leaving(was.leaving, was.segments, spot), is_fanned_out(was.leaving)
  require every at in 0..strands.size { was.crossing_at(at) == crossing_above(strands, at) }

  claim every at in 0..line.size {
    at == low - 1 or at == top - 1 or now.crossing_at(at) == crossing_above(line, at)
  }

  crossings_move_on(strands, was.segments, spot, low, high, was.leaving)
}
