// Why the sweep line stays in order, and passes over no crossing. It's a plain list here.

part of sweep

// Whether there's a segment with this index, and the point is on it.
pub spec fn is_on_segment(segments: [Segment], index: Size, spot: Spot) -> Bool {
  opaque
  index < segments.size and spot.is_on(segments[index])
}

spec fn copies(strands: [Strand], index: Size) -> Int {
  opaque

  claim result >= 0

  strands.count(strand => strand.index == index)
}

// Whether the strands are just those of the segments that go on after a point, from bottom to top.
spec fn is_line(strands: [Strand], segments: [Segment], spot: Spot) -> Bool {
  opaque
  spot.has_rank()
    and (every strand in strands { strand.is_from(segments) and strand.segment.spans(spot) })
    and (every index: Size {
      copies(strands, index) == Int(ascending_at(segments, index).spans(spot))
    })
    and every at in 0..strands.size - 1 { is_ordered_at(strands, at, spot) }
}

spec fn is_ordered_at(strands: [Strand], at: Int, spot: Spot) -> Bool {
  opaque
  0 <= at < strands.size - 1 and is_lower_after(strands[at].segment, strands[at + 1].segment, spot)
}

// Where the strand at an index will cross the one above it.
spec fn crossing_above(strands: [Strand], at: Int) -> Spot? {
  opaque
  if 0 <= at < strands.size - 1 {
    next_crossing(strands[at].segment, strands[at + 1].segment)
  } else {
    none
  }
}

// Whether no segment has an end strictly between two ranks.
spec fn has_no_ends(segments: [Segment], low: Int, high: Int) -> Bool {
  every index: Size {
    ends = ascending_at(segments, index)
    index >= segments.size or not (low < ends.from.rank() < high or low < ends.to.rank() < high)
  }
}

// Whether the line can move from one point to another without passing an end, or a crossing of two
// neighbors.
spec fn can_move(strands: [Strand], segments: [Segment], spot: Spot, next: Spot) -> Bool {
  is_line(strands, segments, spot)
    and next.has_rank()
    and spot.rank() < next.rank()
    and has_no_ends(segments, spot.rank(), next.rank())
    and every at in 0..strands.size {
      if crossing_above(strands, at) is some(crossing) { next.rank() <= crossing.rank() }
    }
}

// Whether the strands in `low..high` pass through a point, with the others below it and above it.
spec fn is_bundle(strands: [Strand], low: Int, high: Int, spot: Spot) -> Bool {
  0 <= low <= high <= strands.size and every at in 0..strands.size {
    spot.side(strands[at].segment) == if at < low { 1 } else if at < high { 0 } else { -1 }
  }
}

// Whether the strands are just those of the segments that go on from a point, in any order.
spec fn are_leaving(strands: [Strand], segments: [Segment], spot: Spot) -> Bool {
  (every strand in strands { strand.leaves(segments, spot) }) and every index: Size {
    copies(strands, index) == Int(
      ascending_at(segments, index).spans(spot) and spot.side(ascending_at(segments, index)) == 0
    )
  }
}

spec fn is_fanned_out(strands: [Strand]) -> Bool {
  every j in 0..strands.size {
    every i in 0..j { turn(strands[i].segment, strands[j].segment) >= 0 }
  }
}

proof fn ascending_by_rank(segments: [Segment], index: Size, spot: Spot) {
  require spot.has_rank()

  spec ends = ascending_at(segments, index)
  claim ends.from.rank() <= ends.to.rank() and (index < segments.size or ends.from == ends.to)
  claim is_on_segment(segments, index, spot)
    == (index < segments.size
      and spot.side(ends) == 0
      and ends.from.rank() <= spot.rank() <= ends.to.rank())
  claim if index < segments.size
      and (spot.rank() == ends.from.rank() or spot.rank() == ends.to.rank()) {
    spot.side(ends) == 0
  }

  if index < segments.size { crossings.on_segment_by_rank(spot, segments[index]) }
}

proof fn copies_add_up(strands: [Strand], low: Int, middle: Int, high: Int, index: Size) {
  require 0 <= low <= middle <= high <= strands.size
  claim copies(strands[low..high], index)
    == copies(strands[low..middle], index) + copies(strands[middle..high], index)
}

// Returns where a segment's strand is, if it has one.
spec fn place_of(strands: [Strand], index: Size) -> Int {
  opaque

  claim if copies(strands, index) > 0 {
    0 <= result < strands.size and strands[result].index == index
  } by {
    unfold copies(strands, index)
  }

  strands.find_where(strand => strand.index == index) else 0
}

proof fn neighbors_move_on(
  strands: [Strand],
  segments: [Segment],
  spot: Spot,
  next: Spot,
  at: Int,
) {
  require can_move(strands, segments, spot, next), 0 <= at < strands.size - 1

  spec (a, b) = (strands[at].segment, strands[at + 1].segment)
  spec is_on_both = next.side(a) == 0 and next.side(b) == 0
  claim next.side(a) >= next.side(b)
  claim if next.side(a) != 0 and next.side(b) != 0 { is_lower_after(a, b, next) }
  claim if is_on_both { turn(a, b) <= 0 }
  claim if is_on_both and turn(a, b) != 0 and next.rank() < min(a.to.rank(), b.to.rank()) {
    crossing_above(strands, at) is some(crossing) and crossing.rank() == next.rank()
  }

  unfold is_line(strands, segments, spot)
  unfold is_ordered_at(strands, at, spot)
  unfold crossing_above(strands, at)
  ascending_by_rank(segments, strands[at].index, next)
  ascending_by_rank(segments, strands[at + 1].index, next)
  crossings.moving_on(a, b, spot, next)
}

proof fn sides_fall(
  strands: [Strand],
  segments: [Segment],
  spot: Spot,
  next: Spot,
  i: Int,
  j: Int,
) {
  require can_move(strands, segments, spot, next), 0 <= i <= j < strands.size
  decreases j - i

  spec (a, b) = (strands[i].segment, strands[j].segment)
  claim next.side(a) >= next.side(b)
  claim if next.side(a) == 0 and next.side(b) == 0 { turn(a, b) <= 0 }

  if i < j {
    sides_fall(strands, segments, spot, next, i, j - 1)
    neighbors_move_on(strands, segments, spot, next, j - 1)
    unfold is_line(strands, segments, spot)
    crossings.turns_are_in_order(a, strands[j - 1].segment, b)
  }
}

// It's enough to look at the ends of a bundle, and at the strands just beyond them.
proof fn bundle_is_whole(
  strands: [Strand],
  segments: [Segment],
  spot: Spot,
  next: Spot,
  low: Int,
  high: Int,
) {
  require can_move(strands, segments, spot, next), 0 <= low <= high <= strands.size
  require every at in low..high { next.side(strands[at].segment) == 0 }
  require low == 0
    or next.side(strands[low - 1].segment) > 0
    or (low < high and next.side(strands[low - 1].segment) != 0)
  require high == strands.size
    or next.side(strands[high].segment) < 0
    or (low < high and next.side(strands[high].segment) != 0)
  claim is_bundle(strands, low, high, next)

  if low < high {
    if low > 0 { sides_fall(strands, segments, spot, next, low - 1, low) }
    if high < strands.size { sides_fall(strands, segments, spot, next, high - 1, high) }
  }

  prove every at in 0..low { next.side(strands[at].segment) == 1 } by {
    sides_fall(strands, segments, spot, next, at, low - 1)
  }

  prove every at in high..strands.size { next.side(strands[at].segment) == -1 } by {
    sides_fall(strands, segments, spot, next, high, at)
  }
}

// A bundle has one strand for each segment that was on the line and reaches the point.
proof fn bundle_copies(
  strands: [Strand],
  segments: [Segment],
  spot: Spot,
  next: Spot,
  low: Int,
  high: Int,
  index: Size,
) {
  require is_line(strands, segments, spot), is_bundle(strands, low, high, next)

  spec ends = ascending_at(segments, index)
  claim copies(strands[low..high], index) == Int(ends.spans(spot) and next.side(ends) == 0)
  claim copies(strands[..low], index) + copies(strands[high..], index)
    == Int(ends.spans(spot) and next.side(ends) != 0)

  unfold is_line(strands, segments, spot)
  copies_add_up(strands, 0, low, strands.size, index)
  copies_add_up(strands, low, high, strands.size, index)
  if copies(strands[..low], index) > 0 {
    prove strands[place_of(strands[..low], index)].index == index and next.side(ends) == 1
  }

  if copies(strands[high..], index) > 0 {
    prove strands[high + place_of(strands[high..], index)].index == index and next.side(ends) == -1
  }
}

// Putting the leaving strands in place of the bundle gives the line after the next point.
proof fn line_moves_on(
  strands: [Strand],
  segments: [Segment],
  spot: Spot,
  next: Spot,
  low: Int,
  high: Int,
  leaving: [Strand],
) {
  require can_move(strands, segments, spot, next), is_bundle(strands, low, high, next)
  require are_leaving(leaving, segments, next), is_fanned_out(leaving)

  spec line = strands[..low] + leaving + strands[high..]
  claim is_line(line, segments, next)

  prove every at in 0..strands.size {
    low <= at < high or (strands[at].is_from(segments) and strands[at].segment.spans(next))
  } by {
    ascending_by_rank(segments, strands[at].index, next)
  }

  prove every at in 0..line.size {
    line[at].is_from(segments)
      and line[at].segment.spans(next)
      and next.side(line[at].segment)
        == if at < low { 1 } else if at < low + leaving.size { 0 } else { -1 }
  }

  prove every index: Size {
    copies(line, index) == Int(ascending_at(segments, index).spans(next))
  } by {
    bundle_copies(strands, segments, spot, next, low, high, index)
    ascending_by_rank(segments, index, next)
  }

  prove every at in 0..line.size - 1 { is_ordered_at(line, at, next) } by {
    if at + 1 < low {
      neighbors_move_on(strands, segments, spot, next, at)
    } else if at >= low + leaving.size {
      neighbors_move_on(strands, segments, spot, next, at - leaving.size + high - low)
    } else {
      crossings.parting_at(line[at].segment, line[at + 1].segment, next)
    }
  }
}

// Only the strands at the two seams can have new crossings.
proof fn crossings_move_on(
  strands: [Strand],
  segments: [Segment],
  next: Spot,
  low: Int,
  high: Int,
  leaving: [Strand],
) {
  require 0 <= low <= high <= strands.size, next.has_rank()
  require are_leaving(leaving, segments, next), is_fanned_out(leaving)

  spec line = strands[..low] + leaving + strands[high..]
  spec top = low + leaving.size
  claim every at in 0..line.size {
    at == low - 1
      or at == top - 1
      or crossing_above(line, at)
        == if at < low {
          crossing_above(strands, at)
        } else if at < top {
          none
        } else {
          crossing_above(strands, at - top + high)
        }
  } by {
    if low <= at < top - 1 {
      crossings.parting_at(leaving[at - low].segment, leaving[at - low + 1].segment, next)
    }
  }
}

proof fn crossing_is_sound(strands: [Strand], segments: [Segment], spot: Spot, at: Int) {
  require is_line(strands, segments, spot), 0 <= at < strands.size - 1

  spec (a, b) = (strands[at].segment, strands[at + 1].segment)
  claim crossings.ends_beyond(a, b) == (crossing_above(strands, at) is not none)
  claim if crossing_above(strands, at) is some(crossing) {
    crossings.crosses_line(a, b)
      and turn(a, b) < 0
      and crossing == crossings.lines_meet(a, b)
      and crossing.has_rank()
      and crossing.side(a) == 0
      and crossing.side(b) == 0
      and spot.rank() < crossing.rank() < min(a.to.rank(), b.to.rank())
  }

  unfold is_ordered_at(strands, at, spot)
  crossings.crossing_is_ahead(a, b, spot)
}

// Strands that share a point are parallel, if the line could go on past that point.
proof fn passed_strands_are_parallel(
  strands: [Strand],
  segments: [Segment],
  spot: Spot,
  passed: Spot,
  next: Spot,
  i: Int,
  j: Int,
) {
  require can_move(strands, segments, spot, next),
    passed.has_rank(),
    spot.rank() < passed.rank() < next.rank()
  require 0 <= i <= j < strands.size,
    passed.side(strands[i].segment) == 0,
    passed.side(strands[j].segment) == 0
  decreases j - i
  claim turn(strands[i].segment, strands[j].segment) == 0

  (a, c) = (strands[i].segment, strands[j].segment)
  sides_fall(strands, segments, spot, passed, i, j)
  crossings.turns_are_opposite(a, c)
  if i < j {
    b = strands[j - 1].segment
    sides_fall(strands, segments, spot, passed, i, j - 1)
    neighbors_move_on(strands, segments, spot, passed, j - 1)
    passed_strands_are_parallel(strands, segments, spot, passed, next, i, j - 1)
    unfold is_line(strands, segments, spot)
    prove turn(b, c) == 0
    crossings.turns_are_in_order(c, b, a)
  }
}

// There's no end or crossing between a point and the next that the line can move to.
proof fn nothing_is_passed(
  strands: [Strand],
  segments: [Segment],
  spot: Spot,
  passed: Spot,
  next: Spot,
) {
  require segments.size <= Size.max_items(), can_move(strands, segments, spot, next)
  require passed.has_rank(), spot.rank() < passed.rank() < next.rank()
  claim not passed.is_end_or_crossing(segments)

  prove every i in 0..segments.size { not passed.is_end_of(segments[i]) } by {
    // The line can only move over a stretch that has no ends.
    prove not (spot.rank() < ascending_at(segments, i).from.rank() < next.rank())
    prove not (spot.rank() < ascending_at(segments, i).to.rank() < next.rank())
    ends_by_rank(segments, i, passed)
  }

  prove every i in 0..segments.size {
    every j in 0..segments.size { not is_crossing(segments, i, j, passed) }
  } by {
    if is_crossing(segments, i, j, passed) {
      ascending_by_rank(segments, i, passed)
      ascending_by_rank(segments, j, passed)
      unfold is_line(strands, segments, spot)
      prove copies(strands, i) > 0 and copies(strands, j) > 0
      (first, second) = (place_of(strands, i), place_of(strands, j))
      passed_strands_are_parallel(
        strands,
        segments,
        spot,
        passed,
        next,
        min(first, second),
        max(first, second),
      )
      crossings.turns_are_opposite(ascending_at(segments, i), ascending_at(segments, j))
    }
  }

  neither_end_nor_crossing(segments, passed)
}

spec fn is_crossing(segments: [Segment], i: Size, j: Size, spot: Spot) -> Bool {
  is_on_segment(segments, i, spot)
    and is_on_segment(segments, j, spot)
    and turn(ascending_at(segments, i), ascending_at(segments, j)) != 0
}

proof fn crossing_on_paper(segments: [Segment], i: Size, j: Size, spot: Spot) {
  require i < segments.size, j < segments.size

  spec (a, b) = (segments[i], segments[j])
  claim is_crossing(segments, i, j, spot)
    == (spot.is_on(a) and spot.is_on(b) and crossings.cross_product(a, b) != 0)
}

proof fn ends_by_rank(segments: [Segment], index: Size, spot: Spot) {
  require index < segments.size, spot.has_rank()

  spec ends = ascending_at(segments, index)
  claim spot.is_end_of(segments[index])
    == (spot.rank() == ends.from.rank() or spot.rank() == ends.to.rank())

  crossings.ranks_are_in_order(spot, segments[index].from.spot())
  crossings.ranks_are_in_order(spot, segments[index].to.spot())
}

proof fn neither_end_nor_crossing(segments: [Segment], spot: Spot) {
  require segments.size <= Size.max_items()
  require every i in 0..segments.size { not spot.is_end_of(segments[i]) }
  require every i in 0..segments.size {
    every j in 0..segments.size { not is_crossing(segments, i, j, spot) }
  }

  claim not spot.is_end_or_crossing(segments)

  prove every i in 0..segments.size {
    every j in 0..segments.size {
      not (spot.is_on(segments[i])
        and spot.is_on(segments[j])
        and crossings.cross_product(segments[i], segments[j]) != 0)
    }
  } by {
    crossing_on_paper(segments, i, j, spot)
  }
}

// Nor is there any before the first end, or after the last.
proof fn nothing_is_beyond(segments: [Segment], spot: Spot) {
  require segments.size <= Size.max_items(), spot.has_rank()
  require every index in 0..segments.size {
    spot.rank() < ascending_at(segments, index).from.rank()
      or ascending_at(segments, index).to.rank() < spot.rank()
  }

  claim not spot.is_end_or_crossing(segments)

  prove every i in 0..segments.size {
    not spot.is_end_of(segments[i]) and not is_on_segment(segments, i, spot)
  } by {
    ascending_by_rank(segments, i, spot)
  }
}
