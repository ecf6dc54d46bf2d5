// Why a Tour comes to each end and crossing once and in order.

part of sweep

spec fn start() -> Spot { Spot { x: Int.min_value() - 1, y: 0, scale: 1 } }

pub spec fn Tour.drawing(self) -> [Segment] { @segments }
pub spec fn Tour.reached(self) -> Spot { @sweep.reached }

// No point within the range of an Int has a rank as high as this.
pub spec fn Tour.distance_left(self) -> Int { (1 << 654) - @reached().rank() }

// The sweep has visited the first ends, and none of the rest.
pub spec fn Tour.is_valid(self) -> Bool {
  opaque
  @sweep.is_ready()
    and @sweep.segments == @segments
    and are_ends(@ends, @segments)
    and are_sorted(@ends)
    and is_split_at(@ends, @ends_visited, @reached().rank())
}

pub spec fn Tour.is_of(self, segments: [Segment]) -> Bool { @is_valid() and @drawing() == segments }

// Whether a point is the first end or crossing after another.
pub spec fn is_next(last: Spot, next: Spot, segments: [Segment]) -> Bool {
  last.rank() < next.rank() and next.is_end_or_crossing(segments) and every spot: Spot {
    if spot.has_rank() and spot.is_end_or_crossing(segments) {
      not (last.rank() < spot.rank() < next.rank())
    }
  }
}

// Whether there's no end or crossing up to and including a point.
pub spec fn has_none_to(last: Spot, segments: [Segment]) -> Bool {
  every spot: Spot {
    if spot.has_rank() and spot.is_end_or_crossing(segments) { spot.rank() > last.rank() }
  }
}

pub spec fn has_none_after(last: Spot, segments: [Segment]) -> Bool {
  every spot: Spot {
    if spot.has_rank() and spot.is_end_or_crossing(segments) { spot.rank() <= last.rank() }
  }
}

proof fn starting(sweep: Sweep, ends: [End]) {
  require sweep.is_wired(), sweep.lineup.size() == 0, sweep.reached == start()
  claim sweep.has_line() and is_split_at(ends, 0, start().rank())
  claim has_none_to(start(), sweep.segments)

  prove every point: Point { start().rank() < point.rank() }

  prove every spot: Spot {
    if spot.has_rank() and spot.rank() <= start().rank() {
      not spot.is_end_or_crossing(sweep.segments)
    }
  } by {
    nothing_is_beyond(sweep.segments, spot)
  }
}

proof fn finishing(segments: [Segment], ends: [End], last: Spot) {
  require segments.size <= Size.max_items(), are_ends(ends, segments)
  require is_split_at(ends, ends.size, last.rank())
  claim has_none_after(last, segments)

  prove every index in 0..segments.size { ascending_at(segments, index).to.rank() <= last.rank() }

  prove every spot: Spot {
    if spot.has_rank() and spot.rank() > last.rank() { not spot.is_end_or_crossing(segments) }
  } by {
    nothing_is_beyond(segments, spot)
  }
}

proof fn move_is_to_the_next(strands: [Strand], segments: [Segment], last: Spot, next: Spot) {
  require segments.size <= Size.max_items(), can_move(strands, segments, last, next)
  require next.is_end_or_crossing(segments)
  claim is_next(last, next, segments)

  prove every spot: Spot {
    if spot.has_rank() and last.rank() < spot.rank() < next.rank() {
      not spot.is_end_or_crossing(segments)
    }
  } by {
    nothing_is_passed(strands, segments, last, spot, next)
  }
}

pub proof fn arrivals_are_the_segments_here(arrived: [Size], segments: [Segment], spot: Spot) {
  require has_each_once(arrived, segments, spot)
  claim has_no_repeats(arrived)
  claim every index: Size { arrived.has(index) == is_on_segment(segments, index, spot) }
}
