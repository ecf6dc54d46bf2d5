// Why the line stays in order from one border to the next, and can be searched for a cell.

part of columns

// Whether an ascending segment starts before a border, and reaches it.
spec fn spans(segment: Segment, x: Int) -> Bool { 2 * segment.from.x < x <= 2 * segment.to.x }

spec fn Line.has(self, index: Size) -> Bool { index < @slots.size and @slots[index] != sentinel }

// Whether the lineup and the slots agree, and each strand is one of the segments.
spec fn Line.is_wired(self) -> Bool {
  opaque

  claim if result { @lineup.is_valid() and @slots.size == @segments.size }

  @lineup.is_valid()
    and @slots.size == @segments.size
    and (every at in 0..@lineup.size() {
      strand = @lineup.item_at(at)
      strand.is_from(@segments) and @slots[strand.index] == @lineup.slot_at(at)
    })
    and every index in 0..@slots.size {
      at = @lineup.index_of(@slots[index])
      @slots[index] == sentinel or (0 <= at < @lineup.size() and @lineup.item_at(at).index == index)
    }
}

// Whether each strand spans a border, and they're in order there.
spec fn Line.is_ordered(self, x: Int) -> Bool {
  opaque
  @lineup.is_valid() and every j in 0..@lineup.size() {
    upper = @lineup.item_at(j).segment
    spans(upper, x) and every i in 0..j { @lineup.item_at(i).segment.level(x) <= upper.level(x) }
  }
}

proof fn strand_at(line: Line, at: Int) {
  require line.is_wired(), 0 <= at < line.lineup.size()

  spec strand = line.lineup.item_at(at)
  claim strand.is_from(line.segments) and line.slots[strand.index] == line.lineup.slot_at(at)
  claim line.has(strand.index) and line.lineup.index_of(line.slots[strand.index]) == at
}

proof fn place_of(line: Line, index: Size) {
  require line.is_wired(), line.has(index)

  spec at = line.lineup.index_of(line.slots[index])
  claim 0 <= at < line.lineup.size() and line.lineup.has(line.slots[index])
  claim line.lineup.slot_at(at) == line.slots[index]
  claim line.lineup.item_at(at) == Strand { segment: ascending_at(line.segments, index), index }
}

// Whether `now` is `was`, without the strand at an index.
spec fn Line.is_without(self, was: Line, at: Int) -> Bool {
  was.is_wired()
    and @lineup.is_valid()
    and @segments == was.segments
    and 0 <= at < was.lineup.size()
    and @lineup.size() == was.lineup.size() - 1
    and was.lineup.item_at(at).index < was.slots.size
    and @slots == was.slots.with_item_at(was.lineup.item_at(at).index, sentinel)
    and every i in 0..@lineup.size() {
      @lineup.slot_at(i) == was.lineup.slot_at(i + Int(i >= at))
        and @lineup.item_at(i) == was.lineup.item_at(i + Int(i >= at))
    }
}

proof fn removing_keeps_the_line(was: Line, now: Line, at: Int) {
  require now.is_without(was, at)
  claim now.is_wired()
  claim every x: i128 {
    if was.is_ordered(x) { now.is_ordered(x) }
  }

  strand_at(was, at)

  prove every index in 0..now.slots.size {
    i = now.lineup.index_of(now.slots[index])
    now.slots[index] == sentinel
      or (0 <= i < now.lineup.size() and now.lineup.item_at(i).index == index)
  } by {
    if now.slots[index] != sentinel {
      before = was.lineup.index_of(was.slots[index])
      list_at(now.lineup, before - Int(before > at))
    }
  }
}

// Whether `now` is `was`, with one more strand at an index.
spec fn Line.is_with(self, was: Line, at: Int, strand: Strand) -> Bool {
  was.is_wired()
    and @lineup.is_valid()
    and @segments == was.segments
    and 0 <= at <= was.lineup.size()
    and @lineup.size() == was.lineup.size() + 1
    and strand.is_from(@segments)
    and not was.has(strand.index)
    and @slots == was.slots.with_item_at(strand.index, @lineup.slot_at(at))
    and @lineup.item_at(at) == strand
    and every i in 0..@lineup.size() {
      i == at
        or (@lineup.slot_at(i) == was.lineup.slot_at(i - Int(i > at))
          and @lineup.item_at(i) == was.lineup.item_at(i - Int(i > at)))
    }
}

proof fn adding_keeps_the_wiring(was: Line, now: Line, at: Int, added: Strand) {
  require now.is_with(was, at, added)
  claim now.is_wired() and now.has(added.index)

  prove every index in 0..now.slots.size {
    i = now.lineup.index_of(now.slots[index])
    now.slots[index] == sentinel
      or (0 <= i < now.lineup.size() and now.lineup.item_at(i).index == index)
  } by {
    if was.has(index) {
      before = was.lineup.index_of(was.slots[index])
      list_at(now.lineup, before + Int(before >= at))
    }
  }
}

proof fn adding_keeps_the_order(was: Line, now: Line, at: Int, added: Strand, x: Int) {
  require now.is_with(was, at, added), was.is_ordered(x), spans(added.segment, x)
  require at == 0 or was.lineup.item_at(at - 1).segment.is_under_at(added.segment, x)
  require at == was.lineup.size()
    or not was.lineup.item_at(at).segment.is_under_at(added.segment, x)
  claim now.is_ordered(x)

  if at > 0 {
    crossings.levels_are_in_order(was.lineup.item_at(at - 1).segment, added.segment, x)
  }

  if at < was.lineup.size() {
    crossings.levels_are_in_order(was.lineup.item_at(at).segment, added.segment, x)
  }
}

// If nothing on the line stops between two borders, it's still in order at the second.
proof fn line_moves_on(line: Line, x: Int, next: Int) {
  require line.is_wired(), line.is_ordered(x), x <= next
  require every index: Size {
    if line.has(index) {
      ascending_at(line.segments, index).runs_clear(line.segments, x, next)
    }
  }

  claim line.is_ordered(next)

  unfold line.is_ordered(x)
  prove every at in 0..line.lineup.size() {
    segment = line.lineup.item_at(at).segment
    spans(segment, next)
      and segment.runs_clear(line.segments, x, next)
      and segment.is_strand_of(line.segments)
  } by {
    index = line.lineup.item_at(at).index
    crossings.clear_has_no_ends(line.segments, index, x, next)
  }

  prove every j in 0..line.lineup.size() {
    every i in 0..j {
      line.lineup.item_at(i).segment.level(next) <= line.lineup.item_at(j).segment.level(next)
    }
  } by {
    (lower, upper) = (line.lineup.item_at(i).segment, line.lineup.item_at(j).segment)
    crossings.order_is_kept(lower, upper, line.segments, x, next)
  }
}

// The strands under a cell come first, and those over it come last.
proof fn line_is_split(line: Line, square: Square) {
  require line.lineup.is_valid(), line.is_ordered(square.left), line.is_ordered(square.right)
  claim every j in 0..line.lineup.size() {
    every i in 0..j {
      (lower, upper) = (line.lineup.item_at(i).segment, line.lineup.item_at(j).segment)
      (lower.passes_under(square) or not upper.passes_under(square))
        and (upper.passes_over(square) or not lower.passes_over(square))
    }
  } by {
    crossings.lower_passes_lower(
      line.lineup.item_at(i).segment,
      line.lineup.item_at(j).segment,
      square,
    )
  }
}

// Whether the strands `low..high` are just those that pass through a cell.
proof fn strands_through(line: Line, square: Square, low: Int, high: Int) {
  spec size = line.lineup.size()

  require line.is_wired(), line.is_ordered(square.left), line.is_ordered(square.right)
  require 0 <= low <= high <= size, square.left < square.right
  require low == 0 or line.lineup.item_at(low - 1).segment.passes_under(square)
  require low == size or not line.lineup.item_at(low).segment.passes_under(square)
  require every at in low..high { not line.lineup.item_at(at).segment.passes_over(square) }
  require high == size or line.lineup.item_at(high).segment.passes_over(square)

  claim every index: Size {
    if line.has(index) {
      ascending_at(line.segments, index).passes_through(square)
        == (low <= line.lineup.index_of(line.slots[index]) < high)
    }
  } by {
    place_of(line, index)
    line_is_split(line, square)
  }
}
