// The crossings that a sweep has yet to reach, least first.
//
// Each slot has at most one, which can be replaced or canceled, so the agenda never holds more than
// the sweep line does, and never holds one that's out of date.

part proofs/agenda

import ../crossings { ExactPoint, Point, Spot }
import ../estimates { are_clearly_apart }
import ./lineup { Slot }

// The heap's events are small, so that it stays in the cache. The points are kept beside it.
type Event { estimated_x: F64, slot: Slot }

pub type Agenda {
  heap: List<Event> = [],
  positions: List<Size?> = [],    // Where each slot's event is in the heap.
  points: List<ExactPoint> = [],  // Each slot's crossing, if it has an event.
}

// Returns a slot's crossing, if it has one.
pub spec fn Agenda.get(self, slot: Slot) -> Spot? {
  opaque

  claim if result is some(spot) { spot.has_rank() }

  if @has(slot) and slot < @points.size { @points[slot].spot() } else { none }
}

pub fn Agenda.new() -> Agenda {
  claim result.is_valid() and every slot: Slot { result.get(slot) is none }

  Agenda {}
}

// Returns the slot that has the least crossing, if that comes before this point.
pub fn Agenda.first_before(self, point: Point) -> Slot? {
  proved require @is_valid()
  claim if result is some(slot) {
    @get(slot) is some(least) and least.rank() < point.rank() and @has_none_before(least.rank())
  }

  claim if result is none { @has_none_before(point.rank()) }
  claim never panics

  proof first_is_least(self)
  first = try @heap.first()
  spec least = @points[first.slot].spot()
  proof crossings.ranks_are_in_order(least, point.spot())
  is_before = if are_clearly_apart(first.estimated_x, F64(point.x)) {
    proof estimates.of_int(point.x)
    proof estimates.decide_order(first.estimated_x, least.x, least.scale, F64(point.x), point.x, 1)
    first.estimated_x < F64(point.x)
  } else {
    @points[first.slot].compare(point.exact()) < 0
  }

  if is_before { first.slot } else { none }
}

pub spec fn Agenda.has_none_before(self, rank: Int) -> Bool {
  every slot: Slot {
    if @get(slot) is some(spot) { spot.rank() >= rank }
  }
}

pub fn Agenda.point(self, slot: Slot) -> ExactPoint {
  proved require @get(slot) is not none
  claim @get(slot) == result.spot()
  claim never panics

  @points[slot]
}

// Gives a slot this crossing, in place of any that it had.
pub fn Agenda.put(edit self, slot: Slot, point: ExactPoint) {
  proved require @is_valid(), slot < Size.max_items()
  claim @is_valid() and @get(slot) == point.spot()
  claim every other: Slot { other == slot or @get(other) == (old self).get(other) }
  claim never panics

  @positions.grow_to(slot + 1, none)
  @points.grow_to(slot + 1, point)
  @points[slot] = point

  event = Event { estimated_x: point.estimate_x(), slot }
  position = @positions[slot] else @heap.size
  if position == @heap.size { @heap.push(event) }
  prove every at in 0..@heap.size { at == position or @rank_at(at) == (old self).rank_at(at) }
  @settle(position, event)
}

// Drops a slot's crossing, if it has one.
pub fn Agenda.cancel(edit self, slot: Slot) {
  proved require @is_valid()
  claim @is_valid() and @get(slot) is none
  claim every other: Slot { other == slot or @get(other) == (old self).get(other) }
  claim never panics

  if slot >= @positions.size { return }
  position = @positions[slot].take() else return
  last = @heap.pop() else panic("a slot with a position has an event")
  prove every at in 0..@heap.size { @rank_at(at) == (old self).rank_at(at) }
  if position < @heap.size { @settle(position, last) }
}

// Fills a hole in the heap with an event, moving it up or down to where it belongs.
fn Agenda.settle(edit self, start: Size, event: Event) {
  proved require @is_linked_around(start, event), @is_heap_around(start)
  claim @is_valid() and identical(@points, old @points)
  claim every slot: Slot { @has(slot) == (slot == event.slot or (old self).has(slot)) }
  claim never panics

  spec rank = @rank_of(event)
  var hole = start
  while hole > 0 and @is_before(event, @heap[(hole - 1) / 2]) {
    invariant @is_linked_around(hole, event) and @is_heap_around(hole) and hole <= start
    invariant hole == start or @has_children_from(hole, rank)

    parent = (hole - 1) / 2
    @move(parent, hole, proof_only(event))
    hole = parent
  }

  while hole >= start and 2 * hole + 1 < @heap.size {
    invariant @is_linked_around(hole, event) and @is_heap_around(hole)
    invariant hole >= start or @has_children_from(hole, rank)
    invariant hole == 0 or @rank_at((hole - 1) / 2) <= rank

    var child = 2 * hole + 1
    if child + 1 < @heap.size { child += Int(@is_before(@heap[child + 1], @heap[child])) }
    if not @is_before(@heap[child], event) { break }
    @move(child, hole, proof_only(event))
    hole = child
  }

  spec before = @heap
  @place(hole, event)
  prove every at in 0..@heap.size {
    @rank_at(at) == if at == hole { rank } else { @rank_of(before[at]) }
  }
}

// Moves an event into the hole, which leaves the hole where that event was.
inline fn Agenda.move(edit self, from: Size, hole: Size, waiting: ProofOnly<Event>) {
  proved require @is_linked_around(hole, waiting), from < @heap.size, from != hole
  claim @is_linked_around(from, waiting) and @heap.size == old @heap.size
  claim identical(@points, old @points)
  claim every slot: Slot { @has(slot) == (old self).has(slot) }
  claim every at in 0..@heap.size {
    @rank_at(at) == (old self).rank_at(if at == hole { from } else { at })
  }

  @place(hole, @heap[from])
}

fn Agenda.place(edit self, position: Size, event: Event) {
  @heap[position] = event
  @positions[event.slot] = position
}

inline fn Agenda.is_before(self, a: Event, b: Event) -> Bool {
  proved require @is_estimated(a), @is_estimated(b)
  claim result == (@rank_of(a) < @rank_of(b))
  claim never panics

  spec (first, second) = (@points[a.slot].spot(), @points[b.slot].spot())
  proof crossings.ranks_are_in_order(first, second)
  if are_clearly_apart(a.estimated_x, b.estimated_x) {
    proof estimates.decide_order(
      a.estimated_x, first.x, first.scale, b.estimated_x, second.x, second.scale,
    )
    return a.estimated_x < b.estimated_x
  }

  @points[a.slot].compare(@points[b.slot]) < 0
}
