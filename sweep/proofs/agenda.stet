// What the agenda's heap keeps true.

part of agenda

// The heap and the positions point at each other, and no event comes before its parent.
pub spec fn Agenda.is_valid(self) -> Bool {
  opaque
  @positions.size == @points.size
    and (every at in 0..@heap.size { @is_linked_at(at) })
    and (every slot in 0..@positions.size { @is_linked_from(slot) })
    and every at in 1..@heap.size { @rank_at((at - 1) / 2) <= @rank_at(at) }
}

spec fn Agenda.has(self, slot: Slot) -> Bool {
  slot < @positions.size and @positions[slot] is not none
}

spec fn Agenda.rank_of(self, event: Event) -> Int {
  if event.slot < @points.size { @points[event.slot].rank() } else { 0 }
}

spec fn Agenda.rank_at(self, at: Int) -> Int {
  if 0 <= at < @heap.size { @rank_of(@heap[at]) } else { 0 }
}

spec fn Agenda.is_estimated(self, event: Event) -> Bool {
  if event.slot >= @points.size { return false }
  spot = @points[event.slot].spot()
  estimates.is_of_fraction(event.estimated_x, spot.x, spot.scale)
}

spec fn Agenda.is_linked_at(self, at: Int) -> Bool {
  require 0 <= at < @heap.size, @positions.size == @points.size

  @is_estimated(@heap[at]) and @positions[@heap[at].slot] is some(position) and position == at
}

spec fn Agenda.is_linked_from(self, slot: Int) -> Bool {
  require 0 <= slot < @positions.size

  if @positions[slot] is some(at) { at < @heap.size and @heap[at].slot == slot } else { true }
}

// The links are right, but for a hole in the heap and the event that's waiting to fill it.
spec fn Agenda.is_linked_around(self, hole: Size, waiting: Event) -> Bool {
  @positions.size == @points.size
    and hole < @heap.size
    and @is_estimated(waiting)
    and (every at in 0..@heap.size {
      at == hole or (@is_linked_at(at) and @heap[at].slot != waiting.slot)
    })
    and every slot in 0..@positions.size {
      slot == waiting.slot or (@is_linked_from(slot) and @positions[slot] != hole)
    }
}

// No event comes before its parent, counting the hole's children as its parent's.
spec fn Agenda.is_heap_around(self, hole: Size) -> Bool {
  (hole == 0 or @has_children_from(hole, @rank_at((hole - 1) / 2))) and every at in 1..@heap.size {
    at == hole or (at - 1) / 2 == hole or @rank_at((at - 1) / 2) <= @rank_at(at)
  }
}

spec fn Agenda.has_children_from(self, at: Size, rank: Int) -> Bool {
  (2 * at + 1 >= @heap.size or rank <= @rank_at(2 * at + 1))
    and (2 * at + 2 >= @heap.size or rank <= @rank_at(2 * at + 2))
}

proof fn first_is_least(agenda: Agenda) {
  require agenda.is_valid()
  claim if agenda.heap.size == 0 {
    every slot: Slot { agenda.get(slot) is none }
  }

  claim if agenda.heap.first() is some(first) {
    agenda.is_estimated(first)
      and agenda.get(first.slot) == agenda.points[first.slot].spot()
      and agenda.has_none_before(agenda.rank_of(first))
  }

  prove every slot: Slot {
    if agenda.get(slot) is some(spot) { agenda.heap.size > 0 and agenda.rank_at(0) <= spot.rank() }
  } by {
    if agenda.has(slot) and agenda.positions[slot] is some(at) { root_is_least(agenda, at) }
  }
}

proof fn root_is_least(agenda: Agenda, at: Int) {
  require agenda.is_valid(), 0 <= at < agenda.heap.size
  claim agenda.rank_at(0) <= agenda.rank_at(at)

  if at > 0 { root_is_least(agenda, (at - 1) / 2) }
}
