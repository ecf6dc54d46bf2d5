// The crossings that a sweep has yet to reach, least first.
//
// Each slot has at most one, which can be replaced or canceled, so the agenda never holds more than
// the sweep line does, and never holds one that's out of date.

import ../crossings { ExactPoint, Point }
import ../estimates { are_clearly_apart }
import ./lineup { Slot }

// The heap's entries are small, so that it stays in the cache. The points are kept beside it.
type Entry { estimated_x: F64, slot: Slot }

pub type Agenda {
  heap: List<Entry> = [],
  positions: List<Size?> = [],    // Where each slot's entry is in the heap.
  points: List<ExactPoint> = [],  // Each slot's crossing, if it has an entry.
}

pub fn Agenda.new() -> Agenda { Agenda {} }

// Returns the slot that has the least crossing, if that comes before this point.
pub fn Agenda.first_before(self, point: Point) -> Slot? {
  first = try @heap.first()
  is_before = if are_clearly_apart(first.estimated_x, F64(point.x)) {
    first.estimated_x < F64(point.x)
  } else {
    @points[first.slot].compare(point.exact()) < 0
  }

  if is_before { first.slot } else { none }
}

// The slot has to have a crossing.
pub fn Agenda.point(self, slot: Slot) -> ExactPoint { @points[slot] }

// Gives a slot this crossing, in place of any that it had.
pub fn Agenda.put(edit self, slot: Slot, point: ExactPoint) {
  @positions.grow_to(slot + 1, none)
  @points.grow_to(slot + 1, point)
  @points[slot] = point

  entry = Entry { estimated_x: point.estimate_x(), slot }
  position = @positions[slot] else @heap.size
  if position == @heap.size { @heap.push(entry) }
  @settle(position, entry)
}

// Drops a slot's crossing, if it has one.
pub fn Agenda.cancel(edit self, slot: Slot) {
  if slot >= @positions.size { return }
  position = @positions[slot].take() else return
  last = @heap.pop() else panic("a slot with a position has an entry")
  if position < @heap.size { @settle(position, last) }
}

// Fills a hole in the heap with an entry, moving it up or down to where it belongs.
fn Agenda.settle(edit self, start: Size, entry: Entry) {
  var hole = start
  while hole > 0 and @is_before(entry, @heap[(hole - 1) / 2]) {
    parent = (hole - 1) / 2
    @place(hole, @heap[parent])
    hole = parent
  }

  while hole >= start and 2 * hole + 1 < @heap.size {
    var child = 2 * hole + 1
    if child + 1 < @heap.size { child += Int(@is_before(@heap[child + 1], @heap[child])) }
    if not @is_before(@heap[child], entry) { break }
    @place(hole, @heap[child])
    hole = child
  }

  @place(hole, entry)
}

fn Agenda.place(edit self, position: Size, entry: Entry) {
  @heap[position] = entry
  @positions[entry.slot] = position
}

inline fn Agenda.is_before(self, a: Entry, b: Entry) -> Bool {
  if are_clearly_apart(a.estimated_x, b.estimated_x) { return a.estimated_x < b.estimated_x }
  @points[a.slot].compare(@points[b.slot]) < 0
}
