import random

// Returns a subtree's slots in order, and checks its links, heights and balance on the way.
fn Lineup.checked_slots(self, slot: Slot, parent: Slot) -> List<Slot> {
  if slot == sentinel { return [] }
  node = @nodes[slot]
  (left, right) = (@nodes[node.left].height, @nodes[node.right].height)
  expect node.parent == parent
  expect node.height == 1 + max(left, right) and (left - right).abs() <= 1
  @checked_slots(node.left, slot) + [slot] + @checked_slots(node.right, slot)
}

fn expect_slots(lineup: Lineup<Int>, slots: [Slot]) {
  expect lineup.checked_slots(lineup.nodes[sentinel].right, sentinel) == slots

  var below = sentinel
  for slot in slots + [sentinel] {
    expect lineup.above(below) == slot and lineup.below(slot) == below
    below = slot
  }
}

test "it stays balanced, and agrees with a sorted list, as it grows and empties" (seed: Int) {
  var rng = random.new(seed), lineup = Lineup<Int>.new(0)
  var items = List<Int>(), slots = List<Slot>()
  for step in 0..200 {
    if items.is_empty() or rng.chance(if step < 100 { 0.8 } else { 0.2 }) {
      item = rng.below(50)
      at = items.count(other => other < item)
      below = lineup.highest_where(other => other < item)
      expect below == if at == 0 { sentinel } else { slots[at - 1] }
      slots.insert(at, lineup.insert_above(below, item))
      items.insert(at, item)
    } else {
      at = rng.below(items.size)
      lineup.remove(slots.remove(at))
      _ = items.remove(at)
    }

    expect_slots(lineup, slots)
    expect slots.map(slot => lineup.item(slot)) == items
  }
}

test "a removed slot is used again" {
  var lineup = Lineup<Int>.new(0)
  for item in 0..100 { lineup.remove(lineup.insert_above(sentinel, item)) }
  expect lineup.nodes.size == 2
}
