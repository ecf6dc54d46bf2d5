import random
import ../tests/drawings { Style }

// Every crossing comes before the greatest point.
fn Agenda.first(self) -> Slot? {
  @first_before(Point { x: Int.max_value(), y: Int.max_value() })
}

test "the first crossing is the least, however close the others are" (seed: Int, style: Style) {
  var rng = random.new(seed), agenda = Agenda.new(), model = Map<Slot, ExactPoint>()
  for step in 0..120 {
    // Put crossings in, and cancel some. Then take out the first until none are left.
    slot = if step < 80 { rng.below(30) } else { agenda.first() else 0 }
    if step < 80 and rng.chance(0.7) {
      point = drawings.any_crossing(edit rng, style).point
      agenda.put(slot, point)
      model[slot] = point
    } else {
      agenda.cancel(slot)
      _ = model.swap_remove(slot)
    }

    expect agenda.heap.size == model.size
    expect (agenda.first() is none) == model.is_empty()
    if agenda.first() is some(first) {
      expect model.get(first) == agenda.point(first)
      expect model.all((_, point) => agenda.point(first).compare(point) <= 0)
    }
  }
}

test "two estimates of one x never decide an order" (seed: Int, style: Style) {
  var rng = random.new(seed)
  found = drawings.any_crossing(edit rng, style)
  x = found.point.estimate_x()
  nearest = found.point.to_floats().0
  expect (x - nearest).abs() <= nearest.abs() / F64(1 << 49)
  expect not are_clearly_apart(x, nearest)
}
