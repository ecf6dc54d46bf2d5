// Has a proof about `meet`, though its code only calls `side_of`.

import crossings { Point, Segment, meet }

fn main() {
  Console.print("{Point { x: 0, y: 0 }.side_of(Segment(0, 1, 3, 0))}")
}

pub proof fn swapping(a: Segment, b: Segment) {
  claim meet(b, a) == meet(a, b)

  crossings.order_is_ignored(a, b)
}
