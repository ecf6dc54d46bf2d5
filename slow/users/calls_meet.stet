// Calls `meet`, and leaves its proofs to another file.

import crossings { Segment, meet }

fn main() {
  Console.print("{meet(Segment(0, 0, 3, 1), Segment(0, 1, 3, 0)) is :cross(_)}")
}
