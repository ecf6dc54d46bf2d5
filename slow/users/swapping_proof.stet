// A file of proofs about `meet`, which has no code.

import crossings { Segment, meet }

pub proof fn swapping(a: Segment, b: Segment) {
  claim meet(b, a) == meet(a, b)

  crossings.order_is_ignored(a, b)
}
