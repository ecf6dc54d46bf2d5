// How two segments meet.

part of crossings

pub type Meeting =
  | miss               // They have no point in common.
  | touch(Point)       // They have one point in common, and it's an end of at least one of them.
  | cross(ExactPoint)  // They have one point in common, and it's an end of neither.
  | overlap(Segment)   // They have this stretch in common. It starts from its lesser end.

// Says how two segments meet. The answer is the same if they're swapped, or if either is reversed.
pub fn meet(a: Segment, b: Segment) -> Meeting {
  spec ends = [a.from, a.to, b.from, b.to]

  claim if result is :touch(point) { ends.has(point) }
  claim if result is :cross(point) {
    every end in ends { not point.spot().is_same(end.spot()) }
  }

  claim if result is :overlap(stretch) { stretch.from < stretch.to }
  claim never panics
  claim terminates
  claim never allocates

  (b_from, b_to) = (b.from.side_of(a), b.to.side_of(a))
  if b_from == b_to and b_from != :on { return :miss }

  (a_from, a_to) = (a.from.side_of(b), a.to.side_of(b))
  if a_from == a_to and a_from != :on { return :miss }

  if b_from == :on and b_to == :on { return meet_in_line(a.ascending(), b.ascending()) }

  // The lines meet at just one point, and each segment reaches it.
  if a_from == :on { return :touch(a.from) }
  if a_to == :on { return :touch(a.to) }
  if b_from == :on { return :touch(b.from) }
  if b_to == :on { return :touch(b.to) }
  proof crossing_is_no_end(a, b)
  :cross(crossing_of(a, b))
}

// Says how two ascending segments meet, if all four ends are on one line.
fn meet_in_line(a: Segment, b: Segment) -> Meeting {
  (from, to) = (max(a.from, b.from), min(a.to, b.to))
  if from < to { :overlap(Segment { from, to }) } else if from == to { :touch(from) } else { :miss }
}
