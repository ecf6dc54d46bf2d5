// Why the sweep comes to every segment's ends, in order.

part of sweep

spec fn starts_in(ends: [End], index: Size) -> Int {
  opaque

  claim result >= 0

  ends.count(end => end.starts == index)
}

spec fn End.is_from(self, segments: [Segment]) -> Bool {
  @point.spot().is_end_or_crossing(segments)
    and if @starts is some(index) {
      index < segments.size and ascending_at(segments, index).from == @point
    } else {
      true
    }
}

spec fn has_point(ends: [End], point: Point) -> Bool {
  opaque
  any end in ends { end.point == point }
}

// Whether these are the ends of the first `count` segments, each of which starts once.
spec fn are_first_ends(ends: [End], segments: [Segment], count: Int) -> Bool {
  (every end in ends { end.is_from(segments) }) and every index: Size {
    starts_in(ends, index) == Int(index < count)
      and (index >= count
        or (has_point(ends, ascending_at(segments, index).from)
          and has_point(ends, ascending_at(segments, index).to)))
  }
}

spec fn are_ends(ends: [End], segments: [Segment]) -> Bool {
  opaque
  are_first_ends(ends, segments, segments.size)
}

spec fn are_sorted(ends: [End]) -> Bool {
  opaque
  every j in 0..ends.size {
    every i in 0..j { ends[i].point.rank() <= ends[j].point.rank() }
  }
}

// Whether the ends before an index are just those that the sweep has reached.
spec fn is_split_at(ends: [End], at: Int, rank: Int) -> Bool {
  0 <= at <= ends.size and every i in 0..ends.size { (ends[i].point.rank() <= rank) == (i < at) }
}

// Whether these are ends at one point, and each segment that starts there does so once.
spec fn are_ends_at(ends: [End], segments: [Segment], point: Point) -> Bool {
  opaque
  point.spot().is_end_or_crossing(segments)
    and (every end in ends { end.is_from(segments) and end.point == point })
    and every index: Size {
      starts_in(ends, index)
        == Int(index < segments.size and ascending_at(segments, index).from == point)
    }
}

proof fn joined_starts(first: [End], second: [End], index: Size) {
  claim starts_in(first + second, index) == starts_in(first, index) + starts_in(second, index)
}

proof fn one_more_pair(ends: [End], segments: [Segment], index: Size) {
  require index < segments.size, are_first_ends(ends, segments, index)

  spec ascending = segments[index].ascending()
  spec pair = [
    End { point: ascending.from, starts: index },
    End { point: ascending.to, starts: none },
  ]
  claim are_first_ends(ends + pair, segments, index + 1)

  prove every point: Point {
    if has_point(ends, point) or point == ascending.from or point == ascending.to {
      has_point(ends + pair, point)
    }
  }
}

proof fn sorting_keeps_ends(ends: [End], unsorted: [End], segments: [Segment]) {
  require is_permutation(ends, unsorted), are_first_ends(unsorted, segments, segments.size)
  claim are_ends(ends, segments)
}

// The second sort keeps the order of the first, among points that have the same x.
proof fn two_sorts_order_ends(ends: [End], by_y: [End]) {
  require by_y.sorted((a, b) => a.point.y < b.point.y), ends.sorted((a, b) => a.point.x < b.point.x)
  require keeps_ties(ends, by_y, (a, b) => a.point.x < b.point.x)
  claim are_sorted(ends)

  prove every j in 0..ends.size {
    every i in 0..j { ends[i].point.rank() <= ends[j].point.rank() }
  } by {
    crossings.points_are_in_order(ends[j].point, ends[i].point)
  }
}

proof fn next_end(segments: [Segment], ends: [End], at: Int, rank: Int) {
  require are_ends(ends, segments), are_sorted(ends), is_split_at(ends, at, rank), at < ends.size

  spec point = ends[at].point
  claim rank < point.rank() and has_no_ends(segments, rank, point.rank())
  claim every passed: Spot {
    if rank < passed.rank() < point.rank() { is_split_at(ends, at, passed.rank()) }
  }

  prove every other: Point {
    if has_point(ends, other) { not (rank < other.rank() < point.rank()) }
  }
}

proof fn ends_together(segments: [Segment], ends: [End], first: Int, end: Int, rank: Int) {
  require are_ends(ends, segments), are_sorted(ends), is_split_at(ends, first, rank)
  require first < end <= ends.size

  spec point = ends[first].point

  require every at in first..end { ends[at].point == point }
  require end == ends.size or ends[end].point != point

  claim is_split_at(ends, end, point.rank()) and are_ends_at(ends[first..end], segments, point)

  if end < ends.size { crossings.points_are_in_order(point, ends[end].point) }
  group_has_its_starts(segments, ends, first, end, point)
}

proof fn group_has_its_starts(segments: [Segment], ends: [End], low: Int, high: Int, point: Point) {
  require are_ends(ends, segments), 0 <= low < high <= ends.size
  require every i in 0..ends.size { (ends[i].point == point) == (low <= i < high) }
  claim are_ends_at(ends[low..high], segments, point)

  prove ends == ends[..low] + ends[low..high] + ends[high..] and ends[low].point == point
  prove every index: Size {
    starts_in(ends[low..high], index)
      == Int(index < segments.size and ascending_at(segments, index).from == point)
  } by {
    joined_starts(ends[..low] + ends[low..high], ends[high..], index)
  }
}

proof fn end_arrives(ends: [End], segments: [Segment], point: Point, at: Int) {
  require are_ends_at(ends, segments, point), 0 <= at < ends.size
  claim if ends[at].starts is some(index) {
    index < segments.size
      and Strand { segment: segments[index].ascending(), index }.reaches(segments, point.spot())
  }

  claim every index: Size {
    starts_in(ends[..at + 1], index) == starts_in(ends[..at], index) + Int(ends[at].starts == index)
  }

  if ends[at].starts is some(index) { ascending_by_rank(segments, index, point.spot()) }
}
