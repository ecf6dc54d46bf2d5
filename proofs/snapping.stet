// Why the sweep across the columns gives the paths that `snap` claims.

part of crossings

// Whether each node's list has just the segments that reach its cell, in order.
spec fn are_reached_by(lists: Lists, nodes: [Point], segments: [Segment], spacing: Int) -> Bool {
  lists.count() == nodes.size and every at, node in nodes {
    is_rising(lists.list(at)) and every index: Size {
      lists.list(at).has(index)
        == (index < segments.size and segments[index].reaches(node, spacing))
    }
  }
}

proof fn found_is_reaching(lists: Lists, nodes: [Point], segments: [Segment], spacing: Int) {
  require spacing >= 1, lists.count() == nodes.size
  require every list in 0..nodes.size {
    is_rising(lists.list(list)) and every item: Size {
      lists.list(list).has(item) == columns.is_found(Entry { list, item }, nodes, segments, spacing)
    }
  }

  claim are_reached_by(lists, nodes, segments, spacing)

  prove every list, node in nodes {
    every item: Size {
      lists.list(list).has(item) == (item < segments.size and segments[item].reaches(node, spacing))
    }
  } by {
    if item < segments.size { reaching_is_passing_through(segments[item], node, spacing) }
  }
}

// Whether one grid point is before another, going by x and then y in a segment's own directions.
spec fn Segment.puts_first(self, a: Point, b: Point) -> Bool {
  if a.x != b.x {
    (a.x < b.x) == (@from.x <= @to.x)
  } else {
    a.y != b.y and (a.y < b.y) == (@from.y <= @to.y)
  }
}

proof fn first_is_left_first(segment: Segment, a: Point, b: Point, spacing: Int) {
  require spacing >= 1, segment.puts_first(a, b)
  claim a.is_left_before(b, segment, spacing)

  prove every first: Spot {
    every second: Spot {
      if first.is_on(segment)
          and first.is_in_cell(a, spacing)
          and second.is_on(segment)
          and second.is_in_cell(b, spacing) {
        first.is_passed_before(second, segment)
      }
    }
  } by {
    first_is_passed_first(segment, first, second, a, b, spacing)
  }
}

proof fn first_is_passed_first(
  segment: Segment,
  first: Spot,
  second: Spot,
  a: Point,
  b: Point,
  spacing: Int,
) {
  require spacing >= 1, segment.puts_first(a, b), first.is_on(segment), second.is_on(segment)
  require first.is_in_cell(a, spacing), second.is_in_cell(b, spacing)
  claim first.is_passed_before(second, segment)

  passing_by_gaps(first, second, segment)
  bands_are_in_order(first.x, first.scale, second.x, second.scale, a.x, b.x, spacing)
  bands_are_in_order(first.y, first.scale, second.y, second.scale, a.y, b.y, spacing)
}

proof fn bands_are_in_order(p: Int, m: Int, q: Int, n: Int, a: Int, b: Int, spacing: Int) {
  require spacing >= 1, m > 0, n > 0, is_in_band(p, m, a, spacing), is_in_band(q, n, b, spacing)
  claim if a < b { p * n < q * m }
  claim if b < a { q * m < p * n }

  prove (2 * a - 1) * spacing * m * n <= 2 * p * n < (2 * a + 1) * spacing * m * n
}

spec fn is_in_order_of(segment: Segment, path: [Size], nodes: [Point]) -> Bool {
  opaque
  (every node in path { node < nodes.size }) and every j in 0..path.size {
    every i in 0..j { not segment.puts_first(nodes[path[j]], nodes[path[i]]) }
  }
}

proof fn sorting_makes_a_path(
  path: [Size],
  unsorted: [Size],
  nodes: [Point],
  segment: Segment,
  spacing: Int,
) {
  require spacing >= 1, are_rising(nodes), nodes.size <= Size.max_items()
  require is_rising(unsorted), every index in unsorted { index < nodes.size }
  require every index, node in nodes { unsorted.has(index) == segment.reaches(node, spacing) }
  require any node in nodes { segment.reaches(node, spacing) }
  require is_permutation(path, unsorted)
  require is_in_order_of(segment, path, nodes)
  claim is_snapped_path(path, nodes, segment, spacing)

  prove every j in 0..path.size {
    every i in 0..j {
      nodes[path[i]].is_left_before(nodes[path[j]], segment, spacing)
    }
  } by {
    first_is_left_first(segment, nodes[path[i]], nodes[path[j]], spacing)
  }
}

// Whether a path has some nodes, and none of them twice.
spec fn is_simple(path: [Size]) -> Bool {
  opaque

  claim if result { path.size > 0 }

  path.size > 0 and every j in 0..path.size {
    every i in 0..j { path[i] != path[j] }
  }
}

// Whether each node's list has just the paths that have it, in order.
spec fn are_paths(paths: Lists, by_node: Lists) -> Bool {
  (every segment in 0..paths.count() { is_simple(paths.list(segment)) })
    and every node in 0..by_node.count() {
      is_rising(by_node.list(node)) and every segment: Size {
        by_node.list(node).has(segment)
          == (segment < paths.count() and paths.list(segment).has(node))
      }
    }
}

// If a segment reaches two cells, it can't be done with each before it's in the other.
proof fn leaving_goes_one_way(segment: Segment, a: Point, b: Point, spacing: Int) {
  require segment.reaches(a, spacing),
    segment.reaches(b, spacing),
    a.is_left_before(b, segment, spacing)
  claim not b.is_left_before(a, segment, spacing)

  prove every first: Spot {
    every second: Spot {
      not (first.is_passed_before(second, segment) and second.is_passed_before(first, segment))
    }
  }
}

proof fn path_is_simple(path: [Size], nodes: [Point], segment: Segment, spacing: Int) {
  require is_snapped_path(path, nodes, segment, spacing)
  claim is_simple(path)

  prove every j in 0..path.size {
    every i in 0..j { path[i] != path[j] }
  } by {
    prove path.has(path[i]) and path.has(path[j])
  }
}

proof fn paths_agree(
  paths: Lists,
  by_node: Lists,
  nodes: [Point],
  segments: [Segment],
  spacing: Int,
) {
  require are_reached_by(by_node, nodes, segments, spacing), paths.count() == segments.size
  require every index, segment in segments {
    is_snapped_path(paths.list(index), nodes, segment, spacing)
  }

  claim are_paths(paths, by_node)

  prove every index, segment in segments {
    is_simple(paths.list(index))
      and every at, node in nodes { paths.list(index).has(at) == segment.reaches(node, spacing) }
  } by {
    path_is_simple(paths.list(index), nodes, segment, spacing)
  }
}
