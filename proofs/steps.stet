// Why two nodes are neighbors on a path just if the segment reaches no other node between them,
// whichever way it runs.

part of crossings

// Whether going from a to b never goes against a segment's direction, in x or in y.
spec fn Segment.leads(self, a: Point, b: Point) -> Bool {
  (a.x == b.x or (a.x < b.x and @from.x < @to.x) or (a.x > b.x and @from.x > @to.x))
    and (a.y == b.y or (a.y < b.y and @from.y < @to.y) or (a.y > b.y and @from.y > @to.y))
}

// Whether a segment reaches two nodes, and no other in the block of cells that they span.
spec fn Segment.joins(self, a: Point, b: Point, nodes: [Point], spacing: Int) -> Bool {
  opaque
  @reaches(a, spacing) and @reaches(b, spacing) and every node in nodes {
    node == a or node == b or not (is_in_block(node, a, b) and @reaches(node, spacing))
  }
}

proof fn leaving_is_leading(segment: Segment, a: Point, b: Point, spacing: Int) {
  require spacing >= 1, segment.reaches(a, spacing), segment.reaches(b, spacing)
  require a.is_left_before(b, segment, spacing)
  claim a != b and segment.leads(a, b)

  leaving_goes_one_way(segment, a, b, spacing)
  entry_point_is_in_cell(segment, a, spacing)
  entry_point_is_in_cell(segment, b, spacing)
  stretch = Stretch.of(segment, a, b, spacing)
  passing_is_leading(segment, stretch.p, stretch.q, a, b, spacing)
}

proof fn passing_is_leading(segment: Segment, p: Spot, q: Spot, a: Point, b: Point, spacing: Int) {
  require spacing >= 1, p.is_on(segment), q.is_on(segment), p.is_passed_before(q, segment)
  require p.is_in_cell(a, spacing), q.is_in_cell(b, spacing)
  claim segment.leads(a, b)

  passing_by_gaps(p, q, segment)
  bands_are_in_order(p.x, p.scale, q.x, q.scale, a.x, b.x, spacing)
  bands_are_in_order(p.y, p.scale, q.y, q.scale, a.y, b.y, spacing)
}

proof fn path_leads_on(path: [Size], nodes: [Point], segment: Segment, spacing: Int) {
  require spacing >= 1, is_snapped_path(path, nodes, segment, spacing)
  claim every j in 0..path.size {
    every i in 0..j {
      nodes[path[i]] != nodes[path[j]] and segment.leads(nodes[path[i]], nodes[path[j]])
    }
  } by {
    leaving_is_leading(segment, nodes[path[i]], nodes[path[j]], spacing)
  }
}

// The nodes in the block between two of a path's nodes are those that come between them.
proof fn block_is_part_of_path(
  path: [Size],
  nodes: [Point],
  segment: Segment,
  spacing: Int,
  i: Int,
  j: Int,
  k: Int,
) {
  require spacing >= 1, is_snapped_path(path, nodes, segment, spacing)
  require 0 <= i < path.size, 0 <= j < path.size, 0 <= k < path.size

  spec (a, b, node) = (nodes[path[i]], nodes[path[j]], nodes[path[k]])
  claim is_in_block(node, a, b) == is_between(k, i, j)
  claim (node == a) == (k == i) and (node == b) == (k == j)

  path_leads_on(path, nodes, segment, spacing)
}

proof fn step_joins(path: [Size], nodes: [Point], segment: Segment, spacing: Int, i: Int, j: Int) {
  require spacing >= 1, is_snapped_path(path, nodes, segment, spacing)
  require 0 <= i < path.size, 0 <= j < path.size, i != j

  spec (a, b) = (nodes[path[i]], nodes[path[j]])
  claim segment.joins(a, b, nodes, spacing) == ((i - j).abs() == 1)

  if (i - j).abs() == 1 {
    prove every index, node in nodes {
      node == a or node == b or not (is_in_block(node, a, b) and segment.reaches(node, spacing))
    } by {
      if path.find(index) is some(k) {
        block_is_part_of_path(path, nodes, segment, spacing, i, j, k)
      }
    }
  } else {
    between = min(i, j) + 1
    block_is_part_of_path(path, nodes, segment, spacing, i, j, between)
  }
}

proof fn being_on_is_joining(
  edge: Edge,
  path: [Size],
  nodes: [Point],
  segment: Segment,
  spacing: Int,
) {
  require spacing >= 1, is_snapped_path(path, nodes, segment, spacing)
  claim edge.is_on(path)
    == (edge.from < edge.to < nodes.size
      and segment.joins(nodes[edge.from], nodes[edge.to], nodes, spacing))

  path_is_simple(path, nodes, segment, spacing)
  if edge.from < edge.to and path.find(edge.from) is some(i) and path.find(edge.to) is some(j) {
    step_joins(path, nodes, segment, spacing, i, j)
  }
}

// Whether a stretch is one of a drawing's segments, from one node to the next.
spec fn Stretch.is_step(self, segments: [Segment]) -> Bool {
  opaque

  claim if result { @is_valid() and @a < @b and @segment.is_strand_of(segments) }
  claim if result {
    @a.is_node(segments, @spacing) and @b.is_node(segments, @spacing)
  }

  @is_valid()
    and @a < @b
    and @segment.is_strand_of(segments)
    and @a.is_node(segments, @spacing)
    and @b.is_node(segments, @spacing)
    and every node: Point {
      every spot: Spot {
        if node.is_node(segments, @spacing) and @has(spot) and spot.is_in_cell(node, @spacing) {
          node == @a or node == @b
        }
      }
    }
}

proof fn joining_makes_a_step(
  segments: [Segment],
  index: Int,
  nodes: [Point],
  a: Point,
  b: Point,
  spacing: Int,
) {
  require spacing >= 1, 0 <= index < segments.size, nodes.size <= Size.max_items()
  require every point: Point { nodes.has(point) == point.is_node(segments, spacing) }
  require a < b, nodes.has(a), nodes.has(b), segments[index].joins(a, b, nodes, spacing)

  spec stretch = Stretch.of(segments[index], a, b, spacing)
  claim stretch.is_step(segments)

  stretch_is_valid(segments[index], a, b, spacing)
  prove every node: Point {
    every spot: Spot {
      if node.is_node(segments, spacing) and stretch.has(spot) and spot.is_in_cell(node, spacing) {
        node == a or node == b
      }
    }
  } by {
    cell_is_in_block(stretch, spot, node)
    reversing_swaps_sides(spot, segments[index])
    prove nodes.has(node) and segments[index].reaches(node, spacing)
  }
}

// Returns the first segment that runs along an edge.
spec fn Snapped.first_along(self, edge: Edge) -> Int {
  opaque

  claim if any segment in 0..@segment_count() { edge.is_on(@path(segment)) } {
    0 <= result < @segment_count() and edge.is_on(@path(result))
  }

  for segment in 0..@segment_count() {
    invariant every earlier in 0..segment { not edge.is_on(@path(earlier)) }

    if edge.is_on(@path(segment)) { return segment }
  }

  0
}

proof fn edge_has_a_stretch(snapped: Snapped, segments: [Segment], spacing: Int, edge: Edge) {
  require snapped.is_of(segments, spacing), snapped.edges.has(edge)

  spec (index, nodes) = (snapped.first_along(edge), snapped.nodes)
  claim 0 <= index < segments.size and edge.from < edge.to < nodes.size
  claim segments[index].joins(nodes[edge.from], nodes[edge.to], nodes, spacing)
  claim snapped.stretch_of(edge, segments, spacing).is_step(segments)

  being_on_is_joining(edge, snapped.path(index), nodes, segments[index], spacing)
  joining_makes_a_step(segments, index, nodes, nodes[edge.from], nodes[edge.to], spacing)
}

spec fn Snapped.stretch_of(self, edge: Edge, segments: [Segment], spacing: Int) -> Stretch {
  require 0 <= @first_along(edge) < segments.size, edge.from < edge.to < @nodes.size

  Stretch.of(segments[@first_along(edge)], @nodes[edge.from], @nodes[edge.to], spacing)
}

proof fn step_has_no_other_node(stretch: Stretch, segments: [Segment], node: Point, spot: Spot) {
  require stretch.is_step(segments), node.is_node(segments, stretch.spacing)
  require stretch.has(spot), spot.is_in_cell(node, stretch.spacing)
  claim node == stretch.a or node == stretch.b
}

proof fn node_on_edge_is_an_end(stretch: Stretch, segments: [Segment], node: Point) {
  require stretch.is_step(segments), node.is_node(segments, stretch.spacing)
  require node.spot().is_on(stretch.edge())
  claim node == stretch.a or node == stretch.b

  twin_is_around(stretch, node.spot())
  step_has_no_other_node(stretch, segments, node, stretch.twin(node.spot()))
}

proof fn same_segments_keep_nodes(first: [Segment], second: [Segment], spacing: Int) {
  require every segment in first { segment.is_among(second) }
  claim every node: Point {
    if node.is_node(first, spacing) { node.is_node(second, spacing) }
  }

  prove every spot: Spot {
    if spot.is_end_or_crossing(first) { spot.is_end_or_crossing(second) }
  } by {
    prove every a in first {
      every b in first {
        if spot.is_on(a) and spot.is_on(b) and cross_product(a, b) != 0 {
          spot.is_end_or_crossing(second)
        }
      }
    } by {
      (c, d) = (second[place_among(a, second)], second[place_among(b, second)])
      prove spot.is_on(c) and spot.is_on(d) and cross_product(c, d) != 0
    }
  }
}

spec fn place_among(segment: Segment, segments: [Segment]) -> Int {
  opaque

  claim if segment.is_among(segments) {
    0 <= result < segments.size
      and (segments[result] == segment or segments[result] == segment.reversed())
  }

  segments.find_where(other => other == segment or other == segment.reversed()) else 0
}

proof fn same_segments_keep_edges(
  first: Snapped,
  first_segments: [Segment],
  second: Snapped,
  second_segments: [Segment],
  spacing: Int,
) {
  require first.is_of(first_segments, spacing), second.is_of(second_segments, spacing)
  require first.nodes == second.nodes,
    every segment in first_segments { segment.is_among(second_segments) }
  claim every edge: Edge {
    if first.edges.has(edge) { second.edges.has(edge) }
  } by {
    // Some segment of the first drawing joins the edge's nodes, and the second has it too.
    edge_has_a_stretch(first, first_segments, spacing, edge)
    (segment, nodes) = (first_segments[first.first_along(edge)], first.nodes)
    index = place_among(segment, second_segments)
    joining_goes_both_ways(segment, nodes[edge.from], nodes[edge.to], nodes, spacing)
    being_on_is_joining(edge, second.path(index), nodes, second_segments[index], spacing)
  }
}

proof fn joining_goes_both_ways(
  segment: Segment,
  a: Point,
  b: Point,
  nodes: [Point],
  spacing: Int,
) {
  require spacing >= 1, segment.joins(a, b, nodes, spacing)
  claim segment.reversed().joins(a, b, nodes, spacing)

  prove every node: Point {
    segment.reversed().reaches(node, spacing) == segment.reaches(node, spacing)
  }
}

proof fn same_points_in_order(first: [Point], second: [Point]) {
  require first.size <= Size.max_items(), second.size <= Size.max_items()
  require are_rising(first),
    are_rising(second),
    every point: Point { first.has(point) == second.has(point) }
  claim first == second
}

proof fn same_edges_in_order(first: [Edge], second: [Edge]) {
  require first.size <= Size.max_items(), second.size <= Size.max_items()
  require are_edges_in_order(first), are_edges_in_order(second)
  require every edge: Edge { first.has(edge) == second.has(edge) }
  claim first == second

  same_members_sorted(first, second, (a, b) => a < b)
}
