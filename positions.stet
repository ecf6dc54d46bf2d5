// A snapped drawing in the coordinates of the drawing that was given.

part of crossings

// A node's grid point is beyond the range of an Int, so no Point can hold its position. That takes
// a drawing that comes within half a spacing of the least or the greatest Int.
pub data PositionOverflow { node: Size }

PositionOverflow is Shown {
  fn text(self) -> Text { "the position of node {@node} is beyond the range of an Int" }
}

// Returns a node's grid point, which is its column and its row times the spacing.
pub fn Snapped.position(self, node: Size) -> Point fails PositionOverflow {
  require node < @nodes.size
  claim succeeds == @has_position(node)
  claim if succeeds { @is_at(node, result) }
  claim if fails PositionOverflow(overflow) { overflow.node < @nodes.size }
  claim never panics

  x = @nodes[node].x.checked_mul(@grid.spacing) else fail PositionOverflow { node }
  y = @nodes[node].y.checked_mul(@grid.spacing) else fail PositionOverflow { node }
  Point { x, y }
}

// Returns an edge as a segment, from the position of its lesser node to that of its greater.
pub fn Snapped.edge_segment(self, edge: Size) -> Segment fails PositionOverflow {
  require edge < @edges.size

  spec ends = @edges[edge]
  claim succeeds == (@has_position(ends.from) and @has_position(ends.to))
  claim if succeeds {
    @is_at(ends.from, result.from) and @is_at(ends.to, result.to)
  }

  claim if succeeds { @has_edge_segment(result) }
  claim if fails PositionOverflow(overflow) { overflow.node < @nodes.size }
  claim never panics

  Segment { from: @position(@edges[edge].from), to: @position(@edges[edge].to) }
}

// Returns the positions of the nodes on a segment's path, in the path's order.
pub fn Snapped.line(self, segment: Size) -> List<Point> fails PositionOverflow {
  require segment < @segment_count()

  spec path = @path(segment)
  claim succeeds == every node in path { @has_position(node) }
  claim if succeeds {
    result.size == path.size and every i, node in path { @is_at(node, result[i]) }
  }

  claim if fails PositionOverflow(overflow) { overflow.node < @nodes.size }
  claim never panics

  @path(segment).map(node => @position(node))
}
