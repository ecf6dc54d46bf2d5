// Snapping a whole drawing to a grid.

part of crossings

// A drawing that's been snapped to a grid. Segments are known by their indexes in the list that was
// snapped, and nodes by their indexes in `nodes`.
pub type Snapped {
  // The grid points whose cells hold an end or a crossing, each just once and in order. A node's x
  // is its column, and its y is its row.
  pub readonly nodes: List<Point>,
  segments_by_node: Rows,
  nodes_by_segment: Rows,
}

// A grid's spacing was zero or less.
pub data BadSpacing { spacing: Int }

BadSpacing is Shown {
  fn text(self) -> Text { "a grid's spacing has to be at least 1, not {@spacing}" }
}

// Snaps a drawing to the grid whose point (column, row) is at (column * spacing, row * spacing).
// Each segment is bent through every node whose cell it reaches.
pub fn snap(segments: [Segment], spacing: Int) -> Snapped fails BadSpacing {
  if spacing < 1 { fail BadSpacing { spacing } }

  grid = Grid { spacing }
  sweep.Visits { points, segments_at } = sweep.visit_all(segments)
  cells = points.map(point => grid.nearest(point))
  var nodes = cells.sorted()
  nodes.dedup()

  segments_by_node = columns.segments_by_node(segments, grid, nodes, cells, segments_at)
  var paths = segments_by_node.transposed(segments.size)
  for index, segment in segments {
    paths.sort_row_by(index, node => segment.order_of(nodes[node]))
  }

  Snapped { nodes, segments_by_node, nodes_by_segment: paths }
}

pub fn Snapped.segment_count(self) -> Size { @nodes_by_segment.count() }

// Returns the nodes whose cells a segment reaches, in order from its `from` to its `to`. A segment
// that stays within one cell has just one.
pub fn Snapped.path(self, segment: Size) -> [Size] {
  require segment < @segment_count()

  @nodes_by_segment.row(segment)
}

// Returns the segments whose paths have a node, in order of index.
pub fn Snapped.segments_at(self, node: Size) -> [Size] {
  require node < @nodes.size

  @segments_by_node.row(node)
}
