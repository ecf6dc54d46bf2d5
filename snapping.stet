// Snapping a whole drawing to a grid.

part of crossings

// A drawing that's been snapped to a grid. Segments are known by their indexes in the list that was
// snapped, and nodes by their indexes in `nodes`.
pub type Snapped {
  // The grid points whose cells hold an end or a crossing, each just once and in order. A node's x
  // is its column, and its y is its row.
  pub readonly nodes: List<Point>,
  segments_by_node: Rows,
  nodes_by_segment: Rows,
}

// A grid's spacing was zero or less.
pub data BadSpacing { spacing: Int }

BadSpacing is Shown {
  fn text(self) -> Text { "a grid's spacing has to be at least 1, not {@spacing}" }
}

// Snaps a drawing to the grid whose point (column, row) is at (column * spacing, row * spacing).
// Each segment is bent through every node whose cell it reaches.
pub fn snap(segments: [Segment], spacing: Int) -> Snapped fails BadSpacing {
  if spacing < 1 { fail BadSpacing { spacing } }

  grid = Grid { spacing }
  var nodes = sweep.visit_all(segments).points.map(point => grid.nearest(point))
  nodes.sort()
  nodes.dedup()

  var segments_by_node = Rows.new()
  for node in nodes {
    cell = grid.cell(node)
    for index, segment in segments {
      ends = segment.ascending()
      if in_halves(ends.from.x) >= cell.right or in_halves(ends.to.x) < cell.left { continue }
      if not cell.is_above(ends) and not cell.is_below(ends) { segments_by_node.push(index) }
    }

    segments_by_node.close_row()
  }

  var paths = segments_by_node.transposed(segments.size)
  for index, segment in segments {
    paths.sort_row_by(index, node => segment.order_of(nodes[node]))
  }

  Snapped { nodes, segments_by_node, nodes_by_segment: paths }
}

pub fn Snapped.segment_count(self) -> Size { @nodes_by_segment.count() }

// Returns the nodes whose cells a segment reaches, in order from its `from` to its `to`. A segment
// that stays within one cell has just one.
pub fn Snapped.path(self, segment: Size) -> [Size] {
  require segment < @segment_count()

  @nodes_by_segment.row(segment)
}

// Returns the segments whose paths have a node, in order of index.
pub fn Snapped.segments_at(self, node: Size) -> [Size] {
  require node < @nodes.size

  @segments_by_node.row(node)
}
