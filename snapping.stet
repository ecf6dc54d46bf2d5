// Snapping a whole drawing to a grid.

part of crossings

// A drawing that's been snapped to a grid. Segments are known by their indexes in the list that was
// snapped, and nodes by their indexes in `nodes`.
pub type Snapped {
  // The grid points whose cells hold an end or a crossing, each just once and in order. A node's x
  // is its column, and its y is its row.
  pub readonly nodes: List<Point>,
}

// A grid's spacing was zero or less.
pub data BadSpacing { spacing: Int }

BadSpacing is Shown {
  fn text(self) -> Text { "a grid's spacing has to be at least 1, not {@spacing}" }
}

// Snaps a drawing to the grid whose point (column, row) is at (column * spacing, row * spacing).
pub fn snap(segments: [Segment], spacing: Int) -> Snapped fails BadSpacing {
  if spacing < 1 { fail BadSpacing { spacing } }

  grid = Grid { spacing }
  var nodes = sweep.visit_all(segments).points.map(point => grid.nearest(point))
  nodes.sort()
  nodes.dedup()
  Snapped { nodes }
}
