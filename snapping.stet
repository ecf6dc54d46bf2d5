// Snapping a whole drawing to a grid. The stages of the work are in snapping/, apart from finding
// the segments at each node, which is sweep/columns.stet.

part of crossings

// A drawing that's been snapped to a grid. Segments are known by their indexes in the list that was
// snapped, and nodes and edges by their indexes in `nodes` and `edges`.
pub type Snapped {
  // The grid points whose cells hold an end or a crossing, each just once and in order. A node's x
  // is its column, and its y is its row.
  pub readonly nodes: List<Point>,
  // Each pair of nodes that are neighbors on some path, just once and in order.
  pub readonly edges: List<Edge>,
  grid: Grid,
  segments_by_node: Lists,
  nodes_by_segment: Lists,
  runs: List<Run>,  // In order of edge, and then of segment.
}
  // Release trick 1: if these were claims, a user who must only panic explicitly couldn't release a
  // lookup such as `snapped.nodes[edge.from]`.
  where nodes_by_segment.are_all_less(nodes.size),
    every segment in 0..nodes_by_segment.count() { nodes_by_segment.list(segment).size > 0 },
    segments_by_node.are_all_less(nodes_by_segment.count()),
    edges.all(edge => edge.from < edge.to < nodes.size),
    runs.all(run => run.edge < edges.size and run.segment < nodes_by_segment.count())
  claim are_paths(@nodes_by_segment, @segments_by_node) and @segments_by_node.count() == @nodes.size
  claim are_edges_of(@edges, @nodes_by_segment) and are_runs_of(@runs, @nodes_by_segment, @edges)

// An edge goes from its lesser node to its greater, which are indexes in `Snapped.nodes`.
pub data Edge { from: Size, to: Size }

Edge is Ordered

// A segment runs along an edge, either with it or against it.
pub data Run { edge: Size, segment: Size, direction: Direction }

pub type Direction = with_edge | against_edge

// A grid's spacing was zero or less.
pub data BadSpacing { spacing: Int }

BadSpacing is Shown {
  fn text(self) -> Text { "a grid's spacing has to be at least 1, not {@spacing}" }
}

// Snaps a drawing to the grid whose point (column, row) is at (column * spacing, row * spacing).
// Each segment is bent through every node whose cell it reaches.
pub fn snap(segments: [Segment], spacing: Int) -> Snapped fails BadSpacing {
  claim fails == (spacing < 1)
  claim if succeeds { result.is_of(segments, spacing) }
  claim if succeeds { result.segment_count() == segments.size }

  // As in `round`, big integers divide by recursion, though only when they are far longer than
  // these.
  claim never panics except ["deep recursion"]
  claim terminates

  if spacing < 1 { fail BadSpacing { spacing } }

  grid = Grid { spacing }
  stops = find_stops(segments, grid)
  nodes = distinct_cells(stops)
  proof cells_are_nodes(stops, nodes, segments, spacing)
  proof stops_suit_columns(stops, segments, spacing)
  segments_by_node = columns.segments_by_node(segments, grid, nodes, stops)
  proof found_is_reaching(segments_by_node, nodes, segments, spacing)
  paths = paths_through(nodes, segments_by_node, segments, proof_only(spacing))
  proof paths_agree(paths, segments_by_node, nodes, segments, spacing)
  edges = edges_on(paths)
  proof only_nodes_are_named(paths, edges, nodes, segments, spacing)
  runs = all_runs(paths, edges)
  proof lists.items_are_less(paths, nodes.size)
  proof lists.items_are_less(segments_by_node, segments.size)
  proof runs_are_in_range(runs, paths, edges)
  Snapped { nodes, edges, grid, segments_by_node, nodes_by_segment: paths, runs }
}

pub fn Snapped.segment_count(self) -> Size { @nodes_by_segment.count() }

// Returns the nodes whose cells a segment reaches, in order from its `from` to its `to`. A segment
// that stays within one cell has just one.
pub fn Snapped.path(self, segment: Size) -> [Size] {
  require segment < @segment_count()
  claim result.size > 0
  claim result.all(node => node < @nodes.size)
  claim never panics

  @nodes_by_segment.list(segment)
}

// Returns the segments whose paths have a node, in order of index.
pub fn Snapped.segments_at(self, node: Size) -> [Size] {
  require node < @nodes.size
  claim result.all(segment => segment < @segment_count())
  claim is_rising(result)
  claim every segment: Size {
    result.has(segment) == (segment < @segment_count() and @path(segment).has(node))
  }

  claim never panics

  @segments_by_node.list(node)
}

// Returns the edges that a segment runs along, in the order of its path.
pub fn Snapped.edges_of(self, segment: Size) -> List<Run> {
  require segment < @segment_count()
  claim result.size == @path(segment).size - 1
  claim every i, run in result {
    run.segment == segment and run.goes(@path(segment)[i], @path(segment)[i + 1], @edges)
  }

  claim result.all(run => run.edge < @edges.size and run.segment < @segment_count())
  claim never panics

  // Release trick 4: without this step, a user's release can't prove that this call never panics.
  proof path_has_its_edges(@nodes_by_segment, segment, @edges)
  runs_on(@path(segment), segment, @edges)
}

// Returns the segments that run along an edge, in order of index.
pub fn Snapped.segments_along(self, edge: Size) -> [Run] {
  require edge < @edges.size
  claim every run: Run {
    result.has(run)
      == (run.edge == edge
        and run.segment < @segment_count()
        and run.is_on(@path(run.segment), @edges))
  }

  claim every j in 0..result.size {
    every i in 0..j { result[i].segment < result[j].segment }
  }

  claim result.all(run => run.edge < @edges.size and run.segment < @segment_count())
  claim never panics

  first = @runs.partition_point(run => run.edge < edge)
  end = @runs.partition_point(run => run.edge <= edge)
  @runs[first..end]
}
