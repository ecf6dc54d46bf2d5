// Snapping a whole drawing to a grid.

part of crossings

// A drawing that's been snapped to a grid. Segments are known by their indexes in the list that was
// snapped, and nodes and edges by their indexes in `nodes` and `edges`.
pub type Snapped {
  // The grid points whose cells hold an end or a crossing, each just once and in order. A node's x
  // is its column, and its y is its row.
  pub readonly nodes: List<Point>,
  // Each pair of nodes that are neighbors on some path, just once and in order.
  pub readonly edges: List<Edge>,
  grid: Grid,
  segments_by_node: Rows,
  nodes_by_segment: Rows,
  runs: List<Run>,  // In order of edge, and then of segment.
}
  // These let a user's release look up the indexes, so they can't be claims. See AGENTS.md.
  where nodes_by_segment.is_below(nodes.size),
    every segment in 0..nodes_by_segment.count() { nodes_by_segment.row(segment).size > 0 },
    segments_by_node.is_below(nodes_by_segment.count()),
    edges.all(edge => edge.from < edge.to < nodes.size),
    runs.all(run => run.edge < edges.size and run.segment < nodes_by_segment.count())
  claim are_paths(@nodes_by_segment, @segments_by_node) and @segments_by_node.count() == @nodes.size
  claim are_edges_of(@edges, @nodes_by_segment) and are_runs_of(@runs, @nodes_by_segment, @edges)

// An edge goes from its lesser node to its greater, which are indexes in `Snapped.nodes`.
pub data Edge { from: Size, to: Size }

Edge is Ordered

// A segment runs along an edge, either with it or against it.
pub data Run { edge: Size, segment: Size, direction: Direction }

pub type Direction = with_edge | against_edge

// A cell in which the segment with this index has an end or a crossing.
internal data Stop { cell: Point, index: Size }

// A grid's spacing was zero or less.
pub data BadSpacing { spacing: Int }

BadSpacing is Shown {
  fn text(self) -> Text { "a grid's spacing has to be at least 1, not {@spacing}" }
}

// Snaps a drawing to the grid whose point (column, row) is at (column * spacing, row * spacing).
// Each segment is bent through every node whose cell it reaches.
pub fn snap(segments: [Segment], spacing: Int) -> Snapped fails BadSpacing {
  claim fails == (spacing < 1)
  claim if succeeds { result.is_of(segments, spacing) }
  claim if succeeds { result.segment_count() == segments.size }

  // As in `round`, big integers divide by recursion, though only when they are far longer than
  // these.
  claim never panics except ["deep recursion"]
  claim terminates

  if spacing < 1 { fail BadSpacing { spacing } }

  grid = Grid { spacing }
  stops = find_stops(segments, grid)
  nodes = distinct_cells(stops)
  proof cells_are_nodes(stops, nodes, segments, spacing)
  proof stops_suit_columns(stops, segments, spacing)
  segments_by_node = columns.segments_by_node(segments, grid, nodes, stops)
  proof found_is_reaching(segments_by_node, nodes, segments, spacing)
  paths = paths_through(nodes, segments_by_node, segments, proof_only(spacing))
  proof paths_agree(paths, segments_by_node, nodes, segments, spacing)
  edges = edges_on(paths)
  proof only_nodes_are_named(paths, edges, nodes, segments, spacing)
  runs = all_runs(paths, edges)
  proof rows.are_below(paths, nodes.size)
  proof rows.are_below(segments_by_node, segments.size)
  proof runs_are_in_range(runs, paths, edges)
  Snapped { nodes, edges, grid, segments_by_node, nodes_by_segment: paths, runs }
}

pub fn Snapped.segment_count(self) -> Size { @nodes_by_segment.count() }

// Returns the nodes whose cells a segment reaches, in order from its `from` to its `to`. A segment
// that stays within one cell has just one.
pub fn Snapped.path(self, segment: Size) -> [Size] {
  require segment < @segment_count()
  claim result.size > 0
  claim result.all(node => node < @nodes.size)
  claim never panics

  @nodes_by_segment.row(segment)
}

// Returns the segments whose paths have a node, in order of index.
pub fn Snapped.segments_at(self, node: Size) -> [Size] {
  require node < @nodes.size
  claim result.all(segment => segment < @segment_count())
  claim is_rising(result)
  claim every segment: Size {
    result.has(segment) == (segment < @segment_count() and @path(segment).has(node))
  }

  claim never panics

  @segments_by_node.row(node)
}

// Returns the edges that a segment runs along, in the order of its path.
pub fn Snapped.edges_of(self, segment: Size) -> List<Run> {
  require segment < @segment_count()
  claim result.size == @path(segment).size - 1
  claim every i, run in result {
    run.segment == segment and run.goes(@path(segment)[i], @path(segment)[i + 1], @edges)
  }

  claim result.all(run => run.edge < @edges.size and run.segment < @segment_count())
  claim never panics

  // A user's release needs this step, to show that the call can't panic.
  proof path_has_its_edges(@nodes_by_segment, segment, @edges)
  runs_on(@path(segment), segment, @edges)
}

// Returns the segments that run along an edge, in order of index.
pub fn Snapped.segments_along(self, edge: Size) -> [Run] {
  require edge < @edges.size
  claim every run: Run {
    result.has(run)
      == (run.edge == edge
        and run.segment < @segment_count()
        and run.is_on(@path(run.segment), @edges))
  }

  claim every j in 0..result.size {
    every i in 0..j { result[i].segment < result[j].segment }
  }

  claim result.all(run => run.edge < @edges.size and run.segment < @segment_count())
  claim never panics

  first = @runs.partition_point(run => run.edge < edge)
  end = @runs.partition_point(run => run.edge <= edge)
  @runs[first..end]
}

// Returns a stop for each segment and each cell in which it has an end or a crossing. Each is a
// node on that segment's path, so there are no more than the answer has, however many crossings
// there are.
fn find_stops(segments: [Segment], grid: Grid) -> List<Stop> {
  claim are_all_stops(result, segments, grid.spacing) and are_distinct(result)
  claim never panics except ["deep recursion"]
  claim terminates

  // A segment never comes back to a cell, so it's enough to remember where each last stopped.
  var last_cells = List<Point?>.filled(segments.size, none)
  var tour = Tour.new(segments), stops = List<Stop>()
  loop {
    invariant tour.is_of(segments)
    invariant are_last_cells(last_cells, stops, segments) and are_distinct(stops)
    invariant are_stops_to(tour.reached(), stops, segments, grid.spacing)
    decreases tour.distance_left()

    spec (last, earlier) = (tour.reached(), stops)
    point = tour.next() else break
    cell = grid.nearest(point)
    here = tour.segments_here()
    proof sweep.reading_a_row(here, segments, point.spot())
    proof stops_are_behind(last, earlier, point.spot(), cell, segments, grid.spacing)
    for done, index in here {
      invariant are_last_cells(last_cells, stops, segments) and are_distinct(stops)
      invariant every stop: Stop {
        stops.has(stop)
          == (earlier.has(stop) or (stop.cell == cell and here[..done].has(stop.index)))
      }

      if last_cells[index] == cell { continue }
      proof stop_is_new(Stop { cell, index }, last_cells, stops, segments)
      last_cells[index] = cell
      stops.push(Stop { cell, index })
    }

    proof stops_grow(last, earlier, stops, point.spot(), cell, here, segments, grid.spacing)
  }

  stops
}

fn distinct_cells(stops: [Stop]) -> List<Point> {
  claim are_rising(result) and are_cells_of(result, stops)
  claim never panics

  // The stops at one point come together, so most repeats can go before the sort.
  var cells = stops.map(stop => stop.cell)
  spec all = cells
  cells.dedup()
  cells.sort()
  cells.dedup()
  prove every cell: Point { cells.has(cell) == all.has(cell) }
  prove are_cells_of(all, stops)
  cells
}

fn paths_through(
  nodes: [Point],
  segments_by_node: Rows,
  segments: [Segment],
  spacing: ProofOnly<Int>,
) -> Rows {
  proved require spacing >= 1, are_rising(nodes)
  proved require are_reached_by(segments_by_node, nodes, segments, spacing)
  proved require every segment in segments {
    any node in nodes { segment.reaches(node, spacing) }
  }

  claim result.count() == segments.size
  claim every index, segment in segments {
    is_snapped_path(result.row(index), nodes, segment, spacing)
  }

  claim never panics
  claim terminates

  var paths = segments_by_node.transposed(segments.size)
  for index, segment in segments {
    // The earlier rows are paths, and the rest are still in order of index.
    invariant every other in 0..index {
      is_snapped_path(paths.row(other), nodes, segments[other], spacing)
    }

    invariant every other in index..segments.size {
      paths.row(other) == segments_by_node.rows_with(other, nodes.size)
    }

    spec unsorted = paths.row(index)
    paths.set_row(index, in_order_of(segment, paths.row(index), nodes))
    proof sorting_makes_a_path(paths.row(index), unsorted, nodes, segment, spacing)
  }

  paths
}

// Sorts the nodes that a segment reaches into the order that it does.
fn in_order_of(segment: Segment, reached: [Size], nodes: [Point]) -> List<Size> {
  proved require every node in reached { node < nodes.size }
  claim result.size == reached.size and is_permutation(result, reached)
  claim is_in_order_of(segment, result, nodes)
  claim never panics

  var path = copy reached
  path.sort_with((a, b) => segment.reaches_first(nodes[a], nodes[b]))
  path
}

fn edge_between(a: Size, b: Size) -> Edge { Edge { from: min(a, b), to: max(a, b) } }

fn edges_on(paths: Rows) -> List<Edge> {
  proved require every segment in 0..paths.count() { is_simple(paths.row(segment)) }
  claim are_edges_of(result, paths)
  claim never panics

  var edges = List<Edge>()
  for segment in 0..paths.count() {
    invariant every edge: Edge { edges.has(edge) == is_on_paths(edge, paths, segment) }

    path = paths.row(segment)
    for i in 1..path.size { edges.push(edge_between(path[i - 1], path[i])) }
  }

  edges.sort()
  edges.dedup()
  edges
}

fn runs_on(path: [Size], segment: Size, edges: [Edge]) -> List<Run> {
  proved require are_edges_in_order(edges), has_edges(path, edges)
  claim are_runs_on(result, path, segment, edges)
  claim result.all(run => run.edge < edges.size and run.segment == segment)
  claim never panics

  List.filled_by(path.size - 1, i => run_between(path[i], path[i + 1], segment, edges))
}

fn run_between(from: Size, to: Size, segment: Size, edges: [Edge]) -> Run {
  proved require are_edges_in_order(edges), from != to, edges.has(edge_between(from, to))
  claim result.edge < edges.size and result.segment == segment
  claim result.goes(from, to, edges)
  claim never panics

  edge = edges.partition_point(other => other < edge_between(from, to))

  // Looking the edge up tests its index, which is how a user's release knows that it's in range.
  Run {
    edge,
    segment,
    direction: if edges[edge].from == from { :with_edge } else { :against_edge },
  }
}

fn all_runs(paths: Rows, edges: [Edge]) -> List<Run> {
  proved require every segment in 0..paths.count() { is_simple(paths.row(segment)) }
  proved require are_edges_of(edges, paths)
  claim are_runs_of(result, paths, edges)
  claim never panics

  var runs = List<Run>()
  for segment in 0..paths.count() {
    invariant every run: Run { runs.has(run) == is_run_of(run, paths, segment, edges) }

    // A path never comes back to a node, so it has no edge twice.
    invariant are_by_segment(runs) and every run in runs { run.segment < segment }

    runs.append(runs_on(paths.row(segment), segment, edges))
  }

  spec unsorted = runs
  runs.sort_by_int(run => run.edge)
  proof sorting_keeps_segments_in_order(runs, unsorted)
  runs
}
