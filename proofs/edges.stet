// Why a snapped drawing's edges and runs are just the steps of its paths.

part of crossings

// Whether an edge is a step, in either direction, of one of the first `count` paths.
spec fn is_on_paths(edge: Edge, paths: Lists, count: Int) -> Bool {
  opaque
  any segment in 0..min(count, paths.count()) { edge.is_on(paths.list(segment)) }
}

spec fn are_edges_of(edges: [Edge], paths: Lists) -> Bool {
  are_edges_in_order(edges)
    and every edge: Edge { edges.has(edge) == is_on_paths(edge, paths, paths.count()) }
}

proof fn only_nodes_are_named(
  paths: Lists,
  edges: [Edge],
  nodes: [Point],
  segments: [Segment],
  spacing: Int,
) {
  require paths.count() == segments.size, are_edges_of(edges, paths)
  require every index, segment in segments {
    is_snapped_path(paths.list(index), nodes, segment, spacing)
  }

  claim every edge in edges { edge.from < edge.to < nodes.size }
}

// Whether there's a run for each step of a path, in order.
spec fn are_runs_on(runs: [Run], path: [Size], segment: Size, edges: [Edge]) -> Bool {
  runs.size == path.size - 1 and every i, run in runs {
    run.segment == segment and run.goes(path[i], path[i + 1], edges)
  }
}

// Whether a run is a step of one of the first `count` paths.
spec fn is_run_of(run: Run, paths: Lists, count: Int, edges: [Edge]) -> Bool {
  opaque
  run.segment < min(count, paths.count()) and run.is_on(paths.list(run.segment), edges)
}

// Whether the runs are in order of segment, and no segment has two on one edge.
spec fn are_by_segment(runs: [Run]) -> Bool {
  opaque
  every j in 0..runs.size {
    every i in 0..j {
      runs[i].edge != runs[j].edge or runs[i].segment < runs[j].segment
    }
  }
}

spec fn are_runs_of(runs: [Run], paths: Lists, edges: [Edge]) -> Bool {
  (every run: Run { runs.has(run) == is_run_of(run, paths, paths.count(), edges) })
    and are_by_segment(runs)
    and every j in 0..runs.size {
      every i in 0..j { runs[i].edge <= runs[j].edge }
    }
}

proof fn runs_are_in_range(runs: [Run], paths: Lists, edges: [Edge]) {
  require are_runs_of(runs, paths, edges)
  claim every run in runs { run.edge < edges.size and run.segment < paths.count() }
}

// Whether each step of a path is among the edges.
spec fn has_edges(path: [Size], edges: [Edge]) -> Bool {
  path.size > 0 and every i in 0..path.size - 1 {
    path[i] != path[i + 1] and edges.has(edge_between(path[i], path[i + 1]))
  }
}

proof fn path_has_its_edges(paths: Lists, segment: Size, edges: [Edge]) {
  require segment < paths.count(), is_simple(paths.list(segment)), are_edges_of(edges, paths)
  claim has_edges(paths.list(segment), edges)
}

// The sort is stable, so it leaves the runs along each edge in order.
proof fn sorting_keeps_segments_in_order(runs: [Run], unsorted: [Run]) {
  require are_by_segment(unsorted), keeps_ties(runs, unsorted, (a, b) => a.edge < b.edge)
  claim are_by_segment(runs)
}
