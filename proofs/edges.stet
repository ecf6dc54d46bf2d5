// Why a snapped drawing's edges and runs are just the steps of its paths.

part of crossings

// Whether an edge is a step, in either direction, of one of the first `count` paths.
spec fn is_on_paths(edge: Edge, paths: Rows, count: Int) -> Bool {
  opaque
  any segment in 0..min(count, paths.count()) { edge.is_on(paths.row(segment)) }
}

spec fn are_edges_of(edges: [Edge], paths: Rows) -> Bool {
  are_edges_in_order(edges)
    and every edge: Edge { edges.has(edge) == is_on_paths(edge, paths, paths.count()) }
}

// Whether there's a run for each step of a path, in order.
spec fn are_runs_on(runs: [Run], path: [Size], segment: Size, edges: [Edge]) -> Bool {
  runs.size == path.size - 1 and every i, run in runs {
    run.segment == segment and run.goes(path[i], path[i + 1], edges)
  }
}

// Whether a run is a step of one of the first `count` paths.
spec fn is_run_of(run: Run, paths: Rows, count: Int, edges: [Edge]) -> Bool {
  opaque
  run.segment < min(count, paths.count()) and run.is_on(paths.row(run.segment), edges)
}

// Whether the runs are in order of segment, and no segment has two on one edge.
spec fn are_by_segment(runs: [Run]) -> Bool {
  opaque
  every j in 0..runs.size {
    every i in 0..j {
      runs[i].edge != runs[j].edge or runs[i].segment < runs[j].segment
    }
  }
}

spec fn are_runs_of(runs: [Run], paths: Rows, edges: [Edge]) -> Bool {
  (every run: Run { runs.has(run) == is_run_of(run, paths, paths.count(), edges) })
    and are_by_segment(runs)
    and every j in 0..runs.size {
      every i in 0..j { runs[i].edge <= runs[j].edge }
    }
}

proof fn one_more_step(path: [Size], size: Int) {
  require 1 <= size < path.size, path[size - 1] != path[size]

  spec (a, b) = (path[size - 1], path[size])
  claim every edge: Edge {
    edge.is_on(path[..size + 1])
      == (edge.is_on(path[..size]) or (edge.from == min(a, b) and edge.to == max(a, b)))
  } by {
    prove has_step(path[..size + 1], edge.from, edge.to)
      == (has_step(path[..size], edge.from, edge.to) or (edge.from == a and edge.to == b))
    prove has_step(path[..size + 1], edge.to, edge.from)
      == (has_step(path[..size], edge.to, edge.from) or (edge.to == a and edge.from == b))
  }
}

proof fn one_more_path(paths: Rows, segment: Size) {
  require segment < paths.count()
  claim every edge: Edge {
    is_on_paths(edge, paths, segment + 1)
      == (is_on_paths(edge, paths, segment) or edge.is_on(paths.row(segment)))
  }
}

proof fn steps_are_edges(edges: [Edge], paths: Rows, segment: Size) {
  require are_edges_of(edges, paths), segment < paths.count()
  require is_simple(paths.row(segment))
  claim has_edges(paths.row(segment), edges)

  path = paths.row(segment)
  prove every i in 0..path.size - 1 {
    path[i] != path[i + 1] and edges.has(edge_between(path[i], path[i + 1]))
  } by {
    prove has_step(path, path[i], path[i + 1])
    prove edge_between(path[i], path[i + 1]).is_on(path)
    prove is_on_paths(edge_between(path[i], path[i + 1]), paths, paths.count())
  }
}

// Whether each step of a path is among the edges.
spec fn has_edges(path: [Size], edges: [Edge]) -> Bool {
  path.size > 0 and every i in 0..path.size - 1 {
    path[i] != path[i + 1] and edges.has(edge_between(path[i], path[i + 1]))
  }
}

proof fn search_finds_the_edge(edges: [Edge], at: Int, wanted: Edge) {
  require are_edges_in_order(edges), edges.has(wanted), 0 <= at <= edges.size
  require at == 0 or edges[at - 1] < wanted, at == edges.size or not (edges[at] < wanted)
  claim at < edges.size and edges[at] == wanted

  unfold are_edges_in_order(edges)
}

// A step has just one run, and a path that never comes back to a node has no edge twice.
proof fn runs_are_steps(runs: [Run], paths: Rows, segment: Size, edges: [Edge]) {
  require segment < paths.count(), is_simple(paths.row(segment))
  require are_edges_in_order(edges), are_runs_on(runs, paths.row(segment), segment, edges)
  claim every run: Run {
    is_run_of(run, paths, segment + 1, edges)
      == (is_run_of(run, paths, segment, edges) or runs.has(run))
  } by {
    path = paths.row(segment)
    prove every i in 0..runs.size {
      (run == runs[i]) == (run.segment == segment and run.goes(path[i], path[i + 1], edges))
    } by {
      unfold are_edges_in_order(edges)
    }

    prove runs.has(run) == (run.segment == segment and run.is_on(path, edges))
  }

  claim every j in 0..runs.size {
    every i in 0..j { runs[i].edge != runs[j].edge }
  } by {
    unfold is_simple(paths.row(segment))
  }
}

proof fn joining_keeps_segments_in_order(earlier: [Run], later: [Run], segment: Size) {
  require are_by_segment(earlier), every run in earlier { run.segment < segment }
  require every j in 0..later.size {
    later[j].segment == segment and every i in 0..j { later[i].edge != later[j].edge }
  }

  claim are_by_segment(earlier + later)
}

// The sort is stable, so it leaves the runs along each edge in order.
proof fn sorting_keeps_segments_in_order(runs: [Run], unsorted: [Run]) {
  require are_by_segment(unsorted), keeps_ties(runs, unsorted, (a, b) => a.edge < b.edge)
  claim are_by_segment(runs)
}
