// The last stage of snapping: finds the edges on the paths, and the runs along those.

part of crossings

fn edge_between(a: Size, b: Size) -> Edge { Edge { from: min(a, b), to: max(a, b) } }

fn edges_on(paths: Lists) -> List<Edge> {
  proved require every segment in 0..paths.count() { is_simple(paths.list(segment)) }
  claim are_edges_of(result, paths)
  claim never panics

  var edges = List<Edge>()
  for segment in 0..paths.count() {
    invariant every edge: Edge { edges.has(edge) == is_on_paths(edge, paths, segment) }

    path = paths.list(segment)
    for i in 1..path.size { edges.push(edge_between(path[i - 1], path[i])) }
  }

  edges.sort()
  edges.dedup()
  edges
}

fn runs_on(path: [Size], segment: Size, edges: [Edge]) -> List<Run> {
  proved require are_edges_in_order(edges), has_edges(path, edges)
  claim are_runs_on(result, path, segment, edges)
  claim result.all(run => run.edge < edges.size and run.segment == segment)
  claim never panics

  List.filled_by(path.size - 1, i => run_between(path[i], path[i + 1], segment, edges))
}

fn run_between(from: Size, to: Size, segment: Size, edges: [Edge]) -> Run {
  proved require are_edges_in_order(edges), from != to, edges.has(edge_between(from, to))
  claim result.edge < edges.size and result.segment == segment
  claim result.goes(from, to, edges)
  claim never panics

  edge = edges.partition_point(other => other < edge_between(from, to))

  // Release trick 1: `from < to` would give the direction too, but looking the edge up tests its
  // index. Without that, a user who must only panic explicitly couldn't use a run's `edge`.
  Run {
    edge,
    segment,
    direction: if edges[edge].from == from { :with_edge } else { :against_edge },
  }
}

fn all_runs(paths: Lists, edges: [Edge]) -> List<Run> {
  proved require every segment in 0..paths.count() { is_simple(paths.list(segment)) }
  proved require are_edges_of(edges, paths)
  claim are_runs_of(result, paths, edges)
  claim never panics

  var runs = List<Run>()
  for segment in 0..paths.count() {
    invariant every run: Run { runs.has(run) == is_run_of(run, paths, segment, edges) }

    // A path never comes back to a node, so it has no edge twice.
    invariant are_by_segment(runs) and every run in runs { run.segment < segment }

    runs.append(runs_on(paths.list(segment), segment, edges))
  }

  spec unsorted = runs
  runs.sort_by_int(run => run.edge)
  proof sorting_keeps_segments_in_order(runs, unsorted)
  runs
}
