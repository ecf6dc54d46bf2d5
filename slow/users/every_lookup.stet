// Uses each index that a drawing gives in each place that takes one, with no proof or check.

import crossings { Cuts, PositionOverflow, Segment, Snapped }

fn show<T: Shown>(values: [T]) { Console.print(values.map(value => "{value}").join(" ")) }

// These two only have the drawing, and don't see the call that made it.

fn walk_cuts(cuts: Cuts) {
  for segment in 0..cuts.segment_count() {
    path = cuts.path(segment)
    show([cuts.points[path[0]], cuts.points[path[path.size - 1]]])
    show(path.map(at => cuts.points[at]))
    for at in path { show(cuts.segments_at(at)) }
    for piece in cuts.pieces(segment) {
      show([cuts.points[piece.from], cuts.points[piece.to]])
      show([cuts.segments_at(piece.from).size, cuts.segments_at(piece.to).size])
    }
  }

  for at in 0..cuts.points.size {
    for segment in cuts.segments_at(at) {
      show([cuts.path(segment).size, cuts.pieces(segment).size])
    }
  }
}

fn walk_snapped(map: Snapped) {
  for road in 0..map.segment_count() {
    path = map.path(road)
    show([map.nodes[path[0]], map.nodes[path[path.size - 1]]])
    show(path.map(node => map.nodes[node]))
    for node in path {
      Console.print("{map.position(node)} {map.segments_at(node)}")
    }

    for run in map.edges_of(road) {
      edge = map.edges[run.edge]
      show([map.nodes[edge.from], map.nodes[edge.to]])
      Console.print("{map.edge_segment(run.edge)} {map.segments_along(run.edge).size}")
      show([map.path(run.segment).size, map.edges_of(run.segment).size, map.line(run.segment).size])
    }
  }

  for node in 0..map.nodes.size {
    for road in map.segments_at(node) {
      show([map.path(road).size, map.edges_of(road).size, map.line(road).size])
    }
  }

  for index, edge in map.edges {
    show([map.nodes[edge.from], map.nodes[edge.to], map.position(edge.from), map.position(edge.to)])
    show([map.segments_at(edge.from).size, map.segments_at(edge.to).size])
    for run in map.segments_along(index) {
      Console.print("{map.edges[run.edge]} {map.edge_segment(run.edge)}")
      show([map.segments_along(run.edge).size])
      show([map.path(run.segment).size, map.edges_of(run.segment).size, map.line(run.segment).size])
    }
  }
}

fn show_overflows(map: Snapped) {
  for node in 0..map.nodes.size {
    _ = map.position(node) catch overflow { show([map.nodes[overflow.node]]) }
  }

  for edge in 0..map.edges.size {
    _ = map.edge_segment(edge) catch overflow { show(map.segments_at(overflow.node)) }
  }

  for road in 0..map.segment_count() {
    _ = map.line(road) catch PositionOverflow { node } { show([map.nodes[node]]) }
  }
}

// These two also use the indexes of the given segments, and look those up.

fn cut_and_walk(segments: [Segment]) {
  cuts = crossings.cut(segments)
  for index, _ in segments {
    for at in cuts.path(index) { show(cuts.segments_at(at).map(other => segments[other])) }
    for piece in cuts.pieces(index) {
      for other in cuts.segments_at(piece.to) { show([segments[other]]) }
    }
  }

  for index in 0..cuts.segment_count() { show([segments[index]]) }
  walk_cuts(cuts)
}

fn snap_and_walk(roads: [Segment], spacing: Int) {
  map = crossings.snap(roads, spacing) catch bad { return Console.print("{bad}") }
  show_overflows(map)
  for index, _ in roads {
    for node in map.path(index) { show(map.segments_at(node).map(road => roads[road])) }
    for run in map.edges_of(index) {
      show([roads[run.segment]])
      for other in map.segments_along(run.edge) { show([roads[other.segment]]) }
    }

    show(map.line(index))
  }

  for index in 0..map.segment_count() { show([roads[index]]) }
  walk_snapped(map)
}

// README.md says that a wrapper has to be inline, and that a function which is handed both the
// drawing and the list has to require that they match.

inline fn tile(roads: [Segment]) -> Snapped { crossings.snap(roads, 10) }

fn list_roads(map: Snapped, roads: [Segment]) {
  require map.segment_count() == roads.size

  for node in 0..map.nodes.size { show(map.segments_at(node).map(road => roads[road])) }
  for index, _ in roads { show(map.path(index)) }
}

fn main() {
  var segments: List<Segment> = [Segment(0, 0, 30, 10)]
  for _ in 0..=Env.args().size { segments.push(Segment(0, 10, 30, 0)) }
  cut_and_walk(segments)
  snap_and_walk(segments, 10)
  list_roads(tile(segments), segments)
  show_overflows(crossings.snap([Segment(0, 0, Int.max_value(), 0)], 10))
}
