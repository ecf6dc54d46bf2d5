// Does the same as claims_on_cutting.stet, for snapping and its laws.

import crossings { BadSpacing, Edge, Point, PositionOverflow, Run, Segment, Snapped, Spot, snap }

pub proof fn roads_stay_joined(
  map: Snapped,
  roads: [Segment],
  spacing: Int,
  a: Size,
  b: Size,
  spot: Spot,
) {
  require map.is_of(roads, spacing), a < roads.size, b < roads.size
  require spot.is_on(roads[a]), spot.is_on(roads[b])
  claim any node in map.path(a) { map.path(b).has(node) }

  crossings.snapping_keeps_meetings(map, roads, spacing, a, b, spot)
}

pub proof fn a_road_starts_nearby(map: Snapped, roads: [Segment], spacing: Int, road: Size) {
  require map.is_of(roads, spacing), road < roads.size

  spec start = map.nodes[map.path(road)[0]].spot()
  claim any given: Spot {
    given.is_on(roads[road]) and start.stands_near(given, spacing)
  }

  crossings.snapping_stays_near(map, roads, spacing, road, 0, start)
}

pub proof fn an_edge_skips_no_node(
  map: Snapped,
  roads: [Segment],
  spacing: Int,
  edge: Edge,
  node: Size,
) {
  require map.is_of(roads, spacing), map.edges.has(edge), edge.to < node < map.nodes.size
  claim edge.from < edge.to and not map.nodes[node].spot().is_on(map.course(edge.from, edge.to))

  crossings.no_node_is_inside_an_edge(map, roads, spacing, edge, node)
}

pub proof fn distant_edges_never_meet(
  map: Snapped,
  roads: [Segment],
  spacing: Int,
  a: Edge,
  b: Edge,
  spot: Spot,
) {
  require map.is_of(roads, spacing), map.edges.has(a), map.edges.has(b)
  require a.from < a.to < b.from < b.to < map.nodes.size
  claim not (spot.is_on(map.course(a.from, a.to)) and spot.is_on(map.course(b.from, b.to)))

  crossings.edges_meet_only_at_their_ends(map, roads, spacing, a, b, spot)
}

pub proof fn reversing_keeps_the_edges(
  map: Snapped,
  other: Snapped,
  roads: [Segment],
  spacing: Int,
) {
  require map.is_of(roads, spacing), other.is_of(roads.reversed(), spacing)
  claim map.nodes == other.nodes and map.edges == other.edges

  crossings.snapping_ignores_order(map, roads, other, roads.reversed(), spacing)
}

pub proof fn a_clean_layer_stays_whole(
  map: Snapped,
  roads: [Segment],
  spacing: Int,
  layer: [Segment],
  index: Size,
) {
  require map.is_of(roads, spacing), every edge in layer { map.has_edge_segment(edge) }
  require index < layer.size <= Size.max_items()
  claim crossings.cut(layer).pieces(index).size == 1

  crossings.cutting_leaves_edges_whole(map, roads, spacing, layer, index)
}

pub proof fn positions_use_my_spacing(map: Snapped, roads: [Segment], spacing: Int, node: Size) {
  require map.is_of(roads, spacing), node < map.nodes.size
  claim map.grid_point(node).x == map.nodes[node].x * spacing
}

fn tile(roads: [Segment], spacing: Int) -> Snapped fails BadSpacing {
  claim fails == (spacing < 1)
  claim if succeeds { result.is_of(roads, spacing) }
  claim never panics except ["deep recursion"]
  claim terminates

  snap(roads, spacing)
}

fn route(map: Snapped, road: Size) -> List<Run> {
  require road < map.segment_count()
  claim result.size == map.path(road).size - 1
  claim every i, run in result {
    run.segment == road and run.goes(map.path(road)[i], map.path(road)[i + 1], map.edges)
  }

  claim never panics

  map.edges_of(road)
}

fn traffic(map: Snapped, edge: Size) -> [Run] {
  require edge < map.edges.size
  claim every run: Run {
    result.has(run)
      == (run.edge == edge
        and run.segment < map.segment_count()
        and run.is_on(map.path(run.segment), map.edges))
  }

  claim every i in 1..result.size { result[i - 1].segment < result[i].segment }
  claim never panics

  map.segments_along(edge)
}

fn junction(map: Snapped, node: Size) -> [Size] {
  require node < map.nodes.size
  claim every road: Size {
    result.has(road) == (road < map.segment_count() and map.path(road).has(node))
  }

  claim every i in 1..result.size { result[i - 1] < result[i] }
  claim never panics

  map.segments_at(node)
}

fn marker(map: Snapped, node: Size) -> Point fails PositionOverflow {
  require node < map.nodes.size
  claim succeeds == map.has_position(node)
  claim if succeeds { map.is_at(node, result) }
  claim never panics

  map.position(node)
}

fn stroke(map: Snapped, edge: Size) -> Segment fails PositionOverflow {
  require edge < map.edges.size

  spec ends = map.edges[edge]
  claim succeeds == (map.has_position(ends.from) and map.has_position(ends.to))
  claim if succeeds {
    map.is_at(ends.from, result.from) and map.has_edge_segment(result)
  }

  claim never panics

  map.edge_segment(edge)
}

fn outline(map: Snapped, road: Size) -> List<Point> fails PositionOverflow {
  require road < map.segment_count()

  spec path = map.path(road)
  claim succeeds == every node in path { map.has_position(node) }
  claim if succeeds {
    result.size == path.size and every i, node in path { map.is_at(node, result[i]) }
  }

  claim never panics

  map.line(road)
}

fn main() {
  roads = [Segment(0, 0, 100, 0), Segment(98, 3, 41, 2)]
  map = tile(roads, 10)
  Console.print("{map.nodes} {map.path(1)} {junction(map, 1)}")
  Console.print("{route(map, 1)} {traffic(map, 1).map(run => run.direction)} {map.edges}")
  Console.print("{marker(map, 1)} {stroke(map, 0)} {outline(map, 1)}")
  _ = tile(roads, 0) catch bad { Console.print("{bad}") }
}
