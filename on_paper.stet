// Geometry as it's done on paper, with numbers of any size. The claims are written in these terms,
// which are never compiled.

part of crossings

// The point (x / scale, y / scale).
pub spec data Spot { x: Int, y: Int, scale: Int } where scale > 0

pub spec fn Point.spot(self) -> Spot { Spot { x: @x, y: @y, scale: 1 } }

pub spec fn ExactPoint.spot(self) -> Spot {
  Spot { x: @scaled_x.value(), y: @scaled_y.value(), scale: @scale.value() }
}

pub spec fn Spot.is_same(self, other: Spot) -> Bool {
  @x * other.scale == other.x * @scale and @y * other.scale == other.y * @scale
}

pub spec fn Spot.is_before(self, other: Spot) -> Bool {
  @x * other.scale < other.x * @scale
    or (@x * other.scale == other.x * @scale and @y * other.scale < other.y * @scale)
}

// This is positive to the left of a line, 0 on it and negative to its right.
pub spec fn Spot.leftness(self, line: Segment) -> Int {
  (line.to.x - line.from.x) * (@y - line.from.y * @scale)
    - (line.to.y - line.from.y) * (@x - line.from.x * @scale)
}

// Divided by the scale, this grows steadily in the direction of the segment.
pub spec fn Spot.progress(self, segment: Segment) -> Int {
  (segment.to.x - segment.from.x) * @x + (segment.to.y - segment.from.y) * @y
}

pub spec fn Spot.is_on(self, segment: Segment) -> Bool {
  @leftness(segment) == 0
    and is_between(@x, segment.from.x * @scale, segment.to.x * @scale)
    and is_between(@y, segment.from.y * @scale, segment.to.y * @scale)
}

pub spec fn Spot.is_end_of(self, segment: Segment) -> Bool {
  @is_same(segment.from.spot()) or @is_same(segment.to.spot())
}

// Whether this is an end of one of the segments, or is on two of them that aren't parallel.
pub spec fn Spot.is_end_or_crossing(self, segments: [Segment]) -> Bool {
  opaque
  any a in segments {
    @is_end_of(a) or any b in segments { @is_on(a) and @is_on(b) and cross_product(a, b) != 0 }
  }
}

// Whether this fraction has the value `top / bottom`, and a positive denominator.
pub spec fn Fraction.is_ratio(self, top: Int, bottom: Int) -> Bool {
  @denominator.value() > 0 and @numerator.value() * bottom == top * @denominator.value()
}

// Whether `scaled / scale` is within the range of an Int.
spec fn is_coordinate(scaled: Int, scale: Int) -> Bool {
  scale > 0 and Int.min_value() * scale <= scaled <= Int.max_value() * scale
}

spec fn Spot.is_in_range(self) -> Bool { is_coordinate(@x, @scale) and is_coordinate(@y, @scale) }

spec fn is_between(n: Int, a: Int, b: Int) -> Bool { a <= n <= b or b <= n <= a }

pub spec fn Side.sign(self) -> Int {
  match self {
    :left => 1
    :on => 0
    :right => -1
  }
}

internal spec fn cross_product(a: Segment, b: Segment) -> Int {
  (a.to.x - a.from.x) * (b.to.y - b.from.y) - (a.to.y - a.from.y) * (b.to.x - b.from.x)
}

// Whether a segment's ends are on opposite sides of a line.
internal spec fn crosses_line(segment: Segment, line: Segment) -> Bool {
  (start, end) = (segment.from.spot().leftness(line), segment.to.spot().leftness(line))
  start < 0 < end or end < 0 < start
}

// The point where two endless lines meet.
internal spec fn lines_meet(a: Segment, b: Segment) -> Spot {
  require cross_product(a, b) != 0

  (start, end) = (a.from.spot().leftness(b), a.to.spot().leftness(b))
  if start > end { part_way(a, start, start - end) } else { part_way(a, -start, end - start) }
}

// The point that's `share / scale` of the way along a segment.
spec fn part_way(segment: Segment, share: Int, scale: Int) -> Spot {
  require scale > 0

  (from, to) = (segment.from, segment.to)
  Spot {
    x: from.x * scale + (to.x - from.x) * share,
    y: from.y * scale + (to.y - from.y) * share,
    scale,
  }
}

pub spec fn Meeting.has(self, spot: Spot) -> Bool {
  match self {
    :miss => false
    :touch(point) => spot.is_same(point.spot())
    :cross(point) => spot.is_same(point.spot())
    :overlap(stretch) => spot.is_on(stretch)
  }
}

// Whether a meeting is a place to cut: a touch, a crossing or an end of an overlap.
pub spec fn Meeting.cuts_at(self, spot: Spot) -> Bool {
  if self is :overlap(stretch) { spot.is_end_of(stretch) } else { @has(spot) }
}

pub spec fn Spot.is_among(self, points: [ExactPoint]) -> Bool {
  opaque
  any point in points { @is_same(point.spot()) }
}

pub spec fn are_in_order(points: [ExactPoint]) -> Bool {
  opaque
  every j in 0..points.size {
    every i in 0..j { points[i].spot().is_before(points[j].spot()) }
  }
}

// Whether someone who walks along the segment passes this point before the other.
pub spec fn Spot.is_passed_before(self, other: Spot, segment: Segment) -> Bool {
  opaque
  @progress(segment) * other.scale < other.progress(segment) * @scale
}

// Whether a path has just the points that are on a segment, in order from its first end to its
// second.
pub spec fn is_path(path: [Size], points: [ExactPoint], segment: Segment) -> Bool {
  opaque

  claim if result { path.size > 0 }

  path.size > 0
    and points.size <= Size.max_items()
    and (every index in path { index < points.size })
    and (every index, point in points { path.has(index) == point.spot().is_on(segment) })
    and points[path[0]].spot().is_same(segment.from.spot())
    and points[path[path.size - 1]].spot().is_same(segment.to.spot())
    and every j in 0..path.size {
      every i in 0..j {
        points[path[i]].spot().is_passed_before(points[path[j]].spot(), segment)
      }
    }
}

// Whether these are the indexes of just the segments that a point is on, in order.
pub spec fn are_segments_at(indexes: [Size], spot: Spot, segments: [Segment]) -> Bool {
  opaque
  (every index: Size {
    indexes.has(index) == (index < segments.size and spot.is_on(segments[index]))
  })
    and every j in 0..indexes.size {
      every i in 0..j { indexes[i] < indexes[j] }
    }
}

// Whether this is in the cell of the grid point whose column and row are `node.x` and `node.y`.
pub spec fn Spot.is_in_cell(self, node: Point, spacing: Int) -> Bool {
  is_in_band(@x, @scale, node.x, spacing) and is_in_band(@y, @scale, node.y, spacing)
}

// Whether `scaled / scale` is from half a spacing before a column or a row, up to but not including
// half a spacing after it.
pub spec fn is_in_band(scaled: Int, scale: Int, line: Int, spacing: Int) -> Bool {
  (2 * line - 1) * spacing * scale <= 2 * scaled < (2 * line + 1) * spacing * scale
}

// Whether a grid point's cell holds any point of this segment.
pub spec fn Segment.reaches(self, node: Point, spacing: Int) -> Bool {
  opaque
  any spot: Spot { spot.is_on(self) and spot.is_in_cell(node, spacing) }
}

// Whether each point comes after those before it, by x and then y. So none is there twice.
pub spec fn are_rising(points: [Point]) -> Bool {
  opaque
  every j in 0..points.size {
    every i in 0..j { points[i] < points[j] }
  }
}

// Whether this grid point's cell holds an end or a crossing.
pub spec fn Point.is_node(self, segments: [Segment], spacing: Int) -> Bool {
  opaque
  any spot: Spot {
    spot.is_end_or_crossing(segments) and spot.is_in_cell(self, spacing)
  }
}

// Whether someone who walks along the segment is done with this cell before they're in the other.
pub spec fn Point.is_left_before(self, other: Point, segment: Segment, spacing: Int) -> Bool {
  opaque
  every first: Spot {
    every second: Spot {
      if first.is_on(segment)
          and first.is_in_cell(self, spacing)
          and second.is_on(segment)
          and second.is_in_cell(other, spacing) {
        first.is_passed_before(second, segment)
      }
    }
  }
}

// Whether a path has just the nodes whose cells a segment reaches, in the order that it does.
pub spec fn is_snapped_path(path: [Size], nodes: [Point], segment: Segment, spacing: Int) -> Bool {
  opaque

  claim if result {
    path.size > 0 and every index in path { index < nodes.size }
  }

  path.size > 0
    and nodes.size <= Size.max_items()
    and (every index in path { index < nodes.size })
    and (every index, node in nodes { path.has(index) == segment.reaches(node, spacing) })
    and every j in 0..path.size {
      every i in 0..j {
        nodes[path[i]].is_left_before(nodes[path[j]], segment, spacing)
      }
    }
}

// Whether a path goes straight from one node to another.
pub spec fn has_step(path: [Size], from: Size, to: Size) -> Bool {
  opaque
  any i in 0..path.size - 1 { path[i] == from and path[i + 1] == to }
}

// Whether this goes from the lesser to the greater of two nodes that are neighbors on a path.
pub spec fn Edge.is_on(self, path: [Size]) -> Bool {
  @from < @to and (has_step(path, @from, @to) or has_step(path, @to, @from))
}

pub spec fn are_edges_in_order(edges: [Edge]) -> Bool {
  opaque
  every j in 0..edges.size {
    every i in 0..j { edges[i] < edges[j] }
  }
}

// Whether this run's edge and direction lead from one node to another.
pub spec fn Run.goes(self, from: Size, to: Size, edges: [Edge]) -> Bool {
  @edge < edges.size and match @direction {
    :with_edge => from < to and edges[@edge] == Edge { from, to }
    :against_edge => to < from and edges[@edge] == Edge { from: to, to: from }
  }
}

pub spec fn Run.is_on(self, path: [Size], edges: [Edge]) -> Bool {
  opaque
  any i in 0..path.size - 1 { @goes(path[i], path[i + 1], edges) }
}

// Whether these are a drawing's grid, its nodes, its segments' paths, and the edges on those.
pub spec fn Snapped.is_of(self, segments: [Segment], spacing: Int) -> Bool {
  spacing >= 1
    and @grid.spacing == spacing
    and are_rising(@nodes)
    and (every point: Point { @nodes.has(point) == point.is_node(segments, spacing) })
    and @segment_count() == segments.size
    and (every index, segment in segments {
      is_snapped_path(@path(index), @nodes, segment, spacing)
    })
    and are_edges_in_order(@edges)
    and every edge: Edge {
      @edges.has(edge) == any segment in 0..@segment_count() { edge.is_on(@path(segment)) }
    }
}

// Returns the segment between two nodes, whose coordinates are columns and rows.
pub spec fn Snapped.course(self, from: Size, to: Size) -> Segment {
  require from < @nodes.size, to < @nodes.size

  Segment { from: @nodes[from], to: @nodes[to] }
}

// Returns where a node stands, in the coordinates of the drawing that was given.
pub spec fn Snapped.grid_point(self, node: Size) -> Spot {
  require node < @nodes.size

  Spot { x: @nodes[node].x * @grid.spacing, y: @nodes[node].y * @grid.spacing, scale: 1 }
}

// Whether there's such a node, and a Point can hold its grid point.
pub spec fn Snapped.has_position(self, node: Size) -> Bool {
  node < @nodes.size and @grid_point(node).is_in_range()
}

// Whether there's such a node, and this point is exactly its grid point.
pub spec fn Snapped.is_at(self, node: Size, point: Point) -> Bool {
  node < @nodes.size and point.spot() == @grid_point(node)
}

// Whether a segment goes from the position of some edge's lesser node to that of its greater.
pub spec fn Snapped.has_edge_segment(self, segment: Segment) -> Bool {
  any edge in @edges {
    @is_at(edge.from, segment.from) and @is_at(edge.to, segment.to)
  }
}

// Whether this point, whose coordinates are a column and a row, stands at most half a spacing from
// another, both in x and in y.
pub spec fn Spot.stands_near(self, other: Spot, spacing: Int) -> Bool {
  limit = spacing * @scale * other.scale
  -limit <= 2 * (other.x * @scale - @x * spacing * other.scale) <= limit
    and -limit <= 2 * (other.y * @scale - @y * spacing * other.scale) <= limit
}

// Whether a drawing has this segment, either way round.
pub spec fn Segment.is_among(self, segments: [Segment]) -> Bool {
  opaque
  any other in segments { other == self or other == Segment { from: @to, to: @from } }
}
