// Why the two sweeps find the nodes and paths that `snap` claims.

part of crossings

// Whether each point is in the cell that has its index.
spec fn are_cells_of(cells: [Point], points: [ExactPoint], spacing: Int) -> Bool {
  cells.size == points.size
    and every at, point in points { point.spot().is_in_cell(cells[at], spacing) }
}

proof fn crossing_has_a_ranked_form(a: Segment, b: Segment, spot: Spot) {
  require spot.is_on(a), spot.is_on(b), cross_product(a, b) != 0
  claim spot.is_same(lines_meet(a, b)) and lines_meet(a, b).has_rank()

  if not straddles(a, b) { same_side_as_ends(spot, a, b) }
  lines_meet_on_segment(a, b)
  lines_meet_once(a, b, spot, lines_meet(a, b))
  cross_product_is_bounded(a, b)
  on_segment_is_in_range(lines_meet(a, b), a)
}

// The sweep's record has every end and crossing, however large the numbers that it's written with.
proof fn any_form_is_among(points: [ExactPoint], rows: Rows, segments: [Segment], spot: Spot) {
  require is_whole_record(points, rows, segments), spot.is_end_or_crossing(segments)
  claim spot.is_among(points)

  prove every a in segments {
    if spot.is_end_of(a) { spot.is_among(points) }
  } by {
    end = if spot.is_same(a.from.spot()) { a.from } else { a.to }
    same_is_among(points, rows, segments, spot, end.spot())
  }

  prove every a in segments {
    every b in segments {
      if spot.is_on(a) and spot.is_on(b) and cross_product(a, b) != 0 { spot.is_among(points) }
    }
  } by {
    // The record has the crossing in this other form.
    crossing_has_a_ranked_form(a, b, spot)
    same_is_among(points, rows, segments, spot, lines_meet(a, b))
  }
}

proof fn same_is_among(
  points: [ExactPoint],
  rows: Rows,
  segments: [Segment],
  spot: Spot,
  form: Spot,
) {
  require is_whole_record(points, rows, segments), spot.is_end_or_crossing(segments)
  require spot.is_same(form), form.has_rank()
  claim spot.is_among(points)

  form_keeps_ends_and_crossings(spot, form, segments)
  listed = points[index_among(points, form)].spot()
  ranks_are_in_order(form, listed)
}

// A point is in just one cell, whatever its form.
proof fn one_cell_each(first: Spot, second: Spot, a: Point, b: Point, spacing: Int) {
  require spacing >= 1, first.is_same(second), first.is_in_cell(a, spacing)
  claim second.is_in_cell(b, spacing) == (a == b)

  one_band_each(first.x, first.scale, second.x, second.scale, a.x, b.x, spacing)
  one_band_each(first.y, first.scale, second.y, second.scale, a.y, b.y, spacing)
}

proof fn one_band_each(p: Int, m: Int, q: Int, n: Int, a: Int, b: Int, spacing: Int) {
  require spacing >= 1, m > 0, n > 0, p * n == q * m, is_in_band(p, m, a, spacing)
  claim is_in_band(q, n, b, spacing) == (a == b)

  scaling_keeps_sign(2 * p - (2 * a - 1) * spacing * m, n, 2 * q - (2 * a - 1) * spacing * n, m)
  scaling_keeps_sign(2 * p - (2 * a + 1) * spacing * m, n, 2 * q - (2 * a + 1) * spacing * n, m)
}

proof fn cells_are_nodes(
  cells: [Point],
  points: [ExactPoint],
  rows: Rows,
  segments: [Segment],
  spacing: Int,
) {
  require spacing >= 1,
    is_whole_record(points, rows, segments),
    are_cells_of(cells, points, spacing)
  claim every node: Point { cells.has(node) == node.is_node(segments, spacing) } by {
    prove every spot: Spot {
      if spot.is_end_or_crossing(segments) and spot.is_in_cell(node, spacing) { cells.has(node) }
    } by {
      any_form_is_among(points, rows, segments, spot)
      if points.find_where(point => spot.is_same(point.spot())) is some(at) {
        one_cell_each(spot, points[at].spot(), node, cells[at], spacing)
      }
    }
  }

  claim every segment in segments {
    any cell in cells { segment.reaches(cell, spacing) }
  } by {
    start = segment.from.spot()
    prove start.is_on(segment) and start.is_end_or_crossing(segments)
    any_form_is_among(points, rows, segments, start)
    if points.find_where(point => start.is_same(point.spot())) is some(at) {
      form_is_ignored(start, points[at].spot(), segment)
      prove segment.reaches(cells[at], spacing)
    }
  }
}

proof fn cells_are_stops(
  cells: [Point],
  points: [ExactPoint],
  rows: Rows,
  segments: [Segment],
  spacing: Int,
) {
  require spacing >= 1,
    is_whole_record(points, rows, segments),
    are_cells_of(cells, points, spacing)
  require segments.size <= Size.max_items(), points.size <= Size.max_items()
  claim columns.are_stops(cells, rows, segments, spacing)

  record_on_paper(points, rows, segments)
  prove every at, cell in cells {
    every index in rows.row(at) {
      index < segments.size and columns.is_in_column(sweep.course(segments, index), cell.x, spacing)
    }
  } by {
    unfold are_segments_at(rows.row(at), points[at].spot(), segments)
    prove rows.row(at).has(index)
    reaching_is_passing_through(segments[index], cell, spacing)
  }

  prove every spot: Spot {
    if spot.is_end_or_crossing(segments) {
      any at in 0..cells.size {
        columns.is_recorded_at(spot, cells[at].x, rows.row(at), segments, spacing)
      }
    }
  } by {
    any_form_is_among(points, rows, segments, spot)
    if points.find_where(point => spot.is_same(point.spot())) is some(at) {
      same_point_is_recorded(spot, points[at].spot(), cells[at], rows.row(at), segments, spacing)
    }
  }
}

proof fn same_point_is_recorded(
  spot: Spot,
  listed: Spot,
  cell: Point,
  row: [Size],
  segments: [Segment],
  spacing: Int,
) {
  require spacing >= 1, segments.size <= Size.max_items(), spot.is_same(listed)
  require listed.is_in_cell(cell, spacing), are_segments_at(row, listed, segments)
  claim columns.is_recorded_at(spot, cell.x, row, segments, spacing)

  one_cell_each(listed, spot, cell, cell, spacing)
  prove every index: Size {
    if index < segments.size {
      row.has(index) or not spot.is_on(sweep.course(segments, index))
    }
  } by {
    reversing_swaps_sides(spot, segments[index])
    form_is_ignored(spot, listed, segments[index])
  }
}

// Whether each node's row has just the segments that reach its cell, in order.
spec fn are_reached_by(rows: Rows, nodes: [Point], segments: [Segment], spacing: Int) -> Bool {
  rows.count() == nodes.size and every at, node in nodes {
    is_rising(rows.row(at)) and every index: Size {
      rows.row(at).has(index) == (index < segments.size and segments[index].reaches(node, spacing))
    }
  }
}

proof fn found_is_reaching(rows: Rows, nodes: [Point], segments: [Segment], spacing: Int) {
  require spacing >= 1, rows.count() == nodes.size
  require every row in 0..nodes.size {
    is_rising(rows.row(row)) and every item: Size {
      rows.row(row).has(item) == columns.is_found(Entry { row, item }, nodes, segments, spacing)
    }
  }

  claim are_reached_by(rows, nodes, segments, spacing)

  prove every row, node in nodes {
    every item: Size {
      rows.row(row).has(item) == (item < segments.size and segments[item].reaches(node, spacing))
    }
  } by {
    if item < segments.size { reaching_is_passing_through(segments[item], node, spacing) }
  }
}

// Whether one grid point is before another, going by x and then y in a segment's own directions.
spec fn Segment.puts_first(self, a: Point, b: Point) -> Bool {
  if a.x != b.x {
    (a.x < b.x) == (@from.x <= @to.x)
  } else {
    a.y != b.y and (a.y < b.y) == (@from.y <= @to.y)
  }
}

proof fn first_is_left_first(segment: Segment, a: Point, b: Point, spacing: Int) {
  require spacing >= 1, segment.puts_first(a, b)
  claim a.is_left_before(b, segment, spacing)

  prove every first: Spot {
    every second: Spot {
      if first.is_on(segment)
          and first.is_in_cell(a, spacing)
          and second.is_on(segment)
          and second.is_in_cell(b, spacing) {
        first.is_passed_before(second, segment)
      }
    }
  } by {
    first_is_passed_first(segment, first, second, a, b, spacing)
  }
}

proof fn first_is_passed_first(
  segment: Segment,
  first: Spot,
  second: Spot,
  a: Point,
  b: Point,
  spacing: Int,
) {
  require spacing >= 1, segment.puts_first(a, b), first.is_on(segment), second.is_on(segment)
  require first.is_in_cell(a, spacing), second.is_in_cell(b, spacing)
  claim first.is_passed_before(second, segment)

  (dx, dy) = (segment.to.x - segment.from.x, segment.to.y - segment.from.y)
  (u, v) = (
    second.x * first.scale - first.x * second.scale,
    second.y * first.scale - first.y * second.scale,
  )
  prove dx * v - dy * u
    == second.leftness(segment) * first.scale - first.leftness(segment) * second.scale
  bands_are_in_order(first.x, first.scale, second.x, second.scale, a.x, b.x, spacing)
  bands_are_in_order(first.y, first.scale, second.y, second.scale, a.y, b.y, spacing)
  prove if dy == 0 { v == 0 }
  one_way_is_enough(dx, dy, u, v)
}

proof fn bands_are_in_order(p: Int, m: Int, q: Int, n: Int, a: Int, b: Int, spacing: Int) {
  require spacing >= 1, m > 0, n > 0, is_in_band(p, m, a, spacing), is_in_band(q, n, b, spacing)
  claim if a < b { p * n < q * m }
  claim if b < a { q * m < p * n }

  prove (2 * a - 1) * spacing * m * n <= 2 * p * n < (2 * a + 1) * spacing * m * n
}

proof fn one_way_is_enough(dx: Int, dy: Int, u: Int, v: Int) {
  require dx * v == dy * u, dx * u > 0 or dy * v > 0
  claim dx * u + dy * v > 0
}

spec fn is_in_order_of(segment: Segment, path: [Size], nodes: [Point]) -> Bool {
  opaque
  (every node in path { node < nodes.size }) and every j in 0..path.size {
    every i in 0..j { not segment.puts_first(nodes[path[j]], nodes[path[i]]) }
  }
}

proof fn sorting_makes_a_path(
  path: [Size],
  unsorted: [Size],
  nodes: [Point],
  segment: Segment,
  spacing: Int,
) {
  require spacing >= 1, are_rising(nodes), nodes.size <= Size.max_items()
  require is_rising(unsorted), every index in unsorted { index < nodes.size }
  require every index, node in nodes { unsorted.has(index) == segment.reaches(node, spacing) }
  require any node in nodes { segment.reaches(node, spacing) }
  require is_permutation(path, unsorted)
  require is_in_order_of(segment, path, nodes)
  claim is_snapped_path(path, nodes, segment, spacing)

  prove every j in 0..path.size {
    every i in 0..j {
      nodes[path[i]].is_left_before(nodes[path[j]], segment, spacing)
    }
  } by {
    first_is_left_first(segment, nodes[path[i]], nodes[path[j]], spacing)
  }
}

// Whether a path has some nodes, and none of them twice.
spec fn is_simple(path: [Size]) -> Bool {
  opaque

  claim if result { path.size > 0 }

  path.size > 0 and every j in 0..path.size {
    every i in 0..j { path[i] != path[j] }
  }
}

// Whether each node's row has just the paths that have it, in order.
spec fn are_paths(paths: Rows, by_node: Rows) -> Bool {
  (every segment in 0..paths.count() { is_simple(paths.row(segment)) })
    and every node in 0..by_node.count() {
      is_rising(by_node.row(node)) and every segment: Size {
        by_node.row(node).has(segment) == (segment < paths.count() and paths.row(segment).has(node))
      }
    }
}

// If a segment reaches two cells, it can't be done with each before it's in the other.
proof fn leaving_goes_one_way(segment: Segment, a: Point, b: Point, spacing: Int) {
  require segment.reaches(a, spacing),
    segment.reaches(b, spacing),
    a.is_left_before(b, segment, spacing)
  claim not b.is_left_before(a, segment, spacing)

  prove every first: Spot {
    every second: Spot {
      not (first.is_passed_before(second, segment) and second.is_passed_before(first, segment))
    }
  }
}

proof fn path_is_simple(path: [Size], nodes: [Point], segment: Segment, spacing: Int) {
  require is_snapped_path(path, nodes, segment, spacing)
  claim is_simple(path)

  prove every j in 0..path.size {
    every i in 0..j { path[i] != path[j] }
  } by {
    prove path.has(path[i]) and path.has(path[j])
  }
}

proof fn paths_agree(
  paths: Rows,
  by_node: Rows,
  nodes: [Point],
  segments: [Segment],
  spacing: Int,
) {
  require are_reached_by(by_node, nodes, segments, spacing), paths.count() == segments.size
  require every index, segment in segments {
    is_snapped_path(paths.row(index), nodes, segment, spacing)
  }

  claim are_paths(paths, by_node)

  prove every index, segment in segments {
    is_simple(paths.row(index))
      and every at, node in nodes { paths.row(index).has(at) == segment.reaches(node, spacing) }
  } by {
    path_is_simple(paths.row(index), nodes, segment, spacing)
  }
}
