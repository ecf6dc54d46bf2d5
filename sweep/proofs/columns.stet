// Why visiting the columns that have nodes finds every segment that reaches a node's cell.

part of columns

// Whether some of an ascending segment is in a column.
pub spec fn is_in_column(segment: Segment, x: Int, spacing: Int) -> Bool {
  border(x, spacing) <= 2 * segment.to.x and 2 * segment.from.x < border(x + 1, spacing)
}

// Whether a point is in a column, and a row has all the segments that it's on.
pub spec fn is_recorded_at(
  spot: Spot,
  x: Int,
  row: [Size],
  segments: [Segment],
  spacing: Int,
) -> Bool {
  opaque
  spot.is_within(border(x, spacing), border(x + 1, spacing)) and every index: Size {
    index >= segments.size or row.has(index) or not spot.is_on(course(segments, index))
  }
}

// Whether each end and crossing has a cell and a row, whose segments are all in that cell's column.
pub spec fn are_stops(cells: [Point], rows: Rows, segments: [Segment], spacing: Int) -> Bool {
  opaque

  claim if result { rows.count() == cells.size }

  rows.count() == cells.size
    and (every at, cell in cells {
      every index in rows.row(at) {
        index < segments.size and is_in_column(course(segments, index), cell.x, spacing)
      }
    })
    and every spot: Spot {
      not spot.is_end_or_crossing(segments) or any at in 0..cells.size {
        is_recorded_at(spot, cells[at].x, rows.row(at), segments, spacing)
      }
    }
}

// Whether a segment stops in a column, going by the first `count` cells.
spec fn stops_in(cells: [Point], rows: Rows, count: Int, x: Int, index: Size) -> Bool {
  opaque
  any at in 0..min(count, min(cells.size, rows.count())) {
    cells[at].x == x and rows.row(at).has(index)
  }
}

// Whether the nodes before an index are just those in the columns before `x`.
spec fn is_split_at(nodes: [Point], at: Int, x: Int) -> Bool {
  opaque

  claim if result { 0 <= at <= nodes.size }

  0 <= at <= nodes.size and every i in 0..nodes.size { (nodes[i].x < x) == (i < at) }
}

spec fn Column.is_of(self, nodes: [Point]) -> Bool {
  @first < @end and is_split_at(nodes, @first, @x) and is_split_at(nodes, @end, @x + 1)
}

// Whether the line has just the segments that span a border, in order.
spec fn Line.is_at(self, x: Int) -> Bool {
  @is_wired()
    and @is_ordered(x)
    and every index in 0..@slots.size { @has(index) == spans(course(@segments, index), x) }
}

// Whether these are the segments that stop in a column, in order.
spec fn are_stopping(stopping: [Size], segments: [Segment], x: Int, spacing: Int) -> Bool {
  is_rising(stopping)
    and (every index in stopping {
      index < segments.size and is_in_column(course(segments, index), x, spacing)
    })
    and every index in 0..segments.size {
      stopping.has(index)
        or course(segments, index).runs_clear(segments, border(x, spacing), border(x + 1, spacing))
    }
}

// Whether an entry has a node, and a segment that passes through its cell.
pub spec fn is_found(entry: Entry, nodes: [Point], segments: [Segment], spacing: Int) -> Bool {
  opaque

  claim if result { entry.row < nodes.size and entry.item < segments.size }

  entry.row < nodes.size
    and entry.item < segments.size
    and course(segments, entry.item).passes_through(nodes[entry.row].square(spacing))
}

proof fn clear_where_it_never_stops(
  cells: [Point],
  rows: Rows,
  segments: [Segment],
  spacing: Int,
  index: Size,
  from: Int,
  to: Int,
) {
  require spacing >= 1, are_stops(cells, rows, segments, spacing), index < segments.size
  require every at, cell in cells { not (from <= cell.x < to and rows.row(at).has(index)) }

  spec (segment, left, right) =
    (course(segments, index), border(from, spacing), border(to, spacing))
  claim segment.runs_clear(segments, left, right)

  prove every spot: Spot {
    if spot.is_on(segment) and spot.is_end_or_crossing(segments) { not spot.is_within(left, right) }
  } by {
    prove every at in 0..cells.size {
      if is_recorded_at(spot, cells[at].x, rows.row(at), segments, spacing) {
        not spot.is_within(left, right)
      }
    }
  }
}

// Nothing happens to the line in the columns that have no nodes.
proof fn skipping_columns(
  line: Line,
  cells: [Point],
  rows: Rows,
  spacing: Int,
  from: Int,
  to: Int,
) {
  require spacing >= 1, from <= to, are_stops(cells, rows, line.segments, spacing)
  require line.is_at(border(from, spacing)), every cell in cells { not (from <= cell.x < to) }
  claim line.is_at(border(to, spacing))

  (left, right) = (border(from, spacing), border(to, spacing))
  prove every index in 0..line.slots.size {
    segment = course(line.segments, index)
    segment.runs_clear(line.segments, left, right) and spans(segment, left) == spans(segment, right)
  } by {
    clear_where_it_never_stops(cells, rows, line.segments, spacing, index, from, to)
    crossings.clear_has_no_ends(line.segments, index, left, right)
  }

  line_moves_on(line, left, right)
}

proof fn stops_are_stopping(
  stopping: [Size],
  cells: [Point],
  rows: Rows,
  segments: [Segment],
  x: Int,
  spacing: Int,
) {
  require spacing >= 1, are_stops(cells, rows, segments, spacing), is_rising(stopping)
  require segments.size <= Size.max_items()
  require every index: Size {
    stopping.has(index) == stops_in(cells, rows, cells.size, x, index)
  }

  claim are_stopping(stopping, segments, x, spacing)

  prove every index in 0..segments.size {
    if not stopping.has(index) {
      course(segments, index).runs_clear(segments, border(x, spacing), border(x + 1, spacing))
    }
  } by {
    clear_where_it_never_stops(cells, rows, segments, spacing, index, x, x + 1)
  }
}

// Once the segments that stop in a column are off the line, the rest go right across it.
proof fn others_go_across(was: Line, now: Line, stopping: [Size], x: Int, spacing: Int) {
  spec (left, right, segments) = (border(x, spacing), border(x + 1, spacing), was.segments)

  require spacing >= 1, was.is_at(left), are_stopping(stopping, segments, x, spacing)
  require now.is_wired(), now.is_ordered(left), now.segments == segments
  require every index: Size {
    now.has(index) == (was.has(index) and not stopping.has(index))
  }

  claim now.is_ordered(right) and left < right
  claim every index in 0..now.slots.size {
    segment = course(segments, index)
    if not stopping.has(index) {
      now.has(index) == spans(segment, right)
        and now.has(index) == is_in_column(segment, x, spacing)
    }
  } by {
    crossings.clear_has_no_ends(segments, index, left, right)
  }

  line_moves_on(now, left, right)
}

proof fn column_is_split(segment: Segment, nodes: [Point], column: Column, spacing: Int) {
  require spacing >= 1, are_rising(nodes), column.is_of(nodes)
  claim every j in column.first..column.end {
    every i in column.first..j {
      (lower, upper) = (nodes[i].square(spacing), nodes[j].square(spacing))
      (segment.passes_under(upper) or not segment.passes_under(lower))
        and (segment.passes_over(lower) or not segment.passes_over(upper))
    }
  } by {
    crossings.higher_cell_is_higher(segment, nodes[i], nodes[j], spacing)
  }
}

// Whether a segment passes neither under a node's cell nor over it.
spec fn is_level_with(segment: Segment, node: Point, spacing: Int) -> Bool {
  not segment.passes_under(node.square(spacing)) and not segment.passes_over(node.square(spacing))
}

proof fn node_in_column(
  nodes: [Point],
  segments: [Segment],
  column: Column,
  node: Size,
  spacing: Int,
) {
  require column.is_of(nodes), column.first <= node < column.end
  claim nodes[node].x == column.x
  claim every item: Size {
    is_found(Entry { row: node, item }, nodes, segments, spacing)
      == (item < segments.size
        and course(segments, item).passes_through(nodes[node].square(spacing)))
  }
}

proof fn border_fits(x: Int, spacing: Int) {
  require Int.min_value() <= x <= Int.max_value(), 1 <= spacing <= Int.max_value()
  claim -(1 << 127) <= border(x, spacing) < 1 << 127
}

proof fn next_column(nodes: [Point], cells: [Point], column: Column, reached: Int) {
  require are_rising(nodes), every cell in cells { nodes.has(cell) }
  require is_split_at(nodes, column.first, reached), column.first < nodes.size
  require column.x == nodes[column.first].x, column.end <= nodes.size
  require column.end == 0 or nodes[column.end - 1].x <= column.x
  require column.end == nodes.size or nodes[column.end].x > column.x
  claim column.is_of(nodes) and reached <= column.x
  claim every cell in cells { not (reached <= cell.x < column.x) }
}

// Whether an entry has the first node of a column, and a segment that stops there.
spec fn is_stop(stop: Entry, nodes: [Point], cells: [Point], rows: Rows, count: Int) -> Bool {
  stop.row < nodes.size
    and is_split_at(nodes, stop.row, nodes[stop.row].x)
    and stops_in(cells, rows, count, nodes[stop.row].x, stop.item)
}

proof fn first_of_column(nodes: [Point], first: Int, cell: Point) {
  require are_rising(nodes), nodes.has(cell), 0 <= first <= nodes.size
  require first == 0 or nodes[first - 1].x < cell.x
  require first == nodes.size or nodes[first].x >= cell.x
  claim first < nodes.size and nodes[first].x == cell.x and is_split_at(nodes, first, cell.x)
}
