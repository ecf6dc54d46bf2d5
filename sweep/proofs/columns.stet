// Why visiting the columns that have nodes finds every segment that reaches a node's cell.

part of columns

// Whether some of an ascending segment is in a column.
pub spec fn is_in_column(segment: Segment, x: Int, spacing: Int) -> Bool {
  border(x, spacing) <= 2 * segment.to.x and 2 * segment.from.x < border(x + 1, spacing)
}

// Whether a segment stops in the column that holds a point.
pub spec fn has_stop_for(stops: [Stop], index: Size, spot: Spot, spacing: Int) -> Bool {
  opaque
  any stop in stops {
    stop.index == index
      and spot.is_within(border(stop.cell.x, spacing), border(stop.cell.x + 1, spacing))
  }
}

// Whether each segment has a stop for each of its ends and crossings, and none outside its columns.
pub spec fn cover_ends_and_crossings(stops: [Stop], segments: [Segment], spacing: Int) -> Bool {
  opaque
  (every stop in stops {
    stop.index < segments.size
      and is_in_column(ascending_at(segments, stop.index), stop.cell.x, spacing)
  })
    and every spot: Spot {
      every index: Size {
        if index < segments.size
            and spot.is_on(ascending_at(segments, index))
            and spot.is_end_or_crossing(segments) {
          has_stop_for(stops, index, spot, spacing)
        }
      }
    }
}

// Whether a segment stops in a column, going by the first `count` stops.
spec fn has_stop_in_column(stops: [Stop], count: Int, x: Int, index: Size) -> Bool {
  opaque
  any at in 0..min(count, stops.size) { stops[at].cell.x == x and stops[at].index == index }
}

// Whether the nodes before an index are just those in the columns before `x`.
spec fn is_split_at(nodes: [Point], at: Int, x: Int) -> Bool {
  opaque

  claim if result { 0 <= at <= nodes.size }

  0 <= at <= nodes.size and every i in 0..nodes.size { (nodes[i].x < x) == (i < at) }
}

spec fn Column.is_of(self, nodes: [Point]) -> Bool {
  @first < @end and is_split_at(nodes, @first, @x) and is_split_at(nodes, @end, @x + 1)
}

// Whether the line has just the segments that span a border, in order.
spec fn Line.is_at(self, x: Int) -> Bool {
  @is_wired()
    and @is_ordered(x)
    and every index in 0..@slots.size { @has(index) == spans(ascending_at(@segments, index), x) }
}

// Whether these segments are in a column, in order of index, and no other ends or crosses there.
spec fn all_others_run_clear(stopping: [Size], segments: [Segment], x: Int, spacing: Int) -> Bool {
  is_rising(stopping)
    and (every index in stopping {
      index < segments.size and is_in_column(ascending_at(segments, index), x, spacing)
    })
    and every index in 0..segments.size {
      stopping.has(index)
        or ascending_at(segments, index)
          .runs_clear(segments, border(x, spacing), border(x + 1, spacing))
    }
}

// Whether an entry has a node, and a segment that passes through its cell.
pub spec fn is_found(entry: Entry, nodes: [Point], segments: [Segment], spacing: Int) -> Bool {
  opaque

  claim if result { entry.list < nodes.size and entry.item < segments.size }

  entry.list < nodes.size
    and entry.item < segments.size
    and ascending_at(segments, entry.item).passes_through(nodes[entry.list].square(spacing))
}

proof fn clear_where_it_never_stops(
  stops: [Stop],
  segments: [Segment],
  spacing: Int,
  index: Size,
  from: Int,
  to: Int,
) {
  require spacing >= 1, cover_ends_and_crossings(stops, segments, spacing), index < segments.size
  require every stop in stops { not (from <= stop.cell.x < to and stop.index == index) }

  spec (segment, left, right) =
    (ascending_at(segments, index), border(from, spacing), border(to, spacing))
  claim segment.runs_clear(segments, left, right)

  prove every spot: Spot {
    if spot.is_on(segment) and spot.is_end_or_crossing(segments) { not spot.is_within(left, right) }
  } by {
    prove every stop in stops {
      if stop.index == index
          and spot.is_within(border(stop.cell.x, spacing), border(stop.cell.x + 1, spacing)) {
        not spot.is_within(left, right)
      }
    }
  }
}

// Nothing happens to the line in the columns that have no nodes.
proof fn skipping_columns(line: Line, stops: [Stop], spacing: Int, from: Int, to: Int) {
  require spacing >= 1, from <= to, cover_ends_and_crossings(stops, line.segments, spacing)
  require line.is_at(border(from, spacing)), every stop in stops { not (from <= stop.cell.x < to) }
  claim line.is_at(border(to, spacing))

  (left, right) = (border(from, spacing), border(to, spacing))
  prove every index in 0..line.slots.size {
    segment = ascending_at(line.segments, index)
    segment.runs_clear(line.segments, left, right) and spans(segment, left) == spans(segment, right)
  } by {
    clear_where_it_never_stops(stops, line.segments, spacing, index, from, to)
    crossings.clear_has_no_ends(line.segments, index, left, right)
  }

  line_moves_on(line, left, right)
}

proof fn segments_without_stops_run_clear(
  stopping: [Size],
  stops: [Stop],
  segments: [Segment],
  x: Int,
  spacing: Int,
) {
  require spacing >= 1, cover_ends_and_crossings(stops, segments, spacing), is_rising(stopping)
  require segments.size <= Size.max_items()
  require every index: Size {
    stopping.has(index) == has_stop_in_column(stops, stops.size, x, index)
  }

  claim all_others_run_clear(stopping, segments, x, spacing)

  prove every index in 0..segments.size {
    if not stopping.has(index) {
      ascending_at(segments, index).runs_clear(segments, border(x, spacing), border(x + 1, spacing))
    }
  } by {
    clear_where_it_never_stops(stops, segments, spacing, index, x, x + 1)
  }
}

// Once the segments that stop in a column are off the line, the rest go right across it.
proof fn others_go_across(was: Line, now: Line, stopping: [Size], x: Int, spacing: Int) {
  spec (left, right, segments) = (border(x, spacing), border(x + 1, spacing), was.segments)

  require spacing >= 1, was.is_at(left), all_others_run_clear(stopping, segments, x, spacing)
  require now.is_wired(), now.is_ordered(left), now.segments == segments
  require every index: Size {
    now.has(index) == (was.has(index) and not stopping.has(index))
  }

  claim now.is_ordered(right) and left < right
  claim every index in 0..now.slots.size {
    segment = ascending_at(segments, index)
    if not stopping.has(index) {
      now.has(index) == spans(segment, right)
        and now.has(index) == is_in_column(segment, x, spacing)
    }
  } by {
    crossings.clear_has_no_ends(segments, index, left, right)
  }

  line_moves_on(now, left, right)
}

proof fn column_is_split(segment: Segment, nodes: [Point], column: Column, spacing: Int) {
  require spacing >= 1, are_rising(nodes), column.is_of(nodes)
  claim every j in column.first..column.end {
    every i in column.first..j {
      (lower, upper) = (nodes[i].square(spacing), nodes[j].square(spacing))
      (segment.passes_under(upper) or not segment.passes_under(lower))
        and (segment.passes_over(lower) or not segment.passes_over(upper))
    }
  } by {
    crossings.higher_cell_is_higher(segment, nodes[i], nodes[j], spacing)
  }
}

// Whether a segment passes neither under a node's cell nor over it.
spec fn is_level_with(segment: Segment, node: Point, spacing: Int) -> Bool {
  not segment.passes_under(node.square(spacing)) and not segment.passes_over(node.square(spacing))
}

proof fn node_in_column(
  nodes: [Point],
  segments: [Segment],
  column: Column,
  node: Size,
  spacing: Int,
) {
  require column.is_of(nodes), column.first <= node < column.end
  claim nodes[node].x == column.x
  claim every item: Size {
    is_found(Entry { list: node, item }, nodes, segments, spacing)
      == (item < segments.size
        and ascending_at(segments, item).passes_through(nodes[node].square(spacing)))
  }
}

proof fn border_fits(x: Int, spacing: Int) {
  require Int.min_value() <= x <= Int.max_value(), 1 <= spacing <= Int.max_value()
  claim -(1 << 127) <= border(x, spacing) < 1 << 127
}

proof fn next_column(nodes: [Point], stops: [Stop], column: Column, reached: Int) {
  require are_rising(nodes), every stop in stops { nodes.has(stop.cell) }
  require is_split_at(nodes, column.first, reached), column.first < nodes.size
  require column.x == nodes[column.first].x, column.end <= nodes.size
  require column.end == 0 or nodes[column.end - 1].x <= column.x
  require column.end == nodes.size or nodes[column.end].x > column.x
  claim column.is_of(nodes) and reached <= column.x
  claim every stop in stops { not (reached <= stop.cell.x < column.x) }
}

// Whether an entry has the first node of a column, and a segment that stops there.
spec fn is_column_entry(entry: Entry, nodes: [Point], stops: [Stop], count: Int) -> Bool {
  entry.list < nodes.size
    and is_split_at(nodes, entry.list, nodes[entry.list].x)
    and has_stop_in_column(stops, count, nodes[entry.list].x, entry.item)
}

proof fn first_of_column(nodes: [Point], first: Int, cell: Point) {
  require are_rising(nodes), nodes.has(cell), 0 <= first <= nodes.size
  require first == 0 or nodes[first - 1].x < cell.x
  require first == nodes.size or nodes[first].x >= cell.x
  claim first < nodes.size and nodes[first].x == cell.x and is_split_at(nodes, first, cell.x)
}
