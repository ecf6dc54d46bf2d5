// Why the stops give the nodes that `snap` claims, are what the columns' sweep needs, and
// have no repeats.

part of crossings

// Whether a point is an end or a crossing, and is on this stop's segment and in its cell.
spec fn Stop.is_made_at(self, spot: Spot, segments: [Segment], spacing: Int) -> Bool {
  opaque
  @index < segments.size
    and spot.is_end_or_crossing(segments)
    and spot.is_on(segments[@index])
    and spot.is_in_cell(@cell, spacing)
}

// The sweep only knows points that have a rank, but every end and crossing has such a form.
spec fn Stop.is_made(self, segments: [Segment], spacing: Int) -> Bool {
  opaque
  any spot: Spot { spot.has_rank() and @is_made_at(spot, segments, spacing) }
}

spec fn are_just_those_made(stops: [Stop], segments: [Segment], spacing: Int) -> Bool {
  every stop: Stop { stops.has(stop) == stop.is_made(segments, spacing) }
}

spec fn Stop.is_made_by(self, last: Spot, segments: [Segment], spacing: Int) -> Bool {
  opaque
  any spot: Spot {
    spot.has_rank() and spot.rank() <= last.rank() and @is_made_at(spot, segments, spacing)
  }
}

// Whether these are just the stops that are made up to and including a point.
spec fn are_just_those_made_by(
  last: Spot,
  stops: [Stop],
  segments: [Segment],
  spacing: Int,
) -> Bool {
  every stop: Stop { stops.has(stop) == stop.is_made_by(last, segments, spacing) }
}

spec fn are_distinct(stops: [Stop]) -> Bool {
  opaque
  every j in 0..stops.size {
    every i in 0..j { stops[i] != stops[j] }
  }
}

// Whether the sweep comes to this stop's cell no later than another, along the stop's segment.
spec fn Stop.is_no_later(self, cell: Point, segments: [Segment]) -> Bool {
  not strand.ascending_at(segments, @index).puts_first(cell, @cell)
}

// Whether each segment has the cell of its latest stop, if it has stopped.
spec fn are_last_cells(last_cells: [Point?], stops: [Stop], segments: [Segment]) -> Bool {
  opaque

  claim if result { last_cells.size == segments.size }

  last_cells.size == segments.size
    and (every index: Size {
      if index < last_cells.size and last_cells[index] is some(cell) {
        stops.has(Stop { cell, index })
      }
    })
    and every stop in stops {
      stop.index < last_cells.size
        and last_cells[stop.index] is some(cell)
        and stop.is_no_later(cell, segments)
    }
}

// Whether these are just the cells that have a stop.
spec fn are_cells_of(cells: [Point], stops: [Stop]) -> Bool {
  every cell: Point {
    cells.has(cell) == any stop in stops { stop.cell == cell }
  }
}

// A segment never comes back to a cell that it has left.
proof fn stops_are_behind(
  last: Spot,
  stops: [Stop],
  next: Spot,
  cell: Point,
  segments: [Segment],
  spacing: Int,
) {
  require spacing >= 1, are_just_those_made_by(last, stops, segments, spacing)
  require next.has_rank(), last.rank() < next.rank(), next.is_in_cell(cell, spacing)
  claim every stop: Stop {
    if stops.has(stop) and sweep.is_on_segment(segments, stop.index, next) {
      stop.is_no_later(cell, segments)
    }
  } by {
    prove every spot: Spot {
      if spot.has_rank()
          and spot.rank() <= last.rank()
          and stop.is_made_at(spot, segments, spacing) {
        stop.is_no_later(cell, segments)
      }
    } by {
      cells_follow_ranks(segments[stop.index], spot, next, stop.cell, cell, spacing)
    }
  }
}

proof fn cells_follow_ranks(
  segment: Segment,
  first: Spot,
  second: Spot,
  a: Point,
  b: Point,
  spacing: Int,
) {
  require first.has_rank(), second.has_rank(), first.rank() < second.rank()
  require first.is_on(segment), second.is_on(segment)
  require spacing >= 1, first.is_in_cell(a, spacing), second.is_in_cell(b, spacing)

  spec ends = segment.ascending()
  claim not ends.puts_first(b, a)

  passing_in_order(first, second, ends)
  if ends.puts_first(b, a) { first_is_passed_first(ends, second, first, b, a, spacing) }
}

proof fn stop_is_new(next: Stop, last_cells: [Point?], stops: [Stop], segments: [Segment]) {
  require are_last_cells(last_cells, stops, segments), are_distinct(stops)
  require next.index < segments.size, last_cells[next.index] != next.cell
  require every stop: Stop {
    if stops.has(stop) and stop.index == next.index { stop.is_no_later(next.cell, segments) }
  }

  claim are_distinct(stops + [next])
  claim are_last_cells(last_cells.with_item_at(next.index, next.cell), stops + [next], segments)

  // If it were there already, its cell would be both before the segment's last and after it.
  prove not stops.has(next)
}

proof fn stops_grow(
  last: Spot,
  earlier: [Stop],
  stops: [Stop],
  next: Spot,
  cell: Point,
  here: [Size],
  segments: [Segment],
  spacing: Int,
) {
  require spacing >= 1, next.has_rank(), next.is_in_cell(cell, spacing)
  require are_just_those_made_by(last, earlier, segments, spacing),
    sweep.is_next(last, next, segments)
  require every index: Size {
    here.has(index) == sweep.is_on_segment(segments, index, next)
  }

  require every stop: Stop {
    stops.has(stop) == (earlier.has(stop) or (stop.cell == cell and here.has(stop.index)))
  }

  claim are_just_those_made_by(next, stops, segments, spacing)

  prove every stop: Stop {
    stop.is_made_at(next, segments, spacing) == (stop.cell == cell and here.has(stop.index))
  }

  prove every stop: Stop {
    stop.is_made_by(next, segments, spacing)
      == (stop.is_made_by(last, segments, spacing) or stop.is_made_at(next, segments, spacing))
  } by {
    one_more_point(stop, last, next, segments, spacing)
  }
}

proof fn one_more_point(stop: Stop, last: Spot, next: Spot, segments: [Segment], spacing: Int) {
  require spacing >= 1, next.has_rank(), sweep.is_next(last, next, segments)
  claim stop.is_made_by(next, segments, spacing)
    == (stop.is_made_by(last, segments, spacing) or stop.is_made_at(next, segments, spacing))

  prove every spot: Spot {
    if spot.has_rank()
        and last.rank() < spot.rank() <= next.rank()
        and stop.is_made_at(spot, segments, spacing) {
      stop.is_made_at(next, segments, spacing)
    }
  } by {
    ranks_are_in_order(spot, next)
    form_keeps_stops(stop, spot, next, segments, spacing)
  }
}

proof fn form_keeps_stops(
  stop: Stop,
  first: Spot,
  second: Spot,
  segments: [Segment],
  spacing: Int,
) {
  require spacing >= 1, first.is_same(second), stop.is_made_at(first, segments, spacing)
  claim stop.is_made_at(second, segments, spacing)

  form_keeps_ends_and_crossings(first, second, segments)
  form_is_ignored(first, second, segments[stop.index])
  one_cell_each(first, second, stop.cell, stop.cell, spacing)
}

proof fn crossing_has_a_ranked_form(a: Segment, b: Segment, spot: Spot) {
  require spot.is_on(a), spot.is_on(b), cross_product(a, b) != 0
  claim spot.is_same(lines_meet(a, b)) and lines_meet(a, b).has_rank()

  if not straddles(a, b) { same_side_as_ends(spot, a, b) }
  lines_meet_on_segment(a, b)
  lines_meet_once(a, b, spot, lines_meet(a, b))
  cross_product_is_bounded(a, b)
  on_segment_is_in_range(lines_meet(a, b), a)
}

// A stop is made at an end or a crossing, however large the numbers that it's written with.
proof fn any_form_makes_a_stop(stop: Stop, spot: Spot, segments: [Segment], spacing: Int) {
  require spacing >= 1, stop.is_made_at(spot, segments, spacing)
  claim stop.is_made(segments, spacing)

  prove every a in segments {
    if spot.is_end_of(a) { stop.is_made(segments, spacing) }
  } by {
    end = if spot.is_same(a.from.spot()) { a.from } else { a.to }
    form_keeps_stops(stop, spot, end.spot(), segments, spacing)
  }

  prove every a in segments {
    every b in segments {
      if spot.is_on(a) and spot.is_on(b) and cross_product(a, b) != 0 {
        stop.is_made(segments, spacing)
      }
    }
  } by {
    // The sweep finds the crossing in this other form.
    crossing_has_a_ranked_form(a, b, spot)

    // So it makes the stop there.
    form_keeps_stops(stop, spot, lines_meet(a, b), segments, spacing)
  }
}

// A point is in just one cell, whatever its form.
proof fn one_cell_each(first: Spot, second: Spot, a: Point, b: Point, spacing: Int) {
  require spacing >= 1, first.is_same(second), first.is_in_cell(a, spacing)
  claim second.is_in_cell(b, spacing) == (a == b)

  one_band_each(first.x, first.scale, second.x, second.scale, a.x, b.x, spacing)
  one_band_each(first.y, first.scale, second.y, second.scale, a.y, b.y, spacing)
}

proof fn one_band_each(p: Int, m: Int, q: Int, n: Int, a: Int, b: Int, spacing: Int) {
  require spacing >= 1, m > 0, n > 0, p * n == q * m, is_in_band(p, m, a, spacing)
  claim is_in_band(q, n, b, spacing) == (a == b)

  scaling_keeps_sign(2 * p - (2 * a - 1) * spacing * m, n, 2 * q - (2 * a - 1) * spacing * n, m)
  scaling_keeps_sign(2 * p - (2 * a + 1) * spacing * m, n, 2 * q - (2 * a + 1) * spacing * n, m)
}

proof fn cells_are_nodes(stops: [Stop], nodes: [Point], segments: [Segment], spacing: Int) {
  require spacing >= 1, segments.size <= Size.max_items()
  require are_just_those_made(stops, segments, spacing), are_cells_of(nodes, stops)
  claim every node: Point { nodes.has(node) == node.is_node(segments, spacing) } by {
    prove every spot: Spot {
      if spot.is_end_or_crossing(segments) and spot.is_in_cell(node, spacing) { nodes.has(node) }
    } by {
      if segments.find_where(segment => spot.is_on(segment)) is some(index) {
        any_form_makes_a_stop(Stop { cell: node, index }, spot, segments, spacing)
        prove stops.has(Stop { cell: node, index })
      }
    }
  }

  claim every segment in segments {
    any node in nodes { segment.reaches(node, spacing) }
  } by {
    start = segment.from.spot()
    cell = start.cell(spacing)
    prove cell.is_node(segments, spacing) and segment.reaches(cell, spacing)
  }
}

proof fn stops_suit_columns(stops: [Stop], segments: [Segment], spacing: Int) {
  require spacing >= 1, are_just_those_made(stops, segments, spacing)
  claim columns.cover_ends_and_crossings(stops, segments, spacing)

  prove every stop in stops {
    stop.index < segments.size
      and columns.is_in_column(strand.ascending_at(segments, stop.index), stop.cell.x, spacing)
  } by {
    reaching_is_passing_through(segments[stop.index], stop.cell, spacing)
  }

  prove every spot: Spot {
    every index: Size {
      if index < segments.size
          and spot.is_on(strand.ascending_at(segments, index))
          and spot.is_end_or_crossing(segments) {
        columns.has_stop_for(stops, index, spot, spacing)
      }
    }
  } by {
    on_segment_is_in_range(spot, segments[index])
    stop = Stop { cell: spot.cell(spacing), index }
    any_form_makes_a_stop(stop, spot, segments, spacing)
    cell_is_square(spot, stop.cell, spacing)
    prove stops.has(stop)
  }
}
