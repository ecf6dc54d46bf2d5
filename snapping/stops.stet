// The first stage of snapping: finds the cells where segments end or cross, which are the nodes.

part of crossings

// A cell in which the segment with this index has an end or a crossing.
internal data Stop { cell: Point, index: Size }

// Returns a stop for each segment and each cell in which it has an end or a crossing. Each is a
// node on that segment's path, so there are no more than the answer has, however many crossings
// there are.
fn find_stops(segments: [Segment], grid: Grid) -> List<Stop> {
  claim are_just_those_made(result, segments, grid.spacing) and are_distinct(result)
  claim never panics except ["deep recursion"]
  claim terminates

  // A segment never comes back to a cell, so it's enough to remember where each last stopped.
  var last_cells = List<Point?>.filled(segments.size, none)
  var tour = Tour.new(segments), stops = List<Stop>()
  loop {
    invariant tour.is_of(segments)
    invariant are_last_cells(last_cells, stops, segments) and are_distinct(stops)
    invariant are_just_those_made_by(tour.reached(), stops, segments, grid.spacing)
    decreases tour.distance_left()

    spec (last, earlier) = (tour.reached(), stops)
    point = tour.next() else break
    cell = grid.nearest(point)
    here = tour.segments_here()
    proof sweep.arrivals_are_the_segments_here(here, segments, point.spot())
    proof stops_are_behind(last, earlier, point.spot(), cell, segments, grid.spacing)
    for done, index in here {
      invariant are_last_cells(last_cells, stops, segments) and are_distinct(stops)
      invariant every stop: Stop {
        stops.has(stop)
          == (earlier.has(stop) or (stop.cell == cell and here[..done].has(stop.index)))
      }

      if last_cells[index] == cell { continue }
      proof stop_is_new(Stop { cell, index }, last_cells, stops, segments)
      last_cells[index] = cell
      stops.push(Stop { cell, index })
    }

    proof stops_grow(last, earlier, stops, point.spot(), cell, here, segments, grid.spacing)
  }

  stops
}

fn distinct_cells(stops: [Stop]) -> List<Point> {
  claim are_rising(result) and are_cells_of(result, stops)
  claim never panics

  // The stops at one point come together, so most repeats can go before the sort.
  var cells = stops.map(stop => stop.cell)
  spec all = cells
  cells.dedup()
  cells.sort()
  cells.dedup()
  prove every cell: Point { cells.has(cell) == all.has(cell) }
  prove are_cells_of(all, stops)
  cells
}
