// Finds the segments that reach each node's cell, by sweeping across the columns that have nodes.
//
// A segment *stops* in a column if it ends there or crosses another there, and then it's looked up
// among that column's nodes. The others go right across the column without changing their order, so
// they wait on a line, from bottom to top, and each node is looked up among them. Nothing is done
// for an empty column or cell, or for a segment that passes between a column's nodes.

import ../crossings { Grid, Point, Segment, in_halves }
import ./lineup { Lineup, Slot, edge }
import ./rows { Entry, Rows }

type Stop { column: Int, segment: Size }

Stop is Ordered

type Sweep {
  grid: Grid,
  segments: List<Segment>,  // They've been turned to ascend.
  lineup: Lineup<Size>,     // The segments that go on from the last column, from bottom to top.
  slots: List<Slot>,        // Where each segment is on the line, or else the edge.
  found: List<Entry>,       // Each has a node, and a segment that reaches its cell.
}

// Returns a row of segments for each node. `cells` has the cell of each end and crossing, with its
// segments in that row of `segments_at`, and `nodes` has the same cells, in order and once each.
pub fn segments_by_node(
  segments: [Segment],
  grid: Grid,
  nodes: [Point],
  cells: [Point],
  segments_at: Rows,
) -> Rows {
  stops = sorted_stops(cells, segments_at)
  var sweep = Sweep {
    grid,
    segments: segments.map(segment => segment.ascending()),
    lineup: Lineup.new(0),
    slots: List.filled(segments.size, edge),
    found: [],
  }

  var first = 0
  while first < nodes.size {
    column = nodes[first].x
    end = nodes.partition_point(node => node.x <= column)
    stopping = stops_in(stops, column)
    for stop in stopping { sweep.leave_line(stop.segment) }
    for node in first..end { sweep.find_segments(nodes, node) }
    for stop in stopping { sweep.find_nodes(nodes, first, end, stop.segment) }
    for stop in stopping { sweep.join_line(stop.segment, column) }
    first = end
  }

  Rows.of_entries(nodes.size, take sweep.found)
}

// A segment that stops many times in a column is listed once, so that it's only looked up once.
fn sorted_stops(cells: [Point], segments_at: Rows) -> List<Stop> {
  var stops = List<Stop>()
  for index, cell in cells {
    for segment in segments_at.row(index) { stops.push(Stop { column: cell.x, segment }) }
  }

  stops.sort()
  stops.dedup()
  stops
}

fn stops_in(stops: [Stop], column: Int) -> [Stop] {
  first = stops.partition_point(stop => stop.column < column)
  stops[first..stops.partition_point(stop => stop.column <= column)]
}

fn Sweep.leave_line(edit self, index: Size) {
  slot = replace(edit @slots[index], edge)
  if slot != edge { @lineup.remove(slot) }
}

// Puts a segment on the line if it goes on past this column, in the order that it has as it leaves.
// Two that tie there either overlap, or meet on the border and so stop in the next column.
fn Sweep.join_line(edit self, index: Size, column: Int) {
  (segment, border) = (@segments[index], @grid.border_after(column))
  if not (in_halves(segment.from.x) < border <= in_halves(segment.to.x)) { return }

  below = @lineup.highest_where(other => @segments[other].is_under(segment, border))
  @slots[index] = @lineup.insert_above(below, index)
}

// Finds the segments on the line that reach a node's cell.
fn Sweep.find_segments(edit self, nodes: [Point], node: Size) {
  cell = @grid.cell(nodes[node])
  var slot = @lineup.above(@lineup.highest_where(index => cell.is_above(@segments[index])))
  while slot != edge and not cell.is_below(@segments[@lineup.item(slot)]) {
    @found.push(Entry { row: node, item: @lineup.item(slot) })
    slot = @lineup.above(slot)
  }
}

// Finds the nodes whose cells a segment reaches, in a column that has the nodes `first..end`.
fn Sweep.find_nodes(edit self, nodes: [Point], first: Size, end: Size, index: Size) {
  segment = @segments[index]
  var node = first + nodes[first..end].partition_point(point => @grid.cell(point).is_below(segment))
  while node < end and not @grid.cell(nodes[node]).is_above(segment) {
    @found.push(Entry { row: node, item: index })
    node += 1
  }
}
