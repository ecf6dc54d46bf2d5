// Finds the segments that reach each node's cell, by sweeping across the columns that have nodes.
//
// A segment *stops* in a column if it ends there or crosses another there, and then it's looked up
// among that column's nodes. The others go right across the column without changing their order, so
// they wait on a line, from bottom to top, and each node is looked up among them. Nothing is done
// for an empty column or cell, or for a segment that passes between a column's nodes.

part proofs/column_line

import ../crossings { Cell, Grid, Point, Segment, Square, in_halves }
import ./lineup { Lineup, Slot, edge, list_around, list_at }
import ./rows { Entry, Rows }
import ./sweep { Strand, course }

type Line {
  lineup: Lineup<Strand>,  // The strands that go on from the last column, from bottom to top.
  slots: List<Slot>,       // Where each segment is in the lineup, or else the edge.
  segments: ProofOnly<List<Segment>>,
}

// The nodes `first..end`, which are all that a column has.
type Column { first: Size, end: Size }

// Returns a row of segments for each node. `cells` has the cell of each end and crossing, with its
// segments in that row of `segments_at`, and `nodes` has the same cells, in order and once each.
pub fn segments_by_node(
  segments: [Segment],
  grid: Grid,
  nodes: [Point],
  cells: [Point],
  segments_at: Rows,
) -> Rows {
  stops = stops_by_column(nodes, cells, segments_at)
  var line = Line {
    lineup: Lineup.new(Strand { segment: Segment(0, 0, 0, 0), index: 0 }),
    slots: List.filled(segments.size, edge),
    segments: proof_only(segments),
  }

  var found = List<Entry>(), first = 0
  while first < nodes.size {
    column = Column { first, end: nodes.partition_point(node => node.x <= nodes[first].x) }
    stopping = stops.row(first)
    for index in stopping { line.remove(index) }
    for node in first..column.end { line.find_segments(grid.cell(nodes[node]), node, edit found) }
    for index in stopping {
      strand = Strand { segment: segments[index].ascending(), index }
      column.find_nodes(strand, grid, nodes, edit found)
      line.add(strand, grid.border_after(nodes[first].x))
    }

    first = column.end
  }

  Rows.of_entries(nodes.size, found)
}

// Returns the segments that stop in each column, in the row of that column's first node. One that
// stops there many times is listed once, so that it's only looked up once.
fn stops_by_column(nodes: [Point], cells: [Point], segments_at: Rows) -> Rows {
  var stops = List<Entry>()
  for at, cell in cells {
    first = nodes.partition_point(node => node.x < cell.x)
    for index in segments_at.row(at) { stops.push(Entry { row: first, item: index }) }
  }

  Rows.of_entries(nodes.size, stops)
}

fn Line.remove(edit self, index: Size) {
  spec was = old self

  proved require @is_wired(), index < @slots.size
  claim @is_wired() and @segments == was.segments
  claim every other: Size { @has(other) == (other != index and was.has(other)) }
  claim every x: i128 {
    if was.is_ordered(x) { @is_ordered(x) }
  }

  claim never panics

  slot = @slots[index]
  if slot == edge { return }

  proof place_of(self, index)
  @lineup.remove(slot)
  @slots[index] = edge
  proof removing_keeps_the_line(was, self, was.lineup.index_of(slot))
}

// Adds a strand if it goes on across a border, in the order that it has there. Two that tie either
// overlap, or meet on the border and so stop in the next column.
fn Line.add(edit self, strand: Strand, x: i128) {
  spec was = old self

  proved require @is_wired(), @is_ordered(x), strand.is_from(@segments), not @has(strand.index)
  claim @is_wired() and @is_ordered(x) and @segments == was.segments
  claim every other: Size {
    @has(other) == if other == strand.index { spans(strand.segment, x) } else { was.has(other) }
  }

  claim never panics

  segment = strand.segment
  if not (in_halves(segment.from.x) < x <= in_halves(segment.to.x)) { return }

  below = @lineup.highest_where(other => other.segment.is_under(segment, x))
  spec at = @lineup.index_of(below) + 1
  proof list_around(@lineup, below)
  proof list_at(@lineup, at)
  @slots[strand.index] = @lineup.insert_above(below, strand)
  proof adding_keeps_the_wiring(was, self, at, strand)
  proof adding_keeps_the_order(was, self, at, strand, x)
}

// Finds the segments on the line that reach a node's cell.
fn Line.find_segments(self, cell: Cell, node: Size, edit found: List<Entry>) {
  proved require @is_wired(),
    @is_ordered(cell.left),
    @is_ordered(cell.right),
    cell.left < cell.right
  claim every entry: Entry {
    found.has(entry)
      == ((old found).has(entry)
        or (entry.row == node
          and @has(entry.item)
          and course(@segments, entry.item).passes_through(cell.square())))
  }

  claim never panics

  below = @lineup.highest_where(strand => cell.is_above(strand.segment))
  spec low = @lineup.index_of(below) + 1
  proof list_around(@lineup, below)
  proof list_at(@lineup, low)
  var slot = @lineup.above(below)
  spec var high = low
  while slot != edge and not cell.is_below(@lineup.item(slot).segment) {
    invariant low <= high <= @lineup.size()
      and slot == @lineup.slot_at(high)
      and slot < @lineup.slot_count()
    invariant every at in low..high { not @lineup.item_at(at).segment.passes_over(cell.square()) }
    invariant every entry: Entry {
      found.has(entry)
        == ((old found).has(entry)
          or (entry.row == node
            and @has(entry.item)
            and low <= @lineup.index_of(@slots[entry.item]) < high))
    }

    decreases @lineup.size() - high

    proof list_at(@lineup, high)
    proof strand_at(self, high)
    prove every index: Size {
      if @has(index) and @lineup.index_of(@slots[index]) == high {
        index == @lineup.item(slot).index
      }
    } by {
      place_of(self, index)
    }

    found.push(Entry { row: node, item: @lineup.item(slot).index })
    slot = @lineup.above(slot)
    spec high += 1
    proof list_at(@lineup, high)
  }

  proof list_at(@lineup, high)
  proof strands_through(self, cell.square(), low, high)
}

// Finds the nodes whose cells a strand reaches, given that it stops in this column.
fn Column.find_nodes(self, strand: Strand, grid: Grid, nodes: [Point], edit found: List<Entry>) {
  under = nodes[@first..@end].partition_point(node => grid.cell(node).is_below(strand.segment))
  for node in @first + under..@end {
    if grid.cell(nodes[node]).is_above(strand.segment) { break }
    found.push(Entry { row: node, item: strand.index })
  }
}
