// Finds the segments that reach each node's cell, by sweeping across the columns that have nodes.
//
// A segment *stops* in a column if it ends there or crosses another there, and then it's looked up
// among that column's nodes. The others go right across the column without changing their order, so
// they wait on a line, from bottom to top, and each node is looked up among them. Nothing is done
// for an empty column or cell, or for a segment that passes between a column's nodes.

part proofs/column_line
part proofs/columns

import ../crossings {
  Cell, Grid, Point, Segment, Spot, Square, Stop, are_rising, border, in_halves,
}
import ./lineup { Lineup, Slot, sentinel, list_around, list_at }
import ./lists { Entry, Lists, is_rising }
import ./strand { Strand, ascending_at }

type Line {
  lineup: Lineup<Strand>,  // The strands that go on from the last column, from bottom to top.
  slots: List<Slot>,       // Where each segment is in the lineup, or else the sentinel.
  segments: ProofOnly<List<Segment>>,
}

// A column, and the indexes `first..end` of its nodes.
type Column { x: Int, first: Size, end: Size }

// Returns a list of segments for each node. `nodes` has the stops' cells, in order and once each.
pub fn segments_by_node(segments: [Segment], grid: Grid, nodes: [Point], stops: [Stop]) -> Lists {
  proved require cover_ends_and_crossings(stops, segments, grid.spacing)
  proved require are_rising(nodes), every stop in stops { nodes.has(stop.cell) }
  claim result.count() == nodes.size
  claim every node in 0..nodes.size {
    is_rising(result.list(node)) and every item: Size {
      result.list(node).has(item)
        == is_found(Entry { list: node, item }, nodes, segments, grid.spacing)
    }
  }

  claim never panics
  claim terminates

  stopping = stops_by_column(nodes, stops)
  var line = Line {
    lineup: Lineup.new(Strand { segment: Segment(0, 0, 0, 0), index: 0 }),
    slots: List.filled(segments.size, sentinel),
    segments: proof_only(segments),
  }

  var found = List<Entry>(), first = 0
  spec var reached = Int.min_value()
  while first < nodes.size {
    invariant line.segments == segments and line.is_at(border(reached, grid.spacing))

    // The nodes before `first` are those in the columns that the line has crossed.
    invariant is_split_at(nodes, first, reached)
    invariant every entry: Entry {
      found.has(entry) == (entry.list < first and is_found(entry, nodes, segments, grid.spacing))
    }

    decreases nodes.size - first

    x = nodes[first].x
    column = Column { x, first, end: nodes.partition_point(node => node.x <= x) }
    proof next_column(nodes, stops, column, reached)
    proof skipping_columns(line, stops, grid.spacing, reached, column.x)
    proof segments_without_stops_run_clear(
      stopping.list(first),
      stops,
      segments,
      column.x,
      grid.spacing,
    )
    line.pass_column(column, stopping.list(first), segments, grid, nodes, edit found)
    first = column.end
    spec reached = column.x + 1
  }

  Lists.of_entries(nodes.size, found)
}

// Returns the segments that stop in each column, in the list of that column's first node. One that
// stops there many times is listed once, so that it's only looked up once.
fn stops_by_column(nodes: [Point], stops: [Stop]) -> Lists {
  proved require are_rising(nodes), every stop in stops { nodes.has(stop.cell) }
  claim result.count() == nodes.size
  claim every first, node in nodes {
    if is_split_at(nodes, first, node.x) {
      is_rising(result.list(first)) and every index: Size {
        result.list(first).has(index) == has_stop_in_column(stops, stops.size, node.x, index)
      }
    }
  }

  claim never panics

  var entries = List<Entry>(), first = 0
  for at, stop in stops {
    invariant at == 0 or (0 <= first < nodes.size and is_split_at(nodes, first, nodes[first].x))
    invariant every entry: Entry {
      entries.has(entry) == is_column_entry(entry, nodes, stops, at)
    }

    if at == 0 or nodes[first].x != stop.cell.x {
      first = nodes.partition_point(node => node.x < stop.cell.x)
      proof first_of_column(nodes, first, stop.cell)
    }

    entries.push(Entry { list: first, item: stop.index })
  }

  Lists.of_entries(nodes.size, entries)
}

// Moves the line from a column's left border to its right, and finds the segments at its nodes.
fn Line.pass_column(
  edit self,
  column: Column,
  stopping: [Size],
  segments: [Segment],
  grid: Grid,
  nodes: [Point],
  edit found: List<Entry>,
) {
  spec was = old self
  spec spacing = grid.spacing

  proved require @segments == segments, @is_at(border(column.x, spacing))
  proved require are_rising(nodes), column.is_of(nodes)
  proved require all_others_run_clear(stopping, segments, column.x, spacing)
  claim @segments == segments and @is_at(border(column.x + 1, spacing))
  claim every entry: Entry {
    found.has(entry)
      == ((old found).has(entry)
        or (column.first <= entry.list < column.end and is_found(entry, nodes, segments, spacing)))
  }

  claim never panics

  proof border_fits(column.x, spacing)
  for index in stopping { @remove(index) }

  proof others_go_across(was, self, stopping, column.x, spacing)
  for node in column.first..column.end {
    invariant every entry: Entry {
      found.has(entry)
        == ((old found).has(entry)
          or (column.first <= entry.list < node
            and is_found(entry, nodes, segments, spacing)
            and not stopping.has(entry.item)))
    }

    proof node_in_column(nodes, segments, column, node, spacing)
    @find_segments(grid.cell(nodes[node]), node, edit found)
  }

  spec passing = self
  right = grid.border_after(column.x)
  for done, index in stopping {
    invariant every other: Size {
      @has(other)
        == if stopping[..done].has(other) {
          spans(ascending_at(segments, other), right)
        } else {
          passing.has(other)
        }
    }

    invariant every entry: Entry {
      found.has(entry)
        == ((old found).has(entry)
          or (column.first <= entry.list < column.end
            and is_found(entry, nodes, segments, spacing)
            and not stopping[done..].has(entry.item)))
    }

    strand = Strand { segment: segments[index].ascending(), index }
    prove strand.is_from(segments)
    prove stopping.has(index)
      and not stopping[..done].has(index)
      and not stopping[done + 1..].has(index)
    column.find_nodes(strand, grid, nodes, edit found)

    @add(strand, right)
  }
}

fn Line.remove(edit self, index: Size) {
  spec was = old self

  proved require @is_wired(), index < @slots.size
  claim @is_wired() and @segments == was.segments
  claim every other: Size { @has(other) == (other != index and was.has(other)) }
  claim every x: i128 {
    if was.is_ordered(x) { @is_ordered(x) }
  }

  claim never panics

  slot = @slots[index]
  if slot == sentinel { return }

  @lineup.remove(slot)
  @slots[index] = sentinel
  proof removing_keeps_the_line(was, self, was.lineup.index_of(slot))
}

// Adds a strand if it goes on across a border, in the order that it has there. Two that tie either
// overlap, or meet on the border and so stop in the next column.
fn Line.add(edit self, strand: Strand, x: i128) {
  spec was = old self

  proved require @is_wired(), @is_ordered(x), strand.is_from(@segments), not @has(strand.index)
  claim @is_wired() and @is_ordered(x) and @segments == was.segments
  claim every other: Size {
    @has(other) == if other == strand.index { spans(strand.segment, x) } else { was.has(other) }
  }

  claim never panics

  segment = strand.segment
  if not (in_halves(segment.from.x) < x <= in_halves(segment.to.x)) { return }

  below = @lineup.highest_where(other => other.segment.is_under(segment, x))
  spec at = @lineup.index_of(below) + 1
  proof list_around(@lineup, below)
  proof list_at(@lineup, at)

  // Release trick 3: without this call, a user's release can't prove that the next strand isn't
  // under the new one, so a claim that rests on `snap` fails.
  _ = @lineup.item(@lineup.above(below)).segment.is_under(segment, x)
  @slots[strand.index] = @lineup.insert_above(below, strand)
  proof adding_keeps_the_wiring(was, self, at, strand)
  proof adding_keeps_the_order(was, self, at, strand, x)
}

// Finds the segments on the line that reach a node's cell.
fn Line.find_segments(self, cell: Cell, node: Size, edit found: List<Entry>) {
  proved require @is_wired(),
    @is_ordered(cell.left),
    @is_ordered(cell.right),
    cell.left < cell.right
  claim every entry: Entry {
    found.has(entry)
      == ((old found).has(entry)
        or (entry.list == node
          and @has(entry.item)
          and ascending_at(@segments, entry.item).passes_through(cell.square())))
  }

  claim never panics

  below = @lineup.highest_where(strand => cell.is_above(strand.segment))
  spec low = @lineup.index_of(below) + 1
  proof list_around(@lineup, below)
  proof list_at(@lineup, low)
  var slot = @lineup.above(below)

  // Release trick 3: without this call, a user's release can't prove that this strand doesn't pass
  // under the cell, so a claim that rests on `snap` fails.
  _ = cell.is_above(@lineup.item(slot).segment)
  spec var high = low
  while slot != sentinel and not cell.is_below(@lineup.item(slot).segment) {
    invariant low <= high <= @lineup.size()
      and slot == @lineup.slot_at(high)
      and slot < @lineup.slot_count()
    invariant every entry: Entry {
      found.has(entry)
        == ((old found).has(entry)
          or (entry.list == node
            and @has(entry.item)
            and low <= @lineup.index_of(@slots[entry.item]) < high))
    }

    decreases @lineup.size() - high

    proof list_at(@lineup, high)
    proof strand_at(self, high)

    found.push(Entry { list: node, item: @lineup.item(slot).index })
    slot = @lineup.above(slot)
    spec high += 1
    proof list_at(@lineup, high)
  }

  proof list_at(@lineup, high)
  proof strands_through(self, cell.square(), low, high)
}

// Finds the nodes whose cells a strand reaches, given that it stops in this column.
fn Column.find_nodes(self, strand: Strand, grid: Grid, nodes: [Point], edit found: List<Entry>) {
  proved require are_rising(nodes), @is_of(nodes)
  claim every entry: Entry {
    found.has(entry)
      == ((old found).has(entry)
        or (entry.item == strand.index
          and @first <= entry.list < @end
          and is_level_with(strand.segment, nodes[entry.list], grid.spacing)))
  }

  claim never panics

  proof column_is_split(strand.segment, nodes, self, grid.spacing)
  under = nodes[@first..@end].partition_point(node => grid.cell(node).is_below(strand.segment))
  if @first + under == @end { return }

  // Release trick 3: without this call, a user's release can't prove that the strand doesn't pass
  // over this cell, so a claim that rests on `snap` fails.
  _ = grid.cell(nodes[@first + under]).is_below(strand.segment)
  for node in @first + under..@end {
    if grid.cell(nodes[node]).is_above(strand.segment) { break }
    found.push(Entry { list: node, item: strand.index })
  }
}
