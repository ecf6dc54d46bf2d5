# crossings

This Stet package works out exactly where line segments meet, for drawing and mapping programs. A coordinate can be any Int. Crossings are kept as exact fractions, so rounding never puts a point on the wrong side of a line.

- Use **`meet`** to learn whether two segments cross, touch, overlap or miss.
- Use **`cut`** to split a whole drawing wherever its segments meet, if you want exact answers. Nothing moves, so a crossing may be at a point like (10/3, 10/3).
- Use **`snap`** if you need that drawing in whole numbers, to store it or to draw it. It moves points to a grid, and bends the segments slightly so that no new crossings appear. Rounding the points from `cut` one by one can't promise that.

## Getting started

Set the shell variable `CROSSINGS` to this package's folder, and run these commands in an empty folder.

```sh
stet new . tool empty
stet add "$CROSSINGS" geometry/crossings
```

Replace src/main.stet with this program, in which three segments pass through one point.

```stet
import geometry/crossings { Segment }

fn main() {
  (a, b, c) = (Segment(0, 0, 10, 10), Segment(0, 10, 5, 0), Segment(0, 5, 10, 0))

  cuts = crossings.cut([a, b, c])
  for piece in cuts.pieces(0) {
    Console.print("a piece from {cuts.points[piece.from]} to {cuts.points[piece.to]}")
  }

  Console.print("the crossing is on segments {cuts.segments_at(cuts.path(0)[1])}")

  if crossings.meet(a, b) is :cross(point) {
    Console.print("{point} is {point.side_of(c)} the third line")
    Console.print("rounded to {point.round()}, it's to the {point.round().side_of(c)}")
  }
}
```

Then `stet run` prints this.

```text
a piece from (0, 0) to (10/3, 10/3)
a piece from (10/3, 10/3) to (10, 10)
the crossing is on segments [0, 1, 2]
(10/3, 10/3) is on the third line
rounded to (3, 3), it's to the right
```

To snap a drawing, give the grid's spacing too. Here a bus route was surveyed slightly off its street, and ends up sharing an edge with it.

```stet
import geometry/crossings { Segment }

fn main() {
  names = ["High Street", "bus route", "Mill Lane"]
  roads = [Segment(0, 0, 100, 0), Segment(98, 3, 41, 2), Segment(40, 4, 40, 60)]
  snapped = crossings.snap(roads, 10)

  Console.print("High Street goes through {snapped.line(0)}")
  for edge in 0..snapped.edges.size {
    runs = snapped.segments_along(edge).map(run => "{names[run.segment]} {run.direction}")
    Console.print("{snapped.edge_segment(edge)}: {runs.join(", ")}")
  }
}
```

```text
High Street goes through [(0, 0), (40, 0), (100, 0)]
(0, 0) to (40, 0): High Street with_edge
(40, 0) to (40, 60): Mill Lane with_edge
(40, 0) to (100, 0): High Street with_edge, bus route against_edge
```

## Calls

### Segments and points

| Call | What it returns |
|-|-|
| `Segment(x1, y1, x2, y2)` | A segment `from` one Point `to` another. |
| `segment.reversed()` | The same segment, the other way round. |
| `meet(a, b)` | `:miss`, `:touch(Point)`, `:cross(ExactPoint)` or `:overlap(Segment)`. One common point is a touch if it's an end of either segment, and otherwise a crossing. |
| `point.side_of(line)` | `:left`, `:on` or `:right` of the endless line through a segment, with y up. The point can be a Point or an ExactPoint. |
| `point.exact()` | A Point as an ExactPoint. |
| `exact.is_on(segment)` | Whether the point is on the segment, including its ends. |
| `exact == other`, `exact.compare(other)` | Whether two points are the same, or -1, 0 or 1 by x and then y. |
| `segment.compare_along(first, second)` | -1, 0 or 1, by which exact point comes first along the segment. |
| `exact.x()`, `exact.y()` | A Fraction of big integers, in lowest terms. |
| `exact.round(rounding)` | A Point. The default is `:half_even`. |
| `exact.to_floats()` | The nearest floats to x and y. |

`json.encode` writes a Point as `{"x":3,"y":4}`, and a Segment as an object with the points "from" and "to". Reading fails with a `json.Error` if a field is missing, or a coordinate isn't an Int.

### A cut drawing

`cut(segments)` returns a Cuts. It names a segment by its index in your list, and a point by its index in `points`.

| Call | What it returns |
|-|-|
| `cuts.points` | Each end and crossing once, in order of x and then y. |
| `cuts.segment_count()` | The number of segments that were given. |
| `cuts.path(segment)` | The points on a segment, from its `from` to its `to`. |
| `cuts.pieces(segment)` | The same, as a Piece for each neighboring pair. |
| `cuts.segments_at(point)` | The segments that share a point, in order of index. |

### A snapped drawing

`snap(segments, spacing)` returns a Snapped, or fails with `BadSpacing` if the spacing is less than 1. The grid point (column, row) has the position x = column × spacing, y = row × spacing. Its cell is the square around it, one spacing wide, and a point on a border belongs to the greater column or row. Nodes, edges and segments are named by their indexes.

| Call | What it returns |
|-|-|
| `snapped.nodes` | Each grid point whose cell holds an end or a crossing, once and in order of column and then row. It's a Point whose x is the column and whose y is the row. |
| `snapped.edges` | Each pair of nodes that are neighbors on some path, once. An Edge goes `from` its lesser node `to` its greater, and they're in order of `from` and then `to`. |
| `snapped.segment_count()` | The number of segments that were given. |
| `snapped.path(segment)` | The nodes whose cells hold any point of the given segment, in the order that it reaches them. |
| `snapped.segments_at(node)` | The segments whose paths have a node, in order of index. |
| `snapped.segments_along(edge)` | A Run for each segment that runs along an edge, in order of index. A Run has an `edge`, a `segment` and a `direction`, which is `:with_edge` or `:against_edge`. |
| `snapped.edges_of(segment)` | A Run for each of a segment's edges, in the order of its path. |
| `snapped.position(node)` | The node's position, as a Point. |
| `snapped.edge_segment(edge)` | A Segment from the position of the edge's lesser node to that of its greater. |
| `snapped.line(segment)` | The positions of the nodes on the segment's path, in the path's order. |

## Warnings and limits

- **Round last.** A rounded point may be off its segment, two points may round to one, and nothing is cut again afterward.
- **Snapping a snapped drawing again may bend it further.** Keep the original, and snap that to each grid that you need.
- **The time to snap grows with the crossings, even if they share a cell,** though the memory doesn't. 10,000 segments that cross 25 million times in one cell take under 10 MB but about 13 s, and twice as many would take four times as long.
- **A snapped drawing can be huge if many long segments share a row of cells,** since each is bent through every node that it passes. 10,000 level segments whose ends were scattered along one row had 63 million nodes on their paths, and took 4 GB.
- **A position may not fit in an Int,** if the drawing comes within half a spacing of the least or the greatest one. `snap` still succeeds. Just the calls of `position`, `edge_segment` and `line` that need that position fail, with a `PositionOverflow` that names the `node`.
- An index that's out of range panics. One that's plainly out of range may be refused before your program runs.
- An ExactPoint can't be the key of a Map, so use its index in `cuts.points`. It has no JSON form either, so round it, or save the segments that it came from.
- JSON keeps every digit, but JavaScript and some other readers round a number of over 15 digits.
- To print what `meet` returns, match on it and print the point or segment that it holds.

### Speed

These times are for one core of a Xeon. `meet` takes 35 to 60 ns.

`cut` takes O(m log n) time, for n segments whose paths have m points in all. A million crossings take 0.2 to 0.5 s and about 130 bytes each, and a million segments take 0.4 to 2 s.

`snap` takes O(m log m) time, where m counts the points on both the cut paths and the snapped ones, so empty cells cost nothing. A street map of a million segments takes 1 to 3 s on any grid, and a million take up to 10 s and about 600 MB if they're scattered and cross each other. 100,000 long, slanting, parallel segments that are several cells apart take under 1 s.

### Releasing your program

Your first release proves again the claims that it needs, which takes a minute or two for `cut`, and two or three for `snap`. You can build claims of your own on them in any file, even about calls that your code never makes. [slow/users/](slow/users/) has examples.

- A file that says `must not panic` can't call `cut`, `snap`, `round`, `to_floats`, `x()` or `y()`. One that says `must only panic explicitly` can. You can also write `claim never panics` on a function that calls `cut`. If it calls `snap` or `round`, write `claim never panics except ["deep recursion"]`.
- Under `must only panic explicitly`, you need no proof or check to use an index that a drawing gave you, or the index of a given segment. You still have to check a number of your own, such as the 1 in `cuts.path(0)[1]`.
- Only the function that calls `cut` or `snap` knows which list the drawing came from. So if you wrap that call, make the wrapper an `inline fn`. If you pass both the drawing and the list to a function, give that `require drawing.segment_count() == segments.size`. Lookups in the drawing itself need neither.
- If your proof uses the law `cuts_are_where_segments_meet`, copy that law's `require` about `meet` into it.

## What's proved

These hold for all coordinates, and for drawings of any size. on_paper.stet defines their terms, and laws.stet has those that are about several calls.

- **Two segments.** What `meet` returns is exactly what they have in common, and swapping or reversing them doesn't change it. If three segments pass through one point, the crossings that it finds between them are equal. It always finishes, and never allocates.
- **Points.** `side_of`, `is_on`, `==`, `compare` and `compare_along` give the answers that unlimited precision would, and `round` rounds as asked.
- **Cutting.** The points, paths, pieces and `segments_at` are just as their table says, so however many segments pass through a point, it's one shared point. A segment is cut wherever `meet` says that another touches it, crosses it, or starts or stops overlapping it, and nowhere else.
- **Snapping.** `snap` fails only for a bad spacing, and its answers are just as their table says, apart from how the edges are ordered. Reordering or reversing the segments changes neither the nodes nor the edges.
- **What snapping keeps.** Two edges meet only at a node that's an end of both, and no node is inside an edge, so `cut` leaves each `edge_segment` in one piece. Segments that met still share a node. No point of a snapped segment is more than half a spacing, in x or in y, from some point of the given one.
- **Positions.** `position`, `edge_segment` and `line` fail if they need a position that doesn't fit, and never otherwise.
- **Indexes.** Every index that a drawing or a `PositionOverflow` gives is in range for that drawing.
- **No crashes.** None of the calls that this list covers can overflow or panic, given an index that's in range. `cut` and `snap` always finish.

The proofs say nothing of time or memory, and any call that allocates can run out of memory. Those for `round` and `snap` also leave out running out of stack. They assume the claims of Stet's own sorts and big integers.

That `x()` and `y()` have exactly the point's value is checked on every call. They'd panic if the big integers' `gcd`, which isn't proved, gave a wrong factor.

## What's only tested

- `to_floats()` gives the nearest floats, `x()` and `y()` are in lowest terms, and none of the three panics.
- `Segment(x1, y1, x2, y2)` puts its numbers in the right places, and points and segments are printed, written and read as shown.
- The edges are ordered by `from` and then `to`, and a `PositionOverflow` names the right node.
- `cut` and `snap` are fast on drawings of up to a million segments, and the memory that `snap` needs goes by the segments and the answer.
- A program that adds this package can be released.

The tests also compare the answers with a plain, slow version in big fractions, on drawings full of shared points, overlaps and near misses. It shares nothing with the claims, so it's a check on them too.

If you're changing the package, start with [AGENTS.md](AGENTS.md).
