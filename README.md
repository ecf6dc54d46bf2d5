# crossings

A Stet package that says whether line segments cross, touch, overlap or miss, cuts a drawing wherever they meet, and snaps it to a grid. A coordinate can be any Int. Crossing points are kept as exact fractions, so nothing is rounded until you ask.

Add it to a program with `stet add DIR geometry/crossings`, where DIR is this folder.

```stet
import geometry/crossings { Segment }

fn main() {
  (a, b, c) = (Segment(0, 0, 10, 10), Segment(0, 10, 5, 0), Segment(0, 5, 10, 0))

  if crossings.meet(a, b) is :cross(point) {
    Console.print("{point}")                     // (10/3, 10/3)
    Console.print("{point.side_of(c)}")          // on
    Console.print("{point.round()}")             // (3, 3)
    Console.print("{point.round().side_of(c)}")  // right, which is why rounding comes last
  }

  cuts = crossings.cut([a, b, c])
  for piece in cuts.pieces(0) {
    // (0, 0) to (10/3, 10/3), and then (10/3, 10/3) to (10, 10)
    Console.print("{cuts.points[piece.from]} to {cuts.points[piece.to]}")
  }

  Console.print("{cuts.segments_at(cuts.path(0)[1])}")  // [0, 1, 2]
}
```

demo/main.stet is a longer example. To run it, use `stet build demo/main.stet -o tmp/demo && tmp/demo`.

## Calls

| Call | What it returns |
|-|-|
| `meet(a, b)` | `:miss`, `:touch(Point)`, `:cross(ExactPoint)` or `:overlap(Segment)`. One common point is a touch if it's an end of either segment, and otherwise a crossing. |
| `point.side_of(line)` | `:left`, `:on` or `:right` of the endless line through a segment, with y up. The point can be a Point or an ExactPoint. |
| `point.exact()` | A Point as an ExactPoint. |
| `exact.is_on(segment)` | Whether the point is on the segment, including its ends. |
| `exact == other`, `exact.compare(other)` | Whether two points are the same, or -1, 0 or 1 by x and then y. |
| `segment.compare_along(first, second)` | -1, 0 or 1, by which exact point comes first along the segment. |
| `exact.x()`, `exact.y()` | A Fraction of big integers, in lowest terms. |
| `exact.round(rounding)` | A Point. The default is `:half_even`. |
| `exact.to_floats()` | The nearest floats to x and y. |
| `cut(segments)` | The segments, cut at every crossing, touch and end of an overlap. |
| `cuts.points` | Each end and crossing once, in order of x and then y. The calls below name a point by its index here, and a segment by its index in the input. |
| `cuts.path(segment)` | The points on a segment, from its `from` to its `to`. |
| `cuts.pieces(segment)` | The same, as a Piece for each neighboring pair. |
| `cuts.segments_at(point)` | The segments that share a point. |

An ExactPoint can't be the key of a Map, since its fractions aren't reduced. Use its index in `cuts.points`. To print what `meet` returns, match on it and print the point or segment that it holds.

## Snapping to a grid

Rounding each point by itself can make pieces cross again. `snap` rounds a whole drawing, and bends each segment through the nodes that it passes near. So edges meet only at their ends, segments that met still share a node, and no point of a snapped segment is more than half a spacing, in x or in y, from the given one.

```stet
import geometry/crossings { Segment }

fn main() {
  names = ["High Street", "bus route", "Mill Lane"]
  roads = [Segment(0, 0, 100, 0), Segment(98, 3, 41, 2), Segment(40, 4, 40, 60)]
  snapped = crossings.snap(roads, 10) catch bad {
    Console.print("{bad}")
    return
  }

  Console.print("{snapped.path(0).map(node => snapped.nodes[node])}")  // [(0, 0), (4, 0), (10, 0)]

  // (0, 0) to (4, 0): [High Street with_edge]
  // (4, 0) to (4, 6): [Mill Lane with_edge]
  // (4, 0) to (10, 0): [High Street with_edge, bus route against_edge]
  for index, edge in snapped.edges {
    runs = snapped.segments_along(index).map(run => "{names[run.segment]} {run.direction}")
    Console.print("{snapped.nodes[edge.from]} to {snapped.nodes[edge.to]}: [{runs.join(", ")}]")
  }
}
```

The grid point (column, row) stands at x = column × spacing and y = row × spacing, which can be up to half a spacing beyond the range of an Int. Its cell is the square around it, one spacing wide. A point on a border belongs to the greater column or row.

| Call | What it returns |
|-|-|
| `snap(segments, spacing)` | The snapped drawing. It fails with `BadSpacing` if the spacing is less than 1. |
| `snapped.nodes` | Each grid point whose cell holds an end or a crossing, once and in order. It's a Point whose x is the column and whose y is the row. |
| `snapped.path(segment)` | The nodes whose cells hold any point of the given segment, in order from its `from` to its `to`. |
| `snapped.segments_at(node)` | The segments whose paths have a node, in order of index. |
| `snapped.edges` | Each pair of nodes that are neighbors on some path, once and in order. An Edge goes `from` its lesser node `to` its greater. |
| `snapped.segments_along(edge)` | A Run for each segment that runs along an edge, in order of index. A Run has an `edge`, a `segment` and a `direction`, which is `:with_edge` or `:against_edge`. |
| `snapped.edges_of(segment)` | A Run for each of a segment's edges, in the order of its path. |

Nodes, edges and segments are all named by their indexes.

**Snapping a snapped drawing again may bend it further,** since a bent segment can reach a cell that the given one missed. So keep the original, and snap that to each grid that you need.

### Back in your own coordinates

A snapped drawing remembers its spacing, so it can give ordinary Points and Segments to store, to draw over the original, or to pass to the other calls.

```stet
import geometry/crossings { Segment }

fn main() {
  snapped = crossings.snap([Segment(0, 0, 100, 0), Segment(98, 3, 41, 2)], 10)
  Console.print("{snapped.nodes[1]} is at {snapped.position(1)}")  // (4, 0) is at (40, 0)
  Console.print("{snapped.line(1)}")                               // [(100, 0), (40, 0)]

  edges = List.filled_by(snapped.edges.size, edge => snapped.edge_segment(edge))
  Console.print("{edges}")                                // [(0, 0) to (40, 0), (40, 0) to (100, 0)]
  Console.print("{crossings.cut(edges).pieces(0).size}")  // 1

  // The greatest Int ends in 7, so its grid point is 3 beyond it.
  far = crossings.snap([Segment(0, 0, Int.max_value(), 0)], 10)
  _ = far.line(0) catch overflow {
    Console.print("{overflow}")  // the position of node 1 is beyond the range of an Int
  }
}
```

| Call | What it returns |
|-|-|
| `snapped.position(node)` | The node's grid point, as a Point: its column and its row, each times the spacing. |
| `snapped.edge_segment(edge)` | A Segment from the position of the edge's lesser node to that of its greater. |
| `snapped.line(segment)` | The positions of the nodes on the segment's path, in the path's order. |

Each fails with `PositionOverflow`, which names the `node`, if its answer needs a position that doesn't fit in an Int. That can only happen if the drawing comes within half a spacing of the least or the greatest Int. The rest of such a drawing still has its positions, and `nodes` has every column and row.

## Saving as JSON

A Point is an object with the numbers "x" and "y", and a Segment is an object with the points "from" and "to". Every digit is kept, though JavaScript and some other readers round a number of over 15 digits.

```stet
import geometry/crossings { Segment }
import json { Json }

data Layer is Json { name: Text, segments: List<Segment> }

fn main() {
  layer = Layer { name: "a", segments: [Segment(0, 0, 3, 1)] }
  text = json.encode(layer)
  Console.print(text)  // {"name":"a","segments":[{"from":{"x":0,"y":0},"to":{"x":3,"y":1}}]}
  Console.print("{json.decode<Layer>(text) == layer}")  // true
}
```

Reading fails with a `json.Error` if a field is missing, or a coordinate isn't an Int. An ExactPoint has no JSON form, so save the segments that it came from, or round it.

## How it works

Each formula is worked in fixed-size integers whose types give their widths: 64 bits and a sign for a difference, 129 for a cross product, 194 for a crossing's numerator, and up to 388 to compare two points (wide.stet). `cut` is a Bentley-Ottmann sweep (sweep/), and takes O(m log n) time for n segments whose paths have m points in all. It orders two points by float estimates only if they're too far apart for the estimates' errors to matter.

On one core of a Xeon, `meet` takes 35 to 60 ns for random segments. Cutting 2,000 segments at a million crossings takes 0.2 to 0.5 s, and cutting a million segments takes 0.4 to 2 s. The result takes about 130 bytes for each crossing. test/large_cuts.stet prints the times for `cut`.

`snap` runs the same sweep, and then another across just the columns that have nodes (sweep/columns.stet). It takes O(m log m) time, where m counts the points on both the cut paths and the snapped ones, so empty cells cost nothing. A million road segments take 1 to 3 s as a street map, and up to 10 s and about 600 MB if they're scattered and cross each other. 100,000 long parallel segments take under 1 s. test/large_roads.stet and test/large_snaps.stet print the times for `snap`, and for getting all the edges and lines as positions, which takes under 50 ms for a million segments.

**The memory that `snap` needs grows with the segments and the answer, and not with the number of crossings that share a cell. Its time does grow with those crossings,** since it visits each one. 10,000 segments that cross 25 million times in one cell take under 10 MB, but about 13 s, and twice as many would take four times as long.

**The answer itself can be huge if many long segments share a row of cells,** since each is bent through every node that it passes there. 10,000 level segments with no crossings, whose ends were scattered along one row, had 63 million nodes on their paths, and took 4 GB.

## What's proved

These hold for all coordinates, and for drawings of any size. on_paper.stet defines their terms, and laws.stet has those that are about several calls.

**Two segments, and exact points**

- What `meet` returns is exactly what the two segments have in common. A touch is at an end, a crossing isn't, and an overlap has some length.
- Swapping two segments, or reversing either, doesn't change `meet`'s answer.
- If three segments pass through one point, the crossings that `meet` finds between them are equal.
- `side_of`, `is_on`, `==`, `compare` and `compare_along` give the answers that unlimited precision would.
- `round` rounds each exact coordinate as asked, and the result fits an Int. By default it goes to the nearest, and a tie to the even one.
- None of those calls can overflow or panic. `meet` always finishes, and never allocates.

**Cutting a drawing**

- `cuts.points` has every end and every crossing, each just once and in order of x and then y, and nothing else. So however many segments pass through a point, it's one shared point.
- A segment's path has just the points that are on it, in order from its `from` to its `to`. Its pieces join each point of the path to the next.
- A segment is cut wherever `meet` says that another touches it, crosses it, or starts or stops overlapping it, and nowhere else.
- `segments_at` lists just the segments that a point is on, in order of index.
- The floats that `cut` uses as a shortcut never put two points in the wrong order (estimates.stet), and its search tree stays balanced.
- `cut` always finishes, and can't overflow or panic. Nor can `path`, `pieces` or `segments_at`, given an index that's in range.

**Snapping a drawing**

- `snap` fails if the spacing is less than 1, and never otherwise.
- The nodes are just the grid points whose cells hold an end or a crossing, each once, in order of column and then row.
- A path has just the nodes whose cells the given segment reaches, in the order that it reaches them, and is never empty.
- The edges are just the pairs of neighbors on the paths, each once, from its lesser node to its greater. The list is sorted, but that it's sorted by `from` and then `to` is only tested.
- `segments_at`, `segments_along` and `edges_of` agree with the paths, directions included, and are in the orders given above.
- Two edges meet only at a node that's an end of both, and no node is inside an edge.
- Segments that met still share a node.
- Each point of a snapped segment is at most half a spacing, in x and in y, from some point of the given one.
- Reordering or reversing the segments changes neither the nodes nor the edges.
- However many times a segment ends or crosses in one cell, `snap`'s list of those places has just one entry for them. How much memory it takes in all is only tested.
- `snap` always finishes, and can't overflow or panic, with any spacing. Nor can the calls on its result, given an index that's in range.

**Positions**

- `position`, `edge_segment` and `line` give exactly their nodes' grid points, for the spacing that `snap` was given, and in the orders given above. So a node has the same position in all three.
- Each fails if its answer needs a position that doesn't fit in a Point, and never otherwise.
- If you take some or all of a drawing's edges from `edge_segment` and `cut` them, each stays in one piece.

**Indexes**

- Each index in a path, a piece, an edge, a run, `segments_at` or a `PositionOverflow` is in range for its drawing, and `segment_count()` is the number of segments that were given.

**Where the proofs stop**

- They say nothing of how long `cut` or `snap` takes or how much memory it needs, and any call that allocates can run out of memory. The proofs for `round` and `snap` also leave out running out of stack.
- They assume the claims of Stet's own sorts and big integers.
- They don't show that `to_floats` is right, only that its shortcut for small numbers rounds nothing before it divides.

**In your own program**

Your release proves again whichever of these it needs, which takes a minute or two the first time that it uses `cut`, and two or three for `snap`. slow/users/claims_on_cutting.stet and slow/users/claims_on_snapping.stet show how to build claims of your own on them. Your proofs can be in any file, and can be about calls that your code never makes.

A file that says `must only panic explicitly` needs no proof or check to use an index that a drawing gave it, or the index of a given segment. It can look one up in that drawing's points, nodes, edges or given segments, or pass it back to that drawing's calls. It still has to check a number of its own, such as the 1 in `cuts.path(0)[1]`. slow/users/every_lookup.stet has each kind of lookup.

There are three limits:

- A file that says `must not panic` can't call `cut`, `snap`, `round`, `to_floats`, `x()` or `y()`. One that says `must only panic explicitly` can. You can also write `claim never panics` on a function that calls `cut`. If it calls `snap` or `round`, write `claim never panics except ["deep recursion"]`.
- Only the function that calls `cut` or `snap` knows which list the drawing came from. So if you wrap that call, make the wrapper an `inline fn`. If you pass both the drawing and the list to a function, give that `require drawing.segment_count() == segments.size`. Lookups in the drawing itself need neither.
- Your proofs aren't told that `meet` always returns. So if one uses the law `cuts_are_where_segments_meet`, copy that law's `require` about `meet` into it, as slow/users/claims_on_cutting.stet does.

## What's checked as it runs

- `x()` and `y()` have exactly the point's value, and a positive denominator. That's checked on every call: they'd panic if the big integers' `gcd`, which isn't proved, didn't divide both numbers.
- `path`, `pieces`, `segments_at`, `segments_along`, `edges_of`, `position`, `edge_segment` and `line` panic if their index is out of range.
- `cut`, `snap` and `edges_of` check that the indexes in their answers are in range. That's proved never to fail, but your release needs the check in order to accept your lookups.

## What's only tested

- That `to_floats()` gives the nearest floats. They're compared with their neighbors in exact fractions, for random crossings and on both sides of each limit of the quick division.
- That `x()` and `y()` are in lowest terms, that neither they nor `to_floats()` panic, and how points are printed.
- That `Segment(x1, y1, x2, y2)` puts its four numbers in the right places. The claims start from the segment that it builds.
- Which node a `PositionOverflow` names.
- How points and segments are written and read as JSON.
- That `cut` is fast. test/large_cuts.stet cuts drawings of up to a million segments, and several would never finish in quadratic time.
- That `snap` is fast. test/large_roads.stet snaps a million road segments on four grids, and test/large_snaps.stet has parallel segments that pass through up to 10^17 empty cells each.
- That `snap`'s memory goes by the segments and the answer. tests/snapping_memory.tests snaps crowds of many shapes under such a limit, test/snap_memory.stet snaps a million crossings, and slow/snap_memory.stet snaps 25 million.
- That a program which adds this package can be released. slow/run.sh tries that, with each law, each call and each kind of index. The gate doesn't run it, so run it after any change to a claim or a proof.

The tests also compare `meet`, the exact points, `cut`, `snap` and the positions with a plain version in big fractions, on drawings full of shared points, overlaps and near misses. It shares nothing with on_paper.stet, so it's a check on the claims too.
