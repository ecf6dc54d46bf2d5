# Notes

## Open questions about the spec

None.

## Rules that must always hold

1. Two segments are said to cross, touch, overlap or miss just as they would on paper, however close the call.
2. Swapping two segments, or reversing either, never changes how they're said to meet, or where.
3. No coordinates or grid spacing overflow the arithmetic.
4. A crossing point is exactly on both its segments. Comparing it with another point, or testing it against a line, never rounds.
5. Three or more lines through one point yield exactly one shared point, and two different points are never merged, unless the caller snaps them.
6. Each segment is cut wherever it meets another and nowhere else, and its cuts come in order from its first end to its second.
7. Nothing is rounded until the caller asks, and then only once.
8. A program that uses this package as README.md says can be released, whichever calls and laws it uses, and wherever it keeps its proofs.
9. In a snapped drawing, two edges meet only at a node that's an end of both, and no node lies inside an edge.
10. Segments that met before snapping still share a node.
11. No point of a snapped segment is more than half a spacing, in x or in y, from some point of the given one.
12. Reordering or reversing the segments changes neither the nodes nor the edges.
13. The time to snap doesn't grow with the number of empty cells that a segment passes through.
14. A position is exactly its node's grid point, and a node has the same position by itself, as an end of an edge and on a segment's line.
15. Cutting a snapped drawing's edges, taken as segments between their nodes' positions, leaves each in one piece.
16. The memory that snapping needs grows with the segments given and the answer returned, and not with the number of crossings that share a cell.
17. Every index that a cut or snapped drawing gives is in range for that drawing, and so is the index of each given segment. A file that must only panic explicitly can use them with no proof or check of its own.

## Other rules that a user would notice

- An overlap runs from its lesser end to its greater, by x and then y, whichever way the segments run.
- A segment whose ends are the same is that one point. It touches or misses, and it cuts a segment that it lies on.
- A segment with no length has no direction. Every point is `:on` its line, and all points tie along it. Its path has one point, and it has no pieces.
- `compare_along` accepts points that are off the segment, and orders them by where they're directly to one side of its line.
- `cut` doesn't merge segments that overlap or repeat. Each gets its own pieces, between the same points.
- `cuts.points` is the same list, however the segments are ordered or reversed.
- `segments_at` lists segments in order of index.
- A point that `round` returns may be off its segment, and two points may round to one. Nothing is cut again after `round`.
- A grid's spacing is any Int from 1 up. Snapping refuses any other, even with no segments, by a failure that the caller can catch.
- A grid point's cell is the square around it, one spacing wide. A point on a border belongs to the greater column or row, and a crossing's cell comes from its exact position.
- The nodes are the grid points whose cells hold an end or a crossing, each once, in order of column and then row.
- A snapped path has each node whose cell holds any point of the given segment, in the order in which the segment reaches them.
- An edge joins two nodes that are neighbors on some path. Each is listed once, from its lesser node to its greater, in order of the lesser and then the greater.
- An edge's segments come in order of index, and a segment's edges in the order of its path. Both say whether the segment runs with the edge or against it.
- An edge as a segment runs from its lesser node's position to its greater's. A segment's line has the position of each node on its path, in the path's order.
- If a position doesn't fit in a Point, `snap` still succeeds. Just the calls that need that position fail, in a way that the caller can catch, and the failure names its node. For an edge or a line, that's the first such node along it.
- Snapping takes seconds for a million road segments on any grid, or for 100,000 long, slanting, parallel ones that are several cells apart.
