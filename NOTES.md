# Notes

## Open questions about the spec

None.

## Rules that must always hold

1. Two segments are said to cross, touch, overlap or miss just as they would on paper, however close the call.
2. Neither the order of the segments nor their directions change how or where they meet, the points of a cut drawing, or the nodes and edges of a snapped one.
3. No coordinates or grid spacing overflow the arithmetic.
4. A crossing point is exactly on both its segments. Nothing is rounded until the caller asks, and then only once, so comparing points or testing one against a line never rounds.
5. Three or more lines through one point yield exactly one shared point, and two different points are never merged, unless the caller snaps them.
6. Each segment is cut wherever it meets another and nowhere else, and its cuts come in order from its first end to its second.
7. In a snapped drawing, two edges meet only at a node that's an end of both, and no node lies inside an edge. So cutting the edges, as segments between their nodes' positions, leaves each in one piece.
8. Segments that met before snapping still share a node.
9. No point of a snapped segment is more than half a spacing, in x or in y, from some point of the given one.
10. A position is exactly its node's grid point, and a node has the same position by itself, as an end of an edge and on a segment's line.
11. The time to snap doesn't grow with the number of empty cells that a segment passes through.
12. The memory that snapping needs grows with the segments given and the answer returned, and not with the number of crossings that share a cell.
13. A program that uses this package as README.md says can be released, whichever calls and laws it uses, and wherever it keeps its proofs.
14. Every index that a cut or snapped drawing gives is in range for that drawing, and so is the index of each given segment. A file that must only panic explicitly can use them with no proof or check of its own, with two exceptions for a drawing that's used with its list: a wrapper around `cut` or `snap` has to be `inline`, and a function that's handed both needs one `require`.

## Other rules that a user would notice

- An overlap runs from its lesser end to its greater, by x and then y, whichever way the segments run.
- A segment whose ends are the same is that one point. It touches or misses, and it cuts a segment that it lies on. Every point is `:on` its line, and all points tie along it. Its path has one point, and it has no pieces.
- `compare_along` accepts points that are off the segment, and orders them by where they're directly to one side of its line.
- `cut` doesn't merge segments that overlap or repeat. Each gets its own pieces, between the same points.
- A bad spacing is refused even if there are no segments.
- If several positions on an edge or a line don't fit in a Point, the failure names the first such node along it.
