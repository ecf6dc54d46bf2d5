# Notes

## Open questions about the spec

- **Are 64-bit coordinates signed?** Taken as yes: any Int, from -2^63 to 2^63 - 1.
- **Is a segment whose ends are the same point allowed?** Taken as yes, since real drawings have them. It's that one point, so it touches or misses, and it cuts a segment that it lies on.
- **Does "cut at all its crossings" include touches and overlaps?** Taken as yes. Otherwise a T junction would be a shared point of only one of its two segments.
- **Should a caller be able to print a Meeting whole?** Taken as no: another project's `"{meet(a, b)}"` doesn't compile, though it does in this package's tests. A line for `Shown` would allow it, and would fix its wording.
- **Should `cut` be usable under `must not panic`?** Taken as not needed, since a caller can claim `never panics` of it. Allowing it would mean proving about 50 guards again, one by one.

## Rules that must always hold

1. Two segments are said to cross, touch, overlap or miss just as they would on paper, however close the call.
2. Swapping two segments, or reversing either, never changes how they're said to meet, or where.
3. No coordinates overflow the arithmetic.
4. A crossing point is exactly on both its segments. Comparing it with another point, or testing it against a line, never rounds.
5. Three or more lines through one point yield exactly one shared point, and two different points are never merged.
6. Each segment is cut wherever it meets another and nowhere else, and its cuts come in order from its first end to its second.
7. Nothing is rounded until the caller asks, and then only once.
8. A program that adds this package can be released, whichever calls and laws it uses.

## Other rules that a user would notice

- An overlap runs from its lesser end to its greater, by x and then y, whichever way the segments run.
- A segment with no length has no direction. Every point is `:on` its line, and all points tie along it. Its path has one point, and it has no pieces.
- `compare_along` accepts points that are off the segment, and orders them by where they're directly to one side of its line.
- Segments that overlap or repeat aren't merged. Each gets its own pieces, between the same points.
- `cuts.points` is the same list, however the segments are ordered or reversed.
- `segments_at` lists segments in order of index.
- A rounded point may be off its segment, and two points may round to one. Nothing is cut again after rounding.
