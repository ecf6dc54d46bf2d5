# Reviews

## 2027-01-07, at fe1643b

**No bug found.** The last list has three limits that could hurt a user, for the owner to decide.

### What I tried

All of it ran in programs that add the package as a user would. None is committed.

- **Answers.** The built program agreed with a separate Python model in exact fractions on 60,000 drawings (730,000 points). That covered `meet`, `cut`, the comparisons, all seven roundings, floats bit for bit, printing, `snap`, the three position calls, which node an overflow names, and cutting the edges again. The drawings had shared points, overlaps, repeats, segments of no length, ties on cell borders and corners, near parallels, coordinates at the limits of an Int, and spacings from the least Int to the greatest.
- **Size.** 24 large drawings, most of a million segments and many on several grids: streets, scatter, hatching, stars, copies, one row, one column and a far outlier. Each was cut in under 5 s and snapped in under 15 s, and its edges stayed whole when cut again. The slowest to snap was a random walk of a million steps, with 2.4 million crossings.
- **Use.** slow/as_a_user.sh passes, which runs README.md's three examples, and the demo runs. A program that says `must only panic explicitly` and calls `snap`, the position calls and `cut` can be released. A negative index panics.
- **Claims.** Listing the edges by their greater node first passes every proof, and fails three tests.

### For the owner to decide

1. **A coarse grid doesn't make a crowded drawing cheap to snap.** `snap` pays for every exact crossing, even when nearly all share a few cells. README.md's O(m log m) allows this, but many recorded trips along one road would run into it. Take n segments from (0, a) to (100,000,000, b), with a and b random within ±100,000, each x moved by up to 1,000, and a spacing of 1,000,000. The answer is always 101 nodes and 100 edges, with 101 nodes on each path. Each doubling of n takes about four times the time and memory:

   | Segments | Time | Memory |
   |-|-|-|
   | 5,000 | 7 s | 0.8 GB |
   | 10,000 | 30 s | 3 GB |
   | 20,000 | 159 s | 12 GB |

2. **One position beyond an Int costs a segment its whole line** (the open question in NOTES.md). (0, 0) to (9223372036854775807, 0) snaps with spacing 2, and then `line(0)` fails with `PositionOverflow`. So a guide line that's drawn out to the greatest Int to mean "endless" may have no line. It's never silent: in the random drawings, just the calls that needed such a position failed.
3. **Points and Segments can't be saved as JSON directly,** though the ticket's users want to store them. A user's record with a `List<Segment>` can't say `is json.Json`, and `Point is json.Json` is refused outside this package. They have to copy the numbers into a type of their own.
