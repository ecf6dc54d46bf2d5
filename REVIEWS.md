# Reviews

## 2027-01-07, at 9f48c72

**One bug:** some users can't release their programs. I found no wrong answer.

### Bug: a user who keeps their laws in a file of their own can't release

**Input.** Run `stet new user tool empty`, and in that folder, `stet add DIR geometry/crossings`. Write these two files, and run `stet release`.

```stet
// src/main.stet
import geometry/crossings { Segment, meet }

fn main() {
  Console.print("{meet(Segment(0, 0, 3, 1), Segment(0, 1, 3, 0)) is :cross(_)}")
}
```

```stet
// src/proved.stet
import geometry/crossings { Segment, meet }

pub proof fn swapping(a: Segment, b: Segment) {
  claim meet(b, a) == meet(a, b)

  crossings.order_is_ignored(a, b)
}
```

**The right answer** is a release. NOTES.md's rule 8 says that a program which adds this package can be released, whichever calls and laws it uses. The claim is word for word one of that law's, and Stet's guide to libraries puts claims about several calls in proved.stet.

**What happened.** It exits with 1 and builds nothing. `stet prove` fails too, and neither says which claim is missing:

```
src/proved.stet:4: not proved: the prover wasn't run on it, because it assumes a claim that isn't confirmed
release: FAILED: the claim at src/proved.stet:4 isn't proved.
```

**How far it goes.**

- It hits 6 of the 12 laws, which are those that speak of `meet` or `cut`: `meeting_is_what_both_have`, `order_is_ignored`, `three_segments_share_one_point`, `cuts_are_where_segments_meet`, `paths_share_their_points` and `cutting_leaves_edges_whole`. To see them all, put the `proof fn`s of slow/user.stet and slow/snapping_user.stet in src/proved.stet, and have `main` call `meet`, `cut` and `snap`. With the same proofs in src/main.stet, it's released.
- A user's library with that proved.stet fails in the same way. So does a program of one file that has the proof, but whose code only calls `side_of`.
- It doesn't help to rename the file, import it from main.stet, pass `--fresh`, or first run `stet prove deps`, which passes.
- The example is released once proved.stet also has an unused `pub fn` that calls `meet`. I didn't find out whether the fault is the package's or the toolchain's.

### What I tried

All of it ran in programs that add the package as a user would. None is committed.

- **Releases.** Each law and each claim that slow/ builds on, alone in a program, which found the bug. Also `must not panic`, `must only panic explicitly`, `claim never panics`, a library built on this one, and releases for Python and Wasm.
- **Built answers.** 30,000 drawings agreed with a new Python model in exact fractions, on `meet`, `cut`, `snap`, `line`, every rounding, floats and printing. They had crossings on or just off the midpoint between two floats, Fibonacci slopes, huge common factors, coordinates next to powers of two, and small drawings sheared nearly flat. Development, plain, release, JavaScript and Wasm builds all gave the same answers.
- **Other uses.** `cut` and `snap` in a `const`, 16 tasks reading one snapped drawing, an empty drawing, and `==` on one crossing's different forms inside lists, tuples and records. The compiler refuses to edit a result, or to put ExactPoints or Meetings in a Set.
- **Changing one argument.** Seven shapes of 200,000 segments, including fans, spirals and combs, each as drawn, with x and y swapped, and moved by 2^62, on four grids. None took over 2.5 s.

### For the owner to decide

The last review's three limits still stand. These two are new.

1. **A grid of middling size can cost gigabytes, even if nothing crosses.** NOTES.md only promises speed for parallels that are several cells apart, so I tried closer ones. Take 10,000 level segments, one at each y from 0, each from a random x down to -10^9 to a random x up to 10^9. Each is bent through every node in its row that it passes, so the answer itself is huge, and doubling the segments more than triples it. README.md's O(m log m) allows this. But someone who snaps dense hatching for each zoom level could run out of memory at just a few of them, and can't set a limit.

   | Spacing | Nodes on all paths | Time | Memory |
   |-|-|-|-|
   | 1 | 20,000 | 28 ms | 13 MB |
   | 1,000 | 9.5 million | 2 s | 0.6 GB |
   | 100,000 | 63 million | 15 s | 4 GB |
   | 1,000,000,000 | 20,000 | 19 ms | 13 MB |

2. **Under `must only panic explicitly`, the package's own indexes aren't known to be in range.** README.md says that such a file can call `cut` and `snap`, and it can. But a release then refuses `cuts.points[at]` for an `at` from `cuts.path`, `cuts.points[piece.from]` and `snapped.nodes[edge.from]`. None of README.md's three examples can be released with that line added, partly for their fixed indexes. `cuts.points.get(at) else panic("…")` works.

## 2027-01-07, at fe1643b

**No bug found.** The last list has three limits that could hurt a user, for the owner to decide.

### What I tried

All of it ran in programs that add the package as a user would. None is committed.

- **Answers.** The built program agreed with a separate Python model in exact fractions on 60,000 drawings (730,000 points). That covered `meet`, `cut`, the comparisons, all seven roundings, floats bit for bit, printing, `snap`, the three position calls, which node an overflow names, and cutting the edges again. The drawings had shared points, overlaps, repeats, segments of no length, ties on cell borders and corners, near parallels, coordinates at the limits of an Int, and spacings from the least Int to the greatest.
- **Size.** 24 large drawings, most of a million segments and many on several grids: streets, scatter, hatching, stars, copies, one row, one column and a far outlier. Each was cut in under 5 s and snapped in under 15 s, and its edges stayed whole when cut again. The slowest to snap was a random walk of a million steps, with 2.4 million crossings.
- **Use.** slow/as_a_user.sh passes, which runs README.md's three examples, and the demo runs. A program that says `must only panic explicitly` and calls `snap`, the position calls and `cut` can be released. A negative index panics.
- **Claims.** Listing the edges by their greater node first passes every proof, and fails three tests.

### For the owner to decide

1. **A coarse grid doesn't make a crowded drawing cheap to snap.** `snap` pays for every exact crossing, even when nearly all share a few cells. README.md's O(m log m) allows this, but many recorded trips along one road would run into it. Take n segments from (0, a) to (100,000,000, b), with a and b random within ±100,000, each x moved by up to 1,000, and a spacing of 1,000,000. The answer is always 101 nodes and 100 edges, with 101 nodes on each path. Each doubling of n takes about four times the time and memory:

   | Segments | Time | Memory |
   |-|-|-|
   | 5,000 | 7 s | 0.8 GB |
   | 10,000 | 30 s | 3 GB |
   | 20,000 | 159 s | 12 GB |

2. **One position beyond an Int costs a segment its whole line** (the open question in NOTES.md). (0, 0) to (9223372036854775807, 0) snaps with spacing 2, and then `line(0)` fails with `PositionOverflow`. So a guide line that's drawn out to the greatest Int to mean "endless" may have no line. It's never silent: in the random drawings, just the calls that needed such a position failed.
3. **Points and Segments can't be saved as JSON directly,** though the ticket's users want to store them. A user's record with a `List<Segment>` can't say `is json.Json`, and `Point is json.Json` is refused outside this package. They have to copy the numbers into a type of their own.
