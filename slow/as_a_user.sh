#!/bin/sh
# Does what a user does: adds the package to a new program, releases that, and runs it.
#
# A user's release proves the package's claims again. It takes less for granted than `stet prove`
# does here, and doesn't get proofs/found/, so only this shows that they can ship. Run it from the
# project's top, after any change to a claim or a proof. It takes about twelve minutes.
set -eu

# A law is only proved again if it's used, so the users' programs have to use them all.
for law in $(sed -n 's/^pub proof fn \([a-z_]*\).*/\1/p' laws.stet); do
  grep -q "crossings.$law(" slow/user.stet slow/snapping_user.stet ||
    { echo "no user's program uses $law"; exit 1; }
done

. slow/new_user.sh

# Prints one of README.md's examples, counting from 1.
readme_example() {
  awk -v wanted="$1" '/^```/ { inside = ($0 == "```stet" && ++seen == wanted); next } inside' \
    "$package/README.md"
}

echo "Releasing README.md's example of cutting"
readme_example 1 >src/main.stet
expect_release_to_print <<'END'
(10/3, 10/3)
on
(3, 3)
right
(0, 0) to (10/3, 10/3)
(10/3, 10/3) to (10, 10)
[0, 1, 2]
END

echo "Releasing README.md's example of snapping"
readme_example 2 >src/main.stet
expect_release_to_print <<'END'
[(0, 0), (4, 0), (10, 0)]
(0, 0) to (4, 0): [High Street with_edge]
(4, 0) to (4, 6): [Mill Lane with_edge]
(4, 0) to (10, 0): [High Street with_edge, bus route against_edge]
END

echo "Releasing README.md's example of positions"
readme_example 3 >src/main.stet
expect_release_to_print <<'END'
(4, 0) is at (40, 0)
[(100, 0), (40, 0)]
[(0, 0) to (40, 0), (40, 0) to (100, 0)]
1
the position of node 1 is beyond the range of an Int
END

echo "Releasing README.md's example of JSON"
readme_example 4 >src/main.stet
expect_release_to_print <<'END'
{"name":"a","segments":[{"from":{"x":0,"y":0},"to":{"x":3,"y":1}}]}
true
END

echo "Releasing slow/user.stet"
users_copy user.stet >src/main.stet
expect_release_to_print <<'END'
true [0, 1]
3/2 1/2 (2, 0) (1.5, 0.5)
true true (1, 0)
END

echo "Releasing slow/snapping_user.stet"
users_copy snapping_user.stet >src/main.stet
expect_release_to_print <<'END'
[(0, 0), (4, 0), (10, 0)] [2, 1] [0, 1]
[Run { edge: 1, segment: 1, direction: against_edge }] [with_edge, against_edge] [Edge { from: 0, to: 1 }, Edge { from: 1, to: 2 }]
(40, 0) (0, 0) to (40, 0) [(100, 0), (40, 0)]
a grid's spacing has to be at least 1, not 0
END
