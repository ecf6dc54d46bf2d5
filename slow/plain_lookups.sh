#!/bin/sh
# Releases programs that must only panic explicitly, and use the package's indexes with no proof or
# check of their own.
#
# Run it from the project's top, after any change to a claim or a proof.
set -eu

. slow/new_user.sh

echo "Releasing lookups in a cut drawing"
cat >src/main.stet <<'END'
must only panic explicitly

import geometry/crossings { Segment }

fn main() {
  cuts = crossings.cut([Segment(0, 0, 3, 1), Segment(0, 1, 3, 0)])
  for at in cuts.path(0) { Console.print("{cuts.points[at]}") }
  for piece in cuts.pieces(0) {
    Console.print("{cuts.points[piece.from]} to {cuts.points[piece.to]}")
  }
}
END
expect_release_to_print <<'END'
(0, 0)
(3/2, 1/2)
(3, 1)
(0, 0) to (3/2, 1/2)
(3/2, 1/2) to (3, 1)
END

echo "Releasing lookups in a snapped drawing"
cat >src/main.stet <<'END'
must only panic explicitly

import geometry/crossings { Point, Segment }

fn main() {
  roads = [Segment(0, 0, 100, 0), Segment(98, 3, 41, 2), Segment(40, 4, 40, 60)]
  snapped = crossings.snap(roads, 10)
  for edge in snapped.edges {
    Console.print("{snapped.nodes[edge.from]} and {snapped.nodes[edge.to]}")
  }

  for node in snapped.path(1) { Console.print("{snapped.nodes[node]} at {snapped.position(node)}") }
  for run in snapped.edges_of(1) {
    Console.print("{snapped.segments_along(run.edge).map(other => roads[other.segment])}")
  }

  for node in snapped.path(1) {
    if snapped.nodes[node] != Point { x: 4, y: 0 } { continue }
    Console.print("{snapped.segments_at(node).map(road => roads[road])}")
  }
}
END
expect_release_to_print <<'END'
(0, 0) and (4, 0)
(4, 0) and (4, 6)
(4, 0) and (10, 0)
(10, 0) at (100, 0)
(4, 0) at (40, 0)
[(0, 0) to (100, 0), (98, 3) to (41, 2)]
[(0, 0) to (100, 0), (98, 3) to (41, 2), (40, 4) to (40, 60)]
END

echo "Releasing slow/indexing_user.stet"
{ echo "must only panic explicitly"; users_copy indexing_user.stet; } >src/main.stet
release_and_run
