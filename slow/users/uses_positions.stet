// Takes a snapped drawing back to its own coordinates, and cuts its edges.

import crossings { Segment }

fn main() {
  snapped = crossings.snap([Segment(0, 0, 100, 0), Segment(98, 3, 41, 2)], 10)
  Console.print("{snapped.nodes[1]} is at {snapped.position(1)}")
  Console.print("{snapped.line(1)}")

  edges = List.filled_by(snapped.edges.size, edge => snapped.edge_segment(edge))
  Console.print("{edges}")
  Console.print("{crossings.cut(edges).pieces(0).size}")

  // The greatest Int ends in 7, so its grid point is 3 beyond it.
  far = crossings.snap([Segment(0, 0, Int.max_value(), 0)], 10)
  _ = far.line(0) catch overflow { Console.print("{overflow}") }
}
