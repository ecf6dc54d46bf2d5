// Looks up a cut drawing's points by the indexes that it gives, with no proof or check.

import crossings { Segment }

fn main() {
  cuts = crossings.cut([Segment(0, 0, 3, 1), Segment(0, 1, 3, 0)])
  for at in cuts.path(0) { Console.print("{cuts.points[at]}") }
  for piece in cuts.pieces(0) {
    Console.print("{cuts.points[piece.from]} to {cuts.points[piece.to]}")
  }
}
