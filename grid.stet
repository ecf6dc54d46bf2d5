// The cells of a grid, and which of them a point or a segment is in.

part of crossings

// A grid point is a Point whose x is a column and whose y is a row. It stands at those times the
// spacing, in the middle of its cell. A cell has its left and bottom borders, but not the others.
internal data Grid { spacing: Int } where spacing >= 1

// Returns the grid point whose cell holds a point.
internal fn Grid.nearest(self, point: ExactPoint) -> Point {
  Point {
    x: @line_near(floor_in_halves(point.scaled_x, point.scale)),
    y: @line_near(floor_in_halves(point.scaled_y, point.scale)),
  }
}

// Returns the column or row that holds a coordinate, which is given in halves.
fn Grid.line_near(self, halves: i128) -> Int {
  Int((halves + @spacing).floor_div(2 * i128(@spacing)))
}

// Rounds a coordinate down to a whole number of halves. Every border is at one of those, so this
// never moves it to another cell.
fn floor_in_halves(scaled: Wide<194>, scale: Wide<129>) -> i128 {
  floor = rounded(scaled, scale, :floor)
  rest = scaled.minus(wide.of(floor).times(scale))
  2 * i128(floor) + Int(not rest.plus(rest).minus(scale).is_negative())
}
