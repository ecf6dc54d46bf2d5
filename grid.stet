// The cells of a grid, and which of them a point or a segment is in.

part of crossings

// A grid point is a Point whose x is a column and whose y is a row. It stands at those times the
// spacing, in the middle of its cell. A cell has its left and bottom borders, but not the others.
internal data Grid { spacing: Int } where spacing >= 1

// A cell's borders. They're given in halves, which makes them whole numbers.
internal data Cell { left: i128, right: i128, bottom: i128, top: i128 }

internal fn Grid.cell(self, point: Point) -> Cell {
  claim result.square() == point.square(@spacing)
  claim never panics

  Cell {
    left: @border_before(point.x),
    right: @border_after(point.x),
    bottom: @border_before(point.y),
    top: @border_after(point.y),
  }
}

internal fn Grid.border_before(self, line: Int) -> i128 {
  claim result == border(line, @spacing)
  claim never panics

  (in_halves(line) - 1) * @spacing
}

internal fn Grid.border_after(self, line: Int) -> i128 {
  claim result == border(line + 1, @spacing)
  claim never panics

  (in_halves(line) + 1) * @spacing
}

// Returns the grid point whose cell holds a point.
internal fn Grid.nearest(self, point: ExactPoint) -> Point {
  claim point.spot().is_in_cell(result, @spacing)
  claim never panics except ["deep recursion"]

  Point { x: @line_near(point.scaled_x, point.scale), y: @line_near(point.scaled_y, point.scale) }
}

// Returns the column or row that holds `scaled / scale`.
fn Grid.line_near(self, scaled: Wide<194>, scale: Wide<129>) -> Int {
  proved require is_coordinate(scaled.value(), scale.value())
  claim is_in_band(scaled.value(), scale.value(), result, @spacing)
  claim never panics except ["deep recursion"]

  halves = floor_in_halves(scaled, scale)
  line = (halves + @spacing).floor_div(in_halves(@spacing))
  Int(line)
}

// Rounds a coordinate down to a whole number of halves. Every border is at one of those, so this
// never moves it to another cell.
fn floor_in_halves(scaled: Wide<194>, scale: Wide<129>) -> i128 {
  proved require is_coordinate(scaled.value(), scale.value())
  claim result * scale.value() <= 2 * scaled.value() < (result + 1) * scale.value()
  claim 2 * Int.min_value() <= result <= 2 * Int.max_value()
  claim never panics except ["deep recursion"]

  floor = rounded(scaled, scale, :floor)
  rest = scaled.minus(wide.of(floor).times(scale))
  in_halves(floor) + Int(not rest.plus(rest).minus(scale).is_negative())
}

internal fn in_halves(coordinate: Int) -> i128 { 2 * i128(coordinate) }

// Whether an ascending segment passes under this cell, given that it reaches the cell's column. It
// may touch the bottom right corner, which belongs to the next column.
internal fn Cell.is_above(self, segment: Segment) -> Bool {
  claim result == segment.passes_under(@square())
  claim never panics

  in_halves(max(segment.from.y, segment.to.y)) < @bottom
    or (segment.from.x < segment.to.x
      and segment.compare_height(@left, @bottom) < 0
      and segment.compare_height(@right, @bottom) <= 0)
}

// Whether it passes over this cell, or along the top, which belongs to the next row.
internal fn Cell.is_below(self, segment: Segment) -> Bool {
  claim result == segment.passes_over(@square())
  claim never panics

  in_halves(min(segment.from.y, segment.to.y)) >= @top
    or (segment.from.x < segment.to.x
      and segment.compare_height(@left, @top) >= 0
      and segment.compare_height(@right, @top) >= 0)
}

// Whether this segment's line is under the other's at an x, which is given in halves. Both have to
// run from left to right.
internal fn Segment.is_under(self, other: Segment, x: i128) -> Bool {
  claim result == @is_under_at(other, x)
  claim never panics

  @scaled_height(x).times(other.dx()).compare(other.scaled_height(x).times(@dx())) < 0
}

// Returns -1, 0 or 1, as the line through this segment passes under (x, y), through it or over it.
// The segment has to run from left to right, and the point is given in halves.
fn Segment.compare_height(self, x: i128, y: i128) -> Int {
  claim (result < 0) == (@height(x) < @width() * y) and (result > 0) == (@height(x) > @width() * y)
  claim never panics

  @scaled_height(x).compare(@dx().times(wide.of_i128(y)).widened())
}

// Returns the y of this segment's line at an x, both in halves, times the segment's width.
inline fn Segment.scaled_height(self, x: i128) -> Wide<193> {
  claim result.value() == @height(x)

  run = wide.of_i128(x).minus(wide.of_i128(in_halves(@from.x)))
  @dx().times(wide.of_i128(in_halves(@from.y))).plus(@dy().times(run))
}

// Whether this segment reaches one cell before another, given that it reaches both. It never turns
// back, in x or in y.
fn Segment.reaches_first(self, a: Point, b: Point) -> Bool {
  claim result == @puts_first(a, b)

  if a.x != b.x { return (a.x < b.x) == (@from.x <= @to.x) }
  a.y != b.y and (a.y < b.y) == (@from.y <= @to.y)
}
