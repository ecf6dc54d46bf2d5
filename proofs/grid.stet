// Why testing a cell's corners says whether a segment reaches it.

part of crossings

// A cell's borders, in halves.
internal spec data Square { left: Int, right: Int, bottom: Int, top: Int }

internal spec fn Cell.square(self) -> Square {
  Square { left: @left, right: @right, bottom: @bottom, top: @top }
}

// The border before a column or a row, in halves.
internal spec fn border(line: Int, spacing: Int) -> Int {
  opaque
  (2 * line - 1) * spacing
}

internal spec fn Point.square(self, spacing: Int) -> Square {
  Square {
    left: border(@x, spacing),
    right: border(@x + 1, spacing),
    bottom: border(@y, spacing),
    top: border(@y + 1, spacing),
  }
}

internal proof fn borders_rise(a: Int, b: Int, spacing: Int) {
  require spacing >= 1
  claim (border(a, spacing) < border(b, spacing)) == (a < b)
  claim (border(a, spacing) <= border(b, spacing)) == (a <= b)
}

spec fn Square.has(self, spot: Spot) -> Bool {
  @left * spot.scale <= 2 * spot.x < @right * spot.scale
    and @bottom * spot.scale <= 2 * spot.y < @top * spot.scale
}

internal spec fn Segment.width(self) -> Int { @to.x - @from.x }

// The y of a segment's line at an x, both in halves, times the segment's width.
internal spec fn Segment.height(self, x: Int) -> Int {
  @width() * 2 * @from.y + (@to.y - @from.y) * (x - 2 * @from.x)
}

internal spec fn Segment.passes_under(self, square: Square) -> Bool {
  opaque
  2 * max(@from.y, @to.y) < square.bottom
    or (@width() > 0
      and @height(square.left) < @width() * square.bottom
      and @height(square.right) <= @width() * square.bottom)
}

internal spec fn Segment.passes_over(self, square: Square) -> Bool {
  opaque
  2 * min(@from.y, @to.y) >= square.top
    or (@width() > 0
      and @height(square.left) >= @width() * square.top
      and @height(square.right) >= @width() * square.top)
}

internal spec fn Segment.passes_through(self, square: Square) -> Bool {
  square.left <= 2 * @to.x
    and 2 * @from.x < square.right
    and not @passes_under(square)
    and not @passes_over(square)
}

proof fn reaching_is_passing_through(segment: Segment, node: Point, spacing: Int) {
  require spacing >= 1

  spec (ends, square) = (segment.ascending(), node.square(spacing))
  claim segment.reaches(node, spacing) == ends.passes_through(square)

  prove every spot: Spot {
    if spot.is_on(segment) and spot.is_in_cell(node, spacing) { ends.passes_through(square) }
  } by {
    cell_is_square(spot, node, spacing)
    common_point_shows_passing(ends, square, spot)
  }

  if ends.passes_through(square) { entry_point_is_inside(ends, square) }
}

proof fn cell_is_square(spot: Spot, node: Point, spacing: Int) {
  claim spot.is_in_cell(node, spacing) == node.square(spacing).has(spot)
}

proof fn common_point_shows_passing(segment: Segment, square: Square, spot: Spot) {
  require segment.from <= segment.to, spot.is_on(segment), square.has(spot)
  claim segment.passes_through(square)

  (width, rise, scale) = (segment.width(), segment.to.y - segment.from.y, spot.scale)
  (behind, ahead) = (2 * spot.x - square.left * scale, square.right * scale - 2 * spot.x)
  prove segment.height(square.left) * scale == width * 2 * spot.y - rise * behind
  prove segment.height(square.right) * scale == width * 2 * spot.y + rise * ahead
  prove square.left <= 2 * segment.to.x and 2 * segment.from.x < square.right
  prove 2 * max(segment.from.y, segment.to.y) >= square.bottom
  prove 2 * min(segment.from.y, segment.to.y) < square.top
  if width > 0 {
    prove width * square.bottom * scale <= width * 2 * spot.y < width * square.top * scale
    if rise > 0 {
      prove segment.height(square.right) > width * square.bottom
      prove segment.height(square.left) < width * square.top
    } else {
      prove segment.height(square.left) >= width * square.bottom
      prove segment.height(square.right) < width * square.top
    }
  }
}

// Returns the first point of an ascending segment that's in a square, or one that's just inside if
// the segment comes in through the top.
spec fn entry_point(segment: Segment, square: Square) -> Spot {
  opaque
  (width, rise) = (max(segment.width(), 1), (segment.to.y - segment.from.y))
  across = 2 * max(rise.abs(), 1) * (square.left - 2 * segment.from.x)
  up = if rise > 0 {
    2 * width * (square.bottom - 2 * segment.from.y)
  } else {
    2 * width * (2 * segment.from.y - square.top) + 1
  }

  part_way(segment, max(0, max(across, up)), 4 * width * max(rise.abs(), 1))
}

proof fn entry_point_is_inside(segment: Segment, square: Square) {
  require segment.from <= segment.to, segment.passes_through(square)
  require square.left < square.right, square.bottom < square.top
  claim entry_point(segment, square).is_on(segment) and square.has(entry_point(segment, square))

  (width, rise) = (segment.width(), segment.to.y - segment.from.y)
  (w, h) = (max(width, 1), max(rise.abs(), 1))
  (left, right) = (square.left - 2 * segment.from.x, square.right - 2 * segment.from.x)
  (bottom, top) = (square.bottom - 2 * segment.from.y, square.top - 2 * segment.from.y)
  share = max(0, max(2 * h * left, if rise > 0 { 2 * w * bottom } else { 1 - 2 * w * top }))
  entry_share(width, rise, Square { left, right, bottom, top }, w, h, share)
  part_way_is_on(segment, share, 4 * w * h)
}

// The same, for a segment from (0, 0) to (width, rise).
proof fn entry_share(width: Int, rise: Int, square: Square, w: Int, h: Int, share: Int) {
  spec (left, right, bottom, top) = (square.left, square.right, square.bottom, square.top)

  require width >= 0, w == max(width, 1), h == max(rise.abs(), 1), left < right, bottom < top
  require left <= 2 * width, 0 < right, 2 * max(0, rise) >= bottom, 2 * min(0, rise) < top
  require width == 0 or rise * left >= width * bottom or rise * right > width * bottom
  require width == 0 or rise * left < width * top or rise * right < width * top
  require share
    == max(0, max(2 * h * left, if rise > 0 { 2 * w * bottom } else { 1 - 2 * w * top }))

  claim 0 <= share <= 4 * w * h
  claim left * 4 * w * h <= 2 * width * share < right * 4 * w * h
  claim bottom * 4 * w * h <= 2 * rise * share < top * 4 * w * h

  // The share is within the cell's column, and within its row. These steps shorten the search.
  prove 2 * h * left < 2 * h * right and 2 * w * bottom < 2 * w * top and 0 < 2 * h * right
  if width > 0 { prove 2 * h * left <= share < 2 * h * right }
  if rise > 0 { prove 2 * w * bottom <= share < 2 * w * top }
  if rise < 0 { prove -2 * w * top < share <= -2 * w * bottom }
}
