// Why each point of an edge is near a point of the segment that runs along it.

part of crossings

// Returns a point that's between two others. The greater a point's weight, the nearer it is.
spec fn mix(p: Spot, p_weight: Int, q: Spot, q_weight: Int) -> Spot {
  opaque
  if not are_weights(p_weight, q_weight) { return p }
  Spot {
    x: p_weight * p.x + q_weight * q.x,
    y: p_weight * p.y + q_weight * q.y,
    scale: p_weight * p.scale + q_weight * q.scale,
  }
}

spec fn are_weights(a: Int, b: Int) -> Bool { a >= 0 and b >= 0 and a + b > 0 }

proof fn mix_of_leftness(p: Spot, m: Int, q: Spot, n: Int, line: Segment) {
  require are_weights(m, n)
  claim mix(p, m, q, n).leftness(line) == m * p.leftness(line) + n * q.leftness(line)
}

proof fn weights_keep_signs(a: Int, m: Int, b: Int, n: Int) {
  require are_weights(m, n)
  claim if a >= 0 and b >= 0 { m * a + n * b >= 0 }
  claim if a > 0 and b > 0 { m * a + n * b > 0 }
}

proof fn mix_is_on(p: Spot, m: Int, q: Spot, n: Int, segment: Segment) {
  require are_weights(m, n), p.is_on(segment), q.is_on(segment)
  claim mix(p, m, q, n).is_on(segment)

  mix_is_between(p.x, p.scale, m, q.x, q.scale, n, segment.from.x, segment.to.x)
  mix_is_between(p.y, p.scale, m, q.y, q.scale, n, segment.from.y, segment.to.y)
}

proof fn mix_is_between(
  p: Int,
  p_scale: Int,
  m: Int,
  q: Int,
  q_scale: Int,
  n: Int,
  a: Int,
  b: Int,
) {
  require are_weights(m, n), p_scale > 0, q_scale > 0
  require is_between(p, a * p_scale, b * p_scale), is_between(q, a * q_scale, b * q_scale)

  spec scale = m * p_scale + n * q_scale
  claim is_between(m * p + n * q, a * scale, b * scale)
}

proof fn mix_is_inside(p: Spot, m: Int, q: Spot, n: Int, square: Square) {
  require are_weights(m, n)

  spec (left, right, mixed) = (square.left, square.right, mix(p, m, q, n))
  claim if p.is_within(left, right) and q.is_within(left, right) { mixed.is_within(left, right) }
  claim if square.has(p) and square.has(q) { square.has(mixed) }
}

// The part of an ascending segment from a point p, in the cell of a, to a point q in the cell of b.
spec data Stretch { segment: Segment, a: Point, b: Point, p: Spot, q: Spot, spacing: Int }

spec fn Stretch.of(segment: Segment, a: Point, b: Point, spacing: Int) -> Stretch {
  ends = segment.ascending()
  (p, q) = (entry_point(ends, a.square(spacing)), entry_point(ends, b.square(spacing)))
  Stretch { segment: ends, a, b, p, q, spacing }
}

spec fn Stretch.is_valid(self) -> Bool {
  opaque

  claim if result { @spacing >= 1 and @segment.from <= @segment.to }

  @spacing >= 1
    and @segment.from <= @segment.to
    and @p.is_on(@segment)
    and @p.is_in_cell(@a, @spacing)
    and @q.is_on(@segment)
    and @q.is_in_cell(@b, @spacing)
}

spec fn Stretch.edge(self) -> Segment { Segment { from: @a, to: @b } }

// The smallest block of cells that has both a and b.
spec fn Stretch.block(self) -> Square {
  Square {
    left: border(min(@a.x, @b.x), @spacing),
    right: border(max(@a.x, @b.x) + 1, @spacing),
    bottom: border(min(@a.y, @b.y), @spacing),
    top: border(max(@a.y, @b.y) + 1, @spacing),
  }
}

spec fn is_in_block(point: Point, a: Point, b: Point) -> Bool {
  is_between(point.x, a.x, b.x) and is_between(point.y, a.y, b.y)
}

spec fn Stretch.has(self, spot: Spot) -> Bool {
  opaque
  spot.is_on(@segment) and @block().has(spot)
}

proof fn entry_point_is_in_cell(segment: Segment, node: Point, spacing: Int) {
  require spacing >= 1, segment.reaches(node, spacing)

  spec spot = entry_point(segment.ascending(), node.square(spacing))
  claim spot.is_on(segment.ascending()) and spot.is_on(segment) and spot.is_in_cell(node, spacing)

  reaching_is_passing_through(segment, node, spacing)
  entry_point_is_inside(segment.ascending(), node.square(spacing))
  cell_is_square(spot, node, spacing)
}

proof fn stretch_is_valid(segment: Segment, a: Point, b: Point, spacing: Int) {
  require spacing >= 1, segment.reaches(a, spacing), segment.reaches(b, spacing)
  claim Stretch.of(segment, a, b, spacing).is_valid()

  // Each end of the stretch is where the segment enters a cell.
  entry_point_is_in_cell(segment, a, spacing)
  entry_point_is_in_cell(segment, b, spacing)
}

proof fn band_is_in_block(scaled: Int, scale: Int, line: Int, low: Int, high: Int, spacing: Int) {
  require spacing >= 1, scale > 0, is_in_band(scaled, scale, line, spacing)
  claim (border(low, spacing) * scale <= 2 * scaled) == (low <= line)
  claim (2 * scaled < border(high + 1, spacing) * scale) == (line <= high)
}

proof fn cell_is_in_block(stretch: Stretch, spot: Spot, cell: Point) {
  spec (a, b, spacing) = (stretch.a, stretch.b, stretch.spacing)

  require spacing >= 1, spot.is_in_cell(cell, spacing)

  claim stretch.block().has(spot) == is_in_block(cell, a, b)

  band_is_in_block(spot.x, spot.scale, cell.x, min(a.x, b.x), max(a.x, b.x), spacing)
  band_is_in_block(spot.y, spot.scale, cell.y, min(a.y, b.y), max(a.y, b.y), spacing)
}

proof fn stretch_has_its_ends(stretch: Stretch) {
  require stretch.is_valid()
  claim stretch.has(stretch.p) and stretch.has(stretch.q)

  cell_is_in_block(stretch, stretch.p, stretch.a)
  cell_is_in_block(stretch, stretch.q, stretch.b)
}

proof fn stretch_has_mixes(stretch: Stretch, p: Spot, m: Int, q: Spot, n: Int) {
  require are_weights(m, n), stretch.has(p), stretch.has(q)
  claim stretch.has(mix(p, m, q, n))

  mix_is_on(p, m, q, n, stretch.segment)
  mix_is_inside(p, m, q, n, stretch.block())
}

// The weights that make a point of a segment from its ends. They add up to `reach` times its scale.
spec data Shares { from: Int, to: Int, reach: Int }

spec fn shares_of(spot: Spot, segment: Segment) -> Shares {
  opaque
  (a, b, scale) = (segment.from, segment.to, spot.scale)
  if a.x != b.x {
    Shares {
      from: (b.x * scale - spot.x).abs(),
      to: (spot.x - a.x * scale).abs(),
      reach: (b.x - a.x).abs(),
    }
  } else if a.y != b.y {
    Shares {
      from: (b.y * scale - spot.y).abs(),
      to: (spot.y - a.y * scale).abs(),
      reach: (b.y - a.y).abs(),
    }
  } else {
    Shares { from: scale, to: 0, reach: 1 }
  }
}

proof fn shares_make_the_point(spot: Spot, segment: Segment) {
  require spot.is_on(segment)

  spec shares = shares_of(spot, segment)
  claim shares.reach > 0 and shares.from >= 0 and shares.to >= 0
  claim shares.from + shares.to == shares.reach * spot.scale
  claim shares.from * segment.from.x + shares.to * segment.to.x == shares.reach * spot.x
  claim shares.from * segment.from.y + shares.to * segment.to.y == shares.reach * spot.y
}

// Returns the point that's as far along this stretch as a point is along its edge.
spec fn Stretch.twin(self, spot: Spot) -> Spot {
  opaque
  shares = shares_of(spot, @edge())
  mix(@p, shares.from * @q.scale, @q, shares.to * @p.scale)
}

// Whether p / m is in the band that would be around a column or a row at z / n.
spec fn is_around(p: Int, m: Int, z: Int, n: Int, spacing: Int) -> Bool {
  (2 * z - n) * spacing * m <= 2 * p * n < (2 * z + n) * spacing * m
}

// A cell is convex, so the twin is in a cell of the same shape around the point.
proof fn twin_is_around(stretch: Stretch, spot: Spot) {
  require stretch.is_valid(), spot.is_on(stretch.edge())

  spec (twin, spacing) = (stretch.twin(spot), stretch.spacing)
  claim stretch.has(twin) and twin.is_on(stretch.segment)
  claim is_around(twin.x, twin.scale, spot.x, spot.scale, spacing)
  claim is_around(twin.y, twin.scale, spot.y, spot.scale, spacing)

  (p, q, a, b, shares) =
    (stretch.p, stretch.q, stretch.a, stretch.b, shares_of(spot, stretch.edge()))
  (m, n) = (shares.from * q.scale, shares.to * p.scale)
  unfold stretch.is_valid()
  shares_make_the_point(spot, stretch.edge())
  prove are_weights(shares.from, shares.to)
  stretch_has_its_ends(stretch)
  stretch_has_mixes(stretch, p, m, q, n)
  mix_is_around(p.x, p.scale, a.x, q.x, q.scale, b.x, shares, spot.x, spot.scale, spacing)
  mix_is_around(p.y, p.scale, a.y, q.y, q.scale, b.y, shares, spot.y, spot.scale, spacing)
}

proof fn mix_is_around(
  p: Int,
  p_scale: Int,
  a: Int,
  q: Int,
  q_scale: Int,
  b: Int,
  shares: Shares,
  z: Int,
  z_scale: Int,
  spacing: Int,
) {
  spec (m, n) = (shares.from * q_scale, shares.to * p_scale)

  require p_scale > 0, q_scale > 0, z_scale > 0, shares.reach > 0, are_weights(m, n)
  require is_in_band(p, p_scale, a, spacing), is_in_band(q, q_scale, b, spacing)
  require shares.from + shares.to == shares.reach * z_scale
  require shares.from * a + shares.to * b == shares.reach * z

  claim is_around(m * p + n * q, m * p_scale + n * q_scale, z, z_scale, spacing)

  (mixed, unit) = (m * p + n * q, shares.reach * p_scale * q_scale)
  weights_keep_signs(
    2 * p - (2 * a - 1) * spacing * p_scale,
    m,
    2 * q - (2 * b - 1) * spacing * q_scale,
    n,
  )
  prove (2 * z - z_scale) * spacing * unit <= 2 * mixed < (2 * z + z_scale) * spacing * unit
}
