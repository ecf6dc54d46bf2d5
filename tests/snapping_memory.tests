import crossings { Point, Segment, Snapped, snap }
import random { Rng }
import tasks

const spacing = 1_000_000

// Counts the segments, and the nodes on all their paths. The rest of an answer is no larger.
fn size_of(snapped: Snapped) -> Int {
  var size = snapped.segment_count()
  for segment in 0..snapped.segment_count() { size += snapped.path(segment).size }
  size
}

fn somewhere_near(edit rng: Rng, place: Point, reach: Int) -> Point {
  Point { x: place.x + rng.below(reach), y: place.y + rng.below(reach) }
}

// Many trips between two places, which cross each other all along the way.
fn trips(edit rng: Rng, from: Point, to: Point) -> List<Segment> {
  noise = spacing >> rng.below(8)
  List.filled_by(400, _ => Segment {
    from: somewhere_near(edit rng, from, noise),
    to: somewhere_near(edit rng, to, noise),
  })
}

// The sweep takes turns between the cells of a column, so one cell's crossings needn't come
// together.
test "memory goes by the segments and the answer, however many crossings share a cell" {
  (columns, rows) = each((0, 0), (3, 0), (0, 3), (2, 2), (1, -3))
  roads = each(1, 2)
  var rng = random.new(each(0..2)), segments = List<Segment>()
  for _ in 0..roads {
    from = somewhere_near(edit rng, Point { x: 0, y: 0 }, 2 * spacing)
    to = Point { x: from.x + columns * spacing, y: from.y + rows * spacing }
    segments.append(trips(edit rng, from, to))
  }

  size = size_of(snap(segments, spacing))
  limits = tasks.Limits { memory: 400 * size }
  expect tasks.isolated(limits: limits, () => size_of(snap(segments, spacing))) == size
}
