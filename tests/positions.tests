import crossings { Point, PositionOverflow, Segment, Snapped, cut, snap }
import random
import sim
import tasks
import ./drawings { Style }
import ./model

const low = Int.min_value()
const high = Int.max_value()

const street_map = [
  Segment(0, 0, 100, 0),
  Segment(98, 3, 41, 2),
  Segment(40, 4, 40, 60),
  Segment(71, 1, 73, 3),
]

fn positions(snapped: Snapped) -> List<Point> {
  List.filled_by(snapped.nodes.size, node => snapped.position(node))
}

fn edge_segments(snapped: Snapped) -> List<Segment> {
  List.filled_by(snapped.edges.size, edge => snapped.edge_segment(edge))
}

fn snap_dot(x: Int, y: Int, spacing: Int) -> Snapped { snap([Segment(x, y, x, y)], spacing) }

test "a small street map comes back in its own coordinates" {
  snapped = snap(street_map, 10)
  expect "{positions(snapped)}" == "[(0, 0), (40, 0), (40, 60), (70, 0), (100, 0)]"
  expect "{edge_segments(snapped)}"
    == "[(0, 0) to (40, 0), (40, 0) to (40, 60), (40, 0) to (70, 0), (70, 0) to (100, 0)]"
  expect "{snapped.line(1)}" == "[(100, 0), (70, 0), (40, 0)]"
  expect "{snapped.line(3)}" == "[(70, 0)]"
  expect snapped.nodes[2] == Point { x: 4, y: 6 }
}

test "a line keeps its direction" {
  snapped = snap([Segment(25, 5, -15, -5)], 10)
  expect "{snapped.line(0)}" == "[(30, 10), (-10, 0)]"
  expect edge_segments(snapped) == [Segment(-10, 0, 30, 10)]
}

test "with a spacing of 1, a position is its node's column and row" {
  snapped = snap([Segment(1, 1, 8, 5), Segment(3, 0, 3, 2), Segment(6, 0, 3, 3)], 1)
  expect positions(snapped) == snapped.nodes
  expect "{snapped.line(0)}" == "[(1, 1), (3, 2), (4, 2), (8, 5)]"
}

test "the edges can be cut again" {
  snapped = snap([Segment(0, 0, 23, 50), Segment(-20, 10, 30, 10)], 7)
  expect "{snapped.line(0)}" == "[(0, 0), (7, 7), (21, 49)]"
  expect "{snapped.line(1)}" == "[(-21, 7), (7, 7), (28, 7)]"

  cuts = cut(edge_segments(snapped))
  expect List.filled_by(cuts.segment_count(), edge => cuts.pieces(edge).size) == [1, 1, 1, 1]
  expect "{cuts.points}" == "[(-21, 7), (0, 0), (7, 7), (21, 49), (28, 7)]"
}

test "positions keep their last digit" {
  snapped = snap([Segment(9007199254740994, 0, -9007199254740994, 4)], 3)
  expect "{snapped.line(0)}" == "[(9007199254740993, 0), (-9007199254740993, 3)]"
}

test "a lone point has one position" {
  snapped = snap_dot(149, -151, 100)
  expect "{positions(snapped)}" == "[(100, -200)]"
  expect snapped.line(0) == positions(snapped) and snapped.edges.is_empty()
}

test "a position can be at the very limits of an Int" {
  expect snap_dot(low, high, 1).position(0) == Point { x: low, y: high }
  expect snap_dot(low + 1, low, 4).position(0) == Point { x: low, y: low }

  // 7 is a factor of the greatest Int.
  expect snap_dot(high - 3, low, 7).position(0) == Point { x: high, y: -high }
  expect snap_dot(high, low, high).position(0) == Point { x: high, y: -high }
}

test "a position that's beyond an Int is refused, though its drawing is snapped" {
  (far, spacing) = each((high, 2), (high - 2, 10), (low, 3), (low, 10), (high, (1 << 62) + 1))
  snapped = each(snap_dot(far, 0, spacing), snap_dot(0, far, spacing))
  expect snapped.position(0) fails PositionOverflow { node: 0 }
  expect "{PositionOverflow { node: 4 }}" == "the position of node 4 is beyond the range of an Int"
}

test "only the answers that need such a position are refused" {
  snapped = snap([Segment(high, 0, low, 0), Segment(0, 0, 0, 50), Segment(0, 50, high, 50)], 10)
  expect snapped.nodes.size == 5 and snapped.edges.size == 4

  expect snapped.line(0) fails PositionOverflow { node: 3 }
  expect "{snapped.line(1)}" == "[(0, 0), (0, 50)]"
  expect snapped.line(2) fails PositionOverflow { node: 4 }

  expect snapped.edge_segment(0) fails PositionOverflow { node: 0 }
  expect snapped.edge_segment(1) == Segment(0, 0, 0, 50)
  expect snapped.edge_segment(2) fails PositionOverflow { node: 3 }
}

test "if both ends of an edge are beyond an Int, the failure names the first" {
  snapped = snap([Segment(high, 0, low, 0)], 10)
  expect "{snapped.nodes}" == "[(-922337203685477581, 0), (922337203685477581, 0)]"
  expect snapped.path(0) == [1, 0]
  expect snapped.edge_segment(0) fails PositionOverflow { node: 0 }
  expect snapped.line(0) fails PositionOverflow { node: 1 }
}

test "an index that's out of range panics, as it does in the other calls" {
  sim.allow_panics(4)
  snapped = snap(street_map, 10)
  expect tasks.isolated(() => snapped.path(4).size) fails tasks.StopReport { .. }
  expect tasks.isolated(() => snapped.position(5)) fails tasks.StopReport { .. }
  expect tasks.isolated(() => snapped.edge_segment(4)) fails tasks.StopReport { .. }
  expect tasks.isolated(() => snapped.line(4)) fails tasks.StopReport { .. }
}

// An answer is the positions of some nodes, or else names the first of them that has none.
fn expect_as_model(
  snapped: Snapped,
  spacing: Int,
  nodes: [Size],
  answer: fn() -> List<Point> fails PositionOverflow,
) {
  expected = nodes.map(node => model.position(snapped.nodes[node], spacing))
  if expected.find_where(position => position is none) is some(at) {
    first = nodes[at]
    expect answer() fails PositionOverflow { node: first }
  } else {
    expect answer() == expected.filter_map(position => position)
  }
}

test "positions, edges and lines are as the model says" (seed: Int, style: Style) {
  var rng = random.new(seed)
  (segments, spacing) = (drawings.segments(edit rng, style, 6), drawings.spacing(edit rng, style))
  snapped = snap(segments, spacing)
  for node in 0..snapped.nodes.size {
    expect_as_model(snapped, spacing, [node], () => [snapped.position(node)])
  }

  for index, edge in snapped.edges {
    expect_as_model(snapped, spacing, [edge.from, edge.to], () => {
      Segment { from, to } = snapped.edge_segment(index)
      [from, to]
    })
  }

  for index in 0..segments.size {
    expect_as_model(snapped, spacing, snapped.path(index), () => snapped.line(index))
  }
}
