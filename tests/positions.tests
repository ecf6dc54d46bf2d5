import crossings { Point, PositionOverflow, Segment, Snapped, snap }
import random
import ./drawings { Style }
import ./model

const low = Int.min_value()
const high = Int.max_value()

const street_map = [
  Segment(0, 0, 100, 0),
  Segment(98, 3, 41, 2),
  Segment(40, 4, 40, 60),
  Segment(71, 1, 73, 3),
]

fn positions(snapped: Snapped) -> List<Point> {
  List.filled_by(snapped.nodes.size, node => snapped.position(node))
}

fn snap_dot(x: Int, y: Int, spacing: Int) -> Snapped { snap([Segment(x, y, x, y)], spacing) }

test "a small street map comes back in its own coordinates" {
  snapped = snap(street_map, 10)
  expect "{positions(snapped)}" == "[(0, 0), (40, 0), (40, 60), (70, 0), (100, 0)]"
  expect snapped.nodes[2] == Point { x: 4, y: 6 }
}

test "with a spacing of 1, a position is its node's column and row" {
  snapped = snap([Segment(1, 1, 8, 5), Segment(3, 0, 3, 2), Segment(6, 0, 3, 3)], 1)
  expect positions(snapped) == snapped.nodes
}

test "a lone point has one position" {
  snapped = snap_dot(149, -151, 100)
  expect "{positions(snapped)}" == "[(100, -200)]"
  expect snapped.edges.is_empty()
}

test "a position can be at the very limits of an Int" {
  expect snap_dot(low, high, 1).position(0) == Point { x: low, y: high }
  expect snap_dot(low + 1, low, 4).position(0) == Point { x: low, y: low }

  // 7 is a factor of the greatest Int.
  expect snap_dot(high - 3, low, 7).position(0) == Point { x: high, y: -high }
  expect snap_dot(high, low, high).position(0) == Point { x: high, y: -high }
}

test "a position that's beyond an Int is refused, though its drawing is snapped" {
  (far, spacing) = each((high, 2), (high - 2, 10), (low, 3), (low, 10), (high, (1 << 62) + 1))
  snapped = each(snap_dot(far, 0, spacing), snap_dot(0, far, spacing))
  expect snapped.position(0) fails PositionOverflow { node: 0 }
  expect "{PositionOverflow { node: 4 }}" == "the position of node 4 is beyond the range of an Int"
}

test "positions are as the model says" (seed: Int, style: Style) {
  var rng = random.new(seed)
  (segments, spacing) = (drawings.segments(edit rng, style, 6), drawings.spacing(edit rng, style))
  snapped = snap(segments, spacing)
  for index, node in snapped.nodes {
    if model.position(node, spacing) is some(expected) {
      expect snapped.position(index) == expected
    } else {
      expect snapped.position(index) fails PositionOverflow { node: index }
    }
  }
}
