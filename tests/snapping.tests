import crossings { BadSpacing, Point, Segment, Snapped, snap }
import random
import ./drawings { Style }
import ./model

const low = Int.min_value()
const high = Int.max_value()

fn nodes(snapped: Snapped) -> Text { snapped.nodes.map(node => "{node}").join(" ") }

test "a near miss bends" {
  snapped = snap([Segment(1, 1, 8, 5), Segment(3, 0, 3, 2), Segment(6, 0, 3, 3)], 1)
  expect nodes(snapped) == "(1, 1) (3, 0) (3, 2) (3, 3) (4, 2) (6, 0) (8, 5)"
}

test "segments merge and collapse" {
  snapped = snap(
    [Segment(0, 0, 100, 0), Segment(98, 3, 41, 2), Segment(40, 4, 40, 60), Segment(71, 1, 73, 3)],
    10,
  )
  expect nodes(snapped) == "(0, 0) (4, 0) (4, 6) (7, 0) (10, 0)"
}

test "a border belongs to the greater column or row" {
  snapped = snap([Segment(-15, -5, 25, 5)], 10)
  expect nodes(snapped) == "(-1, 0) (3, 1)"
}

test "a crossing is rounded once" {
  snapped = snap([Segment(0, 0, 23, 50), Segment(-20, 10, 30, 10)], 10)
  expect nodes(snapped) == "(-2, 1) (0, 0) (0, 1) (2, 5) (3, 1)"
}

test "the limits of an Int can be snapped" {
  diagonals = [Segment(low, low, high, high), Segment(low, high, high, low)]
  expect nodes(snap(diagonals, 1))
    == "({low}, {low}) ({low}, {high}) (0, 0) ({high}, {low}) ({high}, {high})"
  expect nodes(snap(diagonals, high)) == "(-1, -1) (-1, 1) (0, 0) (1, -1) (1, 1)"
}

test "an empty drawing snaps to nothing" {
  snapped = snap([], 10)
  expect snapped.nodes.is_empty()
}

test "a spacing of zero or less is refused" {
  spacing = each(0, -1, low)
  expect snap([], spacing) fails BadSpacing { spacing }
  expect snap([Segment(0, 0, 1, 1)], spacing) fails BadSpacing { spacing }
  expect "{BadSpacing { spacing }}" == "a grid's spacing has to be at least 1, not {spacing}"
}

fn expect_as_model(segments: [Segment], spacing: Int) {
  snapped = snap(segments, spacing)
  expect snapped.nodes == model.nodes(segments, spacing)
}

test "drawings are snapped as the model says" (seed: Int, style: Style) {
  var rng = random.new(seed)
  segments = drawings.segments(edit rng, style, rng.below(9))
  expect_as_model(segments, drawings.spacing(edit rng, style))
}
