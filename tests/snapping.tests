import crossings { BadSpacing, Edge, Point, Run, Segment, Snapped, snap }
import random
import ./drawings { Style }
import ./model

const low = Int.min_value()
const high = Int.max_value()

fn nodes(snapped: Snapped) -> Text { snapped.nodes.map(node => "{node}").join(" ") }

fn paths(snapped: Snapped) -> List<Text> {
  List.filled_by(snapped.segment_count(), segment => {
    snapped.path(segment).map(node => "{snapped.nodes[node]}").join(" ")
  })
}

// Describes each edge, and the segments along it.
fn edges(snapped: Snapped) -> List<Text> {
  List.filled_by(snapped.edges.size, index => {
    edge = snapped.edges[index]
    runs = snapped.segments_along(index).map(run => "{run.segment} {run.direction}")
    "{snapped.nodes[edge.from]} to {snapped.nodes[edge.to]}: {runs.join(", ")}"
  })
}

test "a near miss bends" {
  snapped = snap([Segment(1, 1, 8, 5), Segment(3, 0, 3, 2), Segment(6, 0, 3, 3)], 1)
  expect nodes(snapped) == "(1, 1) (3, 0) (3, 2) (3, 3) (4, 2) (6, 0) (8, 5)"
  expect paths(snapped) == ["(1, 1) (3, 2) (4, 2) (8, 5)", "(3, 0) (3, 2)", "(6, 0) (4, 2) (3, 3)"]
  expect snapped.edges.size == 6 and snapped.segments_at(2) == [0, 1]
}

test "segments merge and collapse" {
  snapped = snap(
    [Segment(0, 0, 100, 0), Segment(98, 3, 41, 2), Segment(40, 4, 40, 60), Segment(71, 1, 73, 3)],
    10,
  )
  expect nodes(snapped) == "(0, 0) (4, 0) (4, 6) (7, 0) (10, 0)"
  expect paths(snapped)
    == ["(0, 0) (4, 0) (7, 0) (10, 0)", "(10, 0) (7, 0) (4, 0)", "(4, 0) (4, 6)", "(7, 0)"]
  expect snapped.segments_at(3) == [0, 1, 3]
  expect edges(snapped) == [
    "(0, 0) to (4, 0): 0 with_edge",
    "(4, 0) to (4, 6): 2 with_edge",
    "(4, 0) to (7, 0): 0 with_edge, 1 against_edge",
    "(7, 0) to (10, 0): 0 with_edge, 1 against_edge",
  ]
  expect snapped.edges_of(1).map(run => "{run.edge} {run.direction}")
    == ["3 against_edge", "2 against_edge"]
  expect snapped.edges_of(3).is_empty()
}

test "a border belongs to the greater column or row" {
  snapped = snap([Segment(-15, -5, 25, 5)], 10)
  expect paths(snapped) == ["(-1, 0) (3, 1)"]
  expect edges(snapped) == ["(-1, 0) to (3, 1): 0 with_edge"]
}

test "a crossing is rounded once" {
  snapped = snap([Segment(0, 0, 23, 50), Segment(-20, 10, 30, 10)], 10)
  expect nodes(snapped) == "(-2, 1) (0, 0) (0, 1) (2, 5) (3, 1)"
  expect paths(snapped) == ["(0, 0) (0, 1) (2, 5)", "(-2, 1) (0, 1) (3, 1)"]
}

test "a corner belongs to one cell" {
  falling = snap([Segment(0, 10, 10, 0), Segment(0, 0, 0, 0), Segment(10, 10, 10, 10)], 10)
  expect paths(falling) == ["(0, 1) (1, 1) (1, 0)", "(0, 0)", "(1, 1)"]
  expect edges(falling) == ["(0, 1) to (1, 1): 0 with_edge", "(1, 0) to (1, 1): 0 against_edge"]

  rising = snap([Segment(0, 0, 10, 10), Segment(0, 10, 0, 10), Segment(10, 0, 10, 0)], 10)
  expect paths(rising) == ["(0, 0) (1, 1)", "(0, 1)", "(1, 0)"]
}

test "crossings can take turns between two cells" {
  level = [Segment(-20, 0, 20, 0), Segment(-20, 10, 20, 10)]
  upright = [Segment(-2, -20, -2, 30), Segment(2, 30, 2, -20)]
  snapped = snap(level[..] + upright, 10)
  expect nodes(snapped) == "(-2, 0) (-2, 1) (0, -2) (0, 0) (0, 1) (0, 3) (2, 0) (2, 1)"
  expect snapped.path(0) == [0, 3, 6] and snapped.path(1) == [1, 4, 7]
  expect snapped.path(2) == [2, 3, 4, 5] and snapped.path(3) == [5, 4, 3, 2]
  expect snapped.edges.size == 7 and snapped.edges[3] == Edge { from: 3, to: 4 }
  expect edges(snapped)[3] == "(0, 0) to (0, 1): 2 with_edge, 3 against_edge"
}

test "the limits of an Int can be snapped" {
  diagonals = [Segment(low, low, high, high), Segment(low, high, high, low)]
  expect nodes(snap(diagonals, 1))
    == "({low}, {low}) ({low}, {high}) (0, 0) ({high}, {low}) ({high}, {high})"
  expect nodes(snap(diagonals, high)) == "(-1, -1) (-1, 1) (0, 0) (1, -1) (1, 1)"
  expect paths(snap(diagonals, 1))
    == ["({low}, {low}) (0, 0) ({high}, {high})", "({low}, {high}) (0, 0) ({high}, {low})"]
  expect paths(snap(diagonals, high)) == ["(-1, -1) (0, 0) (1, 1)", "(-1, 1) (0, 0) (1, -1)"]
}

test "an empty drawing snaps to nothing" {
  snapped = snap([], 10)
  expect snapped.nodes.is_empty() and snapped.edges.is_empty() and snapped.segment_count() == 0
}

test "a spacing of zero or less is refused" {
  spacing = each(0, -1, low)
  expect snap([], spacing) fails BadSpacing { spacing }
  expect snap([Segment(0, 0, 1, 1)], spacing) fails BadSpacing { spacing }
  expect "{BadSpacing { spacing }}" == "a grid's spacing has to be at least 1, not {spacing}"
}

// Checks the edges and their runs against the paths.
fn expect_edges_follow_paths(snapped: Snapped) {
  var along = List.filled(snapped.edges.size, List<Run>())
  for segment in 0..snapped.segment_count() {
    (path, runs) = (snapped.path(segment), snapped.edges_of(segment))
    expect runs.size == path.size - 1
    for i, run in runs {
      Edge { from, to } = snapped.edges[run.edge]
      expect run.segment == segment and from < to
      expect (path[i], path[i + 1])
        == if run.direction == :with_edge { (from, to) } else { (to, from) }
      along[run.edge].push(run)
    }
  }

  for edge, runs in along {
    expect runs.size > 0 and snapped.segments_along(edge) == runs
  }

  ends = snapped.edges.map(edge => (edge.from, edge.to))
  for i in 1..ends.size { expect ends[i - 1] < ends[i] }
}

fn expect_as_model(segments: [Segment], spacing: Int) {
  snapped = snap(segments, spacing)
  expect snapped.nodes == model.nodes(segments, spacing)
  expect snapped.segment_count() == segments.size

  var through = List.filled(snapped.nodes.size, List<Size>())
  for index, segment in segments {
    expect snapped.path(index).map(node => snapped.nodes[node])
      == model.snapped_path(segment, snapped.nodes, spacing)
    for node in snapped.path(index) { through[node].push(index) }
  }

  for node, expected in through { expect snapped.segments_at(node) == expected }
  expect_edges_follow_paths(snapped)
}

test "drawings are snapped as the model says" (seed: Int, style: Style) {
  var rng = random.new(seed)
  segments = drawings.segments(edit rng, style, rng.below(9))
  expect_as_model(segments, drawings.spacing(edit rng, style))
}

test "every short segment is snapped as the model says, when each cell is a node" {
  spacing = each(1, 2, 3)
  dots = List.filled_by(25, i => Point { x: i / 5 - 2, y: i % 5 - 2 })
  for from in dots {
    for to in dots {
      segment = Segment { from, to }
      snapped = snap([segment] + dots.map(dot => Segment { from: dot, to: dot }), spacing)
      expect snapped.path(0).map(node => snapped.nodes[node])
        == model.snapped_path(segment, snapped.nodes, spacing)
    }
  }
}

// The model is too slow for a crowd. But a segment's path depends only on the nodes, so it's the
// same when the other segments are replaced by a dot in each node's cell. Nothing crosses then.
test "a crowded drawing has the paths that its segments would have alone" (seed: Int) {
  var rng = random.new(seed)
  (spacing, reach) = (1 + rng.below(6), 5 + rng.below(200))
  segments = List.filled_by(rng.below(40), _ => {
    Segment(rng.below(reach), rng.below(reach), rng.below(reach), rng.below(reach))
  })

  snapped = snap(segments, spacing)
  dots = snapped.nodes.map(node => {
    Segment(node.x * spacing, node.y * spacing, node.x * spacing, node.y * spacing)
  })

  for index, segment in segments {
    expect snap([segment] + dots, spacing).path(0) == snapped.path(index)
  }

  expect_edges_follow_paths(snapped)
}
