import crossings { Cuts, Piece, Point, Segment, cut, meet }
import random
import ./drawings { Style }
import ./model { exact_vector }

fn paths(cuts: Cuts) -> List<Text> {
  List.filled_by(cuts.segment_count(), segment => {
    cuts.path(segment).map(point => "{cuts.points[point]}").join(" ")
  })
}

test "an empty drawing has no points" {
  expect cut([]).points.is_empty() and cut([]).segment_count() == 0
}

test "three lines through one point yield one shared point" {
  cuts = cut([Segment(0, 0, 1, 1), Segment(1, -1, 0, 1), Segment(-3, 2, 5, -2)])
  expect paths(cuts)
    == ["(0, 0) (1/3, 1/3) (1, 1)", "(1, -1) (1/3, 1/3) (0, 1)", "(-3, 2) (1/3, 1/3) (5, -2)"]
  expect cuts.points.size == 7 and cuts.segments_at(cuts.path(0)[1]) == [0, 1, 2]
}

test "three lines that all but meet yield three points" {
  far = Int.max_value()
  cuts = cut([Segment(-far, 0, far, 0), Segment(0, -far, 0, far), Segment(-1, 1, far, 1 - far)])
  expect cuts.points.size == 9
  expect every point in 0..9 { cuts.segments_at(point).size <= 2 }
}

test "touches, overlaps and lone points cut a segment too" {
  cuts = cut([Segment(0, 0, 9, 0), Segment(2, 5, 2, 0), Segment(12, 0, 6, 0), Segment(4, 0, 4, 0)])
  expect paths(cuts)
    == ["(0, 0) (2, 0) (4, 0) (6, 0) (9, 0)", "(2, 5) (2, 0)", "(12, 0) (9, 0) (6, 0)", "(4, 0)"]
  expect cuts.pieces(2) == [Piece { from: 6, to: 5 }, Piece { from: 5, to: 4 }]
  expect cuts.pieces(0).last() == Piece { from: 4, to: 5 }
  expect cuts.pieces(3).is_empty()
}

test "repeated segments aren't merged" {
  cuts = cut([Segment(0, 0, 4, 2), Segment(4, 2, 0, 0), Segment(0, 0, 4, 2), Segment(1, -1, 1, 3)])
  expect "{cuts.points}" == "[(0, 0), (1, -1), (1, 1/2), (1, 3), (4, 2)]"
  expect cuts.path(0) == [0, 2, 4] and cuts.path(1) == [4, 2, 0]
  expect cuts.path(2) == [0, 2, 4] and cuts.path(3) == [1, 2, 3]
  expect every segment in 0..4 { cuts.pieces(segment).size == 2 }
  expect cuts.segments_at(2) == [0, 1, 2, 3] and cuts.segments_at(0) == [0, 1, 2]
}

test "two crossings stay apart, though they round to one point" {
  cuts = cut([Segment(0, 0, 4, 0), Segment(1, -2, 2, 1), Segment(2, -1, 3, 2)])
  expect paths(cuts)[0] == "(0, 0) (5/3, 0) (7/3, 0) (4, 0)"

  (first, second) = (cuts.points[cuts.path(0)[1]], cuts.points[cuts.path(0)[2]])
  expect first != second
  expect first.round() == Point { x: 2, y: 0 } and second.round() == Point { x: 2, y: 0 }
}

// Checks that each point is listed once, in order, with just the segments whose paths have it.
fn expect_points_identified(cuts: Cuts) {
  vectors = cuts.points.map(exact_vector)
  for index in 1..vectors.size { expect vectors[index - 1].compare(vectors[index]) < 0 }

  var through = List.filled(cuts.points.size, List<Size>())
  for segment in 0..cuts.segment_count() {
    for point in cuts.path(segment) { through[point].push(segment) }
  }

  for point, segments in through {
    expect segments.size > 0 and cuts.segments_at(point) == segments
  }
}

fn expect_as_model(segments: [Segment]) {
  cuts = cut(segments)
  expect cuts.segment_count() == segments.size
  for index, segment in segments {
    expect cuts.path(index).map(point => exact_vector(cuts.points[point]))
      == model.path(segment, segments)
  }

  expect_points_identified(cuts)
}

test "drawings are cut as the model says" (seed: Int, style: Style) {
  var rng = random.new(seed)
  expect_as_model(drawings.segments(edit rng, style, rng.below(12)))
}

test "every segment of a 3 by 3 grid, both ways round, is cut as the model says" {
  lines = each([-1, 0, 1], [Int.min_value(), 0, Int.max_value()])
  expect_as_model(drawings.grid_segments(lines))
}

// The model is too slow for a crowd, so this one relies on `meet`, which is tested against it.
test "a crowded drawing is cut just where its pairs meet" (seed: Int, style: Style) {
  var rng = random.new(seed)
  segments = drawings.segments(edit rng, style, rng.below(80))
  cuts = cut(segments)
  for index, segment in segments {
    var expected = [segment.from, segment.to].map(end => end.exact())
    for other in segments {
      match meet(segment, other) {
        :miss => {}
        :touch(point) => expected.push(point.exact())
        :cross(point) => expected.push(point)
        :overlap(stretch) => expected.extend([stretch.from.exact(), stretch.to.exact()])
      }
    }

    expected.sort_with((a, b) => segment.compare_along(a, b) < 0)
    expected.dedup()
    expect cuts.path(index).map(point => cuts.points[point]) == expected
  }

  for index in 1..cuts.points.size {
    expect cuts.points[index - 1].compare(cuts.points[index]) < 0
  }
}

test "shuffling and reversing segments leaves the same points" (seed: Int, style: Style) {
  var rng = random.new(seed)
  segments = drawings.segments(edit rng, style, 20)
  changed = drawings.shuffled_and_reversed(edit rng, segments)
  expect cut(changed).points == cut(segments).points
}
