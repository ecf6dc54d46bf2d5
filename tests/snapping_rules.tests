// What must hold of every snapped drawing. These don't look at how paths are defined.

import crossings { Edge, Point, Segment, Snapped, cut, meet, snap }
import random { Rng }
import ./drawings { Style }
import ./model

fn course(snapped: Snapped, edge: Edge) -> Segment {
  Segment { from: snapped.nodes[edge.from], to: snapped.nodes[edge.to] }
}

fn expect_edges_meet_only_at_ends(snapped: Snapped) {
  courses = snapped.edges.map(edge => course(snapped, edge))
  for index, a in courses {
    for b in courses[..index] {
      expect match meet(a, b) {
        :miss => true
        :touch(point) => [a.from, a.to].has(point) and [b.from, b.to].has(point)
        :cross(_) | :overlap(_) => false
      }
    }

    expect snapped.nodes.filter(node => meet(a, Segment { from: node, to: node }) != :miss)
      == [a.from, a.to]
  }
}

fn expect_meetings_kept(snapped: Snapped, segments: [Segment]) {
  for a in 0..segments.size {
    for b in 0..a {
      if meet(segments[a], segments[b]) == :miss { continue }
      expect snapped.path(a).any(node => snapped.path(b).has(node))
    }
  }
}

// An edge that's beyond the range of an Int can't be cut, but all the others can.
fn expect_edges_stay_whole(snapped: Snapped) {
  var edges = List<Segment>()
  for edge in 0..snapped.edges.size {
    edges.push(snapped.edge_segment(edge) catch _ { continue })
  }

  cuts = cut(edges)
  for edge in 0..edges.size { expect cuts.pieces(edge).size == 1 }
}

// Roads that wander about a small town. Most are surveyed twice, with slightly different results.
fn roads(edit rng: Rng) -> List<Segment> {
  var segments = List<Segment>()
  for _ in 0..rng.below(4) {
    corners = List.filled_by(4, _ => Point { x: rng.below(200) - 100, y: rng.below(200) - 100 })
    for _ in 0..1 + rng.below(2) {
      seen = corners.map(at => Point { x: at.x + rng.below(5), y: at.y + rng.below(5) })
      for i in 1..seen.size { segments.push(Segment { from: seen[i - 1], to: seen[i] }) }
    }
  }

  segments
}

test "snapping makes no new crossing, and loses no meeting" (seed: Int, style: Style) {
  var rng = random.new(seed)
  segments = drawings.segments(edit rng, style, rng.below(14))
  snapped = snap(segments, drawings.spacing(edit rng, style))
  expect_edges_meet_only_at_ends(snapped)
  expect_edges_stay_whole(snapped)
  expect_meetings_kept(snapped, segments)
}

test "roads that were surveyed twice snap to edges that meet only at their ends" (seed: Int) {
  var rng = random.new(seed)
  segments = roads(edit rng)
  snapped = snap(segments, 1 + rng.below(12))
  expect_edges_meet_only_at_ends(snapped)
  expect_edges_stay_whole(snapped)
  expect_meetings_kept(snapped, segments)
}

// The points that are near a segment make a convex shape, so an edge is near if both its ends are.
test "a snapped segment stays within half a spacing of the given one" (seed: Int, style: Style) {
  var rng = random.new(seed)
  (segments, spacing) = (drawings.segments(edit rng, style, 8), drawings.spacing(edit rng, style))
  snapped = snap(segments, spacing)
  for index, segment in segments {
    expect snapped.path(index).size > 0
    for node in snapped.path(index) {
      expect model.is_within_half_a_spacing(snapped.nodes[node], segment, spacing)
    }
  }
}

test "shuffling and reversing segments leaves the same nodes and edges" (seed: Int, style: Style) {
  var rng = random.new(seed)
  (segments, spacing) = (drawings.segments(edit rng, style, 20), drawings.spacing(edit rng, style))
  changed = drawings.shuffled_and_reversed(edit rng, segments)
  (first, second) = (snap(segments, spacing), snap(changed, spacing))
  expect first.nodes == second.nodes and first.edges == second.edges
}

test "snapping a snapped drawing again may bend it further" {
  once = snap([Segment(0, 0, 40, 5), Segment(20, 10, 20, 30)], 10)
  expect once.path(0).map(node => "{once.nodes[node]}") == ["(0, 0)", "(4, 1)"]

  twice = snap(once.edges.map(edge => course(once, edge)), 1)
  expect twice.path(0).map(node => "{twice.nodes[node]}") == ["(0, 0)", "(2, 1)", "(4, 1)"]
}
