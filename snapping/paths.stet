// Puts the nodes that each segment reaches in order, to make its path.

part of crossings

fn paths_through(
  nodes: [Point],
  segments_by_node: Lists,
  segments: [Segment],
  spacing: ProofOnly<Int>,
) -> Lists {
  proved require spacing >= 1, are_rising(nodes)
  proved require are_reached_by(segments_by_node, nodes, segments, spacing)
  proved require every segment in segments {
    any node in nodes { segment.reaches(node, spacing) }
  }

  claim result.count() == segments.size
  claim every index, segment in segments {
    is_snapped_path(result.list(index), nodes, segment, spacing)
  }

  claim never panics
  claim terminates

  var paths = segments_by_node.transposed(segments.size)
  for index, segment in segments {
    // The earlier lists are paths, and the rest are still in order of index.
    invariant every other in 0..index {
      is_snapped_path(paths.list(other), nodes, segments[other], spacing)
    }

    invariant every other in index..segments.size {
      paths.list(other) == segments_by_node.lists_with(other, nodes.size)
    }

    spec unsorted = paths.list(index)
    paths.set_list(index, in_order_of(segment, paths.list(index), nodes))
    proof sorting_makes_a_path(paths.list(index), unsorted, nodes, segment, spacing)
  }

  paths
}

// Sorts the nodes that a segment reaches into the order that it does.
fn in_order_of(segment: Segment, reached: [Size], nodes: [Point]) -> List<Size> {
  proved require every node in reached { node < nodes.size }
  claim result.size == reached.size and is_permutation(result, reached)
  claim is_in_order_of(segment, result, nodes)
  claim never panics

  var path = copy reached
  path.sort_with((a, b) => segment.reaches_first(nodes[a], nodes[b]))
  path
}
