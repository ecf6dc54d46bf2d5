// What both sweeps keep on their lines.

import ../crossings { Segment, Spot }

// A segment that's been turned to ascend, and its index in the input.
pub data Strand { segment: Segment, index: Size }

// The segment with this index, turned to ascend.
pub spec fn ascending_at(segments: [Segment], index: Size) -> Segment {
  opaque
  if index < segments.size { segments[index].ascending() } else { Segment(0, 0, 0, 0) }
}

pub spec fn Strand.is_from(self, segments: [Segment]) -> Bool {
  @index < segments.size and @segment == ascending_at(segments, @index)
}

// Whether this is one of the segments, and a point is on it.
pub spec fn Strand.reaches(self, segments: [Segment], spot: Spot) -> Bool {
  @is_from(segments)
    and spot.side(@segment) == 0
    and @segment.from.rank() <= spot.rank() <= @segment.to.rank()
}

// The same, but the point isn't its greater end.
pub spec fn Strand.leaves(self, segments: [Segment], spot: Spot) -> Bool {
  @is_from(segments) and @segment.spans(spot) and spot.side(@segment) == 0
}
