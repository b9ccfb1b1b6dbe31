// The relation between release and arrival, as straight segments that join end to end.
import ./line { Line }
import ./ratio { Ratio }

// Both ends belong to a segment, and one with no end goes on forever.
pub data Segment {
  start: Ratio,
  end: Ratio?,
  arrival: Line,
  takes: List<Line>,     // for each of `River.users`
  spilling: List<Size>,  // the positions in `River.stretches` where extra water spills
}

pub fn Segment.covers(self, release: Ratio) -> Bool {
  not release.is_below(@start) and not (@end is some(end) and end.is_below(release))
}

pub fn segment_at(segments: [Segment], release: Ratio) -> read Segment {
  segments.first_where(segment => segment.covers(release))
    else panic("the segments cover every release that the dam can make")
}
