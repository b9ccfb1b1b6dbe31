// Keeps releases and curves within the most that the dam's outlet passes.
import ./curve { Segment }
import ./ratio { Ratio }
import ./river { River }

pub spec fn allows(river: River, release: Ratio) -> Bool {
  if river.max_release is some(most) { release.is_at_most(most) }
}

pub fn can_release(river: River, release: Ratio) -> Bool {
  claim result == allows(river, release)

  not (river.max_release is some(most) and most.is_below(release))
}

pub fn cut_curve(river: River, traced: [Segment]) -> List<Segment> {
  match river.max_release {
    some(most) => curve.up_to(traced, most)
    none => copy traced
  }
}

// Returns the smallest release that gives the highest arrival of these segments.
pub fn release_for_highest(river: River, segments: [Segment], highest: Ratio) -> Ratio {
  claim allows(river, result)

  release =
    curve.smallest_release(segments, highest) else panic("some release gives the highest arrival")
  if not can_release(river, release) { panic("the segments stop at the outlet's limit") }
  release
}
