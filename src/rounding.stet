// Rounds a release up to a figure that the manager can safely act on.
import ./checked
import ./curve { Segment }
import ./laws
import ./outlet
import ./ratio { Ratio }
import ./river { River }

// The figure delivers the goal by the curve, and the dam can make it if it can make the release.
spec fn is_safe(
  river: River,
  segments: [Segment],
  release: Ratio,
  goal: Ratio,
  figure: Ratio,
) -> Bool {
  (outlet.allows(river, figure) or not outlet.allows(river, release))
    and any segment in segments { segment.delivers(goal, figure) }
}

// The most decimal places that a release is rounded to.
pub fn max_places(release: Ratio) -> Size { release.decimal_places() + 10 }

// Rounds a release up, with as many more places as it takes not to pass the outlet's limit or a
// peak in the curve. Accounts are slow on a large river, so only the chosen figure is followed down
// it.
pub fn setting_for(river: River, traced: [Segment], release: Ratio, goal: Ratio) -> Ratio {
  proved require laws.is_enough(river, release, goal)
  claim laws.is_enough(river, result, goal) and result.is_just_above(release)
  claim if outlet.allows(river, release) { outlet.allows(river, result) }

  // If any figure is safe, the answer is a figure with no more places than that one.
  claim every places in release.decimal_places()..=release.decimal_places() + 10 {
    if is_safe(river, traced, release, goal, release.rounded_up(places)) {
      any fewer in release.decimal_places()..=places { result == release.rounded_up(fewer) }
    }
  }

  for places in release.decimal_places()..=max_places(release) {
    rounded = release.rounded_up(places)
    if rounded == release { return release }
    if outlet.can_release(river, release) and not outlet.can_release(river, rounded) { continue }
    if curve.is_enough(traced, goal, rounded) {
      _ = checked.accounts_that_meet(river, traced, rounded, goal)
      return rounded
    }
  }

  release
}
