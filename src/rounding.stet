// Rounds a release up to a figure that the manager can safely act on.
import ./checked
import ./curve { Segment }
import ./laws
import ./outlet
import ./ratio { Ratio }
import ./river { River }

// The smallest release that does some job, and what it's rounded up to. There's no safe figure if
// every rounding would pass the outlet's limit or a peak in the curve.
pub type Release { pub readonly exact: Ratio, pub readonly safe_figure: Ratio? }
  claim if @safe_figure is some(figure) { figure.is_just_above(@exact) }

// Whether it delivers the goal, both exactly and as it's rounded.
pub spec fn Release.is_enough(self, river: River, goal: Ratio) -> Bool {
  laws.is_enough(river, @exact, goal)
    and if @safe_figure is some(figure) { laws.is_enough(river, figure, goal) }
}

// Whether the dam can make it, both exactly and as it's rounded.
pub spec fn Release.is_within_outlet(self, river: River) -> Bool {
  outlet.allows(river, @exact) and if @safe_figure is some(figure) { outlet.allows(river, figure) }
}

// The figure delivers the goal by the curve, and the dam can make it if it can make the release.
spec fn is_safe(
  river: River,
  segments: [Segment],
  exact: Ratio,
  goal: Ratio,
  figure: Ratio,
) -> Bool {
  (outlet.allows(river, figure) or not outlet.allows(river, exact))
    and any segment in segments { segment.delivers(goal, figure) }
}

const max_extra_places = 10

// Uses as few places as are safe. Accounts are slow on a large river, so only the chosen figure is
// followed down it.
pub fn round_up(river: River, traced: [Segment], exact: Ratio, goal: Ratio) -> Release {
  proved require laws.is_enough(river, exact, goal)
  claim result.exact == exact and result.is_enough(river, goal)
  claim if outlet.allows(river, exact) { result.is_within_outlet(river) }

  // If any figure is safe, the answer has a figure with no more places than that one.
  claim every places in exact.decimal_places()..=exact.decimal_places() + 10 {
    if is_safe(river, traced, exact, goal, exact.rounded_up(places)) {
      any fewer in exact.decimal_places()..=places { result.safe_figure == exact.rounded_up(fewer) }
    }
  }

  max_places: Size = exact.decimal_places() + max_extra_places
  for places in exact.decimal_places()..=max_places {
    figure = exact.rounded_up(places)
    if figure == exact { return Release { exact, safe_figure: exact } }
    if outlet.can_release(river, exact) and not outlet.can_release(river, figure) { continue }
    if curve.is_enough(traced, goal, figure) {
      _ = checked.accounts_that_meet(river, traced, figure, goal)
      return Release { exact, safe_figure: figure }
    }
  }

  Release { exact, safe_figure: none }
}
