// Answers the manager's question: what to release, or else what stands in the way.
import ./accounts { Accounts }
import ./checked
import ./curve { Segment }
import ./laws
import ./limits { Limit }
import ./outlet
import ./ratio { Ratio }
import ./relation
import ./river { River }
import ./rounding { Release }

pub type Verdict =
  | reached
  // The river could carry it, but the dam can't release it.
  | outlet_too_small(needed: Release)
  // The capacity is the most that could arrive, with an outlet of any size.
  | river_too_small(named: List<Limit>, capacity: Ratio)

// If the target can't be reached, the release is the smallest that comes as close as any can.
pub data Plan {
  verdict: Verdict,
  goal: Ratio,  // the target, or else the most that can arrive
  release: Release,
  accounts: Accounts,
  segments: List<Segment>,  // up to the most that the dam can release
}

// The river is flooded by any release from its curve's last bend on.
fn find_limits(river: River, traced: [Segment]) -> List<Limit> {
  claim are_limits(result, river)

  release = traced[traced.size - 1].start
  limits.find(river, checked.accounts_at(river, traced, release), release)
}

// Some release, shared by rank, gets as much through these stretches as any can.
pub spec fn are_limits(named: [Limit], river: River) -> Bool {
  any flood: Accounts {
    any release: Ratio {
      laws.are_kept(flood, river, release)
        and laws.honors_ranks(flood, river, release)
        and limits.are_true(named, river, flood)
    }
  }
}

// The report shows every release that the dam can make, and the verdict needs the one that reaches
// the target. If none does, that takes the whole curve to find out.
fn curve_for(river: River) -> List<Segment> {
  claim match river.max_release {
    some(most) => relation.goes_far_enough(result, :to_release_and_target(most), river.target)
    none => curve.is_endless(result)
  }

  most = river.max_release else return relation.trace_curve(river, :whole)
  relation.trace_curve(river, :to_release_and_target(most))
}

pub fn make(river: River) -> Plan {
  claim laws.are_kept(result.accounts, river, result.release.exact)
  claim laws.honors_ranks(result.accounts, river, result.release.exact)

  // `description.read` refuses a river that flows on from the wetland.
  claim if not laws.has_way_out(river, river.wetland) {
    laws.licences_only_share_arrival(result.accounts, river)
  } by {
    accounts.licences_use_no_water(river, result.accounts, result.release.exact)
  }

  // The dam can make the release, both exactly and as it's rounded, and either way it's enough.
  claim result.release.is_within_outlet(river) and result.release.is_enough(river, result.goal)
  claim laws.delivers(result.accounts, result.goal)
  claim if result.verdict is :reached { result.goal == river.target }

  // If the outlet is named, it can't make the release that would be enough.
  claim if result.verdict is :outlet_too_small(needed) {
    not outlet.allows(river, needed.exact) and needed.is_enough(river, river.target)
  }

  // Nor does it ask for a larger outlet than it has to.
  claim if result.verdict is :outlet_too_small(needed) {
    every segment in curve_for(river) {
      every other: Ratio {
        if segment.delivers(river.target, other) { needed.exact.is_at_most(other) }
      }
    }
  }

  claim if result.verdict is :river_too_small(named, _) { are_limits(named, river) }

  // The river is only blamed if no outlet would be large enough.
  claim if result.verdict is :river_too_small(_, _) { curve.is_endless(curve_for(river)) }
  claim if result.verdict is :river_too_small(_, _) {
    every segment in curve_for(river) {
      every other: Ratio { not segment.delivers(river.target, other) }
    }
  }

  // The capacity is at least what arrives at each bend, even if the curve falls after it.
  claim if result.verdict is :river_too_small(_, capacity) {
    every segment in curve_for(river) {
      if segment.end is some(end) { segment.arrival.stays_within(capacity, end) }
    }
  }

  // By the curve, that release is enough. If any that the dam can make is, it's the smallest.
  claim if result.verdict is :reached {
    any segment in curve_for(river) { segment.delivers(river.target, result.release.exact) }
  }

  claim every segment in curve_for(river) {
    every other: Ratio {
      if segment.delivers(river.target, other) and outlet.allows(river, other) {
        result.verdict is :reached and result.release.exact.is_at_most(other)
      }
    }
  }

  traced = curve_for(river)
  segments = outlet.cut_curve(river, traced)

  needed = curve.smallest_release(traced, river.target)
  if needed is some(exact) and outlet.can_release(river, exact) {
    books = checked.accounts_that_meet(river, segments, exact, river.target)
    release = rounding.round_up(river, traced, exact, river.target)
    return Plan { verdict: :reached, goal: river.target, release, accounts: books, segments }
  }

  prove every segment in traced {
    every other: Ratio {
      not (segment.delivers(river.target, other) and outlet.allows(river, other))
    }
  } by {
    if needed is some(exact) and river.max_release is some(most) {
      // The smallest release that would do is already more than the outlet passes.
      ratio.order_is_transitive(exact, other, most)
    }
  }

  verdict: Verdict = match needed {
    some(exact) => {
      _ = checked.accounts_that_meet(river, traced, exact, river.target)
      :outlet_too_small(rounding.round_up(river, traced, exact, river.target))
    }
    none => :river_too_small(find_limits(river, traced), curve.highest_arrival(traced))
  }

  goal = curve.highest_arrival(segments)
  closest = outlet.release_for_highest(river, segments, goal)
  books = checked.accounts_that_meet(river, segments, closest, goal)
  release = rounding.round_up(river, traced, closest, goal)
  Plan { verdict, goal, release, accounts: books, segments }
}
