// Answers the manager's question: what to release, or else what stands in the way.
import graph
import ./accounts { Accounts }
import ./curve { Segment }
import ./laws
import ./ranks
import ./ratio { Ratio }
import ./relation
import ./river { Amount, Place, River }

// Why a stretch passes on no more water, however much more comes to its top.
pub type Blockage = carries_nothing | loses_everything | full(Amount)

pub data Limit { stretch: Size, blockage: Blockage }

pub type Verdict =
  | reached
  | outlet_too_small(needed: Ratio)  // The river could carry it, but the dam can't release it.
  | river_too_small(List<Limit>)

// If the target can't be reached, the release is the smallest that comes as close as any can.
pub data Plan {
  verdict: Verdict,
  release: Ratio,
  accounts: Accounts,
  segments: List<Segment>,  // up to the most that the dam can release
}

// The accounts are worked out apart from the curve, so each run checks one against the other.
fn accounts_at(river: River, segments: [Segment], release: Ratio) -> Accounts {
  claim laws.are_kept(result, river, release) and laws.honors_ranks(result, river, release)

  segment = curve.segment_at(segments, release)
  takes: List<Amount> = segment.takes.map(each => each.at(release))
  found = accounts.follow(river, release, takes)
  if found.in_units(found.delivered) != segment.arrival.at(release)
      or found.uses.any(use => found.in_units(use.taken) != takes[use.user]) {
    panic("the curve and the accounts disagree")
  }

  if not ranks.verify(found, river, release) { panic("the takes don't honor the ranks") }
  found
}

fn blockage(river: River, flood: Accounts, passage: accounts.Passage) -> Blockage? {
  stretch = river.stretches[passage.stretch]
  if stretch.share.is_zero() { return :carries_nothing }
  if stretch.loss == ratio.one() { return :loses_everything }

  spill = try stretch.spill
  is_full =
    spill.share == ratio.one() and not flood.in_units(passage.entered).is_below(spill.threshold)
  if is_full { :full(spill.threshold) } else { none }
}

// Floods the river, and walks up from the wetland to the first blockage on each way to the dam. One
// that's further up isn't the limit, since whatever more got past it would be stopped below.
fn find_limits(river: River, whole_curve: [Segment]) -> List<Limit> {
  flood = accounts_at(river, whole_curve, whole_curve[whole_curve.size - 1].start)
  var blocked = List<Limit>(), open_sources = List.filled(river.places.size, List<Place>())
  for passage in flood.passages_downstream(river) {
    stretch = river.stretches[passage.stretch]
    match blockage(river, flood, passage) {
      some(found) => blocked.push(Limit { stretch: passage.stretch, blockage: found })
      none => open_sources[stretch.to].push(stretch.from)
    }
  }

  open_to_wetland = graph.reachable([river.wetland], place => open_sources[place])
  below_dam = river.below_dam()
  blocked.filter(limit => {
    stretch = river.stretches[limit.stretch]
    below_dam.has(stretch.from)
      and open_to_wetland.has(stretch.to)
      and not open_to_wetland.has(stretch.from)
  })
}

pub spec fn is_within_outlet(river: River, release: Ratio) -> Bool {
  if river.max_release is some(most) { release.is_at_most(most) }
}

pub fn can_release(river: River, release: Ratio) -> Bool {
  claim result == is_within_outlet(river, release)

  not (river.max_release is some(most) and most.is_below(release))
}

pub fn make(river: River) -> Plan {
  claim laws.are_kept(result.accounts, river, result.release)
  claim laws.honors_ranks(result.accounts, river, result.release)

  // The dam is never said to reach the target by a release that it can't make.
  claim if result.verdict is :reached { is_within_outlet(river, result.release) }

  // By the curve, that release is enough. If any that the dam can make is, it's the smallest.
  claim if result.verdict is :reached {
    any segment in relation.trace_curve(river) { segment.delivers(river.target, result.release) }
  }

  claim every segment in relation.trace_curve(river) {
    every other: Ratio {
      if segment.delivers(river.target, other) and is_within_outlet(river, other) {
        result.verdict is :reached and result.release.is_at_most(other)
      }
    }
  }

  whole_curve = relation.trace_curve(river)
  segments = match river.max_release {
    some(most) => curve.up_to(whole_curve, most)
    none => copy whole_curve
  }

  needed = curve.smallest_release(whole_curve, river.target)
  if needed is some(release) and can_release(river, release) {
    return Plan {
      verdict: :reached,
      release,
      accounts: accounts_at(river, segments, release),
      segments,
    }
  }

  prove every segment in whole_curve {
    every other: Ratio {
      not (segment.delivers(river.target, other) and is_within_outlet(river, other))
    }
  } by {
    if needed is some(release) and river.max_release is some(most) {
      ratio.order_is_transitive(release, other, most)
    }
  }

  verdict: Verdict = match needed {
    some(release) => :outlet_too_small(release)
    none => :river_too_small(find_limits(river, whole_curve))
  }

  closest = curve.smallest_release(segments, curve.highest_arrival(segments))
    else panic("some release gives the highest arrival")
  Plan { verdict, release: closest, accounts: accounts_at(river, segments, closest), segments }
}
