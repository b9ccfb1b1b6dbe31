// Works out what the same description would come to with no licences.
import ./checked
import ./curve { Segment }
import ./laws
import ./outlet
import ./plan { Plan }
import ./ratio { Ratio }
import ./relation
import ./river { River }
import ./rounding { Release }

// The first two are for a plan that reaches the target, and the last is for one that doesn't.
pub type Outlook =
  // The release may be more than the outlet passes.
  | would_take(needed: Release)
  | out_of_reach
  // This is within the outlet's limit.
  | would_deliver(most: Ratio)

// A user's take at the plan's exact release.
pub data Change { name: Text, without_licences: Ratio, with_licences: Ratio }

// The most senior user's change is first.
pub data Comparison { outlook: Outlook, changes: List<Change> }

// The outlet's limit goes too, so that it doesn't affect how a release is rounded.
fn without_licences(river: River) -> River {
  claim every user in result.users { not user.is_licence }
  claim every user in river.users { user.is_licence or result.users.has(user) }

  River { ..river, max_release: none, users: river.users.filter(user => not user.is_licence) }
}

// The changed takes are read at the plan's release, and `release_needed` looks for the target.
fn curve_to_target(unlicensed: River, answer: Plan) -> List<Segment> {
  relation.trace_curve(unlicensed, :to_release_and_target(answer.release.exact))
}

fn release_needed(unlicensed: River, traced: [Segment]) -> Outlook {
  claim result is not :would_deliver(_)
  claim if result is :would_take(needed) { needed.is_enough(unlicensed, unlicensed.target) }

  claim every segment in traced {
    every other: Ratio {
      if segment.delivers(unlicensed.target, other) {
        result is :would_take(needed) and needed.exact.is_at_most(other)
      }
    }
  }

  needed = curve.smallest_release(traced, unlicensed.target) else return :out_of_reach
  _ = checked.accounts_that_meet(unlicensed, traced, needed, unlicensed.target)
  :would_take(rounding.round_up(unlicensed, traced, needed, unlicensed.target))
}

// `most_delivered` looks at every release that the dam can make, and the plan's is one of those.
fn curve_to_outlet(river: River, unlicensed: River) -> List<Segment> {
  most = river.max_release else return relation.trace_curve(unlicensed, :whole)
  relation.trace_curve(unlicensed, :to_release(most))
}

// Some release that the dam can make would deliver this much on the river without licences.
spec fn could_arrive(river: River, unlicensed: River, amount: Ratio) -> Bool {
  any release: Ratio {
    outlet.allows(river, release) and laws.is_enough(unlicensed, release, amount)
  }
}

// The curve has to end or level off. It does, since it's never above the one with licences.
fn most_delivered(river: River, unlicensed: River, traced: [Segment]) -> Ratio {
  claim could_arrive(river, unlicensed, result)

  segments = outlet.cut_curve(river, traced)
  highest = curve.highest_arrival(segments)
  release = outlet.release_for_highest(river, segments, highest)
  _ = checked.accounts_that_meet(unlicensed, segments, release, highest)
  highest
}

// Accounts list the users in their river's order, and `without_licences` keeps that order. So with
// the licences left out, each user is at the same position in both accounts.
fn changed_takes(river: River, answer: Plan, unlicensed: River, traced: [Segment]) -> List<Change> {
  with_them = answer.accounts
  without_them = checked.accounts_at(unlicensed, traced, answer.release.exact)
  var changes = List<Change>()
  for at, use in with_them.uses.filter(each => not river.users[each.user].is_licence) {
    before = without_them.in_units(without_them.uses[at].taken)
    now = with_them.in_units(use.taken)
    if now != before {
      changes.push(Change {
        name: river.users[use.user].name,
        without_licences: before,
        with_licences: now,
      })
    }
  }

  changes
}

// Returns none if there's no licence.
pub fn make(river: River, answer: Plan) -> Comparison? {
  claim (result is none) == not river.has_licences()
  claim if result is some(found) {
    (found.outlook is :would_deliver(_)) == (answer.verdict is not :reached)
  }

  // What's promised is true of the river without licences, shared by rank.
  claim if result?.outlook is some(:would_take(needed)) {
    needed.is_enough(without_licences(river), river.target)
  }

  claim if result?.outlook is some(:would_deliver(most)) {
    could_arrive(river, without_licences(river), most)
  }

  // By that river's curve, no smaller release would do, and it's only out of reach if none would.
  claim if result is some(found) and answer.verdict is :reached {
    every segment in curve_to_target(without_licences(river), answer) {
      every other: Ratio {
        if segment.delivers(river.target, other) {
          found.outlook is :would_take(needed) and needed.exact.is_at_most(other)
        }
      }
    }
  }

  claim if result?.outlook is some(:out_of_reach) {
    curve.is_endless(curve_to_target(without_licences(river), answer))
  }

  if not river.has_licences() { return none }

  unlicensed = without_licences(river)
  if answer.verdict is :reached {
    traced = curve_to_target(unlicensed, answer)
    outlook = release_needed(unlicensed, traced)
    Comparison { outlook, changes: changed_takes(river, answer, unlicensed, traced) }
  } else {
    traced = curve_to_outlet(river, unlicensed)
    outlook = Outlook.would_deliver(most_delivered(river, unlicensed, traced))
    Comparison { outlook, changes: changed_takes(river, answer, unlicensed, traced) }
  }
}
