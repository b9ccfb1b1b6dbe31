// Works out what the same description would come to with no licences.
import ./accounts { Accounts }
import ./curve { Segment }
import ./plan { Plan }
import ./ratio { Ratio }
import ./relation
import ./river { River }

// The first two are for a plan that reaches the target, and the last is for one that doesn't.
pub type Outlook =
  // The release may be more than the outlet passes. The setting is as in a Plan.
  | would_take(needed: Ratio, setting: Ratio)
  | out_of_reach
  // This is within the outlet's limit.
  | would_deliver(most: Ratio)

// A user's take at the plan's exact release.
pub data Change { name: Text, without_licences: Ratio, with_licences: Ratio }

// The most senior user's change is first.
pub data Comparison { outlook: Outlook, changes: List<Change> }

// The outlet's limit goes too, so that it doesn't affect how a release is rounded.
fn without_licences(river: River) -> River {
  River { ..river, max_release: none, users: river.users.filter(user => not user.is_licence) }
}

fn release_needed(unlicensed: River, whole_curve: [Segment]) -> Outlook {
  needed = curve.smallest_release(whole_curve, unlicensed.target) else return :out_of_reach
  _ = plan.accounts_that_meet(unlicensed, whole_curve, needed, unlicensed.target)
  :would_take(needed, plan.setting_for(unlicensed, whole_curve, needed, unlicensed.target))
}

// The curve has to end or level off. It does, since it's never above the one with licences.
fn most_delivered(unlicensed: River, whole_curve: [Segment], outlet: Ratio?) -> Ratio {
  segments = if outlet is some(most) { curve.up_to(whole_curve, most) } else { copy whole_curve }
  highest = curve.highest_arrival(segments)
  release =
    curve.smallest_release(segments, highest) else panic("some release gives the highest arrival")
  _ = plan.accounts_that_meet(unlicensed, segments, release, highest)
  highest
}

fn changed_takes(river: River, with_them: Accounts, without_them: Accounts) -> List<Change> {
  var changes = List<Change>()
  for at, use in with_them.uses.filter(each => not river.users[each.user].is_licence) {
    before = without_them.in_units(without_them.uses[at].taken)
    now = with_them.in_units(use.taken)
    if now != before {
      changes.push(Change {
        name: river.users[use.user].name,
        without_licences: before,
        with_licences: now,
      })
    }
  }

  changes
}

// Returns none if there's no licence.
pub fn make(river: River, answer: Plan) -> Comparison? {
  if not river.has_licences() { return none }

  unlicensed = without_licences(river)
  whole_curve = relation.trace_curve(unlicensed)
  outlook: Outlook = if answer.verdict is :reached {
    release_needed(unlicensed, whole_curve)
  } else {
    :would_deliver(most_delivered(unlicensed, whole_curve, river.max_release))
  }

  books = plan.accounts_at(unlicensed, whole_curve, answer.release)
  Comparison { outlook, changes: changed_takes(river, answer.accounts, books) }
}
