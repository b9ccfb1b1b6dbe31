// Gives the accounts for a release on the curve, but only once they've passed every check.
import ./accounts { Accounts }
import ./curve { Segment }
import ./laws
import ./ranks
import ./ratio { Ratio }
import ./river { Amount, River }

// The accounts are worked out apart from the curve, so each run checks one against the other.
pub fn accounts_at(river: River, segments: [Segment], release: Ratio) -> Accounts {
  claim laws.are_kept(result, river, release) and laws.honors_ranks(result, river, release)

  segment = curve.segment_at(segments, release)
  takes: List<Amount> = segment.takes.map(each => each.at(release))
  found = accounts.follow(river, release, takes)
  if found.in_units(found.delivered) != segment.arrival.at(release)
      or found.uses.any(use => found.in_units(use.taken) != takes[use.user]) {
    panic("the curve and the accounts disagree")
  }

  if not ranks.verify(found, river, release) { panic("the takes don't honor the ranks") }
  found
}

fn meets_goal(books: Accounts, goal: Ratio) -> Bool {
  claim result == laws.delivers(books, goal)

  not books.in_units(books.delivered).is_below(goal)
}

pub fn accounts_that_meet(
  river: River,
  segments: [Segment],
  release: Ratio,
  goal: Ratio,
) -> Accounts {
  claim laws.are_kept(result, river, release) and laws.honors_ranks(result, river, release)
  claim laws.delivers(result, goal)

  found = accounts_at(river, segments, release)
  if not meets_goal(found, goal) { panic("the curve says that this release is enough") }
  found
}
