// What it means for accounts to be true to a river, in README.md's words. Nothing here runs.
// `accounts.follow` is proved to keep these laws.
import big { Nat }
import ./accounts { Accounts, Passage, Use }
import ./ratio { Ratio }
import ./river { River, Spill, Stretch, User }

// Whether this many drops make exactly that amount.
pub spec fn measures(drops: Nat, amount: Ratio, drops_per_unit: Nat) -> Bool {
  amount.equals(drops.value(), drops_per_unit.value())
}

// Whether the part is exactly that share of the whole.
pub spec fn is_part(part: Int, share: Ratio, whole: Int) -> Bool { share.equals(part, whole) }

// How far this many drops are above an amount, times the amount's denominator.
pub spec fn excess(drops: Nat, amount: Ratio, drops_per_unit: Nat) -> Int {
  drops.value() * amount.bottom() - amount.top() * drops_per_unit.value()
}

// A user takes no more than their entitlement, returns their share of it and consumes the rest.
pub spec fn is_true_use(use: Use, user: User, drops_per_unit: Nat) -> Bool {
  excess(use.taken, user.entitlement, drops_per_unit) <= 0
    and is_part(use.returned.value(), user.returned, use.taken.value())
    and use.taken.value() == use.returned.value() + use.consumed.value()
}

pub spec fn is_true_spill(spilled: Nat, entered: Nat, spill: Spill, drops_per_unit: Nat) -> Bool {
  above = max(0, excess(entered, spill.threshold, drops_per_unit))
  is_part(spilled.value() * spill.threshold.bottom(), spill.share, above)
}

// A stretch spills its share of what's above the threshold, loses its share of what's left, and
// passes on the rest.
pub spec fn is_true_passage(passage: Passage, stretch: Stretch, drops_per_unit: Nat) -> Bool {
  in_channel = passage.entered.value() - passage.spilled.value()
  spills_its_share = match stretch.spill {
    some(spill) => is_true_spill(passage.spilled, passage.entered, spill, drops_per_unit)
    none => passage.spilled.value() == 0
  }

  spills_its_share
    and is_part(passage.lost.value(), stretch.loss, in_channel)
    and passage.passed.value() == in_channel - passage.lost.value()
}

// Each inflow, user and stretch has just one entry, which is at its own position.
pub spec fn lists_each_once(books: Accounts, river: River) -> Bool {
  books.inflows.size == river.inflows.size
    and books.uses.size == river.users.size
    and books.passages.size == river.stretches.size
    and every index, use in books.uses { use.user == index }
    and every index, passage in books.passages { passage.stretch == index }
}

pub spec fn are_kept(books: Accounts, river: River, release: Ratio) -> Bool {
  books.drops_per_unit.value() > 0
    and lists_each_once(books, river)
    and measures(books.released, release, books.drops_per_unit)
    and every index, inflow in river.inflows {
      measures(books.inflows[index], inflow.amount, books.drops_per_unit)
    }
    and every index, user in river.users {
      is_true_use(books.uses[index], user, books.drops_per_unit)
    }
    and every index, stretch in river.stretches {
      is_true_passage(books.passages[index], stretch, books.drops_per_unit)
    }
}
