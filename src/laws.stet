// What it means for accounts to be true to a river, and to honor its ranks, in README.md's words.
// Nothing here runs. `accounts.follow` is proved to keep the laws, and `ranks.verify` to accept
// only accounts that honor the ranks. The licences are among `River.users`, so what's said of a
// user holds for a licence too.
import big { Nat }
import ./accounts { Accounts, Junction, Passage, Use }
import ./ratio { Ratio }
import ./river { River, Spill, Stretch, User }

// Whether this many drops make exactly that amount.
pub spec fn measures(drops: Nat, amount: Ratio, drops_per_unit: Nat) -> Bool {
  amount.equals(drops.value(), drops_per_unit.value())
}

// Whether the part is exactly that share of the whole.
pub spec fn is_part(part: Int, share: Ratio, whole: Int) -> Bool { share.equals(part, whole) }

// How far this many drops are above an amount, times the amount's denominator.
pub spec fn excess(drops: Nat, amount: Ratio, drops_per_unit: Nat) -> Int {
  drops.value() * amount.bottom() - amount.top() * drops_per_unit.value()
}

// A user takes no more than their entitlement, returns their share of it and consumes the rest.
pub spec fn is_true_use(use: Use, user: User, drops_per_unit: Nat) -> Bool {
  excess(use.taken, user.entitlement, drops_per_unit) <= 0
    and is_part(use.returned.value(), user.returned, use.taken.value())
    and use.taken.value() == use.returned.value() + use.consumed.value()
}

pub spec fn is_true_spill(spilled: Nat, entered: Nat, spill: Spill, drops_per_unit: Nat) -> Bool {
  above = max(0, excess(entered, spill.threshold, drops_per_unit))
  is_part(spilled.value() * spill.threshold.bottom(), spill.share, above)
}

// A stretch spills its share of what's above the threshold, loses its share of what's left, and
// passes on the rest.
pub spec fn is_true_passage(passage: Passage, stretch: Stretch, drops_per_unit: Nat) -> Bool {
  in_channel = passage.entered.value() - passage.spilled.value()
  spills_its_share = match stretch.spill {
    some(spill) => is_true_spill(passage.spilled, passage.entered, spill, drops_per_unit)
    none => passage.spilled.value() == 0
  }

  spills_its_share
    and is_part(passage.lost.value(), stretch.loss, in_channel)
    and passage.passed.value() == in_channel - passage.lost.value()
}

pub spec fn takes_its_share(passage: Passage, stretch: Stretch, junctions: [Junction]) -> Bool {
  stretch.from < junctions.size
    and is_part(passage.entered.value(), stretch.share, junctions[stretch.from].leaving.value())
}

// These give an entry's places. One that isn't in the river is nowhere, which is -1.
pub spec fn draws_at(river: River, use: Use) -> Int { river.users.get(use.user)?.at else -1 }

pub spec fn returns_to(river: River, use: Use) -> Int {
  river.users.get(use.user)?.returns_to else -1
}

pub spec fn top_of(river: River, passage: Passage) -> Int {
  river.stretches.get(passage.stretch)?.from else -1
}

pub spec fn foot_of(river: River, passage: Passage) -> Int {
  river.stretches.get(passage.stretch)?.to else -1
}

pub spec fn flowing_in(river: River, inflows: [Nat], place: Int) -> Int {
  last = inflows.last() else return 0
  is_here = river.inflows.get(inflows.size - 1) is some(inflow) and inflow.at == place
  flowing_in(river, inflows[..inflows.size - 1], place) + if is_here { last.value() } else { 0 }
}

pub spec fn passed_to(river: River, passages: [Passage], place: Int) -> Int {
  passages.sum(each => if foot_of(river, each) == place { each.passed.value() } else { 0 })
}

pub spec fn sent_from(river: River, passages: [Passage], place: Int) -> Int {
  passages.sum(each => if top_of(river, each) == place { each.entered.value() } else { 0 })
}

pub spec fn taken_at(river: River, uses: [Use], place: Int) -> Int {
  uses.sum(use => if draws_at(river, use) == place { use.taken.value() } else { 0 })
}

// What users at other places return to this one.
pub spec fn drained_to(river: River, uses: [Use], place: Int) -> Int {
  uses.sum(use => {
    if returns_to(river, use) == place and draws_at(river, use) != place {
      use.returned.value()
    } else {
      0
    }
  })
}

// What the users at this place return just below it.
pub spec fn put_back_at(river: River, uses: [Use], place: Int) -> Int {
  uses.sum(use => {
    if returns_to(river, use) == place and draws_at(river, use) == place {
      use.returned.value()
    } else {
      0
    }
  })
}

// What comes to a place from outside the river.
pub spec fn supplied_to(river: River, released: Nat, inflows: [Nat], place: Int) -> Int {
  flowing_in(river, inflows, place) + if place == river.dam { released.value() } else { 0 }
}

// The users take from what arrives. What's left is a Nat, so they never take water that isn't
// there.
pub spec fn is_true_junction(
  junction: Junction,
  river: River,
  supplied: Int,
  uses: [Use],
  passages: [Passage],
  place: Int,
) -> Bool {
  arriving = supplied + passed_to(river, passages, place) + drained_to(river, uses, place)
  junction.left.value() == arriving - taken_at(river, uses, place)
    and junction.leaving.value() == junction.left.value() + put_back_at(river, uses, place)
}

pub spec fn has_way_out(river: River, place: Int) -> Bool {
  any stretch in river.stretches { stretch.from == place }
}

// What leaves a place enters its stretches. Only where there are none is it delivered, at the
// wetland, or else lost past an end.
spec fn is_true_way_out(books: Accounts, river: River, place: Int) -> Bool {
  require 0 <= place < books.junctions.size and place < books.outflows.size

  leaving = books.junctions[place].leaving.value()
  kept = if has_way_out(river, place) { 0 } else { leaving }
  sent_from(river, books.passages, place) == leaving - kept
    and books.outflows[place].value() == (if place == river.wetland { 0 } else { kept })
    and if place == river.wetland { books.delivered.value() == kept }
}

// Each place, inflow, user and stretch has just one entry, which is at its own position.
pub spec fn lists_each_once(books: Accounts, river: River) -> Bool {
  books.junctions.size == river.places.size
    and books.outflows.size == river.places.size
    and books.inflows.size == river.inflows.size
    and books.uses.size == river.users.size
    and books.passages.size == river.stretches.size
    and every index, use in books.uses { use.user == index }
    and every index, passage in books.passages { passage.stretch == index }
}

pub spec fn are_kept(books: Accounts, river: River, release: Ratio) -> Bool {
  books.drops_per_unit.value() > 0
    and lists_each_once(books, river)
    and measures(books.released, release, books.drops_per_unit)
    and every index, inflow in river.inflows {
      measures(books.inflows[index], inflow.amount, books.drops_per_unit)
    }
    and every index, user in river.users {
      is_true_use(books.uses[index], user, books.drops_per_unit)
    }
    and every index, stretch in river.stretches {
      is_true_passage(books.passages[index], stretch, books.drops_per_unit)
        and takes_its_share(books.passages[index], stretch, books.junctions)
    }
    and every place, junction in books.junctions {
      supplied = supplied_to(river, books.released, books.inflows, place)
      is_true_junction(junction, river, supplied, books.uses, books.passages, place)
        and is_true_way_out(books, river, place)
    }
}

pub spec fn delivers(books: Accounts, goal: Ratio) -> Bool {
  excess(books.delivered, goal, books.drops_per_unit) >= 0
}

pub spec fn is_licence(river: River, use: Use) -> Bool {
  river.users.get(use.user)?.is_licence else false
}

pub spec fn got_by_licences(river: River, uses: [Use]) -> Int {
  uses.sum(use => if is_licence(river, use) { use.taken.value() } else { 0 })
}

// No licence consumes any water, and together they get no more than arrives.
pub spec fn licences_only_share_arrival(books: Accounts, river: River) -> Bool {
  every use in books.uses {
    if is_licence(river, use) { use.consumed.value() == 0 }
  } and got_by_licences(river, books.uses) <= books.delivered.value()
}

pub spec fn taken_by(books: Accounts, user: Int) -> Int {
  books.uses.get(user)?.taken.value() else 0
}

// The two accounts may have drops of different sizes.
pub spec fn gives_more(one: Accounts, other: Accounts, user: Int) -> Bool {
  taken_by(one, user) * other.drops_per_unit.value()
    > taken_by(other, user) * one.drops_per_unit.value()
}

// However else the release is shared, this user gets no more unless someone more senior gets less.
pub spec fn gains_only_from_seniors(
  books: Accounts,
  river: River,
  release: Ratio,
  user: Int,
) -> Bool {
  every other: Accounts {
    if are_kept(other, river, release) and gives_more(other, books, user) {
      any senior in 0..user { gives_more(books, other, senior) }
    }
  }
}

pub spec fn honors_ranks(books: Accounts, river: River, release: Ratio) -> Bool {
  every user in 0..river.users.size { gains_only_from_seniors(books, river, release, user) }
}

// Whether this release, shared by rank, gets that much to the wetland.
pub spec fn is_enough(river: River, release: Ratio, goal: Ratio) -> Bool {
  any books: Accounts {
    are_kept(books, river, release)
      and honors_ranks(books, river, release)
      and delivers(books, goal)
  }
}

// Whether this release, shared by rank, gets exactly that much to the wetland.
pub spec fn arrives(river: River, release: Ratio, arrival: Ratio) -> Bool {
  any books: Accounts {
    are_kept(books, river, release)
      and honors_ranks(books, river, release)
      and measures(books.delivered, arrival, books.drops_per_unit)
  }
}
