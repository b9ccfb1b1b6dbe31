// Checks that accounts honor the ranks, without trusting the linear program that chose the takes.
//
// For each user who is short, `prices` proposes a price for the water everywhere. If those fit the
// accounts, no way of sharing can raise the total cost of all the takes. If the takes can't be
// traded to make room either, then this user can only gain at a senior's expense.
part proofs/ranks

import big { Nat }
import ./accounts { Accounts, Passage, Use }
import ./laws
import ./prices { Market, Prices, StretchPrices }
import ./ratio { Ratio }
import ./river { Place, River, Spill, User }

// Returns -1, 0 or 1, as the part is less than, just or more than that share of the whole.
fn compare_part(part: Nat, share: Ratio, whole: Nat) -> Int {
  claim result.sign() == laws.excess(part, share, whole).sign()

  share.denominator.mul((copy part).to_integer())
    .compare(share.numerator.mul((copy whole).to_integer()))
}

fn is_served_in_full(use: Use, user: User, drops_per_unit: Nat) -> Bool {
  compare_part(use.taken, user.entitlement, drops_per_unit) == 0
}

// Water that leaves is worth what the branches make of it. It's worth more before the users draw
// only if they leave none.
fn fits_place(given: Prices, river: River, books: Accounts, place: Place) -> Bool {
  claim if result { is_priced_place(given, river, books, place) }

  var branches = Nat.zero()
  for at, passage in books.passages {
    invariant branches.value() == branches_from(given, river, books.passages[..at], place)

    if river.stretches[passage.stretch].from == place {
      branches = branches.add(given.stretches[passage.stretch].branch)
    }
  }

  here = given.places[place]
  premium = here.arriving.checked_sub(here.leaving) else return false
  here.leaving.compare(branches) == 0
    and (premium.is_zero() or books.junctions[place].left.is_zero())
}

// A spill takes none of a drop's worth below its threshold and its whole share above. Just at the
// threshold, it may take anything between.
fn fits_spill(toll: Nat, in_channel: Nat, spill: Spill, entered: Nat, drops_per_unit: Nat) -> Bool {
  claim result == is_priced_spill(
    toll.value(),
    in_channel.value(),
    spill,
    laws.excess(entered, spill.threshold, drops_per_unit),
  )

  level = compare_part(entered, spill.threshold, drops_per_unit)
  versus_share = compare_part(toll, spill.share, in_channel)
  if level < 0 { toll.is_zero() } else if level > 0 { versus_share == 0 } else { versus_share <= 0 }
}

fn fits_stretch(given: Prices, river: River, books: Accounts, index: Size) -> Bool {
  claim if result { is_priced_stretch(given, river, books, index) }

  stretch = river.stretches[index]
  here = given.stretches[index]
  passage = books.passages[index]
  at_foot = given.places[stretch.to].arriving
  lost = at_foot.checked_sub(here.in_channel) else return false
  toll = here.in_channel.checked_sub(here.entering) else return false
  is_fair_toll = match stretch.spill {
    some(spill) => fits_spill(toll, here.in_channel, spill, passage.entered, books.drops_per_unit)
    none => toll.is_zero()
  }

  is_fair_toll
    and compare_part(lost, stretch.loss, at_foot) == 0
    and compare_part(here.branch, stretch.share, here.entering) == 0
}

// A take costs the price of its water, less that of what's returned. The short user's has to cost
// something, and nobody may be able to pay for it: not a junior by giving up a take that costs
// something, and not anyone by adding to a take that's worth more returned than it costs.
fn fits_user(given: Prices, river: River, books: Accounts, short: Size, index: Size) -> Bool {
  claim if result { is_priced_user(given, river, books, short, index) }

  user = river.users[index]
  use = books.uses[index]
  returned = given.returns[index]
  if compare_part(returned, user.returned, prices.at_drain(given.places, user)) != 0 {
    return false
  }

  cost = given.places[user.at].arriving.compare(returned)
  if index == short { return cost > 0 }
  if cost < 0 { return is_served_in_full(use, user, books.drops_per_unit) }
  cost == 0 or index < short or use.taken.is_zero()
}

fn explains_shortage(given: Prices, river: River, books: Accounts, short: Size) -> Bool {
  claim if result { is_priced(given, river, books, short) }

  every place in 0..river.places.size { fits_place(given, river, books, place) }
    and every index in 0..river.stretches.size { fits_stretch(given, river, books, index) }
    and every index in 0..river.users.size { fits_user(given, river, books, short, index) }
}

pub fn verify(books: Accounts, river: River, release: Ratio) -> Bool {
  proved require laws.are_kept(books, river, release)
  claim if result { laws.honors_ranks(books, river, release) }

  // Solving the program again takes time, and there's no need unless someone is short.
  var market: Market? = none
  for index, user in river.users {
    if is_served_in_full(books.uses[index], user, books.drops_per_unit) {
      proof full_user_cannot_gain(books, river, release, index)
      continue
    }

    if market is none { market = Market(river, release) }
    given = market?.prices_for(river, index) else panic("the market was just made")
    if not explains_shortage(given, river, books, index) { return false }
    proof short_user_cannot_gain(given, books, river, release, index)
  }

  true
}
