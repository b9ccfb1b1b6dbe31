// Why prices that pass the check show that the ranks are honored.
//
// At such prices, any true accounts spend just what the release and the inflows are worth: on the
// users' takes, on water that's left where it has a premium, and on waste in the stretches. The
// checked accounts spend the least that any can on each of those. So if other accounts spent more
// on the short user's take, they would have to spend less on a senior's.
part of ranks

spec fn arriving_price(given: Prices, place: Int) -> Int {
  given.places.get(place)?.arriving.value() else 0
}

spec fn leaving_price(given: Prices, place: Int) -> Int {
  given.places.get(place)?.leaving.value() else 0
}

spec fn branch_price(given: Prices, stretch: Int) -> Int {
  given.stretches.get(stretch)?.branch.value() else 0
}

spec fn drain_price(given: Prices, from: Int, to: Int) -> Int {
  if from == to { leaving_price(given, to) } else { arriving_price(given, to) }
}

spec fn left_at(books: Accounts, place: Int) -> Int {
  books.junctions.get(place)?.left.value() else 0
}

spec fn leaving_at(books: Accounts, place: Int) -> Int {
  books.junctions.get(place)?.leaving.value() else 0
}

spec fn branches_from(given: Prices, river: River, passages: [Passage], place: Int) -> Int {
  passages.sum(each => if laws.top_of(river, each) == place {
    branch_price(given, each.stretch)
  } else {
    0
  })
}

spec fn is_priced_place(given: Prices, river: River, books: Accounts, place: Int) -> Bool {
  premium = arriving_price(given, place) - leaving_price(given, place)
  leaving_price(given, place) == branches_from(given, river, books.passages, place)
    and (premium == 0 or (premium > 0 and left_at(books, place) == 0))
}

spec fn is_priced_spill(toll: Int, in_channel: Int, spill: Spill, excess: Int) -> Bool {
  versus_share = toll * spill.share.bottom() - spill.share.top() * in_channel
  if excess < 0 { toll == 0 } else if excess > 0 { versus_share == 0 } else { versus_share <= 0 }
}

spec fn is_priced_stretch(given: Prices, river: River, books: Accounts, index: Int) -> Bool {
  stretch = river.stretches.get(index) else return false
  here = given.stretches.get(index) else return false
  passage = books.passages.get(index) else return false
  at_foot = arriving_price(given, stretch.to)
  toll = here.in_channel.value() - here.entering.value()
  is_fair_toll = match stretch.spill {
    some(spill) => {
      excess = laws.excess(passage.entered, spill.threshold, books.drops_per_unit)
      is_priced_spill(toll, here.in_channel.value(), spill, excess)
    }
    none => toll == 0
  }

  toll >= 0
    and is_fair_toll
    and laws.is_part(at_foot - here.in_channel.value(), stretch.loss, at_foot)
    and laws.is_part(here.branch.value(), stretch.share, here.entering.value())
}

spec fn is_priced_user(
  given: Prices,
  river: River,
  books: Accounts,
  short: Int,
  index: Int,
) -> Bool {
  user = river.users.get(index) else return false
  use = books.uses.get(index) else return false
  returned = given.returns.get(index) else return false
  cost = arriving_price(given, user.at) - returned.value()
  laws.is_part(returned.value(), user.returned, drain_price(given, user.at, user.returns_to))
    and if index == short { cost > 0 }
    and if cost < 0 {
      laws.excess(use.taken, user.entitlement, books.drops_per_unit) == 0
    }
    and if cost > 0 and index > short { use.taken.value() == 0 }
}

spec fn is_priced(given: Prices, river: River, books: Accounts, short: Int) -> Bool {
  every place in 0..river.places.size { is_priced_place(given, river, books, place) }
    and every index in 0..river.stretches.size { is_priced_stretch(given, river, books, index) }
    and every index in 0..river.users.size { is_priced_user(given, river, books, short, index) }
}

// What's spent

spec fn supply_worth(given: Prices, river: River, books: Accounts, count: Int) -> Int {
  if count <= 0 { return 0 }
  supplied = laws.supplied_to(river, books.released, books.inflows, count - 1)
  supply_worth(given, river, books, count - 1) + arriving_price(given, count - 1) * supplied
}

spec fn spent_on_premiums(given: Prices, books: Accounts, count: Int) -> Int {
  if count <= 0 { return 0 }
  premium = arriving_price(given, count - 1) - leaving_price(given, count - 1)
  spent_on_premiums(given, books, count - 1) + premium * left_at(books, count - 1)
}

// These count only what happens at the first `count` places.
spec fn spent_on_use(given: Prices, river: River, use: Use, count: Int) -> Int {
  from = laws.draws_at(river, use)
  to = laws.returns_to(river, use)
  (if 0 <= from < count { arriving_price(given, from) * use.taken.value() } else { 0 })
    - (if 0 <= to < count { drain_price(given, from, to) * use.returned.value() } else { 0 })
}

spec fn spent_on_passage(
  given: Prices,
  river: River,
  books: Accounts,
  passage: Passage,
  count: Int,
) -> Int {
  from = laws.top_of(river, passage)
  to = laws.foot_of(river, passage)
  (if 0 <= from < count {
    branch_price(given, passage.stretch) * leaving_at(books, from)
  } else {
    0
  }) - (if 0 <= to < count { arriving_price(given, to) * passage.passed.value() } else { 0 })
}

spec fn spent_on_uses(given: Prices, river: River, uses: [Use], count: Int) -> Int {
  last = uses.last() else return 0
  spent_on_uses(given, river, uses[..uses.size - 1], count)
    + spent_on_use(given, river, last, count)
}

spec fn spent_on_passages(
  given: Prices,
  river: River,
  books: Accounts,
  passages: [Passage],
  count: Int,
) -> Int {
  last = passages.last() else return 0
  spent_on_passages(given, river, books, passages[..passages.size - 1], count)
    + spent_on_passage(given, river, books, last, count)
}

spec fn spent(given: Prices, river: River, books: Accounts, count: Int) -> Int {
  spent_on_premiums(given, books, count)
    + spent_on_uses(given, river, books.uses, count)
    + spent_on_passages(given, river, books, books.passages, count)
}

proof fn uses_at_one_more_place(given: Prices, river: River, uses: [Use], place: Int) {
  require place >= 0
  claim spent_on_uses(given, river, uses, 0) == 0
  claim spent_on_uses(given, river, uses, place + 1) - spent_on_uses(given, river, uses, place)
    == arriving_price(given, place) * (
      laws.taken_at(river, uses, place) - laws.drained_to(river, uses, place)
    ) - leaving_price(given, place) * laws.put_back_at(river, uses, place)

  if uses.size > 0 {
    uses_at_one_more_place(given, river, uses[..uses.size - 1], place)
  }
}

proof fn passages_at_one_more_place(
  given: Prices,
  river: River,
  books: Accounts,
  passages: [Passage],
  place: Int,
) {
  require place >= 0
  claim spent_on_passages(given, river, books, passages, 0) == 0
  claim spent_on_passages(given, river, books, passages, place + 1)
      - spent_on_passages(given, river, books, passages, place)
    == branches_from(given, river, passages, place) * leaving_at(books, place)
      - arriving_price(given, place) * laws.passed_to(river, passages, place)

  if passages.size > 0 {
    passages_at_one_more_place(given, river, books, passages[..passages.size - 1], place)
  }
}

proof fn all_is_spent(given: Prices, river: River, books: Accounts, release: Ratio, count: Int) {
  require laws.are_kept(books, river, release), 0 <= count <= river.places.size
  require every place in 0..river.places.size {
    leaving_price(given, place) == branches_from(given, river, books.passages, place)
  }

  claim spent(given, river, books, count) == supply_worth(given, river, books, count)

  place = max(count - 1, 0)
  uses_at_one_more_place(given, river, books.uses, place)
  passages_at_one_more_place(given, river, books, books.passages, place)
  if count > 0 {
    all_is_spent(given, river, books, release, count - 1)
    supplied = laws.supplied_to(river, books.released, books.inflows, place)
    prove laws.is_true_junction(
      books.junctions[place],
      river,
      supplied,
      books.uses,
      books.passages,
      place,
    )
    prove leaving_price(given, place) == branches_from(given, river, books.passages, place)
  }
}

// Comparing two accounts

// Whether an amount in the first accounts' drops is at most one in the second's.
spec fn is_at_most(amount: Int, books: Accounts, other_amount: Int, other: Accounts) -> Bool {
  amount * other.drops_per_unit.value() <= other_amount * books.drops_per_unit.value()
}

proof fn same_inflows(
  river: River,
  books: Accounts,
  other: Accounts,
  release: Ratio,
  count: Int,
  place: Int,
) {
  require laws.are_kept(books, river, release), laws.are_kept(other, river, release)
  require 0 <= count <= river.inflows.size
  claim laws.flowing_in(river, books.inflows[..count], place) * other.drops_per_unit.value()
    == laws.flowing_in(river, other.inflows[..count], place) * books.drops_per_unit.value()

  if count > 0 { same_inflows(river, books, other, release, count - 1, place) }
}

proof fn same_supply(
  given: Prices,
  river: River,
  books: Accounts,
  other: Accounts,
  release: Ratio,
  count: Int,
) {
  require laws.are_kept(books, river, release), laws.are_kept(other, river, release), count >= 0
  claim supply_worth(given, river, books, count) * other.drops_per_unit.value()
    == supply_worth(given, river, other, count) * books.drops_per_unit.value()

  if count > 0 {
    same_supply(given, river, books, other, release, count - 1)
    same_inflows(river, books, other, release, river.inflows.size, count - 1)
    ratio.same_fraction(
      release,
      books.released.value(),
      books.drops_per_unit.value(),
      other.released.value(),
      other.drops_per_unit.value(),
    )
  }
}

proof fn same_branches(
  given: Prices,
  river: River,
  passages: [Passage],
  others: [Passage],
  place: Int,
) {
  require passages.size == others.size
  require every at, passage in passages { passage.stretch == others[at].stretch }
  claim branches_from(given, river, passages, place) == branches_from(given, river, others, place)

  if passages.size > 0 {
    same_branches(given, river, passages[..passages.size - 1], others[..others.size - 1], place)
  }
}

proof fn no_premium_is_wasted(
  given: Prices,
  river: River,
  books: Accounts,
  other: Accounts,
  count: Int,
) {
  require count >= 0, every place in 0..count { is_priced_place(given, river, books, place) }
  claim spent_on_premiums(given, books, count) == 0 and spent_on_premiums(given, other, count) >= 0

  if count > 0 { no_premium_is_wasted(given, river, books, other, count - 1) }
}

// A stretch wastes the worth of what it spills, less the toll on all that enters.
spec fn waste(here: StretchPrices, passage: Passage) -> Int {
  toll = here.in_channel.value() - here.entering.value()
  here.in_channel.value() * passage.spilled.value() - toll * passage.entered.value()
}

proof fn passage_spends_its_waste(
  given: Prices,
  river: River,
  priced: Accounts,
  books: Accounts,
  release: Ratio,
  index: Int,
) {
  require laws.are_kept(books, river, release), 0 <= index < river.stretches.size
  require index < given.stretches.size, is_priced_stretch(given, river, priced, index)
  claim spent_on_passage(given, river, books, books.passages[index], river.places.size)
    == waste(given.stretches[index], books.passages[index])

  stretch = river.stretches[index]
  here = given.stretches[index]
  passage = books.passages[index]
  at_foot = arriving_price(given, stretch.to)
  prove stretch.from < river.places.size and stretch.to < river.places.size
  prove laws.is_true_passage(passage, stretch, books.drops_per_unit)
  ratio.same_fraction(
    stretch.share,
    here.branch.value(),
    here.entering.value(),
    passage.entered.value(),
    leaving_at(books, stretch.from),
  )
  ratio.same_fraction(
    stretch.loss,
    at_foot - here.in_channel.value(),
    at_foot,
    passage.lost.value(),
    passage.entered.value() - passage.spilled.value(),
  )
}

// `spilled` and `excess` are both times the threshold's denominator.
proof fn spill_covers_toll(
  toll: Int,
  in_channel: Int,
  spill: Spill,
  priced_excess: Int,
  spilled: Int,
  excess: Int,
) {
  require toll >= 0, in_channel >= 0, is_priced_spill(toll, in_channel, spill, priced_excess)
  require laws.is_part(spilled, spill.share, max(0, excess))
  claim in_channel * spilled >= toll * excess
  claim if excess == priced_excess { in_channel * spilled == toll * excess }
}

proof fn least_waste_at_spill(
  here: StretchPrices,
  spill: Spill,
  own: Passage,
  unit: Nat,
  other: Passage,
  other_unit: Nat,
) {
  require here.entering.value() <= here.in_channel.value()
  require is_priced_spill(
    here.in_channel.value() - here.entering.value(),
    here.in_channel.value(),
    spill,
    laws.excess(own.entered, spill.threshold, unit),
  )
  require laws.is_true_spill(own.spilled, own.entered, spill, unit)
  require laws.is_true_spill(other.spilled, other.entered, spill, other_unit)
  claim waste(here, own) * other_unit.value() <= waste(here, other) * unit.value()

  worth = here.in_channel.value()
  toll = worth - here.entering.value()
  bottom = spill.threshold.bottom()
  excess = laws.excess(own.entered, spill.threshold, unit)
  other_excess = laws.excess(other.entered, spill.threshold, other_unit)
  spill_covers_toll(toll, worth, spill, excess, own.spilled.value() * bottom, excess)
  spill_covers_toll(toll, worth, spill, excess, other.spilled.value() * bottom, other_excess)
  least = -toll * spill.threshold.top()

  // The checked flow wastes just what a flow at the threshold would, and no flow wastes less.
  prove waste(here, own) * bottom == least * unit.value()
    and waste(here, other) * bottom >= least * other_unit.value()
  ratio.cross_multiply(
    waste(here, own),
    unit.value(),
    least,
    bottom,
    waste(here, other),
    other_unit.value(),
  )
}

proof fn least_waste(
  given: Prices,
  river: River,
  books: Accounts,
  other: Accounts,
  release: Ratio,
  count: Int,
) {
  require laws.are_kept(books, river, release), laws.are_kept(other, river, release)
  require 0 <= count <= river.stretches.size
  require every index in 0..count { is_priced_stretch(given, river, books, index) }
  claim is_at_most(
    spent_on_passages(given, river, books, books.passages[..count], river.places.size),
    books,
    spent_on_passages(given, river, other, other.passages[..count], river.places.size),
    other,
  )

  if count > 0 {
    index = count - 1
    least_waste(given, river, books, other, release, index)
    passage_spends_its_waste(given, river, books, books, release, index)
    passage_spends_its_waste(given, river, books, other, release, index)
    here = given.stretches[index]
    prove is_at_most(
      waste(here, books.passages[index]),
      books,
      waste(here, other.passages[index]),
      other,
    ) by {
      if river.stretches[index].spill is some(spill) {
        least_waste_at_spill(
          here,
          spill,
          books.passages[index],
          books.drops_per_unit,
          other.passages[index],
          other.drops_per_unit,
        )
      }
    }
  }
}

spec fn cost_of_take(given: Prices, river: River, index: Int) -> Int {
  arriving_price(given, river.users.get(index)?.at else -1)
    - (given.returns.get(index)?.value() else 0)
}

proof fn use_spends_its_cost(
  given: Prices,
  river: River,
  priced: Accounts,
  books: Accounts,
  release: Ratio,
  short: Int,
  index: Int,
) {
  require laws.are_kept(books, river, release), 0 <= index < river.users.size
  require is_priced_user(given, river, priced, short, index)
  claim spent_on_use(given, river, books.uses[index], river.places.size)
    == cost_of_take(given, river, index) * laws.taken_by(books, index)

  user = river.users[index]
  use = books.uses[index]
  prove user.at < river.places.size and user.returns_to < river.places.size
  ratio.same_fraction(
    user.returned,
    given.returns[index].value(),
    drain_price(given, user.at, user.returns_to),
    use.returned.value(),
    use.taken.value(),
  )
}

proof fn entitlement_is_a_ceiling(
  river: River,
  books: Accounts,
  other: Accounts,
  release: Ratio,
  index: Int,
) {
  require laws.are_kept(books, river, release), laws.are_kept(other, river, release)
  require 0 <= index < river.users.size
  require laws.excess(books.uses[index].taken, river.users[index].entitlement, books.drops_per_unit)
    == 0
  claim not laws.gives_more(other, books, index)

  most = river.users[index].entitlement
  ratio.cross_multiply(
    -laws.taken_by(books, index),
    books.drops_per_unit.value(),
    -most.top(),
    most.bottom(),
    -laws.taken_by(other, index),
    other.drops_per_unit.value(),
  )
}

// How much more the other accounts spend on the first `count` takes, times both units.
spec fn extra_spent(
  given: Prices,
  river: River,
  books: Accounts,
  other: Accounts,
  count: Int,
) -> Int {
  require 0 <= count <= books.uses.size, count <= other.uses.size

  spent_on_uses(given, river, other.uses[..count], river.places.size) * books.drops_per_unit.value()
    - spent_on_uses(given, river, books.uses[..count], river.places.size)
      * other.drops_per_unit.value()
}

proof fn gain_costs_more(
  given: Prices,
  river: River,
  books: Accounts,
  other: Accounts,
  release: Ratio,
  short: Int,
  count: Int,
) {
  require laws.are_kept(books, river, release), laws.are_kept(other, river, release)
  require 0 <= count <= river.users.size, short >= 0
  require every index in 0..count { is_priced_user(given, river, books, short, index) }
  require laws.gives_more(other, books, short)
  require every senior in 0..short { not laws.gives_more(books, other, senior) }
  claim extra_spent(given, river, books, other, count) >= Int(short < count)

  if count > 0 {
    index = count - 1
    gain_costs_more(given, river, books, other, release, short, index)
    use_spends_its_cost(given, river, books, books, release, short, index)
    use_spends_its_cost(given, river, books, other, release, short, index)
    cost = cost_of_take(given, river, index)
    gain = laws.taken_by(other, index) * books.drops_per_unit.value()
      - laws.taken_by(books, index) * other.drops_per_unit.value()
    prove extra_spent(given, river, books, other, count)
      == extra_spent(given, river, books, other, index) + cost * gain
    prove if cost < 0 { gain <= 0 } by {
      entitlement_is_a_ceiling(river, books, other, release, index)
    }
  }
}

proof fn some_senior_loses(
  given: Prices,
  river: River,
  books: Accounts,
  other: Accounts,
  release: Ratio,
  short: Int,
) {
  require laws.are_kept(books, river, release), laws.are_kept(other, river, release)
  require 0 <= short < river.users.size, is_priced(given, river, books, short)
  require laws.gives_more(other, books, short)
  claim not every senior in 0..short { not laws.gives_more(books, other, senior) }

  places = river.places.size
  prove every place in 0..places {
    leaving_price(given, place) == branches_from(given, river, other.passages, place)
  } by {
    same_branches(given, river, books.passages, other.passages, place)
  }

  all_is_spent(given, river, books, release, places)
  all_is_spent(given, river, other, release, places)
  same_supply(given, river, books, other, release, places)
  no_premium_is_wasted(given, river, books, other, places)
  least_waste(given, river, books, other, release, river.stretches.size)
  prove extra_spent(given, river, books, other, river.users.size) <= 0
  if every senior in 0..short { not laws.gives_more(books, other, senior) } {
    gain_costs_more(given, river, books, other, release, short, river.users.size)
  }
}

proof fn short_user_cannot_gain(
  given: Prices,
  books: Accounts,
  river: River,
  release: Ratio,
  short: Int,
) {
  require laws.are_kept(books, river, release), 0 <= short < river.users.size
  require is_priced(given, river, books, short)
  claim laws.gains_only_from_seniors(books, river, release, short)

  prove every other: Accounts {
    if laws.are_kept(other, river, release) and laws.gives_more(other, books, short) {
      any senior in 0..short { laws.gives_more(books, other, senior) }
    }
  } by {
    some_senior_loses(given, river, books, other, release, short)
  }
}

proof fn full_user_cannot_gain(books: Accounts, river: River, release: Ratio, index: Int) {
  require laws.are_kept(books, river, release), 0 <= index < river.users.size
  require laws.excess(books.uses[index].taken, river.users[index].entitlement, books.drops_per_unit)
    == 0
  claim laws.gains_only_from_seniors(books, river, release, index)

  prove every other: Accounts {
    if laws.are_kept(other, river, release) { not laws.gives_more(other, books, index) }
  } by {
    entitlement_is_a_ceiling(river, books, other, release, index)
  }
}
