// Follows one release down the river, and accounts for all of the water.
//
// The sums are done in whole drops, where a drop is so small that every amount and every percentage
// comes out as a whole number of them. So nothing is rounded.
import big { Nat }
import ./ratio { Ratio }
import ./river { Amount, River, Share, Stretch, User }

// What one user took, and what became of it. `user` is a position in `River.users`.
pub data Use { user: Size, taken: Nat, returned: Nat, consumed: Nat }

// What became of the water in one stretch. `stretch` is a position in `River.stretches`.
pub data Passage { stretch: Size, entered: Nat, spilled: Nat, lost: Nat, passed: Nat }

// The lists of uses and passages run downstream.
pub type Accounts {
  pub readonly drops_per_unit: Nat,
  pub readonly released: Nat,
  pub readonly inflows: List<Nat>,
  pub readonly uses: List<Use>,
  pub readonly passages: List<Passage>,
  pub readonly delivered: Nat,
  pub readonly outflows: List<Nat>,  // for each place, what runs off the end of the river there
}
  // Water released and flowing in equals water delivered, consumed and lost.
  claim @released.value() + total(@inflows)
    == @delivered.value() + total_consumed(@uses) + total_lost(@passages) + total(@outflows)

pub spec fn total(amounts: [Nat]) -> Int { amounts.sum(amount => amount.value()) }
pub spec fn total_consumed(uses: [Use]) -> Int { uses.sum(each => each.consumed.value()) }

pub spec fn total_lost(passages: [Passage]) -> Int {
  passages.sum(each => each.spilled.value() + each.lost.value())
}

// Whether this many drops make exactly that amount.
pub spec fn measures(drops: Nat, amount: Ratio, drops_per_unit: Nat) -> Bool {
  amount.equals(drops.value(), drops_per_unit.value())
}

pub spec fn is_within_entitlement(use: Use, users: [User], drops_per_unit: Nat) -> Bool {
  use.user < users.size
    and use.taken.value() * users[use.user].entitlement.bottom()
      <= users[use.user].entitlement.top() * drops_per_unit.value()
}

pub fn Accounts.in_units(self, drops: Nat) -> Ratio {
  ratio.fraction(drops.to_integer(), @drops_per_unit.to_integer())
}

// A drop has to divide each amount, and then go through every percentage that water may meet.
fn count_drops_per_unit(river: River, release: Amount, allowances: [Amount]) -> Nat {
  claim result.value() > 0

  spills = river.stretches.filter_map(stretch => stretch.spill)
  var amounts = [release] + allowances
  amounts.extend(river.inflows.map(inflow => inflow.amount))
  amounts.extend(river.users.map(user => user.entitlement))
  amounts.extend(spills.map(spill => spill.threshold))

  var shares = river.users.map(user => user.returned)
  shares.extend(river.stretches.flat_map(stretch => [stretch.share, stretch.loss]))
  shares.extend(spills.map(spill => spill.share))

  var count = Nat.from_u64(1)
  for amount in amounts {
    missing = ratio.fraction((copy count).to_integer(), amount.denominator).denominator.magnitude
    count = count.mul(missing)
  }

  for share in shares { count = count.mul(share.denominator.magnitude) }
  count
}

fn scale(drops: Nat, factor: Amount) -> Nat {
  claim measures(result, factor, drops)

  ratio.divide_exactly(factor.numerator.mul(drops.to_integer()), factor.denominator).magnitude
}

fn without(drops: Nat, part: Nat) -> Nat {
  claim result.value() == drops.value() - part.value()

  drops.checked_sub(part) else panic("a part is never more than the whole")
}

fn smaller(a: Nat, b: Nat) -> Nat {
  claim result.value() == min(a.value(), b.value())

  if a.compare(b) <= 0 { a } else { b }
}

fn add_to(edit pools: List<Nat>, place: Size, drops: Nat) {
  claim total(pools) == total(old pools) + drops.value()

  pools[place] = pools[place].add(drops)
}

fn take_from(edit pools: List<Nat>, place: Size, drops: Nat) {
  claim total(pools) == total(old pools) - drops.value()

  pools[place] = without(pools[place], drops)
}

fn pass_through(index: Size, stretch: Stretch, take entered: Nat, drops_per_unit: Nat) -> Passage {
  claim result.entered == old entered
  claim result.entered.value()
    == result.spilled.value() + result.lost.value() + result.passed.value()

  var spilled = Nat.zero()
  if stretch.spill is some(spill)
      and entered.checked_sub(scale(drops_per_unit, spill.threshold)) is some(excess) {
    spilled = scale(excess, spill.share)
  }

  in_channel = without(entered, spilled)
  lost = scale(in_channel, stretch.loss)
  Passage { stretch: index, entered, spilled, lost, passed: without(in_channel, lost) }
}

// A user takes their allowance, as far as their entitlement and the water that's there allow.
fn draw(index: Size, users: [User], allowance: Amount, available: Nat, drops_per_unit: Nat) -> Use {
  claim is_within_entitlement(result, users, drops_per_unit)
  claim result.taken.value() <= available.value()
  claim result.taken.value() == result.returned.value() + result.consumed.value()

  user = users[index]
  wanted = smaller(scale(drops_per_unit, allowance), scale(drops_per_unit, user.entitlement))
  taken = smaller(wanted, available)
  returned = scale(taken, user.returned)
  Use { user: index, taken, returned, consumed: without(taken, returned) }
}

// `allowances` says how much each user is let take, which is how the ranks come in.
pub fn follow(river: River, release: Amount, allowances: [Amount]) -> Accounts {
  require allowances.size == river.users.size
  claim result.drops_per_unit.value() > 0
  claim measures(result.released, release, result.drops_per_unit)
  claim result.inflows.size == river.inflows.size
  claim every index, inflow in river.inflows {
    measures(result.inflows[index], inflow.amount, result.drops_per_unit)
  }

  claim every use in result.uses {
    is_within_entitlement(use, river.users, result.drops_per_unit)
  }

  drops_per_unit = count_drops_per_unit(river, release, allowances)
  released = scale(drops_per_unit, release)
  inflows = river.inflows.map(inflow => scale(drops_per_unit, inflow.amount))

  // Each place's pool holds the water that has reached it and hasn't yet moved on.
  var pools = List.filled(river.places.size, Nat.zero())
  add_to(edit pools, river.dam, released)
  for index, inflow in river.inflows {
    invariant total(pools) == released.value() + total(inflows[..index])

    add_to(edit pools, inflow.at, inflows[index])
  }

  var uses = List<Use>(), passages = List<Passage>()
  spec supplied = released.value() + total(inflows)
  for place in river.flow_order {
    invariant supplied == total(pools) + total_consumed(uses) + total_lost(passages)

    // What's returned here comes back below the users, so it's never available to them.
    var available = pools[place]
    for index in river.users_at(place) {
      // What a user takes is either consumed or put back in a pool.
      invariant supplied == total(pools) + total_consumed(uses) + total_lost(passages)

      use = draw(index, river.users, allowances[index], available, drops_per_unit)
      available = without(available, use.taken)
      take_from(edit pools, place, use.taken)
      add_to(edit pools, river.users[index].returns_to, use.returned)
      uses.push(use)
    }

    leaving = pools[place]
    for index in river.stretches_from(place) {
      invariant supplied == total(pools) + total_consumed(uses) + total_lost(passages)

      stretch = river.stretches[index]
      passage = pass_through(index, stretch, scale(leaving, stretch.share), drops_per_unit)
      take_from(edit pools, place, passage.entered)
      add_to(edit pools, stretch.to, passage.passed)
      passages.push(passage)
    }
  }

  delivered = pools[river.wetland]
  take_from(edit pools, river.wetland, delivered)
  Accounts { drops_per_unit, released, inflows, uses, passages, delivered, outflows: pools }
}
