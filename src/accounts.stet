// Follows one release down the river, and accounts for all of the water.
//
// The sums are done in whole drops, where a drop is so small that every amount and every percentage
// comes out as a whole number of them. So nothing is rounded.
part proofs/ledger, proofs/licences

import big { Nat }
import ./laws { measures }
import ./ratio { Ratio }
import ./river { Amount, Place, River, Share, Spill, Stretch, User }

// What one user took, and what became of it. `user` is a position in `River.users`.
pub data Use { user: Size, taken: Nat, returned: Nat, consumed: Nat }

// What became of the water in one stretch. `stretch` is a position in `River.stretches`.
pub data Passage { stretch: Size, entered: Nat, spilled: Nat, lost: Nat, passed: Nat }

// What the users at one place left in the river, and what flows on with the water they put back.
pub data Junction { left: Nat, leaving: Nat }

// The lists are in the same order as the river's.
pub type Accounts {
  pub readonly drops_per_unit: Nat,
  pub readonly released: Nat,
  pub readonly inflows: List<Nat>,
  pub readonly uses: List<Use>,
  pub readonly passages: List<Passage>,
  pub readonly junctions: List<Junction>,
  pub readonly delivered: Nat,
  pub readonly outflows: List<Nat>,  // for each place, what runs off the end of the river there
}
  // Water released and flowing in equals water delivered, consumed and lost.
  claim @released.value() + total(@inflows)
    == @delivered.value() + total_consumed(@uses) + total_lost(@passages) + total(@outflows)

pub spec fn total(amounts: [Nat]) -> Int { amounts.sum(amount => amount.value()) }
pub spec fn total_consumed(uses: [Use]) -> Int { uses.sum(each => each.consumed.value()) }

pub spec fn total_lost(passages: [Passage]) -> Int {
  passages.sum(each => each.spilled.value() + each.lost.value())
}

pub fn Accounts.in_units(self, drops: Nat) -> Ratio {
  ratio.fraction(drops.to_integer(), @drops_per_unit.to_integer())
}

pub fn Accounts.uses_downstream(self, river: River) -> List<Use> {
  claim is_permutation(result, @uses)

  @uses.sorted_by(use => river.stage_of(river.users[use.user].at))
}

pub fn Accounts.passages_downstream(self, river: River) -> List<Passage> {
  claim is_permutation(result, @passages)

  @passages.sorted_by(passage => river.stage_of(river.stretches[passage.stretch].from))
}

// A drop has to divide each amount, and then go through every percentage that water may meet.
fn count_drops_per_unit(river: River, release: Amount, allowances: [Amount]) -> Nat {
  claim result.value() > 0

  spills = river.stretches.filter_map(stretch => stretch.spill)
  var amounts: List<Ratio> = [release]
  amounts.extend(allowances.map(allowance => allowance))
  amounts.extend(river.inflows.map(inflow => inflow.amount))
  amounts.extend(river.users.map(user => user.entitlement))
  amounts.extend(spills.map(spill => spill.threshold))

  var shares = river.users.map(user => user.returned)
  shares.extend(river.stretches.flat_map(stretch => [stretch.share, stretch.loss]))
  shares.extend(spills.map(spill => spill.share))

  var count = ratio.common_denominator(amounts)
  for share in shares { count = count.mul(share.denominator.magnitude) }
  count
}

pub fn scale(drops: Nat, factor: Amount) -> Nat {
  claim measures(result, factor, drops)

  ratio.divide_exactly(factor.numerator.mul(drops.to_integer()), factor.denominator).magnitude
}

pub fn without(drops: Nat, part: Nat) -> Nat {
  claim result.value() == drops.value() - part.value()

  drops.checked_sub(part) else panic("a part is never more than the whole")
}

fn smaller(a: Nat, b: Nat) -> Nat {
  claim result.value() == min(a.value(), b.value())

  if a.compare(b) <= 0 { a } else { b }
}

fn add_to(edit pools: List<Nat>, place: Size, drops: Nat) {
  claim total(pools) == total(old pools) + drops.value()
  claim pools.size == (old pools).size and place < pools.size
  claim every other, pool in pools {
    pool.value() == (old pools)[other].value() + if other == place { drops.value() } else { 0 }
  }

  pools[place] = pools[place].add(drops)
}

fn take_from(edit pools: List<Nat>, place: Size, drops: Nat) {
  claim total(pools) == total(old pools) - drops.value()
  claim pools.size == (old pools).size and place < pools.size
  claim every other, pool in pools {
    pool.value() == (old pools)[other].value() - if other == place { drops.value() } else { 0 }
  }

  pools[place] = without(pools[place], drops)
}

fn spill_from(entered: Nat, spill: Spill, drops_per_unit: Nat) -> Nat {
  claim laws.is_true_spill(result, entered, spill, drops_per_unit)

  threshold = scale(drops_per_unit, spill.threshold)
  excess = entered.checked_sub(threshold) else return Nat.zero()
  scale(excess, spill.share)
}

fn pass_through(index: Size, stretch: Stretch, take entered: Nat, drops_per_unit: Nat) -> Passage {
  claim result.stretch == index and result.entered == old entered
  claim laws.is_true_passage(result, stretch, drops_per_unit)

  spilled = stretch.spill.map(spill => spill_from(entered, spill, drops_per_unit)) else Nat.zero()
  in_channel = without(entered, spilled)
  lost = scale(in_channel, stretch.loss)
  Passage { stretch: index, entered, spilled, lost, passed: without(in_channel, lost) }
}

// A user takes their allowance, as far as their entitlement and the water that's there allow.
fn draw(index: Size, user: User, allowance: Amount, available: Nat, drops_per_unit: Nat) -> Use {
  claim result.user == index and laws.is_true_use(result, user, drops_per_unit)
  claim result.taken.value() <= available.value()

  wanted = smaller(scale(drops_per_unit, allowance), scale(drops_per_unit, user.entitlement))
  taken = smaller(wanted, available)
  returned = scale(taken, user.returned)
  Use { user: index, taken, returned, consumed: without(taken, returned) }
}

// The accounts so far. The entries for places that haven't been reached are blank.
type Ledger {
  drops_per_unit: Nat,
  pools: List<Nat>,  // for each place, the water that has reached it and hasn't yet moved on
  uses: List<Use>,
  passages: List<Passage>,
  junctions: List<Junction>,
}

fn blank_use(user: Size) -> Use {
  Use { user, taken: Nat.zero(), returned: Nat.zero(), consumed: Nat.zero() }
}

fn blank_passage(stretch: Size) -> Passage {
  Passage {
    stretch,
    entered: Nat.zero(),
    spilled: Nat.zero(),
    lost: Nat.zero(),
    passed: Nat.zero(),
  }
}

// Returns what the users leave.
fn Ledger.serve_users(edit self, river: River, place: Place, allowances: [Amount]) -> Nat {
  proved require place < river.places.size and @pools.size == river.places.size
  proved require @has_uses(river, river.stage_of(place), 0)
  claim @has_uses(river, river.stage_of(place) + 1, 0)
  claim @has_only_served(old self, river, place, result)
  claim @passages == old @passages and @junctions == old @junctions
  claim @drops_per_unit == old @drops_per_unit

  // What's returned here comes back below the users, so it's never available to them.
  var available = @pools[place]
  for index, user in river.users {
    invariant @has_uses(river, river.stage_of(place), index)
    invariant @has_only_served(old self, river, place, available)

    if user.at != place { continue }
    use = draw(index, user, allowances[index], available, @drops_per_unit)
    available = without(available, use.taken)
    take_from(edit @pools, place, use.taken)
    add_to(edit @pools, user.returns_to, use.returned)
    @uses[index] = use
  }

  available
}

fn Ledger.send_on(edit self, river: River, place: Place) {
  proved require place < river.places.size and @pools.size == river.places.size
  proved require @has_passages(river, river.stage_of(place), 0)
  claim @has_passages(river, river.stage_of(place) + 1, 0)
  claim @has_only_sent(old self, river, place)
  claim if laws.has_way_out(river, place) {
    @pools[place].value() == 0
  } else {
    @pools == old @pools
  }

  claim @uses == old @uses and @junctions == old @junctions
  claim @drops_per_unit == old @drops_per_unit

  if not river.stretches.any(stretch => stretch.from == place) { return }
  leaving = @junctions[place].leaving
  for index, stretch in river.stretches {
    invariant @has_passages(river, river.stage_of(place), index)
    invariant @has_only_sent(old self, river, place)

    if stretch.from != place { continue }
    passage = pass_through(index, stretch, scale(leaving, stretch.share), @drops_per_unit)
    take_from(edit @pools, place, passage.entered)
    add_to(edit @pools, stretch.to, passage.passed)
    @passages[index] = passage
  }

  if not @pools[place].is_zero() { panic("the stretches from a place carry all of its water") }
}

fn Ledger.settle(
  edit self,
  river: River,
  place: Place,
  allowances: [Amount],
  supplies: ProofOnly<List<Nat>>,
) {
  proved require place < river.places.size
    and @is_done_above(river, supplies, river.stage_of(place))
  claim @is_done_above(river, supplies, river.stage_of(place) + 1)
  claim @drops_per_unit == old @drops_per_unit

  left = @serve_users(river, place, allowances)
  @junctions[place] = Junction { left, leaving: @pools[place] }
  @send_on(river, place)
}

fn Ledger.new(river: River, supplies: [Nat], drops_per_unit: Nat) -> Ledger {
  require supplies.size == river.places.size
  claim result.is_done_above(river, supplies, 0) and result.drops_per_unit == drops_per_unit

  Ledger {
    drops_per_unit,
    pools: supplies,
    uses: List.filled_by(river.users.size, index => blank_use(index)),
    passages: List.filled_by(river.stretches.size, index => blank_passage(index)),
    junctions: List.filled(river.places.size, Junction { left: Nat.zero(), leaving: Nat.zero() }),
  }
}

// Returns what comes to each place from outside the river.
fn supply(river: River, released: Nat, inflows: [Nat]) -> List<Nat> {
  require inflows.size == river.inflows.size
  claim result.size == river.places.size and total(result) == released.value() + total(inflows)
  claim every place, drops in result {
    drops.value() == laws.supplied_to(river, released, inflows, place)
  }

  var pools = List.filled(river.places.size, Nat.zero())
  add_to(edit pools, river.dam, released)
  for index, inflow in river.inflows {
    invariant total(pools) == released.value() + total(inflows[..index])
    invariant every place, drops in pools {
      drops.value() == laws.supplied_to(river, released, inflows[..index], place)
    }

    add_to(edit pools, inflow.at, inflows[index])
  }

  pools
}

// `allowances` says how much each user is let take, which is how the ranks come in.
pub fn follow(river: River, release: Amount, allowances: [Amount]) -> Accounts {
  require allowances.size == river.users.size
  claim laws.are_kept(result, river, release)

  drops_per_unit = count_drops_per_unit(river, release, allowances)
  released = scale(drops_per_unit, release)
  inflows = river.inflows.map(inflow => scale(drops_per_unit, inflow.amount))
  supplies = supply(river, released, inflows)

  var ledger = Ledger(river, supplies, drops_per_unit)
  for stage, place in river.flow_order {
    invariant ledger.drops_per_unit == drops_per_unit
    invariant ledger.is_done_above(river, supplies, stage)

    prove river.stage_of(place) == stage
    ledger.settle(river, place, allowances, proof_only(supplies))
  }

  Ledger { pools, uses, passages, junctions, .. } = take ledger
  var outflows = pools
  delivered = outflows[river.wetland]
  take_from(edit outflows, river.wetland, delivered)
  Accounts { drops_per_unit, released, inflows, uses, passages, junctions, delivered, outflows }
}
