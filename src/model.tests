// A slow model of one release, from the spec's words. It shares only the fractions and the river's
// types with the program, and finds the takes by Fourier-Motzkin elimination.
import ./ratio { Ratio }
import ./river { River }

// A sum that has a weight for each user's take, and then a constant.
type Sum = List<Ratio>

fn combined(a: Sum, factor: Ratio, b: Sum) -> Sum {
  List.filled_by(a.size, i => a[i].plus(factor.times(b[i])))
}

fn term(river: River, position: Int, weight: Ratio) -> Sum {
  List.filled_by(river.users.size + 1, i => if i == position { weight } else { ratio.zero() })
}

fn constant(river: River, value: Ratio) -> Sum { term(river, river.users.size, value) }

// Returns what's left at each place after its users draw, supposing that just the chosen stretches
// spill. A wrong supposition only ever leaves more water, so the truth is the least of them all.
fn left_at_places(river: River, release: Ratio, spills: Set<Text>) -> List<Sum> {
  nothing = constant(river, ratio.zero())
  var left = List.filled(river.places.size, nothing), sent_on = copy left
  for place in river.flow_order {
    var here = constant(river, if place == river.dam { release } else { ratio.zero() })
    for inflow in river.inflows {
      if inflow.at == place {
        here = combined(here, ratio.one(), constant(river, inflow.amount))
      }
    }

    for stretch in river.stretches {
      if stretch.to != place { continue }
      var flow = combined(nothing, stretch.share, sent_on[stretch.from])
      if stretch.spill is some(spill) and spills.has(stretch.name) {
        excess = combined(flow, ratio.whole(-1), constant(river, spill.threshold))
        flow = combined(flow, spill.share.negated(), excess)
      }

      here = combined(here, ratio.one().minus(stretch.loss), flow)
    }

    var returned_below = copy nothing
    for index, user in river.users {
      taken = term(river, index, ratio.one())
      if user.at == place { here = combined(here, ratio.whole(-1), taken) }
      if user.returns_to != place { continue }
      if user.at == place {
        returned_below = combined(returned_below, user.returned, taken)
      } else {
        here = combined(here, user.returned, taken)
      }
    }

    sent_on[place] = combined(here, ratio.one(), returned_below)
    left[place] = here
  }

  left
}

// Returns limits that can be met, with this take left out, exactly when the given ones can.
fn eliminate(limits: Set<Sum>, user: Int) -> Set<Sum> {
  var rest = Set.of(limits.keys().filter(limit => limit[user].is_zero()))
  for low in limits.keys().filter(limit => limit[user].is_positive()) {
    for high in limits.keys().filter(limit => limit[user].is_negative()) {
      rest.add(combined(high, high[user].negated().over(low[user]), low))
    }
  }

  rest
}

fn value(sum: Sum, takes: [Ratio]) -> Ratio {
  var total = sum[sum.size - 1]
  for index, taken in takes { total = total.plus(sum[index].times(taken)) }
  total
}

pub data Outcome { takes: List<Ratio>, arrival: Ratio }

// Each user in turn gets the most that any way of sharing could give them, given the seniors'
// takes.
pub fn outcome(river: River, release: Ratio) -> Outcome {
  var suppositions: List<Set<Text>> = [Set()]
  for stretch in river.stretches.filter(each => each.spill is not none) {
    suppositions += suppositions.map(spills => spills.union(Set.of([stretch.name])))
  }

  worlds = suppositions.map(spills => left_at_places(river, release, spills))
  var limits = Set<Sum>()  // None of these may be negative.
  for index, user in river.users {
    limits.add(term(river, index, ratio.one()))
    limits.add(
      combined(constant(river, user.entitlement), ratio.whole(-1), term(river, index, ratio.one()))
    )
    for left in worlds { limits.add(left[user.at]) }
  }

  var takes = List<Ratio>()
  for user in 0..river.users.size {
    var own = copy limits
    for junior in reverse user + 1..river.users.size { own = eliminate(own, junior) }
    ceilings = own.keys().filter(limit => limit[user].is_negative())
    most = ratio.least(ceilings.map(limit => value(limit, takes).over(limit[user].negated())))
    takes.push(most else panic("an entitlement is a ceiling"))
  }

  arrival = ratio.least(worlds.map(left => value(left[river.wetland], takes)))
  Outcome { takes, arrival: arrival else panic("there's always a supposition") }
}
