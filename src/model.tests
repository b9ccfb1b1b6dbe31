// A slow model of one release, from the spec's words. It shares only the fractions and the river's
// types with the program. It works from the river as it was drawn, never from the program's reading
// of it, and finds the takes by Fourier-Motzkin elimination.
import ./ratio { Ratio }
import ./river { User }
import ./samples { Sample }

// A sum that has a weight for each user's take, and then a constant.
type Sum = List<Ratio>

fn combined(a: Sum, factor: Ratio, b: Sum) -> Sum {
  List.filled_by(a.size, i => a[i].plus(factor.times(b[i])))
}

fn term(river: Sample, position: Int, weight: Ratio) -> Sum {
  List.filled_by(river.users.size + 1, i => if i == position { weight } else { ratio.zero() })
}

fn constant(river: Sample, value: Ratio) -> Sum { term(river, river.users.size, value) }

// Returns what's left at each place after its users draw, supposing that just the chosen stretches
// spill. A wrong supposition only ever leaves more water, so the truth is the least of them all.
fn left_at_places(river: Sample, release: Ratio, spills: Set<Text>) -> List<Sum> {
  nothing = constant(river, ratio.zero())
  var left = List.filled(river.place_count, nothing), sent_on = copy left
  for place in 0..river.place_count {
    var here = constant(river, if place == 0 { release } else { ratio.zero() })
    for inflow in river.inflows {
      if inflow.at == place {
        here = combined(here, ratio.one(), constant(river, inflow.amount))
      }
    }

    for stretch in river.stretches {
      if stretch.to != place { continue }
      var flow = combined(nothing, stretch.share, sent_on[stretch.from])
      if stretch.spill is some(spill) and spills.has(stretch.name) {
        excess = combined(flow, ratio.whole(-1), constant(river, spill.threshold))
        flow = combined(flow, spill.share.negated(), excess)
      }

      here = combined(here, ratio.one().minus(stretch.loss), flow)
    }

    var returned_below = copy nothing
    for index, user in river.users {
      taken = term(river, index, ratio.one())
      if user.at == place { here = combined(here, ratio.whole(-1), taken) }
      if user.returns_to != place { continue }
      if user.at == place {
        returned_below = combined(returned_below, user.returned, taken)
      } else {
        here = combined(here, user.returned, taken)
      }
    }

    sent_on[place] = combined(here, ratio.one(), returned_below)
    left[place] = here
  }

  left
}

// Returns limits that can be met, with this take left out, exactly when the given ones can.
fn eliminate(limits: Set<Sum>, user: Int) -> Set<Sum> {
  var rest = Set.of(limits.keys().filter(limit => limit[user].is_zero()))
  for low in limits.keys().filter(limit => limit[user].is_positive()) {
    for high in limits.keys().filter(limit => limit[user].is_negative()) {
      rest.add(combined(high, high[user].negated().over(low[user]), low))
    }
  }

  rest
}

fn value(sum: Sum, takes: [Ratio]) -> Ratio {
  var total = sum[sum.size - 1]
  for index, taken in takes { total = total.plus(sum[index].times(taken)) }
  total
}

// Whether the limit is more than met by any takes that are within their entitlements.
fn is_idle(limit: Sum, users: [User]) -> Bool {
  worst = List.filled_by(users.size, i => if limit[i].is_negative() {
    users[i].entitlement
  } else {
    ratio.zero()
  })

  value(limit, worst).is_positive()
}

// The lower rank comes first, and of equal ranks the one who's listed first.
fn is_senior(river: Sample, one: User, other: User) -> Bool {
  if one.rank != other.rank { return one.rank < other.rank }
  (above_other, _) = river.text.cut_text("user {other.name}:")
  above_other.contains("user {one.name}:")
}

// The takes are by the users' names.
pub data Outcome { takes: Map<Text, Ratio>, arrival: Ratio }

// Each user in turn gets the most that any way of sharing could give them, given the seniors'
// takes.
pub fn outcome(sample: Sample, release: Ratio) -> Outcome {
  var river = copy sample
  for user in sample.users {
    river.users[sample.users.count(other => is_senior(sample, other, user))] = user
  }

  var suppositions: List<Set<Text>> = [Set()]
  for stretch in river.stretches.filter(each => each.spill is not none) {
    suppositions += suppositions.map(spills => spills.union(Set.of([stretch.name])))
  }

  worlds = suppositions.map(spills => left_at_places(river, release, spills))
  var limits = Set<Sum>()  // None of these may be negative.
  for index, user in river.users {
    limits.add(term(river, index, ratio.one()))
    limits.add(
      combined(constant(river, user.entitlement), ratio.whole(-1), term(river, index, ratio.one()))
    )
    for left in worlds { limits.add(left[user.at]) }
  }

  var takes = List<Ratio>()
  for user in 0..river.users.size {
    var own = copy limits
    for junior in reverse user + 1..river.users.size {
      own = eliminate(own, junior)
      own.retain(limit => not is_idle(limit, river.users))
    }

    ceilings = own.keys().filter(limit => limit[user].is_negative())
    most = ratio.least(ceilings.map(limit => value(limit, takes).over(limit[user].negated())))
    takes.push(most else panic("an entitlement is a ceiling"))
  }

  arrival = ratio.least(worlds.map(left => value(left[river.wetland()], takes)))
  named = List.filled_by(takes.size, index => (copy river.users[index].name, copy takes[index]))
  Outcome {
    takes: Map.of_pairs(named),
    arrival: arrival else panic("there's always a supposition"),
  }
}

// Two, or enough to show two digits of a small number.
fn usual_places(value: Ratio) -> Size {
  var places = 2, shifted = value.times(ratio.whole(100))
  while shifted.is_positive() and shifted.is_below(ratio.whole(10)) {
    places += 1
    shifted = shifted.times(ratio.whole(10))
  }

  places
}

// Writes a release as the opening lines should, given the smallest that delivers what's promised.
pub fn release_to_set(sample: Sample, smallest: Ratio, promised: Ratio) -> Text {
  usual = usual_places(smallest)
  for extra in 0..=10 {
    figure = smallest.rounded(usual + extra, :ceiling)
    if sample.allows(figure) and not outcome(sample, figure).arrival.is_below(promised) {
      places = if extra == 0 { usual_places(figure) } else { usual + extra }
      return "{figure.to_fixed(places).with_commas()} ML/day"
    }
  }

  roughly = smallest.rounded(usual, :floor).to_fixed(usual).with_commas()
  "about {roughly} ML/day (exactly {smallest})"
}
