// A slow model of one release, from the spec's words. It shares only the fractions and the river's
// types with the program. It works from the river as it was drawn, never from the program's reading
// of it, and finds the takes by Fourier-Motzkin elimination.
import ./ratio { Ratio }
import ./samples { Sample }

// A sum that has a weight for each user's take, one for what the licences get between them, and
// then a constant.
type Sum = List<Ratio>

fn combined(a: Sum, factor: Ratio, b: Sum) -> Sum {
  List.filled_by(a.size, i => a[i].plus(factor.times(b[i])))
}

fn term(river: Sample, position: Int, weight: Ratio) -> Sum {
  List.filled_by(river.users.size + 2, i => if i == position { weight } else { ratio.zero() })
}

fn constant(river: Sample, value: Ratio) -> Sum { term(river, river.users.size + 1, value) }

// Returns what's left at each place after its users draw, supposing that just the chosen stretches
// spill. A wrong supposition only ever leaves more water, so the truth is the least of them all.
fn left_at_places(river: Sample, release: Ratio, spills: Set<Text>) -> List<Sum> {
  nothing = constant(river, ratio.zero())
  var left = List.filled(river.place_count, nothing), sent_on = copy left
  for place in 0..river.place_count {
    var here = constant(river, if place == 0 { release } else { ratio.zero() })
    for inflow in river.inflows {
      if inflow.at == place {
        here = combined(here, ratio.one(), constant(river, inflow.amount))
      }
    }

    for stretch in river.stretches {
      if stretch.to != place { continue }
      var flow = combined(nothing, stretch.share, sent_on[stretch.from])
      if stretch.spill is some(spill) and spills.has(stretch.name) {
        excess = combined(flow, ratio.whole(-1), constant(river, spill.threshold))
        flow = combined(flow, spill.share.negated(), excess)
      }

      here = combined(here, ratio.one().minus(stretch.loss), flow)
    }

    var returned_below = copy nothing
    for index, user in river.users {
      taken = term(river, index, ratio.one())
      if user.at == place { here = combined(here, ratio.whole(-1), taken) }
      if user.returns_to != place { continue }
      if user.at == place {
        returned_below = combined(returned_below, user.returned, taken)
      } else {
        here = combined(here, user.returned, taken)
      }
    }

    sent_on[place] = combined(here, ratio.one(), returned_below)
    left[place] = here
  }

  left
}

// Returns limits that can be met, with this take left out, exactly when the given ones can.
fn eliminate(limits: Set<Sum>, user: Int) -> Set<Sum> {
  var rest = Set.of(limits.keys().filter(limit => limit[user].is_zero()))
  for low in limits.keys().filter(limit => limit[user].is_positive()) {
    for high in limits.keys().filter(limit => limit[user].is_negative()) {
      rest.add(combined(high, high[user].negated().over(low[user]), low))
    }
  }

  rest
}

fn value(sum: Sum, takes: [Ratio]) -> Ratio {
  var total = sum[sum.size - 1]
  for index, taken in takes { total = total.plus(sum[index].times(taken)) }
  total
}

// Whether the limit is more than met by any amounts that are within these ceilings.
fn is_idle(limit: Sum, ceilings: [Ratio]) -> Bool {
  worst = List.filled_by(ceilings.size, i => if limit[i].is_negative() {
    ceilings[i]
  } else {
    ratio.zero()
  })

  value(limit, worst).is_positive()
}

// Puts in the takes that are known. Of limits that then differ only in their constants, this keeps
// the tightest, or else elimination can take minutes.
fn simplified(limits: Set<Sum>, takes: [Ratio]) -> Set<Sum> {
  var tightest = Map<List<Ratio>, Ratio>()
  for limit in limits {
    weights = limit[takes.size..limit.size - 1]
    first = weights.first_where(weight => not weight.is_zero()) else continue
    size = if first.is_negative() { first.negated() } else { first }
    room = value(limit, takes).over(size)
    edit least = tightest.get_or_insert(weights.map(weight => weight.over(size)), room)
    least = lesser(least, room)
  }

  Set.of(tightest.map((weights, room) => List.filled(takes.size, ratio.zero()) + weights + [room]))
}

// Leaves out each limit that's idle, or that's always met with more to spare than another is.
fn needed(limits: Set<Sum>, ceilings: [Ratio]) -> Set<Sum> {
  var kept = List<Sum>()
  for limit in limits {
    if is_idle(limit, ceilings) { continue }
    if kept.any(other => is_idle(combined(limit, ratio.whole(-1), other), ceilings)) { continue }
    kept.retain(other => not is_idle(combined(other, ratio.whole(-1), limit), ceilings))
    kept.push(limit)
  }

  Set.of(kept)
}

// How many limits it would make to eliminate this amount.
fn pair_count(limits: Set<Sum>, amount: Int) -> Int {
  limits.count(limit => limit[amount].is_positive())
    * limits.count(limit => limit[amount].is_negative())
}

// Returns the most that one amount can be, if the first takes are as given.
fn most_of(amount: Int, limits: Set<Sum>, takes: [Ratio], ceilings: [Ratio]) -> Ratio {
  var own = needed(simplified(limits, takes), ceilings)
  var others = List.filled_by(ceilings.size, i => i).filter(i => i >= takes.size and i != amount)
  while others.find_min_by(other => pair_count(own, other)) is some(cheapest) {
    own = needed(simplified(eliminate(own, others.remove(cheapest)), takes), ceilings)
  }

  binding = own.keys().filter(limit => limit[amount].is_negative())
  ratio.least(binding.map(limit => value(limit, takes).over(limit[amount].negated())))
    else panic("every amount has a ceiling")
}

// Names the users and the licences. The lower rank comes first, and of equal ranks the one that's
// listed first.
pub fn seniority(river: Sample) -> List<Text> {
  ranked = river.users.map(user => (user.rank, copy user.name))
    + river.licences.map(licence => (licence.rank, copy licence.name))
  ranked
    .sorted_by(((rank, name)) => (rank, river.text.cut_text(" {name}:").0.size))
    .map(((_, name)) => name)
}

fn lesser(a: Ratio, b: Ratio) -> Ratio {
  if a.is_below(b) { a } else { b }
}

// Pours an amount into each of these in turn, and returns what each then holds.
fn fill(vessels: Map<Text, Ratio>, amount: Ratio) -> Map<Text, Ratio> {
  var held = Map<Text, Ratio>(), rest = copy amount
  for name, room in vessels {
    held[name] = lesser(room, rest)
    rest = rest.minus(held[name])
  }

  held
}

// Returns the covers by the licences' names, most senior first.
pub fn covers(river: Sample) -> Map<Text, Ratio> {
  protected = seniority(river).filter_map(name => {
    licence = try river.licences.first_where(each => each.name == name)
    (copy name, licence.protects else river.target)
  })

  fill(Map.of_pairs(protected), river.target)
}

// The users' takes and what the licences get are by their names.
pub data Outcome { takes: Map<Text, Ratio>, gets: Map<Text, Ratio>, arrival: Ratio }

// Each user or licence in turn gets the most that any way of sharing could give them, given what
// their seniors got.
pub fn outcome(sample: Sample, release: Ratio) -> Outcome {
  (order, covered) = (seniority(sample), covers(sample))
  river = Sample { ..sample, users: sample.users.sorted_by(user => order.find(user.name) else 0) }

  var suppositions: List<Set<Text>> = [Set()]
  for stretch in river.stretches.filter(each => each.spill is not none) {
    suppositions += suppositions.map(spills => spills.union(Set.of([stretch.name])))
  }

  worlds = suppositions.map(spills => left_at_places(river, release, spills))
  licensed = river.users.size  // the position of what the licences get
  ceilings = river.users.map(user => user.entitlement) + [river.target]
  var limits = Set<Sum>()  // None of these may be negative.
  for index, ceiling in ceilings {
    limits.add(term(river, index, ratio.one()))
    limits.add(combined(constant(river, ceiling), ratio.whole(-1), term(river, index, ratio.one())))
  }

  for left in worlds {
    for user in river.users { limits.add(left[user.at]) }
  }

  var takes = List<Ratio>(), wanted = ratio.zero()
  for name in order {
    some(cover) = covered.get(name) else {
      takes.push(most_of(takes.size, limits, takes, ceilings))
      continue
    }

    // The most that could arrive is set aside, as far as it fills the covers so far.
    wanted = wanted.plus(cover)
    arrivals = worlds.map(left => left[river.wetland()])
    within_arrival = arrivals.map(
      arrival => combined(arrival, ratio.whole(-1), term(river, licensed, ratio.one()))
    )
    most = most_of(licensed, limits.union(Set.of(within_arrival)), takes, ceilings)
    set_aside = constant(river, lesser(most, wanted))
    for arrival in arrivals { limits.add(combined(arrival, ratio.whole(-1), set_aside)) }
  }

  arrival = ratio.least(worlds.map(left => value(left[river.wetland()], takes)))
    else panic("there's always a supposition")
  named = List.filled_by(takes.size, index => (copy river.users[index].name, copy takes[index]))
  Outcome { takes: Map.of_pairs(named), gets: fill(covered, arrival), arrival }
}

// Two, or enough to show two digits of a small number.
fn usual_places(value: Ratio) -> Size {
  var places = 2, shifted = value.times(ratio.whole(100))
  while shifted.is_positive() and shifted.is_below(ratio.whole(10)) {
    places += 1
    shifted = shifted.times(ratio.whole(10))
  }

  places
}

// Writes a release as the opening lines should, given the smallest that delivers what's promised.
pub fn release_to_set(sample: Sample, smallest: Ratio, promised: Ratio) -> Text {
  usual = usual_places(smallest)
  for extra in 0..=10 {
    figure = smallest.rounded(usual + extra, :ceiling)
    if sample.allows(figure) and not outcome(sample, figure).arrival.is_below(promised) {
      places = if extra == 0 { usual_places(figure) } else { usual + extra }
      return "{figure.to_fixed(places).with_commas()} ML/day"
    }
  }

  roughly = smallest.rounded(usual, :floor).to_fixed(usual).with_commas()
  "about {roughly} ML/day (exactly {smallest})"
}

// Opens the gates a step at a time from shut, up to this many steps, until the target is met.
pub fn gate_setting(sample: Sample, step: Ratio, tries: Size) -> Ratio? {
  for count in 0..=tries {
    setting = step.times(ratio.whole(count))
    if sample.allows(setting) and not outcome(sample, setting).arrival.is_below(sample.target) {
      return setting
    }
  }

  none
}
