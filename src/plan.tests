import ./checked
import ./description
import ./model
import ./river { Amount, Inflow }
import ./samples

fn answer(text: Str) -> Text {
  described = description.read(text)
  found = make(described)
  verdict = match found.verdict {
    :reached => "reached"
    :outlet_too_small(needed) => "needs {needed.exact}"
    :river_too_small(named, _) =>
      named.map(limit => "{described.stretches[limit.stretch].name} {limit.blockage}").join(", ")
  }

  "{verdict}: {found.release.exact} gives {found.accounts.in_units(found.accounts.delivered)}"
}

test "the outlet has to be able to make the release" {
  rest = "\nwetland W: needs 90\nstretch s: from D, to W, loses 10%"
  expect answer("dam D: releases at most 100" + rest) == "reached: 100 gives 90"
  expect answer("dam D: releases at most 50" + rest) == "needs 100: 50 gives 45"
  expect answer("dam D: releases at most 0" + rest) == "needs 100: 0 gives 0"
}

test "inflows may be enough by themselves" {
  expect answer("dam D\nwetland W: needs 5\nstretch s: from D, to W\ninflow i: at W, brings 6")
    == "reached: 0 gives 6"
}

fn two_chokes(upper: Int, lower: Int) -> Text {
  answer("""
    dam D
    wetland W: needs 100
    stretch upper: from D, to A, spills 100% above {upper}
    stretch lower: from A, to W, spills 100% above {lower}
    """)
}

test "of two chokes in a row, the narrower is the limit" {
  expect two_chokes(50, 80) == "upper full(50): 50 gives 50"
  expect two_chokes(80, 50) == "lower full(50): 50 gives 50"
  expect two_chokes(50, 50) == "lower full(50): 50 gives 50"
  expect two_chokes(100, 100) == "reached: 100 gives 100"
}

test "each branch that leads from the dam to the wetland has its limit, and no other does" {
  expect answer("""
    dam D
    wetland W: needs 100
    stretch main: from D, to W, spills 100% above 10
    stretch swamp: from D, to W, carries 25%, loses 100%
    stretch shut: from D, to W, carries 0%
    stretch away: from D, to E, carries 25%, spills 100% above 1
    end E
    inflow rain: at Hills, brings 9
    stretch creek: from Hills, to W, spills 100% above 2
    """)
    == "main full(10), swamp loses_everything, shut carries_nothing: 20 gives 12"
}

test "the model agrees that the release is enough, and that no smaller one is" (seed: u32) {
  set_time_limit(120s)
  sample = each(samples.draw(seed), samples.draw_licensed(seed))
  found = make(sample.river())
  arrival = model.outcome(sample, found.release.exact).arrival
  expect arrival == found.accounts.in_units(found.accounts.delivered)
  expect (found.verdict is :reached) == not arrival.is_below(sample.target)
  expect sample.allows(found.release.exact)

  if found.release.exact.is_positive() {
    goal = if found.verdict is :reached { sample.target } else { arrival }
    for millionths in [0, 250_000, 500_000, 750_000, 999_999] {
      less = found.release.exact.times(ratio.whole(millionths)).over(ratio.whole(1_000_000))
      expect model.outcome(sample, less).arrival.is_below(goal)
    }
  }

  if found.verdict is not :reached {
    for more in [1, 3, 10, 30, 100, 1_000_000_000].map(each => ratio.whole(each)) {
      if sample.allows(more) {
        expect not arrival.is_below(model.outcome(sample, more).arrival)
      }
    }
  }
}

test "the limits cut the wetland off from the dam, and a flood gets no more through them" (
  seed: u32,
) {
  drawn = each(samples.draw(seed), samples.draw_licensed(seed))
  sample = drawn.with_target(ratio.whole(1000)).river()
  :river_too_small(named, _) = make(sample).verdict else return
  names = named.map(limit => sample.stretches[limit.stretch].name)
  cut = River {
    ..sample,
    stretches: sample.stretches.filter(stretch => not names.has(stretch.name)),
  }

  expect not cut.below_dam().has(sample.wetland)

  segments = relation.trace_curve(sample, :whole)
  passed = [1_000_000_000, 2_000_000_000].map(release => {
    flood = checked.accounts_at(sample, segments, ratio.whole(release))
    through = flood.passages.filter(passage => named.any(limit => limit.stretch == passage.stretch))
    through.map(passage => flood.in_units(passage.passed))
  })

  expect passed[0] == passed[1]
}

test "more water would reach the wetland if it got past a named stretch" (seed: u32) {
  drawn = each(samples.draw(seed), samples.draw_licensed(seed))
  sample = drawn.with_target(ratio.whole(1000)).river()
  :river_too_small(named, _) = make(sample).verdict else return
  release = ratio.whole(1_000_000_000)
  flood = checked.accounts_at(sample, relation.trace_curve(sample, :whole), release)
  takes: List<Amount> = flood.uses.map(use => flood.in_units(use.taken))
  for limit in named {
    stretch = sample.stretches[limit.stretch]
    expect sample.below_dam().has(stretch.from)

    bypass = Inflow { name: "bypass", at: stretch.to, amount: ratio.one() }
    eased = accounts.follow(River { ..sample, inflows: sample.inflows + [bypass] }, release, takes)
    expect flood.in_units(flood.delivered).is_below(eased.in_units(eased.delivered))
  }
}

test "a choke isn't named if it never fills, or if there's a way around it" {
  expect answer("""
    dam D
    wetland W: needs 100
    stretch gorge: from D, to A, spills 100% above 40
    stretch narrow: from A, to B, carries 50%, spills 100% above 5
    stretch wide: from A, to B
    stretch mouth: from B, to W, spills 100% above 26
    """)
    == "gorge full(40): 40 gives 25"
}

test "the model can manage a river with six users, three spills and many drains" {
  sample = samples.draw(766_737)
  found = make(sample.river())
  expect model.outcome(sample, found.release.exact).arrival == found.goal
}

test "the model can manage tangled rivers with licences" {
  seed: u32 = each(1_347_101_693, 3_195_256_263, 713_219_470)
  sample = each(samples.draw(seed).with_licences(seed), samples.draw_licensed(seed))
  for segment in relation.trace_curve(sample.river(), :whole) {
    expect model.outcome(sample, segment.start).arrival == segment.arrival.at(segment.start)
  }
}
