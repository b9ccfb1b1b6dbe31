// What the opening lines name and promise if the target can't be reached.
import ../model
import ../plan
import ../ratio { Ratio }
import ../samples { Sample }
import ./readers { number_after, opening, printed_release, sections }

test "a near miss doesn't look like a hit" {
  expect opening("dam D: releases at most 99.999\nwetland W: needs 100\nstretch s: from D, to W")
    == """
      The target of 100 ML/day at W can't be reached.
      Limiting stretch: the outlet of D passes at most 99.999 ML/day, and it would take 100.00 ML/day.
      The most that can arrive is 99.99 ML/day, from a release of 99.999 ML/day.
      """
}

test "a stretch that passes nothing is named" {
  expect opening("""
    dam D
    wetland W: needs 1
    stretch sand: from D, to W, loses 100%
    stretch gate: from D, to W, carries 0%
    """)
    == """
      The target of 1 ML/day at W can't be reached.
      Limiting stretch: sand, from D to W, loses all that enters it.
      Limiting stretch: gate, from D to W, carries none of the river's water.
      The most that can arrive is 0.00 ML/day, from a release of 0.00 ML/day.
      """
}

test "a choked tributary or drain isn't named, but the accounts show what it spills" {
  report = sections("""
    dam D
    wetland W: needs 20
    stretch main: from D, to W, spills 100% above 10
    inflow rain: at Hills, brings 50
    stretch creek: from Hills, to W, spills 100% above 2
    user farm: at D, rank 1, takes up to 60, returns 50% to Sump
    stretch drain: from Sump, to W, spills 100% above 3
    """)
  expect report[0] == """
    The target of 20 ML/day at W can't be reached.
    Limiting stretch: main, from D to W, spills everything above 10 ML/day.
    The most that can arrive is 15 ML/day, from a release of 70 ML/day.
    """

  spills = report[1].lines().filter(row => row.contains("Spilled"))
  expect spills.map(row => row.words().list().join(" ")).sorted()
    == ["Spilled from creek 48", "Spilled from drain 27"]
}

test "an outlet that holds the water back is named, even if the river is too small as well" {
  expect opening("""
    dam D: releases at most 10
    wetland W: needs 500
    stretch choke: from D, to W, spills 100% above 200
    """)
    == """
      The target of 500 ML/day at W can't be reached.
      Limiting stretch: choke, from D to W, spills everything above 200 ML/day.
      Limiting stretch: the outlet of D passes at most 10 ML/day, and a larger one could deliver 200.00 ML/day.
      The most that can arrive is 10.00 ML/day, from a release of 10.00 ML/day.
      """
}

test "the outlet is named just if it keeps water from a wetland that's short" (seed: u32) {
  set_time_limit(120s)
  unlimited = each(samples.draw(seed), samples.draw_licensed(seed)).with_outlet(none)
  best = plan.make(unlimited.river()).release.exact
  most = model.outcome(unlimited, best).arrival
  for outlet in [ratio.zero(), best.over(ratio.whole(2)), best.plus(ratio.one())] {
    sample = unlimited.with_outlet(outlet.rounded(2, :floor))
    report = sections(sample.text)
    arrival = model.outcome(sample, printed_release(report)).arrival
    expect report[0].contains("the outlet of") == arrival.is_below(most)

    // It says what a larger outlet would do.
    if arrival.is_below(most) and most.is_below(sample.target) {
      expect number_after(report[0], "could deliver ") == most
    } else if arrival.is_below(most) {
      expect number_after(report[0], "it would take ") == best
    }
  }
}

// The river can deliver this much with a large enough outlet, but no more. So it's asked for more,
// from a dam that can't release anything.
fn expect_true_promise(sample: Sample, most: Ratio) {
  shut = sample.with_target(most.rounded(0, :floor).plus(ratio.one())).with_outlet(ratio.zero())
  promised = number_after(opening(shut.text), "a larger one could deliver ")
  expect (promised is not none) == model.outcome(shut, ratio.zero()).arrival.is_below(most)
  if promised is some(figure) {
    expect not most.is_below(figure)
    expect most.minus(figure).times(ratio.whole(100)).is_below(ratio.one())
  }
}

test "a larger outlet is said to deliver the most that can arrive, and never more" (seed: u32) {
  set_time_limit(120s)
  sample = samples.draw(seed).with_outlet(none).with_target(ratio.whole(1000))
  best = plan.make(sample.river())
  if best.verdict is :reached { return }
  expect_true_promise(sample, most: model.outcome(sample, best.release.exact).arrival)
}

test "a larger outlet is said to deliver the peak, if the arrival then falls for good" (seed: u32) {
  set_time_limit(120s)
  sample = samples.draw_peaked(seed, is_choked: true)
  expect model.outcome(sample, ratio.whole(1_000_000_000)).arrival.is_zero()
  expect_true_promise(sample, most: sample.target)
}
