// The line that gives the gate setting, and what arrives there.
import ../model
import ../ratio
import ../report { Precision }
import ../samples { Sample }
import ./near_misses { Places }
import ./readers { answer_lines, number, number_after, opening, written }

test "a gate setting has just the places that it needs, and both figures are in the unit" {
  rest = "\nunit GL\nwetland W: needs 0.001\nstretch s: from D, to W, loses 10%"
  expect opening("dam D: opens in steps of 0.000750" + rest).lines()[1]
    == "Set the gates to 0.0015 GL to meet the target: 0.0013 GL will arrive."
  expect opening("dam D: opens in steps of 1234.50" + rest, :exact).lines()[1]
    == "Set the gates to 1,234.5 GL to meet the target: 22221/20 GL will arrive."
}

test "a release may meet a target that no gate setting does" {
  expect opening("""
    dam D: releases at most 120, opens in steps of 50
    wetland W: needs 100
    stretch s: from D, to W, loses 10%
    """)
    == """
      Release 111.12 ML/day from D to get 100 ML/day to W.
      No gate setting meets the target.
      """
}

test "what arrives at a gate setting is rounded down, but not below a target that has more places" {
  expect opening("dam D: opens in steps of 0.003\nwetland W: needs 1.007\nstretch s: from D, to W")
      .lines()[1]
    == "Set the gates to 1.008 ML/day to meet the target: 1.008 ML/day will arrive."
}

test "what arrives at a gate setting gets any number of places, and at least its usual ones" {
  amount = each("1.000000000000000000000000000007", "0.00123", "0.0010", "1,234.567")
  given = amount.replace(",", "")
  lines = "dam D: opens in steps of {given}\nwetland W: needs {given}\nstretch s: from D, to W"
  expect opening(lines).ends_with(": {amount} ML/day will arrive.")
}

// Has the model judge the gate's line, if the report gives a setting.
fn expect_true_arrival(sample: Sample, report: Str) {
  setting = number_after(report, "Set the gates to ") else return
  figure = (report.cut_text("to meet the target: ").1 else panic("it gives an arrival")).cut(' ').0
  arrival = model.outcome(sample, setting).arrival
  expect not number(figure).is_below(sample.target) and not arrival.is_below(number(figure))

  places = (figure.cut('.').1 else panic("it has decimal places")).size
  expect number(figure) == arrival.rounded(places, :floor) and places >= arrival.decimal_places()
  if places > arrival.decimal_places() {
    expect arrival.rounded(places - 1, :floor).is_below(sample.target)
  }
}

test "what's said to arrive is between the target and the truth, in the fewest places" (
  seed: u32,
  target_places: Places,
  step_places: Places,
) {
  set_time_limit(120s)
  drawn = each(samples.draw(seed), samples.draw_licensed(seed), samples.draw_peaked(seed, false))
  sample = drawn.with_target(drawn.target.over(ratio.whole(7)).rounded(target_places, :ceiling))
  step = ratio.whole(3).over(ratio.whole(10.pow(step_places)))
  expect_true_arrival(sample, opening(sample.with_step(step).text))
}

// In halves, so that a step is sometimes a whole number and sometimes isn't.
type Halves = Size where 1 <= it <= 30

test "a step adds one true line, before any about licences, and changes nothing else" (
  seed: u32,
  halves: Halves,
) {
  set_time_limit(120s)
  sample = each(samples.draw(seed), samples.draw_licensed(seed), samples.draw_peaked(seed, false))
  step = ratio.whole(halves).over(ratio.whole(2))
  precision = each(Precision.all)
  before = written(sample.text, precision)
  after = written(sample.with_step(step).text, precision)
  if before.starts_with("No release is needed") {
    expect after == before
    return
  }

  var lines = after.lines()
  line = lines.remove(answer_lines(sample.text).lines().size)
  expect lines == before.lines()
  if line == "No gate setting meets the target." { return }

  setting = number_after(line, "Set the gates to ") else panic("the line gives a setting")
  promised = number_after(line, "to meet the target: ") else panic("the line gives an arrival")
  arrival = model.outcome(sample, setting).arrival
  expect setting.over(step).denominator.to_int() == 1 and sample.allows(setting)
  expect not arrival.is_below(sample.target)
  match precision {
    :exact => expect promised == arrival
    :rounded => expect_true_arrival(sample, after)
  }
}
