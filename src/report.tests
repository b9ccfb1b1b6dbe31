import ./model
import ./report_tests/near_misses { Places, with_close_outlets }
import ./report_tests/readers {
  answer_lines, number, number_after, opening, printed_fraction, printed_release, release_after,
  rows_of, sections, written,
}
import ./samples { peaked_description }

test "the curve and its useless ranges, where the arrival dips" {
  expect sections(peaked_description(needs: "20"))[3..] == [
    """
      Release and arrival (ML/day). Gain is the share of extra water that arrives.
           Release   Arrival  Gain  Some of the extra is
           0 to 40   0 to 10   25%  taken by Town supply
          40 to 60   10 to 0  -50%  taken by Orchard
         60 to 200         0    0%  taken by Orchard
        200 and up  0 and up   25%
      """,
    """
      Where extra water achieves nothing (ML/day)
          Release  Arrival         Extra water is
        40 to 240  falls below 10  taken by Orchard
      """,
  ]
}

test "all of the curve may be useful, or none of it" {
  start = "dam D\nwetland W: needs 1\nstretch s: from D, to W"
  expect sections(start).last() == "There's no range where extra water achieves nothing."
  expect sections(start + ", loses 100%").last() == """
    Where extra water achieves nothing (ML/day)
       Release  Arrival     Extra water is
      0 and up  stays at 0  lost on the way
    """
}

test "the printed accounts add up exactly" (seed: u32) {
  sample = each(samples.draw(seed), samples.draw_licensed(seed))
  var sum = ratio.zero(), totals = List<Ratio>()
  for row in sections(sample.text)[1].lines()[1..] {
    if row.starts_with("  Total") {
      expect printed_fraction(row) == sum
      totals.push(replace(edit sum, ratio.zero()))
    } else {
      sum = sum.plus(printed_fraction(row))
    }
  }

  expect totals.size == 2 and totals[0] == totals[1]
}

test "each user is printed once, with their own figures and the model's take" (seed: u32) {
  set_time_limit(120s)
  sample = each(samples.draw(seed), samples.draw_licensed(seed))
  report = sections(sample.text)
  takes = model.outcome(sample, printed_release(report)).takes
  expected = sample.users.map(user => {
    taken = takes[user.name]
    "{user.rank} {user.name} {user.entitlement} {taken} {taken.times(user.returned)}"
  })

  expect rows_of(report, "Users").map(row => row.join(" ")).sorted() == expected.sorted()
}

test "a printed range is useless by the model, and the releases beside it aren't" (seed: u32) {
  set_time_limit(120s)
  sample = each(samples.draw(seed), samples.draw_licensed(seed))
  hair = ratio.one().over(ratio.whole(1_000_000_000))
  for row in rows_of(sections(sample.text), "Where extra water") {
    start = number(row[0])
    end = if row[1] == "to" { number(row[2]) } else { start.plus(ratio.whole(1_000_000)) }
    level = number(row[5])
    expect model.outcome(sample, start).arrival == level
    for release in [start.plus(hair), start.plus(end).over(ratio.whole(2)), end] {
      arrival = model.outcome(sample, release).arrival
      expect arrival == level or (row[3] == "falls" and arrival.is_below(level))
    }

    if start.is_positive() {
      expect model.outcome(sample, start.minus(hair)).arrival.is_below(level)
    }

    if row[1] == "to" and sample.allows(end.plus(hair)) {
      expect level.is_below(model.outcome(sample, end.plus(hair)).arrival)
    }
  }
}

test "a gate setting has just the places that it needs, and both figures are in the unit" {
  rest = "\nunit GL\nwetland W: needs 0.001\nstretch s: from D, to W, loses 10%"
  expect opening("dam D: opens in steps of 0.000750" + rest).lines()[1]
    == "Set the gates to 0.0015 GL to meet the target: 0.0013 GL will arrive."
  expect opening("dam D: opens in steps of 1234.50" + rest, :exact).lines()[1]
    == "Set the gates to 1,234.5 GL to meet the target: 22221/20 GL will arrive."
}

test "what arrives at a gate setting is rounded down, but not below a target that has more places" {
  expect opening("dam D: opens in steps of 0.003\nwetland W: needs 1.007\nstretch s: from D, to W")
      .lines()[1]
    == "Set the gates to 1.008 ML/day to meet the target: 1.008 ML/day will arrive."
}

test "what arrives at a gate setting gets any number of places, and at least its usual ones" {
  amount = each("1.000000000000000000000000000007", "0.00123", "0.0010", "1,234.567")
  given = amount.replace(",", "")
  lines = "dam D: opens in steps of {given}\nwetland W: needs {given}\nstretch s: from D, to W"
  expect opening(lines).ends_with(": {amount} ML/day will arrive.")
}

test "a release may meet a target that no gate setting does" {
  expect opening("""
    dam D: releases at most 120, opens in steps of 50
    wetland W: needs 100
    stretch s: from D, to W, loses 10%
    """)
    == """
      Release 111.12 ML/day from D to get 100 ML/day to W.
      No gate setting meets the target.
      """
}

// In halves, so that a step is sometimes a whole number and sometimes isn't.
type Halves = Size where 1 <= it <= 30

test "a step adds one true line, before any about licences, and changes nothing else" (
  seed: u32,
  halves: Halves,
) {
  set_time_limit(120s)
  sample = each(samples.draw(seed), samples.draw_licensed(seed), samples.draw_peaked(seed, false))
  step = ratio.whole(halves).over(ratio.whole(2))
  precision = each(Precision.all)
  before = written(sample.text, precision)
  after = written(sample.with_step(step).text, precision)
  if before.starts_with("No release is needed") {
    expect after == before
    return
  }

  var lines = after.lines()
  line = lines.remove(answer_lines(sample.text).lines().size)
  expect lines == before.lines()
  if line == "No gate setting meets the target." { return }

  setting = number_after(line, "Set the gates to ") else panic("the line gives a setting")
  promised = number_after(line, "to meet the target: ") else panic("the line gives an arrival")
  arrival = model.outcome(sample, setting).arrival
  expect setting.over(step).denominator.to_int() == 1 and sample.allows(setting)
  expect not arrival.is_below(sample.target)
  match precision {
    :exact => expect promised == arrival
    :rounded => expect_true_arrival(sample, after)
  }
}

// Has the model judge the gate's line, if the report gives a setting.
fn expect_true_arrival(sample: samples.Sample, report: Str) {
  setting = number_after(report, "Set the gates to ") else return
  figure = (report.cut_text("to meet the target: ").1 else panic("it gives an arrival")).cut(' ').0
  arrival = model.outcome(sample, setting).arrival
  expect not number(figure).is_below(sample.target) and not arrival.is_below(number(figure))

  places = (figure.cut('.').1 else panic("it has decimal places")).size
  expect number(figure) == arrival.rounded(places, :floor) and places >= arrival.decimal_places()
  if places > arrival.decimal_places() {
    expect arrival.rounded(places - 1, :floor).is_below(sample.target)
  }
}

test "what's said to arrive is between the target and the truth, in the fewest places" (
  seed: u32,
  target_places: Places,
  step_places: Places,
) {
  set_time_limit(120s)
  drawn = each(samples.draw(seed), samples.draw_licensed(seed), samples.draw_peaked(seed, false))
  sample = drawn.with_target(drawn.target.over(ratio.whole(7)).rounded(target_places, :ceiling))
  step = ratio.whole(3).over(ratio.whole(10.pow(step_places)))
  expect_true_arrival(sample, opening(sample.with_step(step).text))
}
