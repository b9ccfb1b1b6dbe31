// The tables of accounts, users, the curve and its useless ranges.
import ../model
import ../ratio { Ratio }
import ../samples { peaked_description }
import ./readers { number, printed_fraction, printed_release, rows_of, sections }

test "the printed accounts add up exactly" (seed: u32) {
  sample = each(samples.draw(seed), samples.draw_licensed(seed))
  var sum = ratio.zero(), totals = List<Ratio>()
  for row in sections(sample.text)[1].lines()[1..] {
    if row.starts_with("  Total") {
      expect printed_fraction(row) == sum
      totals.push(replace(edit sum, ratio.zero()))
    } else {
      sum = sum.plus(printed_fraction(row))
    }
  }

  expect totals.size == 2 and totals[0] == totals[1]
}

test "each user is printed once, with their own figures and the model's take" (seed: u32) {
  set_time_limit(120s)
  sample = each(samples.draw(seed), samples.draw_licensed(seed))
  report = sections(sample.text)
  takes = model.outcome(sample, printed_release(report)).takes
  expected = sample.users.map(user => {
    taken = takes[user.name]
    "{user.rank} {user.name} {user.entitlement} {taken} {taken.times(user.returned)}"
  })

  expect rows_of(report, "Users").map(row => row.join(" ")).sorted() == expected.sorted()
}

test "the curve and its useless ranges, where the arrival dips" {
  expect sections(peaked_description(needs: "20"))[3..] == [
    """
      Release and arrival (ML/day). Gain is the share of extra water that arrives.
           Release   Arrival  Gain  Some of the extra is
           0 to 40   0 to 10   25%  taken by Town supply
          40 to 60   10 to 0  -50%  taken by Orchard
         60 to 200         0    0%  taken by Orchard
        200 and up  0 and up   25%
      """,
    """
      Where extra water achieves nothing (ML/day)
          Release  Arrival         Extra water is
        40 to 240  falls below 10  taken by Orchard
      """,
  ]
}

test "all of the curve may be useful, or none of it" {
  start = "dam D\nwetland W: needs 1\nstretch s: from D, to W"
  expect sections(start).last() == "There's no range where extra water achieves nothing."
  expect sections(start + ", loses 100%").last() == """
    Where extra water achieves nothing (ML/day)
       Release  Arrival     Extra water is
      0 and up  stays at 0  lost on the way
    """
}

test "a printed range is useless by the model, and the releases beside it aren't" (seed: u32) {
  set_time_limit(120s)
  sample = each(samples.draw(seed), samples.draw_licensed(seed))
  hair = ratio.one().over(ratio.whole(1_000_000_000))
  for row in rows_of(sections(sample.text), "Where extra water") {
    start = number(row[0])
    end = if row[1] == "to" { number(row[2]) } else { start.plus(ratio.whole(1_000_000)) }
    level = number(row[5])
    expect model.outcome(sample, start).arrival == level
    for release in [start.plus(hair), start.plus(end).over(ratio.whole(2)), end] {
      arrival = model.outcome(sample, release).arrival
      expect arrival == level or (row[3] == "falls" and arrival.is_below(level))
    }

    if start.is_positive() {
      expect model.outcome(sample, start.minus(hair)).arrival.is_below(level)
    }

    if row[1] == "to" and sample.allows(end.plus(hair)) {
      expect level.is_below(model.outcome(sample, end.plus(hair)).arrival)
    }
  }
}
