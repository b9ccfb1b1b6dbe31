// What licences add to a report, and what they leave alone.
import ../model
import ../plan
import ../samples { Sample, peaked_description }
import ./near_misses { Places, with_close_outlets }
import ./readers { opening, printed_release, rows_of, sections, written }

test "a licence isn't listed or named as a user" {
  start = "dam D\nwetland W: needs 8\nstretch s: from D, to W\nlicence reserve: rank 1"
  expect rows_of(sections(start), "Users") == []

  report = sections("{start}\nuser farm: at D, rank 2, takes up to 5")
  expect rows_of(report, "Users") == [["2", "farm", "5", "0", "0"]]
  expect not report[1].contains("reserve")
  expect rows_of(report, "Release and arrival").map(row => row.join(" "))
    == ["0 to 8 0 to 8 100%", "8 to 13 8 0% taken by farm", "13 and up 8 and up 100%"]
}

test "the licences are printed in order, with the model's covers and what they get" (seed: u32) {
  set_time_limit(120s)
  sample = samples.draw_licensed(seed)
  report = sections(sample.text)
  gets = model.outcome(sample, printed_release(report)).gets
  expected = model.covers(sample).map((name, cover) => {
    licence = sample.licences.first_where(each => each.name == name) else panic("it has a cover")
    "{licence.rank} {name} {cover} {gets[name]}"
  })

  expect rows_of(report, "Licences").map(row => row.join(" ")) == expected
}

fn curve_rows(text: Str) -> List<Text> {
  rows_of(sections(text), "Release and arrival").map(row => row.join(" "))
}

test "the curve starts no new row merely because a licence fills" {
  rest = """
    wetland W: needs 100
    licence first: rank 1, protects 10
    licence second: rank 1, protects 30
    stretch s: from D, to W
    """
  expect curve_rows("dam D\n{rest}") == ["0 and up 0 and up 100%"]

  most = each(10, 25, 40, 70)
  expect curve_rows("dam D: releases at most {most}\n{rest}") == ["0 to {most} 0 to {most} 100%"]

  // A spill still does, even if it begins just as a licence fills.
  expect curve_rows("dam D\n{rest}, spills 50% above 10")
    == ["0 to 10 0 to 10 100%", "10 and up 10 and up 50% spilled from s"]
}

test "licences that every user outranks leave the curve as it was" (seed: u32) {
  sample = samples.draw(seed)
  licences = "licence a: rank 11, protects 1\nlicence b: rank 11, protects 2.5\nlicence c: rank 12"
  (with_them, without) = (sections("{sample.text}\n{licences}"), sections(sample.text))
  expect with_them.last_items(2) == without.last_items(2)
}

test "splitting a licence in two leaves the curve as it was" (seed: u32) {
  text = samples.draw(seed).text
  whole = sections("{text}\nlicence a: rank 2, protects 6")
  split = sections("{text}\nlicence a: rank 2, protects 1\nlicence b: rank 2, protects 5")
  expect split.last_items(2) == whole.last_items(2)
}

test "without licences, the release may be nothing, or be rounded past the outlet's limit" {
  rest = "stretch s: from D, to W, loses 10%\nlicence l: rank 1"
  expect opening("dam D\nwetland W: needs 0\n{rest}") == """
    No release is needed: W gets its 0 ML/day without one.
    Without licences, it would take 0.00 ML/day.
    """
  expect opening("dam D: releases at most 1.112\nwetland W: needs 1\n{rest}") == """
    Release 1.112 ML/day from D to get 1 ML/day to W.
    Without licences, it would take 1.12 ML/day.
    """
}

test "without licences, the most that can arrive is rounded down, and may be at a peak" {
  (limit, most) = each(("30", "3.33"), ("3.999", "0.99"))
  short = peaked_description(needs: "50", dam: "releases at most {limit}", town_takes: "9.999")
  expect opening("{short}\nlicence l: rank 1").lines().last()
    == "Without licences, the most that can arrive is {most} ML/day."
}

// Takes the smallest releases from the plans for the sample as it is, and has the model do the
// rest.
fn expect_true_outlook(sample: Sample, seed: u32) {
  text = sample.with_licences(seed).text
  (rounded, exact) = (opening(text).lines(), opening(text, :exact).lines())
  expect rounded.count(line => line.starts_with("Without licences")) == 1

  var shown = "no release would reach it", fraction = copy shown
  if rounded[0].contains("can't be reached") {
    most = model.outcome(sample, plan.make(sample.river()).release.exact).arrival
    figure = most.rounded(most.decimal_places(), :floor).to_fixed(most.decimal_places())
    shown = "the most that can arrive is {figure.with_commas()} ML/day"
    fraction = "the most that can arrive is {most} ML/day"
  } else {
    unlimited = sample.with_outlet(none)
    needed = plan.make(unlimited.river()).release.exact
    if not model.outcome(unlimited, needed).arrival.is_below(sample.target) {
      shown = "it would take {model.release_to_set(unlimited, needed, sample.target)}"
      fraction = "it would take {needed} ML/day"
    }
  }

  expect rounded.last() == "Without licences, {shown}."
  expect exact.last() == "Without licences, {fraction}."
}

test "the opening lines end with what the same river would do without licences" (
  seed: u32,
  places: Places,
) {
  set_time_limit(120s)
  sample = each(
    samples.draw(seed),
    samples.draw_peaked(seed, is_choked: false),
    samples.draw_peaked(seed, is_choked: true),
  )
  expect_true_outlook(sample, seed)

  for close in with_close_outlets(sample, places) { expect_true_outlook(close, seed) }
}

test "just the takes that differ from the model's without licences are listed" (seed: u32) {
  set_time_limit(120s)
  sample = samples.draw_licensed(seed)
  report = sections(sample.text)
  now = model.outcome(sample, printed_release(report)).takes
  before = model.outcome(Sample { ..sample, licences: [] }, printed_release(report)).takes
  changed = model.seniority(sample).filter(name => now.get(name) != before.get(name))

  expect rows_of(report, "Takes that").map(row => row.join(" "))
    == changed.map(name => "{name} {before[name]} {now[name]}")
  expect report.has("The licences change no user's take.") == changed.is_empty()
}

test "a take that changes by too little to show is still listed, in the description's unit" {
  report = written(
    """
      unit GL
      dam D: releases at most 0
      wetland W: needs 50
      stretch s: from D, to W
      inflow rain: at A, brings 10
      stretch t: from A, to W
      licence l: rank 1, protects 0.001
      user farm: at A, rank 2, takes up to 10
      """,
    :rounded,
  )
    .split_text("\n\n")
    .list()
  expect report[0].ends_with("\nWithout licences, the most that can arrive is 0.00 GL.")
  expect report[3].starts_with("Licences (GL)\n")
  expect report[4] == """
    Takes that the licences change (GL)
      User  Without   With
      farm    10.00  10.00
    """
}
