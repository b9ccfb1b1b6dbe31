// How a release in the opening lines is rounded, and what the last line says about that.
import ../model
import ../ratio
import ../samples { Sample, peaked_description }
import ./near_misses { Places, with_close_outlets }
import ./readers { answer_lines, number_after, opening, release_after, written }

test "the release is rounded up, and never to nothing" {
  rest = "\nstretch s: from D, to W, loses 10%"
  expect opening("dam D\nwetland W: needs 1" + rest)
    == "Release 1.12 ML/day from D to get 1 ML/day to W."
  expect opening("unit GL\ndam D\nwetland W: needs 0.001" + rest)
    == "Release 0.0012 GL from D to get 0.001 GL to W."
  expect opening("dam D\nwetland W: needs 0" + rest)
    == "No release is needed: W gets its 0 ML/day without one."
}

test "a small release that's rounded up to a power of ten has that number's places" {
  expect opening("dam D\nwetland W: needs 0.0999\nstretch s: from D, to W")
    == "Release 0.10 ML/day from D to get 0.0999 ML/day to W."
}

test "a release isn't rounded past the outlet's limit" {
  expect opening(
    "dam D: releases at most 1.112\nwetland W: needs 1\nstretch s: from D, to W, loses 10%"
  ) == "Release 1.112 ML/day from D to get 1 ML/day to W."
}

test "a release gets up to ten more places, and then it's only given roughly" {
  rest = "\nwetland W: needs 1000\nstretch s: from D, to W, loses 10%"
  expect opening("dam D: releases at most 1111.111111111112" + rest)
    == "Release 1,111.111111111112 ML/day from D to get 1,000 ML/day to W."
  expect opening("dam D: releases at most 1111.1111111111112" + rest)
    == "Release about 1,111.11 ML/day (exactly 10000/9) from D to get 1,000 ML/day to W."
}

test "a small release's ten more places are counted from its usual ones" {
  rest = "\nunit GL\nwetland W: needs 0.005\nstretch s: from D, to W, loses 10%"
  expect opening("dam D: releases at most 0.00555555555556" + rest)
    == "Release 0.00555555555556 GL from D to get 0.005 GL to W."
  expect opening("dam D: releases at most 0.005555555555556" + rest)
    == "Release about 0.0055 GL (exactly 1/180) from D to get 0.005 GL to W."
}

test "a release that's a long decimal gets no more than ten more places" {
  rest = "\nwetland W: needs 2\nstretch s: from D, to W"
  expect opening("dam D: releases at most 1.000000000001" + rest)
    .ends_with("from a release of 1.000000000001 ML/day.")
  expect opening("dam D: releases at most 1.0000000000001" + rest)
    .ends_with("from a release of about 1.00 ML/day (exactly 10000000000001/10000000000000).")
}

test "a release isn't rounded past a peak" {
  expect opening(peaked_description(needs: "3.333", town_takes: "9.999"))
    == "Release 13.332 ML/day from Top Dam to get 3.333 ML/day to Marsh."
}

test "the release that a larger outlet would have to make isn't rounded past a peak" {
  text = peaked_description(needs: "3.333", dam: "releases at most 5", town_takes: "9.999")
  expect opening(text).lines()[1]
    == "Limiting stretch: the outlet of Top Dam passes at most 5 ML/day, and it would take 13.332 ML/day."
}

// Reads the figures as the manager would, and tries them on the model.
fn expect_safe_releases(sample: Sample) {
  text = answer_lines(sample.text)
  is_refused = text.contains("can't be reached")
  expect is_refused == text.contains("\nLimiting stretch: ")

  printed = release_after(text, if is_refused { "from a release of " } else { "Release " })
  expect (printed is none) == text.starts_with("No release is needed")
  release = printed else ratio.zero()
  promised = number_after(text, "The most that can arrive is ") else sample.target
  expect is_refused == promised.is_below(sample.target)
  expect sample.allows(release)
  expect not model.outcome(sample, release).arrival.is_below(promised)

  if release_after(text, "it would take ") is some(needed) {
    expect not sample.allows(needed)
    expect not model.outcome(sample, needed).arrival.is_below(sample.target)
  }
}

test "the release as it's printed is enough, and the dam can make it" (seed: u32) {
  set_time_limit(120s)
  expect_safe_releases(each(samples.draw(seed), samples.draw_licensed(seed)))
}

test "the printed release is safe with an outlet that's barely large enough, or too small" (
  seed: u32,
) {
  set_time_limit(120s)
  sample = samples.draw(seed)
  for close in with_close_outlets(sample, 4) { expect_safe_releases(close) }
}

// Takes the smallest releases from the exact report, and has the model round them.
fn expect_first_safe_figures(sample: Sample) {
  text = answer_lines(sample.text)
  exact = answer_lines(sample.text, :exact)
  if number_after(exact, "Release ") is some(release) {
    expect text.starts_with("Release {model.release_to_set(sample, release, sample.target)} from ")
  }

  if number_after(exact, "it would take ") is some(needed) {
    figure = model.release_to_set(sample.with_outlet(none), needed, sample.target)
    expect text.contains("it would take {figure}.\n")
  }

  if number_after(exact, "from a release of ") is some(closest) {
    figure = model.release_to_set(sample, closest, model.outcome(sample, closest).arrival)
    expect text.ends_with("from a release of {figure}.")
  }
}

test "each release is the first safe figure, however close it is to the outlet's limit" (
  seed: u32,
  places: Places,
) {
  set_time_limit(120s)
  sample = each(samples.draw(seed), samples.draw_licensed(seed))
  expect_first_safe_figures(sample)

  for close in with_close_outlets(sample, places) { expect_first_safe_figures(close) }
}

test "each release is the first safe figure, however close it is to a peak" (
  seed: u32,
  is_choked: Bool,
  places: Places,
) {
  set_time_limit(120s)
  peaked_river = samples.draw_peaked(seed, is_choked)
  peak = peaked_river.target
  hair = peak.over(ratio.whole(10.pow(places))).rounded(20, :ceiling)
  for drawn in [peaked_river] + with_close_outlets(peaked_river, places) {
    for target in [peak.minus(hair), peak, peak.plus(hair)] {
      sample = drawn.with_target(target)
      expect_first_safe_figures(sample)
      expect_safe_releases(sample)
    }
  }
}

// Checks which way each release was really rounded, and that the last line says so.
fn expect_true_footnote(text: Str) {
  (report, exact) = (written(text, :rounded), opening(text, :exact))
  var rounding = "the release at the top is rounded up"
  for at, line in exact.lines() {
    for words in ["Release ", "it would take ", "from a release of "] {
      release = number_after(line, words) else continue
      shown = report.lines()[at]
      if number_after(shown, "{words}about ") is some(rough) {
        expect rough.is_below(release)
        rounding = "a release after \"about\" is rounded down"
      } else {
        expect number_after(shown, words) is some(figure) and not figure.is_below(release)
      }
    }
  }

  expect report.lines().last() == "Figures are rounded, and {rounding}. --exact gives fractions."
}

test "what a report says about its own rounding is true" (
  seed: u32,
  is_choked: Bool,
  places: Places,
) {
  set_time_limit(120s)
  drawn = each(samples.draw(seed), samples.draw_peaked(seed, is_choked)).with_outlet(none)
  for sample in [drawn] + with_close_outlets(drawn, places) {
    expect_true_footnote(sample.text)
    expect_true_footnote(sample.with_licences(seed).text)
  }
}

test "a name that looks like a rough release doesn't change the last line" {
  dam = "about 1.00 ML/day (exactly 1/1)"
  expect written("dam {dam}\nwetland W: needs 1\nstretch s: from {dam}, to W", :rounded)
    .ends_with("the release at the top is rounded up. --exact gives fractions.\n")
}
