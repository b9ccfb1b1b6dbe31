import ./description

fn headline(text: Str) -> Text {
  described = description.read(text)
  write(described, plan.make(described), :rounded).cut_text("\n\n").0
}

test "the release is rounded up, and never to nothing" {
  rest = "\nstretch s: from D, to W, loses 10%"
  expect headline("dam D\nwetland W: needs 1" + rest)
    == "Release 1.12 ML/day from D to get 1 ML/day to W."
  expect headline("unit GL\ndam D\nwetland W: needs 0.001" + rest)
    == "Release 0.0012 GL from D to get 0.001 GL to W."
  expect headline("dam D\nwetland W: needs 0" + rest)
    == "No release is needed: W gets its 0 ML/day without one."
}

test "a release isn't rounded past the outlet's limit" {
  expect headline(
    "dam D: releases at most 1.112\nwetland W: needs 1\nstretch s: from D, to W, loses 10%"
  ) == "Release 10/9 ML/day from D to get 1 ML/day to W."
}

test "a release isn't rounded past a peak" {
  expect headline("""
    dam D
    wetland W: needs 3.333
    stretch a: from D, to Town, carries 50%
    stretch b: from D, to Farm
    stretch c: from Farm, to Town, carries 50%
    stretch d: from Farm, to W
    end Town
    user town: at Town, rank 1, takes up to 9.999
    user farm: at Farm, rank 2, takes up to 100
    """)
    == "Release 3333/250 ML/day from D to get 3.333 ML/day to W."
}

test "a near miss doesn't look like a hit" {
  expect headline("dam D: releases at most 99.999\nwetland W: needs 100\nstretch s: from D, to W")
    == """
      The target of 100 ML/day at W can't be reached.
      Limiting stretch: the outlet of D passes at most 99.999 ML/day, and it would take 100.00 ML/day.
      The most that can arrive is 99.99 ML/day, from a release of 99999/1000 ML/day.
      """
}

test "a stretch that passes nothing is named" {
  expect headline("""
    dam D
    wetland W: needs 1
    stretch sand: from D, to W, loses 100%
    stretch gate: from D, to W, carries 0%
    """)
    == """
      The target of 1 ML/day at W can't be reached.
      Limiting stretch: sand, from D to W, loses all that enters it.
      Limiting stretch: gate, from D to W, carries none of the river's water.
      The most that can arrive is 0.00 ML/day, from a release of 0.00 ML/day.
      """
}
