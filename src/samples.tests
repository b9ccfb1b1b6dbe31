// Small random rivers for the tests. Their figures come from short lists, so that ties are common.
import random
import ./description
import ./river { River }

const percentages: List<Text> = ["0", "10", "12.5", "20", "50", "50", "75", "100"]
const amounts: List<Text> = ["0", "1", "2", "2.5", "4", "5", "8", "10", "20"]

// The main stem runs through the first five, and a branch or a drain may go to any later place.
const places: List<Text> = ["D", "A", "B", "C", "W", "E"]

fn pick(edit rng: random.Rng, choices: [Text]) -> Text { choices[rng.below(choices.size)] }

fn losses(edit rng: random.Rng) -> Text {
  var details = ""
  if rng.below(3) == 0 {
    share = if rng.below(2) == 0 { "100" } else { pick(edit rng, percentages) }
    details.add(", spills {share}% above {pick(edit rng, amounts)}")
  }

  if rng.below(2) == 0 { details.add(", loses {pick(edit rng, percentages)}%") }
  details
}

pub fn random_description(seed: u32) -> Text {
  var rng = random.new(seed)
  var text = if rng.below(3) == 0 {
    "dam D: releases at most {pick(edit rng, amounts)}"
  } else {
    "dam D"
  }

  text.add("\nwetland W: needs {pick(edit rng, amounts)}\nend E\ninflow Spring: at E, brings 1\n")

  for at, place in places[..4] {
    text.add("stretch {place} stem: from {place}, to {places[at + 1]}{losses(edit rng)}\n")
    if rng.below(2) == 0 {
      to = pick(edit rng, places[at + 1..])
      share = pick(edit rng, percentages)
      text.add(
        "stretch {place} branch: from {place}, to {to}, carries {share}%{losses(edit rng)}\n"
      )
    }

    if at > 0 and rng.below(4) == 0 {
      text.add("inflow {place} creek: at {place}, brings {pick(edit rng, amounts)}\n")
    }
  }

  for user in 0..rng.below(5) {
    at = [0, 1, 2, 3, 5][rng.below(5)]
    rank = 1 + rng.below(4)
    text.add("user U{user}: at {places[at]}, rank {rank}, takes up to {pick(edit rng, amounts)}")
    returned = pick(edit rng, percentages)
    text.add(", returns {returned}% to {pick(edit rng, places[at..])}\n")
  }

  text
}

pub fn random_river(seed: u32) -> River { description.read(random_description(seed)) }
