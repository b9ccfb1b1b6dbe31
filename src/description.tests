import ./samples

const marshes: Str = embed "../examples/marshes.river"
const simple = "dam D\nwetland W: needs 1\nstretch s: from D, to W\n"

fn complaint(text: Str) -> Text {
  _ = read(text) catch e { return e.message }
  "accepted"
}

test "every part of the format is read" {
  found = read(marshes)
  expect found.flow_order.map(place => found.places[place]).first() == "Burrendong"
  expect found.places[found.wetland] == "Macquarie Marshes" and found.target == ratio.whole(1500)
  expect found.max_release == ratio.whole(8000)
  expect found.inflows.map(inflow => "{found.places[inflow.at]} {inflow.amount}") == ["Dubbo 150"]
  expect found.stretches.map(stretch => "{stretch.share} {stretch.loss}")
    == ["1 1/25", "1 1/10", "1/5 1/4", "4/5 1/20", "1 0"]
  expect found.stretches.filter_map(stretch => stretch.spill).map(s => "{s.share} {s.threshold}")
    == ["3/5 1200", "1 2000"]
  expect found.users.map(
    user => "{user.entitlement} {user.returned} {found.places[user.returns_to]}"
  ) == ["100 2/5 Dubbo", "60 0 Nyngan", "700 0 Dubbo", "300 1/5 Marebone"]
}

test "lines come in any order, and names in any case" {
  found = read(
    "\u{feff}stretch b: from m, to w\r\nwetland W: needs 1\r\nstretch a: from D, to M\r\ndam d"
  )
  expect found.flow_order.map(place => found.places[place]) == ["D", "m", "w"]
}

test "users are put in order of rank, and equal ranks stay as they're listed" {
  users = [("a", 10), ("b", 2), ("c", 10), ("d", 2)].map(
    ((name, rank)) => "user {name}: at D, rank {rank}, takes up to 1\n"
  )
  expect read(simple + users.join("")).users.map(user => user.name) == ["b", "d", "a", "c"]
}

test "a mistake in a line is reported with its number" {
  expect complaint(simple + "dam E") == "line 4: there can be only one dam"
  expect complaint(simple + "wetland E: needs 1") == "line 4: there can be only one wetland"
  expect complaint("unit a\n\nunit b") == "line 3: there can be only one unit"
  expect complaint(simple + "stretch S: from D, to W") == "line 4: stretch S is listed twice"
  expect complaint("stretch s: from D, to W, looses 5%")
    == "line 1: \"looses 5%\" isn't something that this stretch can have"
  expect complaint("stretch s: from D, to W, spills 5%")
    == "line 1: expected a spill such as \"spills 60% above 1200\""
  expect complaint("weir A")
    == "line 1: expected unit, dam, wetland, stretch, end, inflow, user or licence, not \"weir\""
}

test "there has to be a dam and a wetland" {
  expect complaint("") == "there's no dam"
  expect complaint("dam D") == "there's no wetland"
}

test "the branches from a place carry all of its water" {
  expect complaint(simple + "stretch t: from D, to W, carries 100%") == "accepted"
  expect complaint(simple + "stretch t: from D, to W")
    == "all but one of the stretches from D must say what they carry"

  two = "stretch t: from D, to W, carries 60%\nstretch u: from D, to W, carries {each(39, 41)}%\n"
  expect complaint("dam D\nwetland W: needs 1\n" + two)
    == "the stretches from D must carry 100% between them"
  expect complaint(
    simple + "stretch t: from D, to W, carries 60%\nstretch u: from D, to W, carries 41%"
  ) == "the stretches from D must carry 100% between them"
}

test "water can't flow in a circle" {
  upper = "dam D\nwetland W: needs 1\nstretch a: from D, to A\nstretch b: from A, to B\n"
  expect complaint(
    upper + "stretch c: from B, to W\nuser u: at B, rank 1, takes up to 1, returns 5% to A"
  ) == "water flows in a circle through A, B"
  expect complaint(upper + "stretch c: from B, to W\nstretch d: from B, to B, carries 1%")
    == "water flows in a circle through B"
}

test "a misspelled place is noticed" {
  expect complaint(simple + "user u: at Dd, rank 1, takes up to 1")
    == "no water flows to Dd. Is it misspelled?"

  stray = each(
    "inflow i: at Ww, brings 1",
    "stretch t: from D, to Ww, carries 5%",
    "user u: at D, rank 1, takes up to 1, returns 5% to Ww",
  )
  expect complaint(simple + stray)
    == "no stretch leaves Ww. If the river ends there, add the line \"end Ww\""
  expect complaint(simple + stray + "\nend Ww") == "accepted"
  expect complaint(simple + "end D") == "D is called an end, but a stretch leaves it"
}

test "the dam is at the top, and the wetland is below it" {
  expect complaint(
    simple + each(
      "inflow i: at D, brings 1",
      "stretch t: from A, to D",
      "user u: at A, rank 1, takes up to 1, returns 5% to D",
    )
  ) == "nothing can flow into the dam, so have it join at a place below"
  expect complaint(simple + each("stretch t: from W, to A", "user u: at W, rank 1, takes up to 1"))
    == "the wetland keeps what reaches it, so no stretch or user can draw from it"
  expect complaint("dam D\nwetland {each("D", "W")}: needs 1")
    == "no stretches lead from the dam to the wetland"
}

test "a comment doesn't hide the user on the next line" {
  expect complaint(simple + "# New licence\ruser u: at D, rank 1, takes up to 50")
    == "line 4: there's a line break inside this line. End each line with LF or CR LF"
}

// Unicode says that each of these has to start a new line.
const line_ends: List<Text> = [
  "\n",
  "\r\n",
  "\r",
  "\u{b}",
  "\u{c}",
  "\u{85}",
  "\u{2028}",
  "\u{2029}",
]

test "however a line ends, the next one is read or else the description is refused" (seed: u32) {
  lines = samples.draw(seed).text.lines().flat_map(line => ["# a note", "{line}"])
  expected = read(lines.join("\n"))
  for at in 1..lines.size {
    for end in line_ends {
      found = read(lines[..at].join("\n") + end + lines[at..].join("\n")) catch _ {
        expect not end.ends_with("\n")
        continue
      }

      expect found == expected
    }
  }
}

test "a no-break space is a space" {
  gap = each("\u{a0}", "\u{202f}", " \u{a0}")
  user = "user Dubbo town: at D, rank 1, takes up to 50\n"
  expect complaint(simple + user + user.replace("o t", "o{gap}t"))
    == "line 5: user Dubbo town is listed twice"
  expect read(marshes.replace(" ", gap)) == read(marshes)
}

// Returns the users and the licences in their order, each with its entitlement or its cover.
fn ranked(lines: Str) -> List<Text> {
  found = read("{lines}\ndam D\nwetland W: needs 100\nstretch s: from D, to W")
  found.users.map(user => "{user.name} {user.entitlement}")
}

test "licences and users stand in one order, and equal ranks stay as they're listed" {
  expect ranked("""
    licence a: rank 10, protects 1
    user b: at D, rank 2, takes up to 2
    licence c: rank 2, protects 3
    user d: at D, rank 2, takes up to 4
    licence e: protects 5, rank 1
    user f: at D, rank 10, takes up to 6
    """)
    == ["e 5", "b 2", "c 3", "d 4", "a 1", "f 6"]
}

test "a licence covers what it protects, as far as its seniors leave any of the target" {
  expect ranked("licence a: rank 1") == ["a 100"]
  expect ranked("licence a: rank 1, protects 500") == ["a 100"]
  expect ranked("licence a: rank 1, protects 0\nlicence b: rank 1") == ["a 0", "b 100"]
  expect ranked("""
    licence c: rank 2, protects 70
    licence d: rank 2, protects 5
    licence a: rank 1, protects 40.5
    """)
    == ["a 81/2", "c 119/2", "d 0"]
}

test "a bad licence is refused like any other line" {
  expect complaint(simple + "licence l") == "line 4: this licence needs \"rank …\""
  expect complaint(simple + "licence l: rank 0")
    == "line 4: expected a rank such as 1 or 2, not \"0\""
  expect complaint(simple + "licence l: rank 1, protects 5%")
    == "line 4: expected an amount such as 1500 or 2.5, not \"5%\""
  expect complaint(simple + "licence l: rank 1, at W")
    == "line 4: \"at W\" isn't something that this licence can have"
  expect complaint(simple + "licence l: rank 1\nlicence L: rank 2")
    == "line 5: licence L is listed twice"
  expect complaint("dam D\nlicence l: rank 1") == "there's no wetland"
}

test "a licence may have a user's name, but doesn't let a user draw from the wetland" {
  licensed = simple + "licence l: rank 1\n"
  expect complaint(licensed + "user l: at D, rank 1, takes up to 1") == "accepted"
  expect complaint(licensed + "user u: at W, rank 1, takes up to 1, returns 100%")
    == "the wetland keeps what reaches it, so no stretch or user can draw from it"
}

fn dam_with(details: Str) -> Text { simple.replace("dam D", "dam D: {details}") }

test "the dam may give its step, with or without its limit, and in either order" {
  expect read(simple).gate_step is none

  alone = read(dam_with("opens in steps of 2.5"))
  expect alone.gate_step == ratio.parse_decimal("2.5") and alone.max_release is none

  both = read(
    dam_with(
      each(
        "opens in steps of 50, releases at most 900",
        "releases at most 900, opens in steps of 50",
      )
    )
  )
  expect both.gate_step == ratio.whole(50) and both.max_release == ratio.whole(900)
}

test "a bad step is refused like any other line" {
  zero = each("0", "0.00")
  expect complaint(dam_with("opens in steps of {zero}"))
    == "line 1: expected a step above zero, not \"{zero}\""

  bad = each("-50", "5%", "1/2", "fifty", "50 ML/day")
  expect complaint(dam_with("opens in steps of {bad}"))
    == "line 1: expected an amount such as 1500 or 2.5, not \"{bad}\""
  expect complaint(dam_with("opens in steps of 1,000"))
    == "line 1: write numbers without commas, as in 1500 or 2.5"
  expect complaint(dam_with("opens in steps of"))
    == "line 1: the value after \"opens in steps of\" is missing"
  expect complaint(dam_with("opens in steps of 5, opens in steps of 5"))
    == "line 1: \"opens in steps of\" is given twice"
}

const labels: List<Text> = [
  "releases at most", "opens in steps of", "needs", "from", "to", "carries", "spills", "loses",
  "at", "brings", "rank", "takes up to", "returns", "protects",
]

test "whichever detail loses its value, that's what is said to be missing" (seed: u32) {
  lines = samples.draw_licensed(seed).with_step(ratio.one()).text.lines().map(line => "{line}")
  for at, line in lines {
    (head, some(rest)) = line.cut_text(": ") else continue
    details = rest.split_text(", ").map(detail => "{detail}")
    for index, detail in details {
      label = labels.first_where(each => detail.starts_with("{each} ")) else panic("it has a label")
      var cut_short = copy details, changed = copy lines
      cut_short[index] = label
      changed[at] = "{head}: {cut_short.join(", ")}"
      expect complaint(changed.join("\n"))
        == "line {at + 1}: the value after \"{label}\" is missing"
    }
  }
}

test "a value is missing even if the same detail is also given in full" {
  expect complaint("stretch s: from D, to W, {each("loses 5%, loses", "loses, loses 5%")}")
    == "line 1: the value after \"loses\" is missing"
}

test "a detail that's misspelled, misplaced or left out isn't said to lack a value" {
  wrong = each("opens in steps", "opens in steps off", "opens in steps of5", "loses")
  expect complaint(dam_with(wrong)) == "line 1: \"{wrong}\" isn't something that this dam can have"
  expect complaint("wetland W:") == "line 1: this wetland needs \"needs …\""
}
