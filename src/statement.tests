fn read(line: Str) -> Statement { parse(line) else panic("the line isn't blank") }

test "a line has a keyword, a name and labeled details in any order" {
  var line = read("  user  Dubbo\ttown : rank 1,at  Low Weir, ")
  expect line.keyword == "user" and line.name == "Dubbo town"
  expect line.required("at") == "Low Weir"
  expect line.optional("returns") is none
  expect line.required("takes up to") fails mistake("this user needs \"takes up to …\"")
  expect line.finish() fails mistake("\"rank 1\" isn't something that this user can have")
  expect line.optional("rank") == "1"
  line.finish()
}

test "blank lines and comments say nothing" { expect parse(each("", " \t", " # dam A")) is none }

test "a line that could be misread is refused" {
  expect parse("wetland W: needs 1,500") fails mistake(
    "write numbers without commas, as in 1500 or 2.5"
  )
  expect parse("stretch S: from A, to Weir #2, loses 5%") fails mistake(
    "# may only begin a comment, on a line of its own"
  )
  expect parse("dam A, releases at most 5") fails mistake(
    "expected a colon after the name, which can't have a comma"
  )
  expect parse(each("dam", "dam : releases at most 5")) fails mistake(
    "expected a keyword and a name, as in \"dam Burrendong\""
  )
  expect parse("dam A\u{1b}[2J") fails mistake("there's a control character in this line")

  var line = read("stretch S: loses 1%, loses 2%")
  expect line.optional("loses") fails mistake("\"loses\" is given twice")
}

test "numbers are checked as they're read" {
  expect "{amount("2.5")} {percentage("12.5%")} {percentage("100 %")} {rank("3")}" == "5/2 1/8 1 3"
  expect amount(each("-1", "5%", "lots")) fails Mistake { .. }
  expect percentage(each("5", "100.01%", "-1%", "%")) fails Mistake { .. }
  expect rank(each("0", "-1", "1.5", "99999999999999999999")) fails Mistake { .. }
}
