// These tests run the real main on a simulated machine. They're about its input and its refusals,
// and those in main_tests/ check whole reports, by topic.
import server/scenarios { CommandResult, run_command, start_command }

pub const marshes: Str = embed "../examples/marshes.river"
pub const marshes_report: Str = embed "../examples/marshes.txt"
const readme: Str = embed "../README.md"

fn with_tool(scene: fn()) {
  scenarios.run(main, autostart: false, files: [("marshes.river", marshes)], scene)
}

// Checks the exit code and the whole report.
pub fn expect_report(arguments: Str, river: Str, exit_code: u8, report: Str) {
  with_tool(() => {
    expect run_command(arguments, input: river) == CommandResult { exit_code, stdout: "{report}\n" }
  })
}

fn refusal(message: Str) -> CommandResult {
  CommandResult { exit_code: 2, stderr: "wetland: {message}\n" }
}

fn expect_refusal(river: Str, message: Str) {
  with_tool(() => { expect run_command("", input: river) == refusal(message) })
}

test "the example, from a file or from standard input" with scenarios {
  with_tool(() => {
    expect run_command("marshes.river") == CommandResult { stdout: marshes_report }
    expect run_command(each("", "-"), input: marshes) == CommandResult { stdout: marshes_report }
  })
}

fn readme_between(start: Str, end: Str) -> Text {
  (readme.cut_text(start).1 else panic("README.md has an example")).cut_text(end).0
}

test "README.md's first river gives the report that it shows" with scenarios {
  river = readme_between("<<END\n", "END\n")
  expect_report("", river, exit_code: 0, readme_between("```text\n", "\n```"))
}

test "a file may have CR LF, comments, lines in any order and names in any case" with scenarios {
  river = """
    # From the bottom up
    wetland Marsh: needs 90
    stretch Tail: loses 10%, to MARSH, from Low Weir

    user Town: at low  weir, rank 1, takes up to 40, returns 50%
    stretch Gorge: from Top Dam, to LOW WEIR, loses 20%
    dam top dam
    """
  report = """
    Release 150.00 ML/day from Top Dam to get 90 ML/day to Marsh.

    Where the water goes (ML/day)
        Released from Top Dam  150.00
      Total in                 150.00
        Delivered to Marsh      90.00
        Consumed by Town        20.00
        Lost along Gorge        30.00
        Lost along Tail         10.00
      Total out                150.00

    Users (ML/day)
      Rank  User  Entitlement  Takes  Returns
         1  Town        40.00  40.00    20.00

    Release and arrival (ML/day). Gain is the share of extra water that arrives.
            Release        Arrival    Gain  Some of the extra is
      0.00 to 50.00  0.00 to 18.00  36.00%  taken by Town
       50.00 and up   18.00 and up  72.00%

    There's no range where extra water achieves nothing.

    Figures are rounded, and the release at the top is rounded up. --exact gives fractions.
    """
  with_tool(() => {
    scenarios.write_file("marsh.river", "{river}\n".replace("\n", "\r\n"))
    expect run_command("marsh.river") == CommandResult { stdout: "{report}\n" }
  })
}

test "a target that's out of reach exits with 1, and names the limit" with scenarios {
  with_tool(() => {
    result = run_command("", input: marshes.replace("needs 1500", "needs 2500"))
    expect result.exit_code == 1 and result.stderr == ""
    expect result.stdout.lines()[..3] == [
      "The target of 2,500 ML/day at Macquarie Marshes can't be reached.",
      "Limiting stretch: Marebone choke, from Marebone to Macquarie Marshes, spills everything above 2,000 ML/day.",
      "The most that can arrive is 2,000.00 ML/day, from a release of 5,764.56 ML/day.",
    ]
  })
}

test "a reader that goes away ends the tool with 141" with scenarios {
  with_tool(() => {
    process = start_command("marshes.river")
    process.close_output()
    expect process.wait_for_exit(1m) == 141
  })
}

test "bad input exits with 2" with scenarios {
  with_tool(() => {
    expect run_command("x") == refusal("\"x\": no such file or folder")
    expect run_command("", input: "dam A\ndam B") == refusal("line 2: there can be only one dam")

    scenarios.write_file("latin1", [0xe9])
    expect run_command("latin1") == refusal("the description isn't UTF-8 text")
  })
}

test "a licence without a rank is refused" with scenarios {
  river = """
    dam Top Dam
    wetland Marsh: needs 50
    stretch Gorge: from Top Dam, to Marsh
    licence Reserve: protects 20
    """
  expect_refusal(river, "line 4: this licence needs \"rank …\"")
}

test "a step of zero is refused" with scenarios {
  river = """
    dam Top Dam: opens in steps of 0
    wetland The Marsh: needs 100
    stretch Gorge: from Top Dam, to The Marsh
    """
  expect_refusal(river, "line 1: expected a step above zero, not \"0\"")
}

test "a step with no value is refused as missing" with scenarios {
  river = """
    dam Top Dam: opens in steps of
    wetland Marsh: needs 100
    stretch Gorge: from Top Dam, to Marsh
    """
  expect_refusal(river, "line 1: the value after \"opens in steps of\" is missing")
}

test "a loss with no value is refused as missing, among other details" with scenarios {
  river = """
    dam Top Dam
    wetland Marsh: needs 100
    stretch Gorge: from Top Dam, to Marsh, loses , spills 50% above 300
    """
  expect_refusal(river, "line 3: the value after \"loses\" is missing")
}

test "water that's returned upstream is refused as a circle" with scenarios {
  river = """
    dam Top Dam
    wetland Marsh: needs 10
    stretch Gorge: from Top Dam, to Weir
    stretch Flats: from Weir, to Bend
    stretch Tail: from Bend, to Marsh
    user Rice: at Bend, rank 1, takes up to 20, returns 10% to Weir
    """
  expect_refusal(river, "water flows in a circle through Weir, Bend")
}

test "branches that carry 99% between them are refused" with scenarios {
  river = """
    dam Top Dam
    wetland Marsh: needs 10
    stretch Main: from Top Dam, to Marsh, carries 60%
    stretch Creek: from Top Dam, to Marsh, carries 39%
    """
  expect_refusal(river, "the stretches from Top Dam must carry 100% between them")
}
