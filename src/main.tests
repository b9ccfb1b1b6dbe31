// These tests run the real main on a simulated machine.
import server/scenarios { CommandResult, run_command, start_command }

const marshes: Str = embed "../examples/marshes.river"
const marshes_report: Str = embed "../examples/marshes.txt"

fn with_tool(scene: fn()) {
  scenarios.run(main, autostart: false, files: [("marshes.river", marshes)], scene)
}

test "the example, from a file or from standard input" with scenarios {
  with_tool(() => {
    expect run_command("marshes.river") == CommandResult { stdout: marshes_report }
    expect run_command(each("", "-"), input: marshes) == CommandResult { stdout: marshes_report }
  })
}

test "a target that's out of reach exits with 1, and names the limit" with scenarios {
  with_tool(() => {
    result = run_command("", input: marshes.replace("needs 1500", "needs 2500"))
    expect result.exit_code == 1 and result.stderr == ""
    expect result.stdout.lines()[..3] == [
      "The target of 2,500 ML/day at Macquarie Marshes can't be reached.",
      "Limiting stretch: Marebone choke, from Marebone to Macquarie Marshes, spills everything above 2,000 ML/day.",
      "The most that can arrive is 2,000.00 ML/day, from a release of 5,764.56 ML/day.",
    ]
  })
}

test "bad input exits with 2" with scenarios {
  with_tool(() => {
    expect run_command("x")
      == CommandResult { exit_code: 2, stderr: "wetland: \"x\": no such file or folder\n" }
    expect run_command("", input: "dam A\ndam B")
      == CommandResult { exit_code: 2, stderr: "wetland: line 2: there can be only one dam\n" }

    scenarios.write_file("latin1", [0xe9])
    expect run_command("latin1")
      == CommandResult { exit_code: 2, stderr: "wetland: the description isn't UTF-8 text\n" }
  })
}

test "a reader that goes away ends the tool with 141" with scenarios {
  with_tool(() => {
    process = start_command("marshes.river")
    process.close_output()
    expect process.wait_for_exit(1m) == 141
  })
}
