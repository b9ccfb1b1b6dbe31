// These tests run the real main on a simulated machine.
import server/scenarios { CommandResult, run_command, start_command }

const marshes: Str = embed "../examples/marshes.river"
const marshes_report: Str = embed "../examples/marshes.txt"

fn with_tool(scene: fn()) {
  scenarios.run(main, autostart: false, files: [("marshes.river", marshes)], scene)
}

test "the example, from a file or from standard input" with scenarios {
  with_tool(() => {
    expect run_command("marshes.river") == CommandResult { stdout: marshes_report }
    expect run_command(each("", "-"), input: marshes) == CommandResult { stdout: marshes_report }
  })
}

test "a target that's out of reach exits with 1, and names the limit" with scenarios {
  with_tool(() => {
    result = run_command("", input: marshes.replace("needs 1500", "needs 2500"))
    expect result.exit_code == 1 and result.stderr == ""
    expect result.stdout.lines()[..3] == [
      "The target of 2,500 ML/day at Macquarie Marshes can't be reached.",
      "Limiting stretch: Marebone choke, from Marebone to Macquarie Marshes, spills everything above 2,000 ML/day.",
      "The most that can arrive is 2,000.00 ML/day, from a release of 5,764.56 ML/day.",
    ]
  })
}

test "bad input exits with 2" with scenarios {
  with_tool(() => {
    expect run_command("x")
      == CommandResult { exit_code: 2, stderr: "wetland: \"x\": no such file or folder\n" }
    expect run_command("", input: "dam A\ndam B")
      == CommandResult { exit_code: 2, stderr: "wetland: line 2: there can be only one dam\n" }

    scenarios.write_file("latin1", [0xe9])
    expect run_command("latin1")
      == CommandResult { exit_code: 2, stderr: "wetland: the description isn't UTF-8 text\n" }
  })
}

test "a reader that goes away ends the tool with 141" with scenarios {
  with_tool(() => {
    process = start_command("marshes.river")
    process.close_output()
    expect process.wait_for_exit(1m) == 141
  })
}

// Checks the exit code and the whole report.
fn expect_report(arguments: Str, river: Str, exit_code: u8, report: Str) {
  with_tool(() => {
    expect run_command(arguments, input: river) == CommandResult { exit_code, stdout: "{report}\n" }
  })
}

test "a release that's all the outlet passes keeps its third place" with scenarios {
  river = """
    unit GL
    dam Top Dam: releases at most 1.125
    wetland Marsh: needs 2
    stretch Gorge: from Top Dam, to Marsh, loses 10%
    """
  report = """
    The target of 2 GL at Marsh can't be reached.
    Limiting stretch: the outlet of Top Dam passes at most 1.125 GL, and it would take 2.23 GL.
    The most that can arrive is 1.01 GL, from a release of 1.125 GL.

    Where the water goes (GL)
        Released from Top Dam  1.13
      Total in                 1.13
        Delivered to Marsh     1.01
        Lost along Gorge       0.11
      Total out                1.13

    Release and arrival (GL). Gain is the share of extra water that arrives.
           Release       Arrival    Gain  Some of the extra is
      0.00 to 1.13  0.00 to 1.01  90.00%

    There's no range where extra water achieves nothing.

    Figures are rounded, and the release at the top is rounded up. --exact gives fractions.
    """
  expect_report("", river, exit_code: 1, report)
}

test "a release gets a third place to stay within the outlet" with scenarios {
  river = """
    dam Top Dam: releases at most 1111.115
    wetland Marsh: needs 1000
    stretch Gorge: from Top Dam, to Marsh, loses 10%
    """
  report = """
    Release 1,111.112 ML/day from Top Dam to get 1,000 ML/day to Marsh.

    Where the water goes (ML/day)
        Released from Top Dam  1,111.11
      Total in                 1,111.11
        Delivered to Marsh     1,000.00
        Lost along Gorge         111.11
      Total out                1,111.11

    Release and arrival (ML/day). Gain is the share of extra water that arrives.
               Release           Arrival    Gain  Some of the extra is
      0.00 to 1,111.12  0.00 to 1,000.00  90.00%

    There's no range where extra water achieves nothing.

    Figures are rounded, and the release at the top is rounded up. --exact gives fractions.
    """
  expect_report("", river, exit_code: 0, report)
}

test "a release at the very tip of a peak is only given roughly" with scenarios {
  river = """
    dam Top Dam
    wetland Marsh: needs 10
    stretch Gorge: from Top Dam, to Fork, loses 10%
    stretch Town branch: from Fork, to Town, carries 50%
    stretch Farm branch: from Fork, to Farm
    stretch Cut: from Farm, to Town, carries 50%
    stretch Tail: from Farm, to Marsh
    end Town
    user Town supply: at Town, rank 1, takes up to 30
    user Orchard: at Farm, rank 2, takes up to 100
    """
  report = """
    Release about 44.44 ML/day (exactly 400/9) from Top Dam to get 10 ML/day to Marsh.

    Where the water goes (ML/day)
        Released from Top Dam    44.44
      Total in                   44.44
        Delivered to Marsh       10.00
        Consumed by Town supply  30.00
        Lost along Gorge          4.44
      Total out                  44.44

    Users (ML/day)
      Rank  User         Entitlement  Takes  Returns
         1  Town supply        30.00  30.00     0.00
         2  Orchard           100.00   0.00     0.00

    Release and arrival (ML/day). Gain is the share of extra water that arrives.
              Release        Arrival     Gain  Some of the extra is
        0.00 to 44.44  0.00 to 10.00   22.50%  taken by Town supply
       44.44 to 66.67  10.00 to 0.00  -45.00%  taken by Orchard
      66.67 to 222.22           0.00    0.00%  taken by Orchard
        222.22 and up    0.00 and up   22.50%

    Where extra water achieves nothing (ML/day)
              Release  Arrival            Extra water is
      44.44 to 266.67  falls below 10.00  taken by Orchard

    Figures are rounded, and the release at the top is rounded up. --exact gives fractions.
    """
  expect_report("", river, exit_code: 0, report)
}

test "the release that a larger outlet would make gets a third place at a peak" with scenarios {
  river = """
    dam Top Dam: releases at most 5
    wetland Marsh: needs 3.333
    stretch Gorge: from Top Dam, to Fork
    stretch Town branch: from Fork, to Town, carries 50%
    stretch Farm branch: from Fork, to Farm
    stretch Cut: from Farm, to Town, carries 50%
    stretch Tail: from Farm, to Marsh
    end Town
    user Town supply: at Town, rank 1, takes up to 9.999
    user Orchard: at Farm, rank 2, takes up to 100
    """
  report = """
    The target of 3.333 ML/day at Marsh can't be reached.
    Limiting stretch: the outlet of Top Dam passes at most 5 ML/day, and it would take 13.332 ML/day.
    The most that can arrive is 1.25 ML/day, from a release of 5.00 ML/day.

    Where the water goes (ML/day)
        Released from Top Dam    5.00
      Total in                   5.00
        Delivered to Marsh       1.25
        Consumed by Town supply  3.75
      Total out                  5.00

    Users (ML/day)
      Rank  User         Entitlement  Takes  Returns
         1  Town supply        10.00   3.75     0.00
         2  Orchard           100.00   0.00     0.00

    Release and arrival (ML/day). Gain is the share of extra water that arrives.
           Release       Arrival    Gain  Some of the extra is
      0.00 to 5.00  0.00 to 1.25  25.00%  taken by Town supply

    There's no range where extra water achieves nothing.

    Figures are rounded, and the release at the top is rounded up. --exact gives fractions.
    """
  expect_report("", river, exit_code: 1, report)
}

test "the release for the most that can arrive may be given roughly too" with scenarios {
  river = """
    dam Top Dam: releases at most 100
    wetland Marsh: needs 20
    stretch Gorge: from Top Dam, to Fork, loses 40%
    stretch Town branch: from Fork, to Town, carries 50%
    stretch Farm branch: from Fork, to Farm
    stretch Cut: from Farm, to Town, carries 50%
    stretch Tail: from Farm, to Marsh
    end Town
    user Town supply: at Town, rank 1, takes up to 30
    user Orchard: at Farm, rank 2, takes up to 100
    """
  report = """
    The target of 20 ML/day at Marsh can't be reached.
    Limiting stretch: the outlet of Top Dam passes at most 100 ML/day, and it would take 466.67 ML/day.
    The most that can arrive is 10.00 ML/day, from a release of about 66.66 ML/day (exactly 200/3).

    Where the water goes (ML/day)
        Released from Top Dam    66.67
      Total in                   66.67
        Delivered to Marsh       10.00
        Consumed by Town supply  30.00
        Lost along Gorge         26.67
      Total out                  66.67

    Users (ML/day)
      Rank  User         Entitlement  Takes  Returns
         1  Town supply        30.00  30.00     0.00
         2  Orchard           100.00   0.00     0.00

    Release and arrival (ML/day). Gain is the share of extra water that arrives.
              Release        Arrival     Gain  Some of the extra is
        0.00 to 66.67  0.00 to 10.00   15.00%  taken by Town supply
      66.67 to 100.00  10.00 to 0.00  -30.00%  taken by Orchard

    Where extra water achieves nothing (ML/day)
              Release  Arrival            Extra water is
      66.67 to 100.00  falls below 10.00  taken by Orchard

    Figures are rounded, and the release at the top is rounded up. --exact gives fractions.
    """
  expect_report("", river, exit_code: 1, report)
}

test "what a larger outlet could deliver is rounded down" with scenarios {
  river = """
    dam Top Dam: releases at most 10
    wetland Marsh: needs 500
    stretch Choke: from Top Dam, to Marsh, spills 100% above 125, loses 12.5%
    """
  report = """
    The target of 500 ML/day at Marsh can't be reached.
    Limiting stretch: Choke, from Top Dam to Marsh, spills everything above 125 ML/day.
    Limiting stretch: the outlet of Top Dam passes at most 10 ML/day, and a larger one could deliver 109.37 ML/day.
    The most that can arrive is 8.75 ML/day, from a release of 10.00 ML/day.

    Where the water goes (ML/day)
        Released from Top Dam  10.00
      Total in                 10.00
        Delivered to Marsh      8.75
        Lost along Choke        1.25
      Total out                10.00

    Release and arrival (ML/day). Gain is the share of extra water that arrives.
            Release       Arrival    Gain  Some of the extra is
      0.00 to 10.00  0.00 to 8.75  87.50%

    There's no range where extra water achieves nothing.

    Figures are rounded, and the release at the top is rounded up. --exact gives fractions.
    """
  expect_report("", river, exit_code: 1, report)
}

test "the outlet is named where the arrival peaks and then falls for good" with scenarios {
  river = """
    dam Top Dam: releases at most 20
    wetland Marsh: needs 20
    stretch Gorge: from Top Dam, to Fork
    stretch Town branch: from Fork, to Town, carries 50%
    stretch Farm branch: from Fork, to Farm, spills 100% above 40
    stretch Cut: from Farm, to Town, carries 50%
    stretch Tail: from Farm, to Marsh
    end Town
    user Town supply: at Town, rank 1, takes up to 30
    user Orchard: at Farm, rank 2, takes up to 100
    """
  report = """
    The target of 20 ML/day at Marsh can't be reached.
    Limiting stretch: Farm branch, from Fork to Farm, spills everything above 40 ML/day.
    Limiting stretch: the outlet of Top Dam passes at most 20 ML/day, and a larger one could deliver 10.00 ML/day.
    The most that can arrive is 5.00 ML/day, from a release of 20.00 ML/day.

    Where the water goes (ML/day)
        Released from Top Dam    20.00
      Total in                   20.00
        Delivered to Marsh        5.00
        Consumed by Town supply  15.00
      Total out                  20.00

    Users (ML/day)
      Rank  User         Entitlement  Takes  Returns
         1  Town supply        30.00  15.00     0.00
         2  Orchard           100.00   0.00     0.00

    Release and arrival (ML/day). Gain is the share of extra water that arrives.
            Release       Arrival    Gain  Some of the extra is
      0.00 to 20.00  0.00 to 5.00  25.00%  taken by Town supply

    There's no range where extra water achieves nothing.

    Figures are rounded, and the release at the top is rounded up. --exact gives fractions.
    """
  expect_report("", river, exit_code: 1, report)
}

test "--exact still gives the release as a fraction" with scenarios {
  river = """
    dam Top Dam: releases at most 1111.115
    wetland Marsh: needs 1000
    stretch Gorge: from Top Dam, to Marsh, loses 10%
    """
  report = """
    Release 10000/9 ML/day from Top Dam to get 1,000 ML/day to Marsh.

    Where the water goes (ML/day)
        Released from Top Dam  10000/9
      Total in                 10000/9
        Delivered to Marsh        1000
        Lost along Gorge        1000/9
      Total out                10000/9

    Release and arrival (ML/day). Gain is the share of extra water that arrives.
              Release            Arrival  Gain  Some of the extra is
      0 to 222223/200  0 to 2000007/2000   90%

    There's no range where extra water achieves nothing.
    """
  expect_report("--exact", river, exit_code: 0, report)
}
