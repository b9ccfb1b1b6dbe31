// These tests run the real main on a simulated machine. They're about its input and its refusals,
// and those in main_tests/ check whole reports, by topic.
import server/scenarios { CommandResult, run_command, start_command }
import ./samples { peaked_description }

const marshes: Str = embed "../examples/marshes.river"
const marshes_report: Str = embed "../examples/marshes.txt"

fn with_tool(scene: fn()) {
  scenarios.run(main, autostart: false, files: [("marshes.river", marshes)], scene)
}

// Checks the exit code and the whole report.
pub fn expect_report(arguments: Str, river: Str, exit_code: u8, report: Str) {
  with_tool(() => {
    expect run_command(arguments, input: river) == CommandResult { exit_code, stdout: "{report}\n" }
  })
}

fn refusal(message: Str) -> CommandResult {
  CommandResult { exit_code: 2, stderr: "wetland: {message}\n" }
}

fn expect_refusal(river: Str, message: Str) {
  with_tool(() => { expect run_command("", input: river) == refusal(message) })
}

test "the example, from a file or from standard input" with scenarios {
  with_tool(() => {
    expect run_command("marshes.river") == CommandResult { stdout: marshes_report }
    expect run_command(each("", "-"), input: marshes) == CommandResult { stdout: marshes_report }
  })
}

test "a target that's out of reach exits with 1, and names the limit" with scenarios {
  with_tool(() => {
    result = run_command("", input: marshes.replace("needs 1500", "needs 2500"))
    expect result.exit_code == 1 and result.stderr == ""
    expect result.stdout.lines()[..3] == [
      "The target of 2,500 ML/day at Macquarie Marshes can't be reached.",
      "Limiting stretch: Marebone choke, from Marebone to Macquarie Marshes, spills everything above 2,000 ML/day.",
      "The most that can arrive is 2,000.00 ML/day, from a release of 5,764.56 ML/day.",
    ]
  })
}

test "bad input exits with 2" with scenarios {
  with_tool(() => {
    expect run_command("x") == refusal("\"x\": no such file or folder")
    expect run_command("", input: "dam A\ndam B") == refusal("line 2: there can be only one dam")

    scenarios.write_file("latin1", [0xe9])
    expect run_command("latin1") == refusal("the description isn't UTF-8 text")
  })
}

test "a reader that goes away ends the tool with 141" with scenarios {
  with_tool(() => {
    process = start_command("marshes.river")
    process.close_output()
    expect process.wait_for_exit(1m) == 141
  })
}

const lachlan = """
  dam Wyangala: releases at most 2600
  wetland Great Cumbung Swamp: needs 400
  stretch Cowra reach: from Wyangala, to Cowra, loses 2%
  stretch Forbes reach: from Cowra, to Forbes, loses 5%
  stretch Jemalong reach: from Forbes, to Jemalong, loses 3%
  stretch Island Creek: from Jemalong, to Condobolin, carries 30%, spills 100% above 600, loses 14%
  stretch Condobolin reach: from Jemalong, to Condobolin, loses 8%
  stretch Brewster reach: from Condobolin, to Willandra Weir, loses 12%
  stretch Willandra Creek: from Willandra Weir, to Willandra, carries 8%, loses 40%
  stretch Hillston reach: from Willandra Weir, to Hillston, spills 35% above 2400, loses 6%
  stretch Booligal reach: from Hillston, to Booligal, spills 45% above 1200, loses 18%
  stretch Corrong reach: from Booligal, to Great Cumbung Swamp, spills 100% above 700, loses 22%
  end Willandra
  inflow Belubula: at Forbes, brings 60
  user Cowra town: at Cowra, rank 1, takes up to 12, returns 35%
  user Forbes town: at Forbes, rank 1, takes up to 10, returns 35%
  user Hillston town: at Hillston, rank 1, takes up to 3
  user Willandra stock: at Willandra, rank 1, takes up to 20
  user Hillston citrus: at Hillston, rank 2, takes up to 120
  user Jemalong Irrigation: at Jemalong, rank 3, takes up to 600, returns 8% to Condobolin
  user Condobolin cotton: at Condobolin, rank 3, takes up to 350
  user Hillston cotton: at Hillston, rank 3, takes up to 500
  licence Swamp reserve: rank 2
  """

const lachlan_report = """
  Release 1,157.76 ML/day from Wyangala to get 400 ML/day to Great Cumbung Swamp.
  Without licences, it would take 3,067.56 ML/day.

  Where the water goes (ML/day)
      Released from Wyangala            1,157.76
      Flowing in from Belubula             60.00
    Total in                            1,217.76
      Delivered to Great Cumbung Swamp    400.00
      Consumed by Cowra town                7.80
      Consumed by Forbes town               6.50
      Consumed by Hillston town             3.00
      Consumed by Hillston citrus         120.00
      Consumed by Willandra stock          20.00
      Lost along Cowra reach               23.16
      Lost along Forbes reach              56.34
      Lost along Jemalong reach            33.72
      Lost along Island Creek              45.79
      Lost along Condobolin reach          61.05
      Lost along Brewster reach           118.01
      Lost along Willandra Creek           27.69
      Lost along Hillston reach            47.77
      Lost along Booligal reach           112.57
      Lost along Corrong reach            112.82
      Lost past the end at Willandra       21.54
    Total out                           1,217.76

  Users (ML/day)
    Rank  User                 Entitlement   Takes  Returns
       1  Cowra town                 12.00   12.00     4.20
       1  Forbes town                10.00   10.00     3.50
       1  Hillston town               3.00    3.00     0.00
       1  Willandra stock            20.00   20.00     0.00
       2  Hillston citrus           120.00  120.00     0.00
       3  Jemalong Irrigation       600.00    0.00     0.00
       3  Condobolin cotton         350.00    0.00     0.00
       3  Hillston cotton           500.00    0.00     0.00

  Licences (ML/day)
    Rank  Licence        Covers    Gets
       2  Swamp reserve  400.00  400.00

  Takes that the licences change (ML/day)
    User                 Without  With
    Jemalong Irrigation   600.00  0.00
    Condobolin cotton      16.71  0.00
    Hillston cotton       237.33  0.00

  Release and arrival (ML/day). Gain is the share of extra water that arrives.
                 Release           Arrival    Gain  Some of the extra is
           0.00 to 12.24              0.00   0.00%  taken by Cowra town, Willandra stock, Hillston citrus
         12.24 to 148.91              0.00   0.00%  taken by Willandra stock, Hillston citrus
        148.91 to 531.76    0.00 to 151.80  39.65%  taken by Willandra stock
      531.76 to 1,157.76  151.80 to 400.00  39.65%
    1,157.76 to 1,763.23            400.00   0.00%  taken by Jemalong Irrigation
    1,763.23 to 2,192.91            400.00   0.00%  taken by Condobolin cotton
    2,192.91 to 2,600.00            400.00   0.00%  taken by Hillston cotton

  Where extra water achieves nothing (ML/day)
                 Release  Arrival          Extra water is
          0.00 to 148.91  stays at 0.00    taken by Cowra town, Willandra stock, Hillston citrus
    1,157.76 to 2,600.00  stays at 400.00  taken by Jemalong Irrigation, Condobolin cotton, Hillston cotton

  Figures are rounded, and the release at the top is rounded up. --exact gives fractions.
  """

test "a licence on the Lachlan brings the target within the outlet" with scenarios {
  expect_report("", lachlan, exit_code: 0, lachlan_report)
}

test "users on the Lachlan take all of the extra that a gate setting releases" with scenarios {
  river = lachlan.replace("releases at most 2600", "releases at most 2600, opens in steps of 50")
  gates_line = "Set the gates to 1,200 ML/day to meet the target: 400.00 ML/day will arrive."
  report = lachlan_report.replace("Without licences,", "{gates_line}\nWithout licences,")
  expect report != lachlan_report
  expect_report("", river, exit_code: 0, report)
}

test "a licence reaches a target that no release would reach without it" with scenarios {
  river = """
    dam Top Dam
    wetland Marsh: needs 90
    stretch Choke: from Top Dam, to Weir, spills 100% above 150
    stretch Tail: from Weir, to Marsh, loses 10%
    user Town: at Weir, rank 1, takes up to 20
    user Cotton: at Weir, rank 3, takes up to 100
    licence Reserve: rank 2
    """
  report = """
    Release 120.00 ML/day from Top Dam to get 90 ML/day to Marsh.
    Without licences, no release would reach it.

    Where the water goes (ML/day)
        Released from Top Dam  120.00
      Total in                 120.00
        Delivered to Marsh      90.00
        Consumed by Town        20.00
        Lost along Tail         10.00
      Total out                120.00

    Users (ML/day)
      Rank  User    Entitlement  Takes  Returns
         1  Town          20.00  20.00     0.00
         3  Cotton       100.00   0.00     0.00

    Licences (ML/day)
      Rank  Licence  Covers   Gets
         2  Reserve   90.00  90.00

    Takes that the licences change (ML/day)
      User    Without  With
      Cotton   100.00  0.00

    Release and arrival (ML/day). Gain is the share of extra water that arrives.
               Release        Arrival    Gain  Some of the extra is
         0.00 to 20.00           0.00   0.00%  taken by Town
       20.00 to 120.00  0.00 to 90.00  90.00%
      120.00 to 150.00          90.00   0.00%  taken by Cotton
         150.00 and up          90.00   0.00%  spilled from Choke

    Where extra water achieves nothing (ML/day)
            Release  Arrival         Extra water is
      0.00 to 20.00  stays at 0.00   taken by Town
      120.00 and up  stays at 90.00  taken by Cotton; spilled from Choke

    Figures are rounded, and the release at the top is rounded up. --exact gives fractions.
    """
  expect_report("", river, exit_code: 0, report)
}

test "two licences share a target that can't be reached" with scenarios {
  river = """
    dam Top Dam: releases at most 150
    wetland Marsh: needs 100
    stretch Gorge: from Top Dam, to Weir
    stretch Tail: from Weir, to Marsh, loses 20%
    user Citrus: at Weir, rank 2, takes up to 50
    licence General security: rank 2, protects 500
    user Cotton: at Weir, rank 2, takes up to 200
    licence High security: rank 1, protects 40
    """
  report = """
    The target of 100 ML/day at Marsh can't be reached.
    Limiting stretch: the outlet of Top Dam passes at most 150 ML/day, and it would take 175.00 ML/day.
    The most that can arrive is 80.00 ML/day, from a release of 150.00 ML/day.
    Without licences, the most that can arrive is 0.00 ML/day.

    Where the water goes (ML/day)
        Released from Top Dam  150.00
      Total in                 150.00
        Delivered to Marsh      80.00
        Consumed by Citrus      50.00
        Lost along Tail         20.00
      Total out                150.00

    Users (ML/day)
      Rank  User    Entitlement  Takes  Returns
         2  Citrus        50.00  50.00     0.00
         2  Cotton       200.00   0.00     0.00

    Licences (ML/day)
      Rank  Licence           Covers   Gets
         1  High security      40.00  40.00
         2  General security   60.00  40.00

    Takes that the licences change (ML/day)
      User    Without  With
      Cotton   100.00  0.00

    Release and arrival (ML/day). Gain is the share of extra water that arrives.
               Release         Arrival    Gain  Some of the extra is
         0.00 to 50.00   0.00 to 40.00  80.00%
       50.00 to 100.00           40.00   0.00%  taken by Citrus
      100.00 to 150.00  40.00 to 80.00  80.00%

    Where extra water achieves nothing (ML/day)
              Release  Arrival         Extra water is
      50.00 to 100.00  stays at 40.00  taken by Citrus

    Figures are rounded, and the release at the top is rounded up. --exact gives fractions.
    """
  expect_report("", river, exit_code: 1, report)
}

test "the curve keeps one row as one licence fills and the next begins" with scenarios {
  river = """
    dam Top Dam
    wetland Marsh: needs 100
    stretch Gorge: from Top Dam, to Weir
    stretch Tail: from Weir, to Marsh, loses 20%
    licence State: rank 1, protects 10
    licence Commonwealth: rank 1, protects 30
    user Cotton: at Weir, rank 2, takes up to 200
    """
  report = """
    Release 325.00 ML/day from Top Dam to get 100 ML/day to Marsh.
    Without licences, it would take 325.00 ML/day.

    Where the water goes (ML/day)
        Released from Top Dam  325.00
      Total in                 325.00
        Delivered to Marsh     100.00
        Consumed by Cotton     200.00
        Lost along Tail         25.00
      Total out                325.00

    Users (ML/day)
      Rank  User    Entitlement   Takes  Returns
         2  Cotton       200.00  200.00     0.00

    Licences (ML/day)
      Rank  Licence       Covers   Gets
         1  State          10.00  10.00
         1  Commonwealth   30.00  30.00

    The licences change no user's take.

    Release and arrival (ML/day). Gain is the share of extra water that arrives.
              Release        Arrival    Gain  Some of the extra is
        0.00 to 50.00  0.00 to 40.00  80.00%
      50.00 to 250.00          40.00   0.00%  taken by Cotton
        250.00 and up   40.00 and up  80.00%

    Where extra water achieves nothing (ML/day)
              Release  Arrival         Extra water is
      50.00 to 250.00  stays at 40.00  taken by Cotton

    Figures are rounded, and the release at the top is rounded up. --exact gives fractions.
    """
  expect_report("", river, exit_code: 0, report)
}

test "a licence relies on a junior's returned water" with scenarios {
  river = """
    dam Top Dam
    wetland Marsh: needs 40
    stretch Gorge: from Top Dam, to Weir
    stretch Sandy reach: from Weir, to Marsh, loses 70%
    licence Reserve: rank 1
    user Cotton: at Weir, rank 2, takes up to 100
    user Rice: at Weir, rank 3, takes up to 50, returns 60% to Marsh
    """
  report = """
    Release 250/3 ML/day from Top Dam to get 40 ML/day to Marsh.
    Without licences, it would take 550/3 ML/day.

    Where the water goes (ML/day)
        Released from Top Dam   250/3
      Total in                  250/3
        Delivered to Marsh         40
        Consumed by Rice           20
        Lost along Sandy reach   70/3
      Total out                 250/3

    Users (ML/day)
      Rank  User    Entitlement  Takes  Returns
         2  Cotton          100      0        0
         3  Rice             50     50       30

    Licences (ML/day)
      Rank  Licence  Covers  Gets
         1  Reserve      40    40

    Takes that the licences change (ML/day)
      User    Without  With
      Cotton    250/3     0
      Rice          0    50

    Release and arrival (ML/day). Gain is the share of extra water that arrives.
             Release    Arrival  Gain  Some of the extra is
             0 to 50    0 to 30   60%  taken by Rice
         50 to 250/3   30 to 40   30%
      250/3 to 550/3         40    0%  taken by Cotton
        550/3 and up  40 and up   30%

    Where extra water achieves nothing (ML/day)
             Release  Arrival      Extra water is
      250/3 to 550/3  stays at 40  taken by Cotton
    """
  expect_report("--exact", river, exit_code: 0, report)
}

test "the release without licences is only safe as a fraction" with scenarios {
  river = peaked_description(needs: "10", gorge_loses: "10%", orchard_rank: 3)
    + "\nlicence Reserve: rank 2"
  report = """
    Release 44.45 ML/day from Top Dam to get 10 ML/day to Marsh.
    Without licences, it would take about 44.44 ML/day (exactly 400/9).

    Where the water goes (ML/day)
        Released from Top Dam    44.44
      Total in                   44.44
        Delivered to Marsh       10.00
        Consumed by Town supply  30.00
        Lost along Gorge          4.44
      Total out                  44.44

    Users (ML/day)
      Rank  User         Entitlement  Takes  Returns
         1  Town supply        30.00  30.00     0.00
         3  Orchard           100.00   0.00     0.00

    Licences (ML/day)
      Rank  Licence  Covers   Gets
         2  Reserve   10.00  10.00

    The licences change no user's take.

    Release and arrival (ML/day). Gain is the share of extra water that arrives.
              Release        Arrival    Gain  Some of the extra is
        0.00 to 44.44  0.00 to 10.00  22.50%  taken by Town supply
      44.44 to 266.67          10.00   0.00%  taken by Orchard
        266.67 and up   10.00 and up  22.50%

    Where extra water achieves nothing (ML/day)
              Release  Arrival         Extra water is
      44.44 to 266.67  stays at 10.00  taken by Orchard

    Figures are rounded, and a release after "about" is rounded down. --exact gives fractions.
    """
  expect_report("", river, exit_code: 0, report)
}

test "a licence needs no release, and leaves the next nothing to cover" with scenarios {
  river = """
    dam Top Dam
    wetland Marsh: needs 50
    stretch Gorge: from Top Dam, to Weir
    stretch Tail: from Weir, to Marsh
    inflow Creek: at Weir, brings 80
    licence Reserve: rank 1, protects 70
    licence Spare: rank 1
    user Cotton: at Weir, rank 2, takes up to 100
    """
  report = """
    No release is needed: Marsh gets its 50 ML/day without one.
    Without licences, it would take 70.00 ML/day.

    Where the water goes (ML/day)
        Released from Top Dam   0.00
        Flowing in from Creek  80.00
      Total in                 80.00
        Delivered to Marsh     50.00
        Consumed by Cotton     30.00
      Total out                80.00

    Users (ML/day)
      Rank  User    Entitlement  Takes  Returns
         2  Cotton       100.00  30.00     0.00

    Licences (ML/day)
      Rank  Licence  Covers   Gets
         1  Reserve   50.00  50.00
         1  Spare      0.00   0.00

    Takes that the licences change (ML/day)
      User    Without   With
      Cotton    80.00  30.00

    Release and arrival (ML/day). Gain is the share of extra water that arrives.
            Release       Arrival     Gain  Some of the extra is
      0.00 to 70.00         50.00    0.00%  taken by Cotton
       70.00 and up  50.00 and up  100.00%

    Where extra water achieves nothing (ML/day)
            Release  Arrival         Extra water is
      0.00 to 70.00  stays at 50.00  taken by Cotton

    Figures are rounded, and the release at the top is rounded up. --exact gives fractions.
    """
  expect_report("", river, exit_code: 0, report)
}

test "a licence without a rank is refused" with scenarios {
  river = """
    dam Top Dam
    wetland Marsh: needs 50
    stretch Gorge: from Top Dam, to Marsh
    licence Reserve: protects 20
    """
  expect_refusal(river, "line 4: this licence needs \"rank …\"")
}

test "a release that's a whole number of steps stays as it is" with scenarios {
  river = """
    dam Top Dam: opens in steps of 25
    wetland The Marsh: needs 100
    stretch Gorge: from Top Dam, to The Marsh, loses 20%
    """
  report = """
    Release 125.00 ML/day from Top Dam to get 100 ML/day to The Marsh.
    Set the gates to 125 ML/day to meet the target: 100.00 ML/day will arrive.

    Where the water goes (ML/day)
        Released from Top Dam   125.00
      Total in                  125.00
        Delivered to The Marsh  100.00
        Lost along Gorge         25.00
      Total out                 125.00

    Release and arrival (ML/day). Gain is the share of extra water that arrives.
          Release      Arrival    Gain  Some of the extra is
      0.00 and up  0.00 and up  80.00%

    There's no range where extra water achieves nothing.

    Figures are rounded, and the release at the top is rounded up. --exact gives fractions.
    """
  expect_report("", river, exit_code: 0, report)
}

test "--exact gives the arrival as a fraction, but not the gate setting" with scenarios {
  river = """
    dam Top Dam: opens in steps of 2.5, releases at most 900
    wetland The Marsh: needs 100
    stretch Gorge: from Top Dam, to The Marsh, loses 10%
    """
  report = """
    Release 1000/9 ML/day from Top Dam to get 100 ML/day to The Marsh.
    Set the gates to 112.5 ML/day to meet the target: 405/4 ML/day will arrive.

    Where the water goes (ML/day)
        Released from Top Dam   1000/9
      Total in                  1000/9
        Delivered to The Marsh     100
        Lost along Gorge         100/9
      Total out                 1000/9

    Release and arrival (ML/day). Gain is the share of extra water that arrives.
       Release   Arrival  Gain  Some of the extra is
      0 to 900  0 to 810   90%

    There's no range where extra water achieves nothing.
    """
  expect_report("--exact", river, exit_code: 0, report)
}

test "the gate setting is rounded from the exact release, and not from its figure" with scenarios {
  river = """
    dam Top Dam: opens in steps of 0.001
    wetland The Marsh: needs 100
    stretch Gorge: from Top Dam, to The Marsh, loses 10%
    """
  report = """
    Release 111.12 ML/day from Top Dam to get 100 ML/day to The Marsh.
    Set the gates to 111.112 ML/day to meet the target: 100.00 ML/day will arrive.

    Where the water goes (ML/day)
        Released from Top Dam   111.11
      Total in                  111.11
        Delivered to The Marsh  100.00
        Lost along Gorge         11.11
      Total out                 111.11

    Release and arrival (ML/day). Gain is the share of extra water that arrives.
          Release      Arrival    Gain  Some of the extra is
      0.00 and up  0.00 and up  90.00%

    There's no range where extra water achieves nothing.

    Figures are rounded, and the release at the top is rounded up. --exact gives fractions.
    """
  expect_report("", river, exit_code: 0, report)
}

test "what arrives at the gate setting is rounded down, after a spill" with scenarios {
  river = """
    dam Top Dam: opens in steps of 50
    wetland The Marsh: needs 100
    stretch Gorge: from Top Dam, to The Marsh, spills 40% above 120, loses 11.11%
    """
  report = """
    Release 112.50 ML/day from Top Dam to get 100 ML/day to The Marsh.
    Set the gates to 150 ML/day to meet the target: 122.66 ML/day will arrive.

    Where the water goes (ML/day)
        Released from Top Dam   112.50
      Total in                  112.50
        Delivered to The Marsh  100.00
        Lost along Gorge         12.50
      Total out                 112.50

    Release and arrival (ML/day). Gain is the share of extra water that arrives.
             Release         Arrival    Gain  Some of the extra is
      0.00 to 120.00  0.00 to 106.67  88.89%
       120.00 and up   106.67 and up  53.33%  spilled from Gorge

    There's no range where extra water achieves nothing.

    Figures are rounded, and the release at the top is rounded up. --exact gives fractions.
    """
  expect_report("", river, exit_code: 0, report)
}

test "no gate setting meets a target that can't be reached" with scenarios {
  river = """
    dam Top Dam: opens in steps of 50
    wetland The Marsh: needs 100
    stretch Narrows: from Top Dam, to The Marsh, spills 100% above 100, loses 10%
    """
  report = """
    The target of 100 ML/day at The Marsh can't be reached.
    Limiting stretch: Narrows, from Top Dam to The Marsh, spills everything above 100 ML/day.
    The most that can arrive is 90.00 ML/day, from a release of 100.00 ML/day.
    No gate setting meets the target.

    Where the water goes (ML/day)
        Released from Top Dam   100.00
      Total in                  100.00
        Delivered to The Marsh   90.00
        Lost along Narrows       10.00
      Total out                 100.00

    Release and arrival (ML/day). Gain is the share of extra water that arrives.
             Release        Arrival    Gain  Some of the extra is
      0.00 to 100.00  0.00 to 90.00  90.00%
       100.00 and up          90.00   0.00%  spilled from Narrows

    Where extra water achieves nothing (ML/day)
            Release  Arrival         Extra water is
      100.00 and up  stays at 90.00  spilled from Narrows

    Figures are rounded, and the release at the top is rounded up. --exact gives fractions.
    """
  expect_report("", river, exit_code: 1, report)
}

test "there's no gate setting if no release is needed" with scenarios {
  river = """
    dam Top Dam: opens in steps of 50
    wetland The Marsh: needs 100
    stretch Gorge: from Top Dam, to The Marsh, loses 10%
    inflow Spring: at The Marsh, brings 120
    """
  report = """
    No release is needed: The Marsh gets its 100 ML/day without one.

    Where the water goes (ML/day)
        Released from Top Dam     0.00
        Flowing in from Spring  120.00
      Total in                  120.00
        Delivered to The Marsh  120.00
      Total out                 120.00

    Release and arrival (ML/day). Gain is the share of extra water that arrives.
          Release        Arrival    Gain  Some of the extra is
      0.00 and up  120.00 and up  90.00%

    There's no range where extra water achieves nothing.

    Figures are rounded, and the release at the top is rounded up. --exact gives fractions.
    """
  expect_report("", river, exit_code: 0, report)
}

test "a step of zero is refused" with scenarios {
  river = """
    dam Top Dam: opens in steps of 0
    wetland The Marsh: needs 100
    stretch Gorge: from Top Dam, to The Marsh
    """
  expect_refusal(river, "line 1: expected a step above zero, not \"0\"")
}

test "the exit code is still 0 if the target can be reached, but not by a gate setting"
    with scenarios {
  with_tool(() => {
    river =
      marshes.replace("releases at most 8000", "releases at most 8000, opens in steps of 9000")
    report =
      marshes_report.replace("Marshes.\n\n", "Marshes.\nNo gate setting meets the target.\n\n")
    expect report != marshes_report
    expect run_command("", input: river) == CommandResult { stdout: report }
  })
}

test "what arrives at the gate setting gets a third place to show the target" with scenarios {
  river = """
    dam Top Dam: opens in steps of 0.001
    wetland Marsh: needs 1.007
    stretch Gorge: from Top Dam, to Marsh
    """
  report = """
    Release 1.01 ML/day from Top Dam to get 1.007 ML/day to Marsh.
    Set the gates to 1.007 ML/day to meet the target: 1.007 ML/day will arrive.

    Where the water goes (ML/day)
        Released from Top Dam  1.01
      Total in                 1.01
        Delivered to Marsh     1.01
      Total out                1.01

    Release and arrival (ML/day). Gain is the share of extra water that arrives.
          Release      Arrival     Gain  Some of the extra is
      0.00 and up  0.00 and up  100.00%

    There's no range where extra water achieves nothing.

    Figures are rounded, and the release at the top is rounded up. --exact gives fractions.
    """
  expect_report("", river, exit_code: 0, report)
}

test "what arrives at the gate setting gets just enough places to show the target" with scenarios {
  river = """
    dam Top Dam: opens in steps of 0.001
    wetland Marsh: needs 1.00712
    stretch Gorge: from Top Dam, to Marsh, loses 10%
    """
  report = """
    Release 1.12 ML/day from Top Dam to get 1.00712 ML/day to Marsh.
    Set the gates to 1.12 ML/day to meet the target: 1.008 ML/day will arrive.

    Where the water goes (ML/day)
        Released from Top Dam  1.12
      Total in                 1.12
        Delivered to Marsh     1.01
        Lost along Gorge       0.11
      Total out                1.12

    Release and arrival (ML/day). Gain is the share of extra water that arrives.
          Release      Arrival    Gain  Some of the extra is
      0.00 and up  0.00 and up  90.00%

    There's no range where extra water achieves nothing.

    Figures are rounded, and the release at the top is rounded up. --exact gives fractions.
    """
  expect_report("", river, exit_code: 0, report)
}

test "what arrives at the gate setting keeps its usual places if they show the target"
    with scenarios {
  river = """
    dam Roundabout Dam: opens in steps of 0.5
    wetland Marsh: needs 1.007
    stretch Gorge: from Roundabout Dam, to Marsh, loses 10%
    """
  report = """
    Release 1.12 ML/day from Roundabout Dam to get 1.007 ML/day to Marsh.
    Set the gates to 1.5 ML/day to meet the target: 1.35 ML/day will arrive.

    Where the water goes (ML/day)
        Released from Roundabout Dam  1.12
      Total in                        1.12
        Delivered to Marsh            1.01
        Lost along Gorge              0.11
      Total out                       1.12

    Release and arrival (ML/day). Gain is the share of extra water that arrives.
          Release      Arrival    Gain  Some of the extra is
      0.00 and up  0.00 and up  90.00%

    There's no range where extra water achieves nothing.

    Figures are rounded, and the release at the top is rounded up. --exact gives fractions.
    """
  expect_report("", river, exit_code: 0, report)
}

test "a step with no value is refused as missing" with scenarios {
  river = """
    dam Top Dam: opens in steps of
    wetland Marsh: needs 100
    stretch Gorge: from Top Dam, to Marsh
    """
  expect_refusal(river, "line 1: the value after \"opens in steps of\" is missing")
}

test "a loss with no value is refused as missing, among other details" with scenarios {
  river = """
    dam Top Dam
    wetland Marsh: needs 100
    stretch Gorge: from Top Dam, to Marsh, loses , spills 50% above 300
    """
  expect_refusal(river, "line 3: the value after \"loses\" is missing")
}

test "a spill above the outlet's limit still counts in what it would take" with scenarios {
  river = """
    dam Top Dam: releases at most 200
    wetland Marsh: needs 250
    licence Reserve: rank 1
    stretch Gorge: from Top Dam, to Weir, spills 50% above 300
    stretch Flats: from Weir, to Marsh, spills 20% above 210
    inflow Creek: at Weir, brings 100
    user Cotton: at Weir, rank 2, takes up to 400
    """
  report = """
    Release 160.00 ML/day from Top Dam to get 250 ML/day to Marsh.
    Without licences, it would take 820.00 ML/day.

    Where the water goes (ML/day)
        Released from Top Dam  160.00
        Flowing in from Creek  100.00
      Total in                 260.00
        Delivered to Marsh     250.00
        Spilled from Flats      10.00
      Total out                260.00

    Users (ML/day)
      Rank  User    Entitlement  Takes  Returns
         2  Cotton       400.00   0.00     0.00

    Licences (ML/day)
      Rank  Licence  Covers    Gets
         1  Reserve  250.00  250.00

    Takes that the licences change (ML/day)
      User    Without  With
      Cotton   260.00  0.00

    Release and arrival (ML/day). Gain is the share of extra water that arrives.
               Release           Arrival     Gain  Some of the extra is
        0.00 to 110.00  100.00 to 210.00  100.00%
      110.00 to 160.00  210.00 to 250.00   80.00%  spilled from Flats
      160.00 to 200.00            250.00    0.00%  taken by Cotton

    Where extra water achieves nothing (ML/day)
               Release  Arrival          Extra water is
      160.00 to 200.00  stays at 250.00  taken by Cotton

    Figures are rounded, and the release at the top is rounded up. --exact gives fractions.
    """
  expect_report("", river, exit_code: 0, report)
}

test "users on creeks drain back to the river" with scenarios {
  river = """
    dam P0
    wetland P3: needs 50
    stretch S0: from P0, to P1, loses 1.5%
    stretch C0: from P0, to E0, carries 2.5%, loses 5%
    end E0
    stretch S1: from P1, to P2, loses 1.2%
    stretch S2: from P2, to P3, loses 1.8%
    stretch C2: from P2, to E2, carries 2.1%, loses 5%
    end E2
    user U0: at E0, rank 2, takes up to 4, returns 30% to P2
    user U1: at P1, rank 1, takes up to 20, returns 10% to P3
    user U2: at E2, rank 1, takes up to 3, returns 25% to P3
    user U3: at E0, rank 3, takes up to 6, returns 39% to P1
    user U4: at P1, rank 3, takes up to 12, returns 20% to P2
    user U5: at E2, rank 2, takes up to 5, returns 5% to P3
    """
  report = """
    Release 72.48 ML/day from P0 to get 50 ML/day to P3.

    Where the water goes (ML/day)
        Released from P0  72.47
      Total in            72.47
        Delivered to P3   50.00
        Consumed by U3     1.05
        Consumed by U1    18.00
        Consumed by U2     0.74
        Lost along S0      1.06
        Lost along C0     0.091
        Lost along S1      0.60
        Lost along S2      0.88
        Lost along C2     0.052
      Total out           72.47

    Users (ML/day)
      Rank  User  Entitlement  Takes  Returns
         1  U1          20.00  20.00     2.00
         1  U2           3.00   0.99     0.25
         2  U0           4.00   0.00     0.00
         2  U5           5.00   0.00     0.00
         3  U3           6.00   1.72     0.67
         3  U4          12.00   0.00     0.00

    Release and arrival (ML/day). Gain is the share of extra water that arrives.
               Release           Arrival    Gain  Some of the extra is
         0.00 to 20.63      0.00 to 2.00   9.70%  taken by U1, U3
       20.63 to 177.59    2.00 to 147.32  92.58%  taken by U2, U3
      177.59 to 177.95            147.32   0.00%  taken by U0
      177.95 to 421.05  147.32 to 371.45  92.20%  taken by U5, U3
      421.05 to 439.74  371.45 to 388.51  91.32%  taken by U5
      439.74 to 449.71            388.51   0.00%  taken by U4
         449.71 and up     388.51 and up  91.22%

    Where extra water achieves nothing (ML/day)
               Release  Arrival          Extra water is
      177.59 to 177.95  stays at 147.32  taken by U0
      439.74 to 449.71  stays at 388.51  taken by U4

    Figures are rounded, and the release at the top is rounded up. --exact gives fractions.
    """
  expect_report("", river, exit_code: 0, report)
}

test "a file may have CR LF, comments, lines in any order and names in any case" with scenarios {
  river = """
    # From the bottom up
    wetland Marsh: needs 90
    stretch Tail: loses 10%, to MARSH, from Low Weir

    user Town: at low  weir, rank 1, takes up to 40, returns 50%
    stretch Gorge: from Top Dam, to LOW WEIR, loses 20%
    dam top dam
    """
  report = """
    Release 150.00 ML/day from Top Dam to get 90 ML/day to Marsh.

    Where the water goes (ML/day)
        Released from Top Dam  150.00
      Total in                 150.00
        Delivered to Marsh      90.00
        Consumed by Town        20.00
        Lost along Gorge        30.00
        Lost along Tail         10.00
      Total out                150.00

    Users (ML/day)
      Rank  User  Entitlement  Takes  Returns
         1  Town        40.00  40.00    20.00

    Release and arrival (ML/day). Gain is the share of extra water that arrives.
            Release        Arrival    Gain  Some of the extra is
      0.00 to 50.00  0.00 to 18.00  36.00%  taken by Town
       50.00 and up   18.00 and up  72.00%

    There's no range where extra water achieves nothing.

    Figures are rounded, and the release at the top is rounded up. --exact gives fractions.
    """
  with_tool(() => {
    scenarios.write_file("marsh.river", "{river}\n".replace("\n", "\r\n"))
    expect run_command("marsh.river") == CommandResult { stdout: "{report}\n" }
  })
}

test "the exit code is still 0 if only the outlet rules out the next gate setting" with scenarios {
  river = """
    dam Top Dam: releases at most 130, opens in steps of 50
    wetland Marsh: needs 100
    stretch Gorge: from Top Dam, to Marsh, loses 10%
    """
  report = """
    Release 111.12 ML/day from Top Dam to get 100 ML/day to Marsh.
    No gate setting meets the target.

    Where the water goes (ML/day)
        Released from Top Dam  111.11
      Total in                 111.11
        Delivered to Marsh     100.00
        Lost along Gorge        11.11
      Total out                111.11

    Release and arrival (ML/day). Gain is the share of extra water that arrives.
             Release         Arrival    Gain  Some of the extra is
      0.00 to 130.00  0.00 to 117.00  90.00%

    There's no range where extra water achieves nothing.

    Figures are rounded, and the release at the top is rounded up. --exact gives fractions.
    """
  expect_report("", river, exit_code: 0, report)
}

test "a small senior on a side creek stops a junior above it from taking anything" with scenarios {
  river = """
    dam Top Dam
    wetland Marsh: needs 100
    stretch Gorge: from Top Dam, to Weir
    stretch Creek: from Weir, to Village, carries 1%
    stretch Tail: from Weir, to Marsh
    end Village
    user Town: at Village, rank 1, takes up to 10
    user Cotton: at Weir, rank 2, takes up to 500
    """
  report = """
    Release 101.02 ML/day from Top Dam to get 100 ML/day to Marsh.

    Where the water goes (ML/day)
        Released from Top Dam  101.01
      Total in                 101.01
        Delivered to Marsh     100.00
        Consumed by Town         1.01
      Total out                101.01

    Users (ML/day)
      Rank  User    Entitlement  Takes  Returns
         1  Town          10.00   1.01     0.00
         2  Cotton       500.00   0.00     0.00

    Release and arrival (ML/day). Gain is the share of extra water that arrives.
                   Release         Arrival    Gain  Some of the extra is
          0.00 to 1,000.00  0.00 to 990.00  99.00%  taken by Town
      1,000.00 to 1,500.00          990.00   0.00%  taken by Cotton
           1,500.00 and up   990.00 and up  99.00%

    Where extra water achieves nothing (ML/day)
                   Release  Arrival          Extra water is
      1,000.00 to 1,500.00  stays at 990.00  taken by Cotton

    Figures are rounded, and the release at the top is rounded up. --exact gives fractions.
    """
  expect_report("", river, exit_code: 0, report)
}

test "water that's returned upstream is refused as a circle" with scenarios {
  river = """
    dam Top Dam
    wetland Marsh: needs 10
    stretch Gorge: from Top Dam, to Weir
    stretch Flats: from Weir, to Bend
    stretch Tail: from Bend, to Marsh
    user Rice: at Bend, rank 1, takes up to 20, returns 10% to Weir
    """
  expect_refusal(river, "water flows in a circle through Weir, Bend")
}

test "branches that carry 99% between them are refused" with scenarios {
  river = """
    dam Top Dam
    wetland Marsh: needs 10
    stretch Main: from Top Dam, to Marsh, carries 60%
    stretch Creek: from Top Dam, to Marsh, carries 39%
    """
  expect_refusal(river, "the stretches from Top Dam must carry 100% between them")
}
