// Whole reports that show the line about the gates.
import server/scenarios
import ../main { expect_report, marshes, marshes_report }

with scenarios

test "a release that's a whole number of steps stays as it is" {
  river = """
    dam Top Dam: opens in steps of 25
    wetland The Marsh: needs 100
    stretch Gorge: from Top Dam, to The Marsh, loses 20%
    """
  report = """
    Release 125.00 ML/day from Top Dam to get 100 ML/day to The Marsh.
    Set the gates to 125 ML/day to meet the target: 100.00 ML/day will arrive.

    Where the water goes (ML/day)
        Released from Top Dam   125.00
      Total in                  125.00
        Delivered to The Marsh  100.00
        Lost along Gorge         25.00
      Total out                 125.00

    Release and arrival (ML/day). Gain is the share of extra water that arrives.
          Release      Arrival    Gain  Some of the extra is
      0.00 and up  0.00 and up  80.00%

    There's no range where extra water achieves nothing.

    Figures are rounded, and the release at the top is rounded up. --exact gives fractions.
    """
  expect_report("", river, exit_code: 0, report)
}

test "the gate setting is rounded from the exact release, and not from its figure" {
  river = """
    dam Top Dam: opens in steps of 0.001
    wetland The Marsh: needs 100
    stretch Gorge: from Top Dam, to The Marsh, loses 10%
    """
  report = """
    Release 111.12 ML/day from Top Dam to get 100 ML/day to The Marsh.
    Set the gates to 111.112 ML/day to meet the target: 100.00 ML/day will arrive.

    Where the water goes (ML/day)
        Released from Top Dam   111.11
      Total in                  111.11
        Delivered to The Marsh  100.00
        Lost along Gorge         11.11
      Total out                 111.11

    Release and arrival (ML/day). Gain is the share of extra water that arrives.
          Release      Arrival    Gain  Some of the extra is
      0.00 and up  0.00 and up  90.00%

    There's no range where extra water achieves nothing.

    Figures are rounded, and the release at the top is rounded up. --exact gives fractions.
    """
  expect_report("", river, exit_code: 0, report)
}

test "--exact gives the arrival as a fraction, but not the gate setting" {
  river = """
    dam Top Dam: opens in steps of 2.5, releases at most 900
    wetland The Marsh: needs 100
    stretch Gorge: from Top Dam, to The Marsh, loses 10%
    """
  report = """
    Release 1000/9 ML/day from Top Dam to get 100 ML/day to The Marsh.
    Set the gates to 112.5 ML/day to meet the target: 405/4 ML/day will arrive.

    Where the water goes (ML/day)
        Released from Top Dam   1000/9
      Total in                  1000/9
        Delivered to The Marsh     100
        Lost along Gorge         100/9
      Total out                 1000/9

    Release and arrival (ML/day). Gain is the share of extra water that arrives.
       Release   Arrival  Gain  Some of the extra is
      0 to 900  0 to 810   90%

    There's no range where extra water achieves nothing.
    """
  expect_report("--exact", river, exit_code: 0, report)
}

test "what arrives at the gate setting is rounded down, after a spill" {
  river = """
    dam Top Dam: opens in steps of 50
    wetland The Marsh: needs 100
    stretch Gorge: from Top Dam, to The Marsh, spills 40% above 120, loses 11.11%
    """
  report = """
    Release 112.50 ML/day from Top Dam to get 100 ML/day to The Marsh.
    Set the gates to 150 ML/day to meet the target: 122.66 ML/day will arrive.

    Where the water goes (ML/day)
        Released from Top Dam   112.50
      Total in                  112.50
        Delivered to The Marsh  100.00
        Lost along Gorge         12.50
      Total out                 112.50

    Release and arrival (ML/day). Gain is the share of extra water that arrives.
             Release         Arrival    Gain  Some of the extra is
      0.00 to 120.00  0.00 to 106.67  88.89%
       120.00 and up   106.67 and up  53.33%  spilled from Gorge

    There's no range where extra water achieves nothing.

    Figures are rounded, and the release at the top is rounded up. --exact gives fractions.
    """
  expect_report("", river, exit_code: 0, report)
}

test "what arrives at the gate setting gets a third place to show the target" {
  river = """
    dam Top Dam: opens in steps of 0.001
    wetland Marsh: needs 1.007
    stretch Gorge: from Top Dam, to Marsh
    """
  report = """
    Release 1.01 ML/day from Top Dam to get 1.007 ML/day to Marsh.
    Set the gates to 1.007 ML/day to meet the target: 1.007 ML/day will arrive.

    Where the water goes (ML/day)
        Released from Top Dam  1.01
      Total in                 1.01
        Delivered to Marsh     1.01
      Total out                1.01

    Release and arrival (ML/day). Gain is the share of extra water that arrives.
          Release      Arrival     Gain  Some of the extra is
      0.00 and up  0.00 and up  100.00%

    There's no range where extra water achieves nothing.

    Figures are rounded, and the release at the top is rounded up. --exact gives fractions.
    """
  expect_report("", river, exit_code: 0, report)
}

test "what arrives at the gate setting gets just enough places to show the target" {
  river = """
    dam Top Dam: opens in steps of 0.001
    wetland Marsh: needs 1.00712
    stretch Gorge: from Top Dam, to Marsh, loses 10%
    """
  report = """
    Release 1.12 ML/day from Top Dam to get 1.00712 ML/day to Marsh.
    Set the gates to 1.12 ML/day to meet the target: 1.008 ML/day will arrive.

    Where the water goes (ML/day)
        Released from Top Dam  1.12
      Total in                 1.12
        Delivered to Marsh     1.01
        Lost along Gorge       0.11
      Total out                1.12

    Release and arrival (ML/day). Gain is the share of extra water that arrives.
          Release      Arrival    Gain  Some of the extra is
      0.00 and up  0.00 and up  90.00%

    There's no range where extra water achieves nothing.

    Figures are rounded, and the release at the top is rounded up. --exact gives fractions.
    """
  expect_report("", river, exit_code: 0, report)
}

test "what arrives at the gate setting keeps its usual places if they show the target" {
  river = """
    dam Roundabout Dam: opens in steps of 0.5
    wetland Marsh: needs 1.007
    stretch Gorge: from Roundabout Dam, to Marsh, loses 10%
    """
  report = """
    Release 1.12 ML/day from Roundabout Dam to get 1.007 ML/day to Marsh.
    Set the gates to 1.5 ML/day to meet the target: 1.35 ML/day will arrive.

    Where the water goes (ML/day)
        Released from Roundabout Dam  1.12
      Total in                        1.12
        Delivered to Marsh            1.01
        Lost along Gorge              0.11
      Total out                       1.12

    Release and arrival (ML/day). Gain is the share of extra water that arrives.
          Release      Arrival    Gain  Some of the extra is
      0.00 and up  0.00 and up  90.00%

    There's no range where extra water achieves nothing.

    Figures are rounded, and the release at the top is rounded up. --exact gives fractions.
    """
  expect_report("", river, exit_code: 0, report)
}

test "there's no gate setting if no release is needed" {
  river = """
    dam Top Dam: opens in steps of 50
    wetland The Marsh: needs 100
    stretch Gorge: from Top Dam, to The Marsh, loses 10%
    inflow Spring: at The Marsh, brings 120
    """
  report = """
    No release is needed: The Marsh gets its 100 ML/day without one.

    Where the water goes (ML/day)
        Released from Top Dam     0.00
        Flowing in from Spring  120.00
      Total in                  120.00
        Delivered to The Marsh  120.00
      Total out                 120.00

    Release and arrival (ML/day). Gain is the share of extra water that arrives.
          Release        Arrival    Gain  Some of the extra is
      0.00 and up  120.00 and up  90.00%

    There's no range where extra water achieves nothing.

    Figures are rounded, and the release at the top is rounded up. --exact gives fractions.
    """
  expect_report("", river, exit_code: 0, report)
}

test "no gate setting meets a target that can't be reached" {
  river = """
    dam Top Dam: opens in steps of 50
    wetland The Marsh: needs 100
    stretch Narrows: from Top Dam, to The Marsh, spills 100% above 100, loses 10%
    """
  report = """
    The target of 100 ML/day at The Marsh can't be reached.
    Limiting stretch: Narrows, from Top Dam to The Marsh, spills everything above 100 ML/day.
    The most that can arrive is 90.00 ML/day, from a release of 100.00 ML/day.
    No gate setting meets the target.

    Where the water goes (ML/day)
        Released from Top Dam   100.00
      Total in                  100.00
        Delivered to The Marsh   90.00
        Lost along Narrows       10.00
      Total out                 100.00

    Release and arrival (ML/day). Gain is the share of extra water that arrives.
             Release        Arrival    Gain  Some of the extra is
      0.00 to 100.00  0.00 to 90.00  90.00%
       100.00 and up          90.00   0.00%  spilled from Narrows

    Where extra water achieves nothing (ML/day)
            Release  Arrival         Extra water is
      100.00 and up  stays at 90.00  spilled from Narrows

    Figures are rounded, and the release at the top is rounded up. --exact gives fractions.
    """
  expect_report("", river, exit_code: 1, report)
}

test "the exit code is still 0 if the target can be reached, but not by a gate setting" {
  river = marshes.replace("releases at most 8000", "releases at most 8000, opens in steps of 9000")
  report = marshes_report.replace("Marshes.\n\n", "Marshes.\nNo gate setting meets the target.\n\n")
  expect report != marshes_report
  expect_report("", river, exit_code: 0, report.trim_suffix("\n"))
}

test "the exit code is still 0 if only the outlet rules out the next gate setting" {
  river = """
    dam Top Dam: releases at most 130, opens in steps of 50
    wetland Marsh: needs 100
    stretch Gorge: from Top Dam, to Marsh, loses 10%
    """
  report = """
    Release 111.12 ML/day from Top Dam to get 100 ML/day to Marsh.
    No gate setting meets the target.

    Where the water goes (ML/day)
        Released from Top Dam  111.11
      Total in                 111.11
        Delivered to Marsh     100.00
        Lost along Gorge        11.11
      Total out                111.11

    Release and arrival (ML/day). Gain is the share of extra water that arrives.
             Release         Arrival    Gain  Some of the extra is
      0.00 to 130.00  0.00 to 117.00  90.00%

    There's no range where extra water achieves nothing.

    Figures are rounded, and the release at the top is rounded up. --exact gives fractions.
    """
  expect_report("", river, exit_code: 0, report)
}
