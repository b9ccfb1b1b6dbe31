// Whole reports that show how a release in the opening lines is rounded.
import server/scenarios
import ../main { expect_report }
import ../samples { peaked_description }

with scenarios

test "a release that's all the outlet passes keeps its third place" {
  river = """
    unit GL
    dam Top Dam: releases at most 1.125
    wetland Marsh: needs 2
    stretch Gorge: from Top Dam, to Marsh, loses 10%
    """
  report = """
    The target of 2 GL at Marsh can't be reached.
    Limiting stretch: the outlet of Top Dam passes at most 1.125 GL, and it would take 2.23 GL.
    The most that can arrive is 1.01 GL, from a release of 1.125 GL.

    Where the water goes (GL)
        Released from Top Dam  1.13
      Total in                 1.13
        Delivered to Marsh     1.01
        Lost along Gorge       0.11
      Total out                1.13

    Release and arrival (GL). Gain is the share of extra water that arrives.
           Release       Arrival    Gain  Some of the extra is
      0.00 to 1.13  0.00 to 1.01  90.00%

    There's no range where extra water achieves nothing.

    Figures are rounded, and the release at the top is rounded up. --exact gives fractions.
    """
  expect_report("", river, exit_code: 1, report)
}

test "a release gets a third place to stay within the outlet" {
  river = """
    dam Top Dam: releases at most 1111.115
    wetland Marsh: needs 1000
    stretch Gorge: from Top Dam, to Marsh, loses 10%
    """
  report = """
    Release 1,111.112 ML/day from Top Dam to get 1,000 ML/day to Marsh.

    Where the water goes (ML/day)
        Released from Top Dam  1,111.11
      Total in                 1,111.11
        Delivered to Marsh     1,000.00
        Lost along Gorge         111.11
      Total out                1,111.11

    Release and arrival (ML/day). Gain is the share of extra water that arrives.
               Release           Arrival    Gain  Some of the extra is
      0.00 to 1,111.12  0.00 to 1,000.00  90.00%

    There's no range where extra water achieves nothing.

    Figures are rounded, and the release at the top is rounded up. --exact gives fractions.
    """
  expect_report("", river, exit_code: 0, report)
}

test "--exact gives a release near the outlet's limit as a fraction" {
  river = """
    dam Top Dam: releases at most 1111.115
    wetland Marsh: needs 1000
    stretch Gorge: from Top Dam, to Marsh, loses 10%
    """
  report = """
    Release 10000/9 ML/day from Top Dam to get 1,000 ML/day to Marsh.

    Where the water goes (ML/day)
        Released from Top Dam  10000/9
      Total in                 10000/9
        Delivered to Marsh        1000
        Lost along Gorge        1000/9
      Total out                10000/9

    Release and arrival (ML/day). Gain is the share of extra water that arrives.
              Release            Arrival  Gain  Some of the extra is
      0 to 222223/200  0 to 2000007/2000   90%

    There's no range where extra water achieves nothing.
    """
  expect_report("--exact", river, exit_code: 0, report)
}

test "the release that a larger outlet would make gets a third place at a peak" {
  river = peaked_description(needs: "3.333", dam: "releases at most 5", town_takes: "9.999")
  report = """
    The target of 3.333 ML/day at Marsh can't be reached.
    Limiting stretch: the outlet of Top Dam passes at most 5 ML/day, and it would take 13.332 ML/day.
    The most that can arrive is 1.25 ML/day, from a release of 5.00 ML/day.

    Where the water goes (ML/day)
        Released from Top Dam    5.00
      Total in                   5.00
        Delivered to Marsh       1.25
        Consumed by Town supply  3.75
      Total out                  5.00

    Users (ML/day)
      Rank  User         Entitlement  Takes  Returns
         1  Town supply        10.00   3.75     0.00
         2  Orchard           100.00   0.00     0.00

    Release and arrival (ML/day). Gain is the share of extra water that arrives.
           Release       Arrival    Gain  Some of the extra is
      0.00 to 5.00  0.00 to 1.25  25.00%  taken by Town supply

    There's no range where extra water achieves nothing.

    Figures are rounded, and the release at the top is rounded up. --exact gives fractions.
    """
  expect_report("", river, exit_code: 1, report)
}

test "a release at the very tip of a peak is only given roughly" {
  river = peaked_description(needs: "10", gorge_loses: "10%")
  report = """
    Release about 44.44 ML/day (exactly 400/9) from Top Dam to get 10 ML/day to Marsh.

    Where the water goes (ML/day)
        Released from Top Dam    44.44
      Total in                   44.44
        Delivered to Marsh       10.00
        Consumed by Town supply  30.00
        Lost along Gorge          4.44
      Total out                  44.44

    Users (ML/day)
      Rank  User         Entitlement  Takes  Returns
         1  Town supply        30.00  30.00     0.00
         2  Orchard           100.00   0.00     0.00

    Release and arrival (ML/day). Gain is the share of extra water that arrives.
              Release        Arrival     Gain  Some of the extra is
        0.00 to 44.44  0.00 to 10.00   22.50%  taken by Town supply
       44.44 to 66.67  10.00 to 0.00  -45.00%  taken by Orchard
      66.67 to 222.22           0.00    0.00%  taken by Orchard
        222.22 and up    0.00 and up   22.50%

    Where extra water achieves nothing (ML/day)
              Release  Arrival            Extra water is
      44.44 to 266.67  falls below 10.00  taken by Orchard

    Figures are rounded, and a release after "about" is rounded down. --exact gives fractions.
    """
  expect_report("", river, exit_code: 0, report)
}

test "the release for the most that can arrive may be given roughly" {
  river = peaked_description(needs: "20", dam: "releases at most 100", gorge_loses: "40%")
  report = """
    The target of 20 ML/day at Marsh can't be reached.
    Limiting stretch: the outlet of Top Dam passes at most 100 ML/day, and it would take 466.67 ML/day.
    The most that can arrive is 10.00 ML/day, from a release of about 66.66 ML/day (exactly 200/3).

    Where the water goes (ML/day)
        Released from Top Dam    66.67
      Total in                   66.67
        Delivered to Marsh       10.00
        Consumed by Town supply  30.00
        Lost along Gorge         26.67
      Total out                  66.67

    Users (ML/day)
      Rank  User         Entitlement  Takes  Returns
         1  Town supply        30.00  30.00     0.00
         2  Orchard           100.00   0.00     0.00

    Release and arrival (ML/day). Gain is the share of extra water that arrives.
              Release        Arrival     Gain  Some of the extra is
        0.00 to 66.67  0.00 to 10.00   15.00%  taken by Town supply
      66.67 to 100.00  10.00 to 0.00  -30.00%  taken by Orchard

    Where extra water achieves nothing (ML/day)
              Release  Arrival            Extra water is
      66.67 to 100.00  falls below 10.00  taken by Orchard

    Figures are rounded, and a release after "about" is rounded down. --exact gives fractions.
    """
  expect_report("", river, exit_code: 1, report)
}

test "the last line says that a rough release is rounded down" {
  river = peaked_description(needs: "10", dam: "opens in steps of 50", gorge_loses: "25%")
  report = """
    Release about 53.33 ML/day (exactly 160/3) from Top Dam to get 10 ML/day to Marsh.
    Set the gates to 350 ML/day to meet the target: 15.62 ML/day will arrive.

    Where the water goes (ML/day)
        Released from Top Dam    53.33
      Total in                   53.33
        Delivered to Marsh       10.00
        Consumed by Town supply  30.00
        Lost along Gorge         13.33
      Total out                  53.33

    Users (ML/day)
      Rank  User         Entitlement  Takes  Returns
         1  Town supply        30.00  30.00     0.00
         2  Orchard           100.00   0.00     0.00

    Release and arrival (ML/day). Gain is the share of extra water that arrives.
              Release        Arrival     Gain  Some of the extra is
        0.00 to 53.33  0.00 to 10.00   18.75%  taken by Town supply
       53.33 to 80.00  10.00 to 0.00  -37.50%  taken by Orchard
      80.00 to 266.67           0.00    0.00%  taken by Orchard
        266.67 and up    0.00 and up   18.75%

    Where extra water achieves nothing (ML/day)
              Release  Arrival            Extra water is
      53.33 to 320.00  falls below 10.00  taken by Orchard

    Figures are rounded, and a release after "about" is rounded down. --exact gives fractions.
    """
  expect_report("", river, exit_code: 0, report)
}
