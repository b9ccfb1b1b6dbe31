// Whole reports that show what's named if the target can't be reached.
import server/scenarios
import ../main { expect_report }
import ../samples { peaked_description }

with scenarios

test "what a larger outlet could deliver is rounded down" {
  river = """
    dam Top Dam: releases at most 10
    wetland Marsh: needs 500
    stretch Choke: from Top Dam, to Marsh, spills 100% above 125, loses 12.5%
    """
  report = """
    The target of 500 ML/day at Marsh can't be reached.
    Limiting stretch: Choke, from Top Dam to Marsh, spills everything above 125 ML/day.
    Limiting stretch: the outlet of Top Dam passes at most 10 ML/day, and a larger one could deliver 109.37 ML/day.
    The most that can arrive is 8.75 ML/day, from a release of 10.00 ML/day.

    Where the water goes (ML/day)
        Released from Top Dam  10.00
      Total in                 10.00
        Delivered to Marsh      8.75
        Lost along Choke        1.25
      Total out                10.00

    Release and arrival (ML/day). Gain is the share of extra water that arrives.
            Release       Arrival    Gain  Some of the extra is
      0.00 to 10.00  0.00 to 8.75  87.50%

    There's no range where extra water achieves nothing.

    Figures are rounded, and the release at the top is rounded up. --exact gives fractions.
    """
  expect_report("", river, exit_code: 1, report)
}

test "the outlet is named where the arrival peaks and then falls for good" {
  river = peaked_description(needs: "20", dam: "releases at most 20", is_choked: true)
  report = """
    The target of 20 ML/day at Marsh can't be reached.
    Limiting stretch: Farm branch, from Fork to Farm, spills everything above 40 ML/day.
    Limiting stretch: the outlet of Top Dam passes at most 20 ML/day, and a larger one could deliver 10.00 ML/day.
    The most that can arrive is 5.00 ML/day, from a release of 20.00 ML/day.

    Where the water goes (ML/day)
        Released from Top Dam    20.00
      Total in                   20.00
        Delivered to Marsh        5.00
        Consumed by Town supply  15.00
      Total out                  20.00

    Users (ML/day)
      Rank  User         Entitlement  Takes  Returns
         1  Town supply        30.00  15.00     0.00
         2  Orchard           100.00   0.00     0.00

    Release and arrival (ML/day). Gain is the share of extra water that arrives.
            Release       Arrival    Gain  Some of the extra is
      0.00 to 20.00  0.00 to 5.00  25.00%  taken by Town supply

    There's no range where extra water achieves nothing.

    Figures are rounded, and the release at the top is rounded up. --exact gives fractions.
    """
  expect_report("", river, exit_code: 1, report)
}

test "equal ranks don't share a shortage, and of two full stretches only the lower is named" {
  river = """
    dam Top Dam
    wetland Marsh: needs 100
    stretch Upper choke: from Top Dam, to Bend, spills 100% above 50
    stretch Lower choke: from Bend, to Weir, spills 100% above 50
    stretch Tail: from Weir, to Marsh
    user Vines: at Weir, rank 1, takes up to 40, returns 25%
    user Almonds: at Weir, rank 1, takes up to 40
    """
  report = """
    The target of 100 ML/day at Marsh can't be reached.
    Limiting stretch: Lower choke, from Bend to Weir, spills everything above 50 ML/day.
    The most that can arrive is 10.00 ML/day, from a release of 40.00 ML/day.

    Where the water goes (ML/day)
        Released from Top Dam  40.00
      Total in                 40.00
        Delivered to Marsh     10.00
        Consumed by Vines      30.00
      Total out                40.00

    Users (ML/day)
      Rank  User     Entitlement  Takes  Returns
         1  Vines          40.00  40.00    10.00
         1  Almonds        40.00   0.00     0.00

    Release and arrival (ML/day). Gain is the share of extra water that arrives.
             Release        Arrival    Gain  Some of the extra is
       0.00 to 40.00  0.00 to 10.00  25.00%  taken by Vines
      40.00 to 50.00          10.00   0.00%  taken by Almonds
        50.00 and up          10.00   0.00%  spilled from Upper choke

    Where extra water achieves nothing (ML/day)
           Release  Arrival         Extra water is
      40.00 and up  stays at 10.00  taken by Almonds; spilled from Upper choke

    Figures are rounded, and the release at the top is rounded up. --exact gives fractions.
    """
  expect_report("", river, exit_code: 1, report)
}

test "a branch that doesn't say what it carries is dry if the others carry 100%" {
  river = """
    dam Top Dam
    wetland Marsh: needs 10
    stretch Gorge: from Top Dam, to Fork
    stretch Main: from Fork, to Sea, carries 100%
    stretch Creek: from Fork, to Marsh
    end Sea
    """
  report = """
    The target of 10 ML/day at Marsh can't be reached.
    Limiting stretch: Creek, from Fork to Marsh, carries none of the river's water.
    The most that can arrive is 0.00 ML/day, from a release of 0.00 ML/day.

    Where the water goes (ML/day)
        Released from Top Dam  0.00
      Total in                 0.00
        Delivered to Marsh     0.00
      Total out                0.00

    Release and arrival (ML/day). Gain is the share of extra water that arrives.
          Release  Arrival   Gain  Some of the extra is
      0.00 and up     0.00  0.00%

    Where extra water achieves nothing (ML/day)
          Release  Arrival        Extra water is
      0.00 and up  stays at 0.00  lost on the way

    Figures are rounded, and the release at the top is rounded up. --exact gives fractions.
    """
  expect_report("", river, exit_code: 1, report)
}

test "a choked channel isn't named if it only feeds the wetland through a user's returns" {
  river = """
    dam Top Dam
    wetland Marsh: needs 100
    stretch Main: from Top Dam, to Marsh, spills 100% above 50
    stretch Channel: from Top Dam, to Farm, carries 50%, spills 100% above 20
    end Farm
    user Rice: at Farm, rank 1, takes up to 200, returns 50% to Marsh
    """
  report = """
    The target of 100 ML/day at Marsh can't be reached.
    Limiting stretch: Main, from Top Dam to Marsh, spills everything above 50 ML/day.
    The most that can arrive is 60.00 ML/day, from a release of 100.00 ML/day.

    Where the water goes (ML/day)
        Released from Top Dam  100.00
      Total in                 100.00
        Delivered to Marsh      60.00
        Consumed by Rice        10.00
        Spilled from Channel    30.00
      Total out                100.00

    Users (ML/day)
      Rank  User  Entitlement  Takes  Returns
         1  Rice       200.00  20.00    10.00

    Release and arrival (ML/day). Gain is the share of extra water that arrives.
              Release         Arrival    Gain  Some of the extra is
        0.00 to 40.00   0.00 to 30.00  75.00%  taken by Rice
      40.00 to 100.00  30.00 to 60.00  50.00%  spilled from Channel
        100.00 and up           60.00   0.00%  spilled from Main, Channel

    Where extra water achieves nothing (ML/day)
            Release  Arrival         Extra water is
      100.00 and up  stays at 60.00  spilled from Main, Channel

    Figures are rounded, and the release at the top is rounded up. --exact gives fractions.
    """
  expect_report("", river, exit_code: 1, report)
}
