// Whole reports that show what licences change.
import server/scenarios
import ../main { expect_report }
import ../samples { peaked_description }

with scenarios

const lachlan = """
  dam Wyangala: releases at most 2600
  wetland Great Cumbung Swamp: needs 400
  stretch Cowra reach: from Wyangala, to Cowra, loses 2%
  stretch Forbes reach: from Cowra, to Forbes, loses 5%
  stretch Jemalong reach: from Forbes, to Jemalong, loses 3%
  stretch Island Creek: from Jemalong, to Condobolin, carries 30%, spills 100% above 600, loses 14%
  stretch Condobolin reach: from Jemalong, to Condobolin, loses 8%
  stretch Brewster reach: from Condobolin, to Willandra Weir, loses 12%
  stretch Willandra Creek: from Willandra Weir, to Willandra, carries 8%, loses 40%
  stretch Hillston reach: from Willandra Weir, to Hillston, spills 35% above 2400, loses 6%
  stretch Booligal reach: from Hillston, to Booligal, spills 45% above 1200, loses 18%
  stretch Corrong reach: from Booligal, to Great Cumbung Swamp, spills 100% above 700, loses 22%
  end Willandra
  inflow Belubula: at Forbes, brings 60
  user Cowra town: at Cowra, rank 1, takes up to 12, returns 35%
  user Forbes town: at Forbes, rank 1, takes up to 10, returns 35%
  user Hillston town: at Hillston, rank 1, takes up to 3
  user Willandra stock: at Willandra, rank 1, takes up to 20
  user Hillston citrus: at Hillston, rank 2, takes up to 120
  user Jemalong Irrigation: at Jemalong, rank 3, takes up to 600, returns 8% to Condobolin
  user Condobolin cotton: at Condobolin, rank 3, takes up to 350
  user Hillston cotton: at Hillston, rank 3, takes up to 500
  licence Swamp reserve: rank 2
  """

const lachlan_report = """
  Release 1,157.76 ML/day from Wyangala to get 400 ML/day to Great Cumbung Swamp.
  Without licences, it would take 3,067.56 ML/day.

  Where the water goes (ML/day)
      Released from Wyangala            1,157.76
      Flowing in from Belubula             60.00
    Total in                            1,217.76
      Delivered to Great Cumbung Swamp    400.00
      Consumed by Cowra town                7.80
      Consumed by Forbes town               6.50
      Consumed by Hillston town             3.00
      Consumed by Hillston citrus         120.00
      Consumed by Willandra stock          20.00
      Lost along Cowra reach               23.16
      Lost along Forbes reach              56.34
      Lost along Jemalong reach            33.72
      Lost along Island Creek              45.79
      Lost along Condobolin reach          61.05
      Lost along Brewster reach           118.01
      Lost along Willandra Creek           27.69
      Lost along Hillston reach            47.77
      Lost along Booligal reach           112.57
      Lost along Corrong reach            112.82
      Lost past the end at Willandra       21.54
    Total out                           1,217.76

  Users (ML/day)
    Rank  User                 Entitlement   Takes  Returns
       1  Cowra town                 12.00   12.00     4.20
       1  Forbes town                10.00   10.00     3.50
       1  Hillston town               3.00    3.00     0.00
       1  Willandra stock            20.00   20.00     0.00
       2  Hillston citrus           120.00  120.00     0.00
       3  Jemalong Irrigation       600.00    0.00     0.00
       3  Condobolin cotton         350.00    0.00     0.00
       3  Hillston cotton           500.00    0.00     0.00

  Licences (ML/day)
    Rank  Licence        Covers    Gets
       2  Swamp reserve  400.00  400.00

  Takes that the licences change (ML/day)
    User                 Without  With
    Jemalong Irrigation   600.00  0.00
    Condobolin cotton      16.71  0.00
    Hillston cotton       237.33  0.00

  Release and arrival (ML/day). Gain is the share of extra water that arrives.
                 Release           Arrival    Gain  Some of the extra is
           0.00 to 12.24              0.00   0.00%  taken by Cowra town, Willandra stock, Hillston citrus
         12.24 to 148.91              0.00   0.00%  taken by Willandra stock, Hillston citrus
        148.91 to 531.76    0.00 to 151.80  39.65%  taken by Willandra stock
      531.76 to 1,157.76  151.80 to 400.00  39.65%
    1,157.76 to 1,763.23            400.00   0.00%  taken by Jemalong Irrigation
    1,763.23 to 2,192.91            400.00   0.00%  taken by Condobolin cotton
    2,192.91 to 2,600.00            400.00   0.00%  taken by Hillston cotton

  Where extra water achieves nothing (ML/day)
                 Release  Arrival          Extra water is
          0.00 to 148.91  stays at 0.00    taken by Cowra town, Willandra stock, Hillston citrus
    1,157.76 to 2,600.00  stays at 400.00  taken by Jemalong Irrigation, Condobolin cotton, Hillston cotton

  Figures are rounded, and the release at the top is rounded up. --exact gives fractions.
  """

test "a licence on the Lachlan brings the target within the outlet" {
  expect_report("", lachlan, exit_code: 0, lachlan_report)
}

test "users on the Lachlan take all of the extra that a gate setting releases" {
  river = lachlan.replace("releases at most 2600", "releases at most 2600, opens in steps of 50")
  gates_line = "Set the gates to 1,200 ML/day to meet the target: 400.00 ML/day will arrive."
  report = lachlan_report.replace("Without licences,", "{gates_line}\nWithout licences,")
  expect report != lachlan_report
  expect_report("", river, exit_code: 0, report)
}

test "a licence reaches a target that no release would reach without it" {
  river = """
    dam Top Dam
    wetland Marsh: needs 90
    stretch Choke: from Top Dam, to Weir, spills 100% above 150
    stretch Tail: from Weir, to Marsh, loses 10%
    user Town: at Weir, rank 1, takes up to 20
    user Cotton: at Weir, rank 3, takes up to 100
    licence Reserve: rank 2
    """
  report = """
    Release 120.00 ML/day from Top Dam to get 90 ML/day to Marsh.
    Without licences, no release would reach it.

    Where the water goes (ML/day)
        Released from Top Dam  120.00
      Total in                 120.00
        Delivered to Marsh      90.00
        Consumed by Town        20.00
        Lost along Tail         10.00
      Total out                120.00

    Users (ML/day)
      Rank  User    Entitlement  Takes  Returns
         1  Town          20.00  20.00     0.00
         3  Cotton       100.00   0.00     0.00

    Licences (ML/day)
      Rank  Licence  Covers   Gets
         2  Reserve   90.00  90.00

    Takes that the licences change (ML/day)
      User    Without  With
      Cotton   100.00  0.00

    Release and arrival (ML/day). Gain is the share of extra water that arrives.
               Release        Arrival    Gain  Some of the extra is
         0.00 to 20.00           0.00   0.00%  taken by Town
       20.00 to 120.00  0.00 to 90.00  90.00%
      120.00 to 150.00          90.00   0.00%  taken by Cotton
         150.00 and up          90.00   0.00%  spilled from Choke

    Where extra water achieves nothing (ML/day)
            Release  Arrival         Extra water is
      0.00 to 20.00  stays at 0.00   taken by Town
      120.00 and up  stays at 90.00  taken by Cotton; spilled from Choke

    Figures are rounded, and the release at the top is rounded up. --exact gives fractions.
    """
  expect_report("", river, exit_code: 0, report)
}

test "two licences share a target that can't be reached" {
  river = """
    dam Top Dam: releases at most 150
    wetland Marsh: needs 100
    stretch Gorge: from Top Dam, to Weir
    stretch Tail: from Weir, to Marsh, loses 20%
    user Citrus: at Weir, rank 2, takes up to 50
    licence General security: rank 2, protects 500
    user Cotton: at Weir, rank 2, takes up to 200
    licence High security: rank 1, protects 40
    """
  report = """
    The target of 100 ML/day at Marsh can't be reached.
    Limiting stretch: the outlet of Top Dam passes at most 150 ML/day, and it would take 175.00 ML/day.
    The most that can arrive is 80.00 ML/day, from a release of 150.00 ML/day.
    Without licences, the most that can arrive is 0.00 ML/day.

    Where the water goes (ML/day)
        Released from Top Dam  150.00
      Total in                 150.00
        Delivered to Marsh      80.00
        Consumed by Citrus      50.00
        Lost along Tail         20.00
      Total out                150.00

    Users (ML/day)
      Rank  User    Entitlement  Takes  Returns
         2  Citrus        50.00  50.00     0.00
         2  Cotton       200.00   0.00     0.00

    Licences (ML/day)
      Rank  Licence           Covers   Gets
         1  High security      40.00  40.00
         2  General security   60.00  40.00

    Takes that the licences change (ML/day)
      User    Without  With
      Cotton   100.00  0.00

    Release and arrival (ML/day). Gain is the share of extra water that arrives.
               Release         Arrival    Gain  Some of the extra is
         0.00 to 50.00   0.00 to 40.00  80.00%
       50.00 to 100.00           40.00   0.00%  taken by Citrus
      100.00 to 150.00  40.00 to 80.00  80.00%

    Where extra water achieves nothing (ML/day)
              Release  Arrival         Extra water is
      50.00 to 100.00  stays at 40.00  taken by Citrus

    Figures are rounded, and the release at the top is rounded up. --exact gives fractions.
    """
  expect_report("", river, exit_code: 1, report)
}

test "the curve keeps one row as one licence fills and the next begins" {
  river = """
    dam Top Dam
    wetland Marsh: needs 100
    stretch Gorge: from Top Dam, to Weir
    stretch Tail: from Weir, to Marsh, loses 20%
    licence State: rank 1, protects 10
    licence Commonwealth: rank 1, protects 30
    user Cotton: at Weir, rank 2, takes up to 200
    """
  report = """
    Release 325.00 ML/day from Top Dam to get 100 ML/day to Marsh.
    Without licences, it would take 325.00 ML/day.

    Where the water goes (ML/day)
        Released from Top Dam  325.00
      Total in                 325.00
        Delivered to Marsh     100.00
        Consumed by Cotton     200.00
        Lost along Tail         25.00
      Total out                325.00

    Users (ML/day)
      Rank  User    Entitlement   Takes  Returns
         2  Cotton       200.00  200.00     0.00

    Licences (ML/day)
      Rank  Licence       Covers   Gets
         1  State          10.00  10.00
         1  Commonwealth   30.00  30.00

    The licences change no user's take.

    Release and arrival (ML/day). Gain is the share of extra water that arrives.
              Release        Arrival    Gain  Some of the extra is
        0.00 to 50.00  0.00 to 40.00  80.00%
      50.00 to 250.00          40.00   0.00%  taken by Cotton
        250.00 and up   40.00 and up  80.00%

    Where extra water achieves nothing (ML/day)
              Release  Arrival         Extra water is
      50.00 to 250.00  stays at 40.00  taken by Cotton

    Figures are rounded, and the release at the top is rounded up. --exact gives fractions.
    """
  expect_report("", river, exit_code: 0, report)
}

test "a licence relies on a junior's returned water" {
  river = """
    dam Top Dam
    wetland Marsh: needs 40
    stretch Gorge: from Top Dam, to Weir
    stretch Sandy reach: from Weir, to Marsh, loses 70%
    licence Reserve: rank 1
    user Cotton: at Weir, rank 2, takes up to 100
    user Rice: at Weir, rank 3, takes up to 50, returns 60% to Marsh
    """
  report = """
    Release 250/3 ML/day from Top Dam to get 40 ML/day to Marsh.
    Without licences, it would take 550/3 ML/day.

    Where the water goes (ML/day)
        Released from Top Dam   250/3
      Total in                  250/3
        Delivered to Marsh         40
        Consumed by Rice           20
        Lost along Sandy reach   70/3
      Total out                 250/3

    Users (ML/day)
      Rank  User    Entitlement  Takes  Returns
         2  Cotton          100      0        0
         3  Rice             50     50       30

    Licences (ML/day)
      Rank  Licence  Covers  Gets
         1  Reserve      40    40

    Takes that the licences change (ML/day)
      User    Without  With
      Cotton    250/3     0
      Rice          0    50

    Release and arrival (ML/day). Gain is the share of extra water that arrives.
             Release    Arrival  Gain  Some of the extra is
             0 to 50    0 to 30   60%  taken by Rice
         50 to 250/3   30 to 40   30%
      250/3 to 550/3         40    0%  taken by Cotton
        550/3 and up  40 and up   30%

    Where extra water achieves nothing (ML/day)
             Release  Arrival      Extra water is
      250/3 to 550/3  stays at 40  taken by Cotton
    """
  expect_report("--exact", river, exit_code: 0, report)
}

test "a licence needs no release, and leaves the next nothing to cover" {
  river = """
    dam Top Dam
    wetland Marsh: needs 50
    stretch Gorge: from Top Dam, to Weir
    stretch Tail: from Weir, to Marsh
    inflow Creek: at Weir, brings 80
    licence Reserve: rank 1, protects 70
    licence Spare: rank 1
    user Cotton: at Weir, rank 2, takes up to 100
    """
  report = """
    No release is needed: Marsh gets its 50 ML/day without one.
    Without licences, it would take 70.00 ML/day.

    Where the water goes (ML/day)
        Released from Top Dam   0.00
        Flowing in from Creek  80.00
      Total in                 80.00
        Delivered to Marsh     50.00
        Consumed by Cotton     30.00
      Total out                80.00

    Users (ML/day)
      Rank  User    Entitlement  Takes  Returns
         2  Cotton       100.00  30.00     0.00

    Licences (ML/day)
      Rank  Licence  Covers   Gets
         1  Reserve   50.00  50.00
         1  Spare      0.00   0.00

    Takes that the licences change (ML/day)
      User    Without   With
      Cotton    80.00  30.00

    Release and arrival (ML/day). Gain is the share of extra water that arrives.
            Release       Arrival     Gain  Some of the extra is
      0.00 to 70.00         50.00    0.00%  taken by Cotton
       70.00 and up  50.00 and up  100.00%

    Where extra water achieves nothing (ML/day)
            Release  Arrival         Extra water is
      0.00 to 70.00  stays at 50.00  taken by Cotton

    Figures are rounded, and the release at the top is rounded up. --exact gives fractions.
    """
  expect_report("", river, exit_code: 0, report)
}

test "the release without licences is only safe as a fraction" {
  river = peaked_description(needs: "10", gorge_loses: "10%", orchard_rank: 3)
    + "\nlicence Reserve: rank 2"
  report = """
    Release 44.45 ML/day from Top Dam to get 10 ML/day to Marsh.
    Without licences, it would take about 44.44 ML/day (exactly 400/9).

    Where the water goes (ML/day)
        Released from Top Dam    44.44
      Total in                   44.44
        Delivered to Marsh       10.00
        Consumed by Town supply  30.00
        Lost along Gorge          4.44
      Total out                  44.44

    Users (ML/day)
      Rank  User         Entitlement  Takes  Returns
         1  Town supply        30.00  30.00     0.00
         3  Orchard           100.00   0.00     0.00

    Licences (ML/day)
      Rank  Licence  Covers   Gets
         2  Reserve   10.00  10.00

    The licences change no user's take.

    Release and arrival (ML/day). Gain is the share of extra water that arrives.
              Release        Arrival    Gain  Some of the extra is
        0.00 to 44.44  0.00 to 10.00  22.50%  taken by Town supply
      44.44 to 266.67          10.00   0.00%  taken by Orchard
        266.67 and up   10.00 and up  22.50%

    Where extra water achieves nothing (ML/day)
              Release  Arrival         Extra water is
      44.44 to 266.67  stays at 10.00  taken by Orchard

    Figures are rounded, and a release after "about" is rounded down. --exact gives fractions.
    """
  expect_report("", river, exit_code: 0, report)
}

test "a spill above the outlet's limit still counts in what it would take" {
  river = """
    dam Top Dam: releases at most 200
    wetland Marsh: needs 250
    licence Reserve: rank 1
    stretch Gorge: from Top Dam, to Weir, spills 50% above 300
    stretch Flats: from Weir, to Marsh, spills 20% above 210
    inflow Creek: at Weir, brings 100
    user Cotton: at Weir, rank 2, takes up to 400
    """
  report = """
    Release 160.00 ML/day from Top Dam to get 250 ML/day to Marsh.
    Without licences, it would take 820.00 ML/day.

    Where the water goes (ML/day)
        Released from Top Dam  160.00
        Flowing in from Creek  100.00
      Total in                 260.00
        Delivered to Marsh     250.00
        Spilled from Flats      10.00
      Total out                260.00

    Users (ML/day)
      Rank  User    Entitlement  Takes  Returns
         2  Cotton       400.00   0.00     0.00

    Licences (ML/day)
      Rank  Licence  Covers    Gets
         1  Reserve  250.00  250.00

    Takes that the licences change (ML/day)
      User    Without  With
      Cotton   260.00  0.00

    Release and arrival (ML/day). Gain is the share of extra water that arrives.
               Release           Arrival     Gain  Some of the extra is
        0.00 to 110.00  100.00 to 210.00  100.00%
      110.00 to 160.00  210.00 to 250.00   80.00%  spilled from Flats
      160.00 to 200.00            250.00    0.00%  taken by Cotton

    Where extra water achieves nothing (ML/day)
               Release  Arrival          Extra water is
      160.00 to 200.00  stays at 250.00  taken by Cotton

    Figures are rounded, and the release at the top is rounded up. --exact gives fractions.
    """
  expect_report("", river, exit_code: 0, report)
}
