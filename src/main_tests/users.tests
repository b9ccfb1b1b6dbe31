// Whole reports that show how users on side creeks share the water.
import server/scenarios
import ../main { expect_report }

with scenarios

test "users on creeks drain back to the river" {
  river = """
    dam P0
    wetland P3: needs 50
    stretch S0: from P0, to P1, loses 1.5%
    stretch C0: from P0, to E0, carries 2.5%, loses 5%
    end E0
    stretch S1: from P1, to P2, loses 1.2%
    stretch S2: from P2, to P3, loses 1.8%
    stretch C2: from P2, to E2, carries 2.1%, loses 5%
    end E2
    user U0: at E0, rank 2, takes up to 4, returns 30% to P2
    user U1: at P1, rank 1, takes up to 20, returns 10% to P3
    user U2: at E2, rank 1, takes up to 3, returns 25% to P3
    user U3: at E0, rank 3, takes up to 6, returns 39% to P1
    user U4: at P1, rank 3, takes up to 12, returns 20% to P2
    user U5: at E2, rank 2, takes up to 5, returns 5% to P3
    """
  report = """
    Release 72.48 ML/day from P0 to get 50 ML/day to P3.

    Where the water goes (ML/day)
        Released from P0  72.47
      Total in            72.47
        Delivered to P3   50.00
        Consumed by U3     1.05
        Consumed by U1    18.00
        Consumed by U2     0.74
        Lost along S0      1.06
        Lost along C0     0.091
        Lost along S1      0.60
        Lost along S2      0.88
        Lost along C2     0.052
      Total out           72.47

    Users (ML/day)
      Rank  User  Entitlement  Takes  Returns
         1  U1          20.00  20.00     2.00
         1  U2           3.00   0.99     0.25
         2  U0           4.00   0.00     0.00
         2  U5           5.00   0.00     0.00
         3  U3           6.00   1.72     0.67
         3  U4          12.00   0.00     0.00

    Release and arrival (ML/day). Gain is the share of extra water that arrives.
               Release           Arrival    Gain  Some of the extra is
         0.00 to 20.63      0.00 to 2.00   9.70%  taken by U1, U3
       20.63 to 177.59    2.00 to 147.32  92.58%  taken by U2, U3
      177.59 to 177.95            147.32   0.00%  taken by U0
      177.95 to 421.05  147.32 to 371.45  92.20%  taken by U5, U3
      421.05 to 439.74  371.45 to 388.51  91.32%  taken by U5
      439.74 to 449.71            388.51   0.00%  taken by U4
         449.71 and up     388.51 and up  91.22%

    Where extra water achieves nothing (ML/day)
               Release  Arrival          Extra water is
      177.59 to 177.95  stays at 147.32  taken by U0
      439.74 to 449.71  stays at 388.51  taken by U4

    Figures are rounded, and the release at the top is rounded up. --exact gives fractions.
    """
  expect_report("", river, exit_code: 0, report)
}

test "a small senior on a side creek stops a junior above it from taking anything" {
  river = """
    dam Top Dam
    wetland Marsh: needs 100
    stretch Gorge: from Top Dam, to Weir
    stretch Creek: from Weir, to Village, carries 1%
    stretch Tail: from Weir, to Marsh
    end Village
    user Town: at Village, rank 1, takes up to 10
    user Cotton: at Weir, rank 2, takes up to 500
    """
  report = """
    Release 101.02 ML/day from Top Dam to get 100 ML/day to Marsh.

    Where the water goes (ML/day)
        Released from Top Dam  101.01
      Total in                 101.01
        Delivered to Marsh     100.00
        Consumed by Town         1.01
      Total out                101.01

    Users (ML/day)
      Rank  User    Entitlement  Takes  Returns
         1  Town          10.00   1.01     0.00
         2  Cotton       500.00   0.00     0.00

    Release and arrival (ML/day). Gain is the share of extra water that arrives.
                   Release         Arrival    Gain  Some of the extra is
          0.00 to 1,000.00  0.00 to 990.00  99.00%  taken by Town
      1,000.00 to 1,500.00          990.00   0.00%  taken by Cotton
           1,500.00 and up   990.00 and up  99.00%

    Where extra water achieves nothing (ML/day)
                   Release  Arrival          Extra water is
      1,000.00 to 1,500.00  stays at 990.00  taken by Cotton

    Figures are rounded, and the release at the top is rounded up. --exact gives fractions.
    """
  expect_report("", river, exit_code: 0, report)
}
