Release 3,860.93 ML/day from Burrendong to get 1,500 ML/day to Macquarie Marshes.

Where the water goes (ML/day)
    Released from Burrendong         3,860.93
    Flowing in from Talbragar River    150.00
  Total in                           4,010.93
    Delivered to Macquarie Marshes   1,500.00
    Consumed by Dubbo town              60.00
    Consumed by Narromine cotton       700.00
    Consumed by Warren pasture         240.00
    Consumed by Nyngan town             60.00
    Lost along Upper river             154.44
    Lost along Middle river            309.65
    Lost along Gunningbar Creek        124.34
    Spilled from Lower river           473.68
    Lost along Lower river              75.79
    Lost past the end at Nyngan        313.03
  Total out                          4,010.93

Users (ML/day)
  Rank  User              Entitlement   Takes  Returns
     1  Dubbo town             100.00  100.00    40.00
     2  Nyngan town             60.00   60.00     0.00
     3  Narromine cotton       700.00  700.00     0.00
     4  Warren pasture         300.00  300.00    60.00

Release and arrival (ML/day). Gain is the share of extra water that arrives.
               Release               Arrival    Gain  Some of the extra is
        0.00 to 369.21       61.56 to 304.00  65.66%  taken by Nyngan town
    369.21 to 1,098.38                304.00   0.00%  taken by Narromine cotton
  1,098.38 to 1,445.60      304.00 to 364.00  17.28%  taken by Warren pasture
  1,445.60 to 2,718.75    364.00 to 1,200.00  65.66%
  2,718.75 to 5,764.56  1,200.00 to 2,000.00  26.27%  spilled from Lower river
  5,764.56 to 8,000.00              2,000.00   0.00%  spilled from Lower river, Marebone choke

Where extra water achieves nothing (ML/day)
               Release  Arrival            Extra water is
    369.21 to 1,098.38  stays at 304.00    taken by Narromine cotton
  5,764.56 to 8,000.00  stays at 2,000.00  spilled from Lower river, Marebone choke

Figures are rounded, and the release at the top is rounded up. --exact gives fractions.
