#!/bin/sh
# Runs the built program on a long river with a spill on every reach. No run may take minutes.
. "$(dirname "$0")/helpers.sh"

# In seconds of processor time, which is several times what any one run should need.
ulimit -t 60

# This has 300 stretches, 150 users and a licence. Most of its spills are above the outlet's limit.
spilling_river() {
  draw '
    print "dam P0: releases at most 6000\nwetland P263: needs 500\nlicence L: rank 2"
    for (i = 0; i < 263; i++) {
      printf "stretch S%d: from P%d, to P%d, loses 0.%d%%", i, i, i + 1, 1 + below(5)
      printf ", spills %d%% above %d\n", 5 + below(36), 4000 + 100 * below(260)
      if (i % 7 == 3 && i < 260)
        print "stretch B" i ": from P" i ", to P" (i + 4) ", carries 15%, loses 3%"
    }
    for (i = 0; i < 150; i++) {
      at = below(263)
      printf "user U%d: at P%d, rank %d, takes up to %d", i, at, 1 + below(3), 1 + below(30)
      printf ", returns %d%% to P%d\n", below(40), at + below(2)
    }'
}

spilling_river | check 0
expect_checksum '2402730270 30255'

# The target needs more than the outlet passes, so some of those spills count.
spilling_river | sed 's/needs 500/needs 2000/' | check 1
expect_checksum '800351630 24746'

# With no limit on the outlet, each spill has a row in the report.
spilling_river | sed 's/^dam P0.*/dam P0/' | check 0
expect_checksum '4050676730 274062'

# No release gets past a choke, and it takes the whole curve to know that.
spilling_river | sed 's/^\(stretch S262:.*spills\).*/\1 100% above 400/' | check 1
expect_checksum '1178367062 30307'
