#!/bin/sh
# Runs the built program on large rivers of several shapes. None may take minutes.
. "$(dirname "$0")/helpers.sh"

# In seconds of processor time, which is several times what any one run should need.
ulimit -t 40

# Draws a river with this many stretches and users, and with anabranches, spills and drains.
stem() {
  draw '
    print "dam P0\nwetland P" stretches ": needs 500"
    for (i = 0; i < stretches; i++) {
      printf "stretch S%d: from P%d, to P%d, loses %.1f%%", i, i, i + 1, below(30) / 10
      if (i % 5 == 2) printf ", spills %d%%", 5 + below(30)
      if (i % 5 == 2) printf " above %d", 2000 + below(18000)
      print ""
      if (i % 7 == 3 && i + 4 <= stretches) {
        print "stretch B" i ": from P" i ", to P" (i + 4) ", carries 15%, loses 6%"
      }
    }

    for (i = 0; i < users; i++) {
      at = below(stretches)
      printf "user U%d: at P%d, rank %d", i, at, 1 + below(3)
      printf ", takes up to %.1f", below(400) / 10
      printf ", returns %d%%", below(40)
      printf " to P%d\n", at + below(2)
    }' -v stretches="$1" -v users="$2"
}

# A whole valley's users.
stem 50 900 | check 0
expect_line '    Delivered to P50  *500\.00'

# A long river, whose fractions have hundreds of digits.
stem 280 140 | check 0
expect_line '    Delivered to P280  *500\.00'

# A drought, where most users are short and each shortage has to be explained.
stem 50 700 | sed 's/^dam P0$/dam P0: releases at most 1000/' | check 1
expect_line 'Limiting stretch: the outlet of P0 passes at most 1,000 ML/day.*'

# The wetland holds hundreds of licences, so the river is also worked out without them.
{
  stem 50 400
  awk 'BEGIN { for (i = 0; i < 300; i++) print "licence L" i ": rank " (1 + i % 2) ", protects 2" }'
} | check 0
expect_line 'Takes that the licences change (ML/day)'
