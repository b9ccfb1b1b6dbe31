#!/bin/sh
# Runs the built program on 100 stretches in a row, with anabranches, spills and 50 users.
set -eu

awk 'BEGIN {
  print "dam P0\nwetland P100: needs 500"
  for (i = 0; i < 100; i++) {
    spill = i % 5 == 2 ? ", spills " (5 + i % 30) "% above " (2000 + i * 7919 % 18000) : ""
    print "stretch S" i ": from P" i ", to P" (i + 1) ", loses " (i % 3) "." (i % 7) "%" spill
    if (i % 7 == 3) print "stretch B" i ": from P" i ", to P" (i + 4) ", carries 15%, loses 6%"
    if (i % 2 == 0) {
      print "user U" i ": at P" i ", rank " (1 + i * 37 % 100) ", takes up to " (10 + i) \
        ", returns " (i % 40) "% to P" (i + i % 3)
    }
  }
}' > river

"$PROGRAM" --exact river > out
grep -q '^    Delivered to P100  *500$' out

total_in=$(awk '/^  Total in/ { print $3 }' out)
total_out=$(awk '/^  Total out/ { print $3 }' out)
test -n "$total_in"
test "$total_in" = "$total_out"

# With a small outlet, many users go short, so the check of their ranks runs at full size too.
code=0
sed 's/^dam P0$/dam P0: releases at most 1000/' river | "$PROGRAM" > out || code=$?
test "$code" = 1
grep -q '^Limiting stretch: the outlet of P0 passes at most 1,000 ML/day' out

# A step adds its line, and changes nothing else.
sed 's/^dam P0$/dam P0: opens in steps of 50/' river | "$PROGRAM" --exact > stepped
sed -n 2p stepped | grep -q '^Set the gates to [0-9,]*[05]0 ML/day to meet the target: '
"$PROGRAM" --exact river > out
sed 2d stepped | cmp - out
