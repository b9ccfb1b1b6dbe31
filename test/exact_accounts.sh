#!/bin/sh
# Runs the built program on 100 stretches and 50 users, and checks that the exact accounts balance.
. "$(dirname "$0")/helpers.sh"

ranks=100 max_take=200 max_drain=2
stem 100 50 "$ranks" "$max_take" "$max_drain" > river

check 0 --exact river
expect_line '    Delivered to P100  *500'

total_in=$(awk '/^  Total in/ { print $3 }' out)
total_out=$(awk '/^  Total out/ { print $3 }' out)
test -n "$total_in"
test "$total_in" = "$total_out"

# A step adds its line, and changes nothing else.
mv out without_steps
sed 's/^dam P0$/dam P0: opens in steps of 50/' river | check 0 --exact
sed -n 2p out | grep -q '^Set the gates to [0-9,]*[05]0 ML/day to meet the target: '
sed 2d out | cmp - without_steps

# With a small outlet, many users go short, so the check of their ranks runs at full size too.
sed 's/^dam P0$/dam P0: releases at most 1000/' river | check 1
expect_line 'Limiting stretch: the outlet of P0 passes at most 1,000 ML/day.*'
