#!/bin/sh
# Runs the built program on stems with many users, stretches or licences. No run may take minutes.
. "$(dirname "$0")/helpers.sh"

# In seconds of processor time, which is several times what any one run should need.
ulimit -t 40

# A whole valley's users.
stem 50 900 | check 0
expect_line '    Delivered to P50  *500\.00'

# A long river, whose fractions have hundreds of digits.
stem 280 140 | check 0
expect_line '    Delivered to P280  *500\.00'

# A drought, where most users are short and each shortage has to be explained.
stem 50 700 | sed 's/^dam P0$/dam P0: releases at most 1000/' | check 1
expect_line 'Limiting stretch: the outlet of P0 passes at most 1,000 ML/day.*'

# The wetland holds hundreds of licences, so the river is also worked out without them.
{
  stem 50 400
  awk 'BEGIN { for (i = 0; i < 300; i++) print "licence L" i ": rank " (1 + i % 2) ", protects 2" }'
} | check 0
expect_line 'Takes that the licences change (ML/day)'
