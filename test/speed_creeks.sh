#!/bin/sh
# Runs the built program on a valley whose users drain back to the river. No run may take minutes.
. "$(dirname "$0")/helpers.sh"

# In seconds of processor time, which is several times what any one run should need.
ulimit -t 60

# This has 50 stretches and 1,500 users, half of whom are on creeks that leave the river and end.
valley() {
  draw '
    print "dam P0\nwetland P33: needs 500"
    for (i = 0; i < 33; i++) {
      printf "stretch S%d: from P%d, to P%d, loses 1.%d%%\n", i, i, i + 1, below(10)
      if (i % 2) continue
      printf "stretch C%d: from P%d, to E%d, carries 2.%d%%, loses 5%%\n", i, i, i, below(10)
      print "end E" i
    }
    for (i = 0; i < 1500; i++) {
      at = below(33)
      printf "user U%d: at %s%d", i, (at % 2 ? "P" : "E"), at
      printf ", rank %d, takes up to %d", 1 + below(3), 1 + below(30)
      printf ", returns %d%% to P%d\n", below(40), at + 1 + below(33 - at)
    }'
}

valley | check 0
expect_checksum '2472164665 507144'

# With a licence, the valley is also worked out without it.
{ valley; echo 'licence L: rank 2'; } | check 0
expect_checksum '2051665271 507313'

# A drought, where the shortages are explained at twice as many releases.
valley | sed 's/^dam P0/&: releases at most 800/' | check 1
expect_checksum '1398445141 72964'

# The creeks join the river again.
valley | awk '/^end E/ { i = substr($2, 2); $0 = "stretch J" i ": from E" i ", to P" (i + 1) } 1' |
  check 0
expect_checksum '1483625554 195207'
