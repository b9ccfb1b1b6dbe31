#!/bin/sh
# Runs the built program on a valley whose users drain back to the river. No run may take minutes.
set -eu

# In seconds of processor time, which is several times what any one run should need.
ulimit -t 60

# This has 50 stretches and 1,500 users, half of whom are on creeks that leave the river and end.
draw() {
  awk 'function below(n) { seed = seed * 16807 % 2147483647; return seed % n }
  BEGIN { seed = 1
    print "dam P0\nwetland P33: needs 500"
    for (i = 0; i < 33; i++) {
      printf "stretch S%d: from P%d, to P%d, loses 1.%d%%\n", i, i, i + 1, below(10)
      if (i % 2) continue
      printf "stretch C%d: from P%d, to E%d, carries 2.%d%%, loses 5%%\n", i, i, i, below(10)
      print "end E" i
    }
    for (i = 0; i < 1500; i++) {
      at = below(33)
      printf "user U%d: at %s%d", i, (at % 2 ? "P" : "E"), at
      printf ", rank %d, takes up to %d", 1 + below(3), 1 + below(30)
      printf ", returns %d%% to P%d\n", below(40), at + 1 + below(33 - at)
    } }'
}

# Runs the program on standard input, and checks the exit code and the whole report's checksum.
check() {
  code=0
  "$PROGRAM" > out || code=$?
  if [ "$code" != "$1" ] || [ "$(cksum < out)" != "$2" ]; then
    echo "expected exit code $1 and checksum $2, but got $code and: $(head -n 3 out)"
    exit 1
  fi
}

draw | check 0 '2472164665 507144'

# With a licence, the valley is also worked out without it.
{ draw; echo 'licence L: rank 2'; } | check 0 '2051665271 507313'

# A drought, where the shortages are explained at twice as many releases.
draw | sed 's/^dam P0/&: releases at most 800/' | check 1 '1398445141 72964'

# The creeks join the river again.
draw | awk '/^end E/ { i = substr($2, 2); $0 = "stretch J" i ": from E" i ", to P" (i + 1) } 1' |
  check 0 '1483625554 195207'
