#!/bin/sh
# Runs the built program on a long river with a spill on every reach. No run may take minutes.
set -eu

# In seconds of processor time, which is several times what any one run should need.
ulimit -t 60

# This has 300 stretches, 150 users and a licence. Most of its spills are above the outlet's limit.
draw() {
  awk 'function below(n) { seed = seed * 16807 % 2147483647; return seed % n }
  BEGIN { seed = 1
    print "dam P0: releases at most 6000\nwetland P263: needs 500\nlicence L: rank 2"
    for (i = 0; i < 263; i++) {
      printf "stretch S%d: from P%d, to P%d, loses 0.%d%%", i, i, i + 1, 1 + below(5)
      printf ", spills %d%% above %d\n", 5 + below(36), 4000 + 100 * below(260)
      if (i % 7 == 3 && i < 260)
        print "stretch B" i ": from P" i ", to P" (i + 4) ", carries 15%, loses 3%"
    }
    for (i = 0; i < 150; i++) {
      at = below(263)
      printf "user U%d: at P%d, rank %d, takes up to %d", i, at, 1 + below(3), 1 + below(30)
      printf ", returns %d%% to P%d\n", below(40), at + below(2)
    } }'
}

# Runs the program on standard input, and checks the exit code and the whole report's checksum.
check() {
  code=0
  "$PROGRAM" > out || code=$?
  if [ "$code" != "$1" ] || [ "$(cksum < out)" != "$2" ]; then
    echo "expected exit code $1 and checksum $2, but got $code and: $(head -n 3 out)"
    exit 1
  fi
}

draw | check 0 '2402730270 30255'

# The target needs more than the outlet passes, so some of those spills count.
draw | sed 's/needs 500/needs 2000/' | check 1 '800351630 24746'

# With no limit on the outlet, each spill has a row in the report.
draw | sed 's/^dam P0.*/dam P0/' | check 0 '4050676730 274062'

# No release gets past a choke, and it takes the whole curve to know that.
draw | sed 's/^\(stretch S262:.*spills\).*/\1 100% above 400/' | check 1 '1178367062 30307'
