#!/bin/sh
# Runs the built program, $PROGRAM, on a small river, and checks its answer and its exit codes.
set -eu

# Runs the program on a target, and checks the exit code and one line of what it prints.
check() {
  code=0
  "$PROGRAM" --exact > out 2>&1 <<RIVER || code=$?
dam Dam
wetland Marsh: needs $1
stretch Choke: from Dam, to Marsh, spills 100% above 200, loses 30%
RIVER
  if [ "$code" != "$2" ] || ! grep -qxF -- "$3" out; then
    echo "expected exit code $2 and '$3', but got $code and: $(cat out)"
    exit 1
  fi
}

check 100 0 'Release 1000/7 ML/day from Dam to get 100 ML/day to Marsh.'
check 141 1 'Limiting stretch: Choke, from Dam to Marsh, spills everything above 200 ML/day.'
check lots 2 'wetland: line 2: expected an amount such as 1500 or 2.5, not "lots"'
