#!/bin/sh
# Runs the built program, $PROGRAM, on a small river, and checks its answer and its exit codes.
. "$(dirname "$0")/helpers.sh"

river_that_needs() {
  cat <<RIVER
dam Dam
wetland Marsh: needs $1
stretch Choke: from Dam, to Marsh, spills 100% above 200, loses 30%
RIVER
}

river_that_needs 100 | check 0 --exact
expect_line 'Release 1000/7 ML/day from Dam to get 100 ML/day to Marsh\.'

river_that_needs 141 | check 1 --exact
expect_line 'Limiting stretch: Choke, from Dam to Marsh, spills everything above 200 ML/day\.'

river_that_needs lots | check 2 --exact
expect_line 'wetland: line 2: expected an amount such as 1500 or 2\.5, not "lots"' errors
