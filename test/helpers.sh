# What the scripts share. Each starts in an empty folder, and the built program is $PROGRAM.
set -eu

fail() {
  echo "expected $1, but got: $(head -n 3 out errors)"
  exit 1
}

# check CODE [ARGUMENT...] runs the program on standard input, and checks its exit code. What it
# prints is left in the files `out` and `errors`.
check() {
  expected=$1 code=0
  shift
  "$PROGRAM" "$@" > out 2> errors || code=$?
  [ "$code" = "$expected" ] || fail "exit code $expected and not $code"
}

# expect_line PATTERN [FILE] looks for a whole line, in `out` unless it's given another file.
expect_line() {
  grep -qx -- "$1" "${2:-out}" || fail "the line '$1'"
}

expect_checksum() {
  [ "$(cksum < out)" = "$1" ] || fail "a report with checksum $1"
}

# draw STATEMENTS [OPTION...] runs awk, where below(n) gives the same random numbers every time.
draw() {
  statements=$1
  shift
  awk "$@" "function below(n) { seed = seed * 16807 % 2147483647; return seed % n }
    BEGIN { seed = 1; $statements }"
}

# stem STRETCHES USERS [RANKS MAX_TAKE MAX_DRAIN] draws one long stem, with anabranches and spills.
# A user's drain returns up to MAX_DRAIN places further down.
stem() {
  draw '
    print "dam P0\nwetland P" stretches ": needs 500"
    for (i = 0; i < stretches; i++) {
      printf "stretch S%d: from P%d, to P%d, loses %.1f%%", i, i, i + 1, below(30) / 10
      if (i % 5 == 2) printf ", spills %d%%", 5 + below(30)
      if (i % 5 == 2) printf " above %d", 2000 + below(18000)
      print ""
      if (i % 7 == 3 && i + 4 <= stretches) {
        print "stretch B" i ": from P" i ", to P" (i + 4) ", carries 15%, loses 6%"
      }
    }

    for (i = 0; i < users; i++) {
      at = below(stretches)
      printf "user U%d: at P%d, rank %d", i, at, 1 + below(ranks)
      printf ", takes up to %.1f", below(max_take * 10) / 10
      printf ", returns %d%%", below(40)
      drain = at + below(max_drain + 1)
      printf " to P%d\n", (drain < stretches ? drain : stretches)
    }' -v stretches="$1" -v users="$2" \
    -v ranks="${3:-3}" -v max_take="${4:-40}" -v max_drain="${5:-1}"
}
