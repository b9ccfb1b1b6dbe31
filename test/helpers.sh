# What the scripts share. Each starts in an empty folder, and the built program is $PROGRAM.
set -eu

fail() {
  echo "expected $1, but got: $(head -n 3 out errors)"
  exit 1
}

# check CODE [ARGUMENT...] runs the program on standard input, and checks its exit code. What it
# prints is left in the files `out` and `errors`.
check() {
  expected=$1 code=0
  shift
  "$PROGRAM" "$@" > out 2> errors || code=$?
  [ "$code" = "$expected" ] || fail "exit code $expected and not $code"
}

# expect_line PATTERN [FILE] looks for a whole line, in `out` unless it's given another file.
expect_line() {
  grep -qx -- "$1" "${2:-out}" || fail "the line '$1'"
}

expect_checksum() {
  [ "$(cksum < out)" = "$1" ] || fail "a report with checksum $1"
}

# draw STATEMENTS [OPTION...] runs awk, where below(n) gives the same random numbers every time.
draw() {
  statements=$1
  shift
  awk "$@" "function below(n) { seed = seed * 16807 % 2147483647; return seed % n }
    BEGIN { seed = 1; $statements }"
}
