#!/bin/sh
# A released program panics if it builds a bad range or piece from numbers that it gets at run time.
. test/helpers.sh

# The first argument is the reason that the panic should give, and the rest are the program's.
expect_panic() {
  reason=$1
  shift
  status=0
  "$program/out/main" "$@" >"$work/log" 2>&1 || status=$?
  [ "$status" = 101 ] || fail "It didn't panic on $*."
  grep -q "^stopped: $reason " "$work/log" || fail "It panicked for another reason on $*."
}

new_program "$PWD" <tests/importers/unchecked.stet
release || fail "The program wasn't released."

expect_panic Requires 5 4
expect_panic Where 0 2 10 13 forward
expect_panic Where 0 0 10 10 forward
expect_panic Where 0 1 10 11 reversed

"$program/out/main" 0 2 10 12 reversed >"$work/printed"
echo '0..2 -> 10..12 reversed takes 0 to 11' | diff - "$work/printed"
