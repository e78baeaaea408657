#!/bin/sh
# A program's true claim about composing is released. A false one is refused, and takes the blame.
. test/helpers.sh

new_program "$PWD" <tests/importers/in_turn.stet
expect_release_prints '13'

# This program can't be in tests/importers/, where it would fail the package's own `stet prove`.
new_program "$PWD" <<'END'
import rangemap { Range, RangeMap }

fn through(map: RangeMap, next: RangeMap, position: Int) -> Int? {
  claim result == position

  map.then(next).to_target(position)
}

fn main() {
  var map = RangeMap()
  map.insert(Range(0, 10), Range(5, 15))
  if through(map, map, 3) is some(target) { Console.print("{target}") }
}
END

if release; then fail "A false claim was released."; fi
line=$(grep -n 'claim result' "$program/src/main.stet" | cut -d: -f1)
grep -q "the claim at src/main.stet:$line is false" "$work/log" || fail "Its claim wasn't blamed."
if grep -q '^deps/' "$work/log"; then fail "The package was blamed too."; fi
