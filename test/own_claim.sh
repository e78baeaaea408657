#!/bin/sh
# A program's true claim about composing is released. A false one is refused, and takes the blame.
. test/helpers.sh

new_program "$PWD" <tests/importers/in_turn.stet
expect_release_prints '13'

sed 's/claim result == .*/claim result == position/' tests/importers/in_turn.stet |
  new_program "$PWD"
if release; then fail "A false claim was released."; fi
grep -q 'the claim at src/main.stet:6 is false' "$work/log" || fail "Its claim wasn't blamed."
if grep -q '^deps/' "$work/log"; then fail "The package was blamed too."; fi
