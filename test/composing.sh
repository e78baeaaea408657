#!/bin/sh
# A program with a claim is released if it composes two maps, or a chain of them.
. test/helpers.sh

new_program "$PWD" <tests/importers/composes.stet
expect_release_prints '[0..5 -> 10..15]'

sed 's/map.then(map)/rangemap.compose([map, map])/' tests/importers/composes.stet |
  new_program "$PWD"
grep -q 'rangemap.compose' "$program/src/main.stet"
expect_release_prints '[0..5 -> 10..15]'
