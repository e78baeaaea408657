#!/bin/sh
# A program with a claim is released if it edits a map, or asks for a list's own.
. test/helpers.sh

new_program "$PWD" <tests/importers/edits.stet
expect_release_prints \
  '[0..2 -> 5..7, 4..10 -> 7..13]' \
  '[0..2 -> 10..12, 4..6 -> 12..14, 7..10 -> 15..18]' \
  '13' \
  '1: [0..2 -> 10..12, 4..10 -> 12..18]' \
  '6'
