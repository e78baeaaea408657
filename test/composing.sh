#!/bin/sh
# A program with a claim is released if it composes two maps, or a chain of them.
. test/helpers.sh

new_program "$PWD" <tests/importers/composes_two.stet
expect_release_prints '[0..5 -> 10..15]'

new_program "$PWD" <tests/importers/composes_chain.stet
expect_release_prints '[0..5 -> 10..15]'
