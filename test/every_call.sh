#!/bin/sh
# A program is released whichever of the package's calls and claims it relies on.
. test/helpers.sh

new_program "$PWD" <tests/importers/every_call.stet
expect_release_prints 4 2 0 3 'true true' true 0 '[0..10 -> 5..15]'
