#!/bin/sh
# A program is released whichever of the package's calls and claims it relies on.
. test/helpers.sh

new_program "$PWD" <tests/importers/every_call.stet
expect_release_prints "$(cat tests/importers/every_call.expected)"
