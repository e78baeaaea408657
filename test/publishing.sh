#!/bin/sh
# Publishing reports no problem, and a program that trusts the result can rely on its claims.
. test/helpers.sh

# Publishing writes a file in the package's folder, so it's given a copy.
mkdir "$work/rangemap"
cp -R ./* "$work/rangemap"
(cd "$work/rangemap" && stet publish "$work/published" 1.0.0) >"$work/log" 2>&1 ||
  fail "The package wasn't published."

if grep -Eq 'error:|warning:|will have to prove' "$work/log"; then fail "It reported a problem."; fi

new_program "$work"/published/*.tar <tests/importers/every_call.stet

# A user trusts a package by writing `trusted` on its line of package.stet.
sed 's|^package local/rangemap .*|& trusted|' "$program/package.stet" >"$work/trusting"
mv "$work/trusting" "$program/package.stet"

(cd "$program" && stet prove) >"$work/log" 2>&1 || fail "The trusting program wasn't proved."
grep -q '^Assumed .* local/rangemap' "$work/log" || fail "The package's claims weren't assumed."
expect_release_prints "$(cat tests/importers/every_call.expected)"
