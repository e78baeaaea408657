#!/bin/sh
# Publishing reports no problem with the package's claims.
. test/helpers.sh

# Publishing writes a file in the package's folder, so it's given a copy.
mkdir "$work/rangemap"
cp -R ./* "$work/rangemap"
(cd "$work/rangemap" && stet publish "$work/published" 1.0.0) >"$work/log" 2>&1 ||
  fail "The package wasn't published."

if grep -Eq 'error:|warning:|will have to prove' "$work/log"; then fail "It reported a problem."; fi
