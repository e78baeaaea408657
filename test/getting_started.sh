#!/bin/sh
# Follows README.md's steps from a new project to its first output.
. test/helpers.sh

readme=$PWD/README.md

# Prints the first of README.md's code blocks that's in the language $1.
first_block() {
  awk -v fence='```'"$1" 'inside && /^```/ { exit } inside; $0 == fence { inside = 1 }' "$readme"
}

mkdir "$work/rangemap"
cp -R ./* "$work/rangemap"
cd "$work"
eval "$(first_block sh)" </dev/null >/dev/null
first_block stet >src/main.stet
stet run >"$work/printed"
first_block text | diff - "$work/printed"
