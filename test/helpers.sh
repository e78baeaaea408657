# What the scripts in test/ share. They start in the package's folder, and release programs that add
# it as a user's would. Such a program proves the package's claims again, and can fail where the
# package's own proof passes.

set -eu

work=$(mktemp -d)
trap 'rm -rf "$work"' EXIT
program=$work/program

# Makes a project that adds the package in $1, with the source on standard input as its main file.
# The source says `import rangemap`, since that's how a program inside this folder has to name the
# package for stet to check it. A user's says `import local/rangemap`, so that line is changed.
new_program() {
  rm -rf "$program"
  stet new "$program" tool empty </dev/null >/dev/null
  sed 's|^import rangemap |import local/rangemap |' >"$program/src/main.stet"
  (cd "$program" && stet add "$1" local/rangemap >/dev/null)
}

# Releases the program with no earlier proofs kept. What stet says goes in $work/log.
release() {
  (cd "$program" && stet release --fresh) >"$work/log" 2>&1
}

fail() {
  cat "$work/log"
  echo "$1"
  exit 1
}

# Releases the program and runs it. The arguments are the lines that it should print.
expect_release_prints() {
  release || fail "The program wasn't released."
  "$program/out/main" >"$work/printed"
  printf '%s\n' "$@" | diff - "$work/printed"
}
