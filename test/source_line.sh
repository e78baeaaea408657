#!/bin/sh
# Checks README.md's way to edit the source line, by taking `edit_source` from that file.
. test/helpers.sh

new_program "$PWD" <<END
import rangemap { Edit, Range, RangeMap }

$(sed -n '/^fn edit_source(/,/^}/p' README.md)

fn main() {
  var map = RangeMap()
  map.insert(Range(0, 10), Range(100, 110))
  changes: List<Edit> = [:move(Range(2, 6), 4), :open(Range(0, Int.max_value())), :cut(Range(2, 4))]
  for change in changes {
    edit_source(edit map, change) catch e { Console.print("{e}") }
    Console.print("{map}")
  }
}
END

expect_release_prints \
  "a stretch can't be moved into itself" \
  '[0..10 -> 100..110]' \
  'a mapped position would go off the end' \
  '[0..10 -> 100..110]' \
  '[0..2 -> 100..102, 2..8 -> 104..110]'
