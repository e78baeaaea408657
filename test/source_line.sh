#!/bin/sh
# Checks README.md's way to edit the source line, by taking `edit_source` from that file.
. test/helpers.sh

new_program "$PWD" <<END
import rangemap { Edit, Range, RangeMap }

$(sed -n '/^fn edit_source(/,/^}/p' README.md)

// The release proves these for every map and every edit.
fn proved_edit(edit map: RangeMap, change: Edit) {
  claim (fails :move_into_itself) == (change is :move(range, to) and range.start < to < range.end)
  claim (fails :off_the_end) == any source: Int {
    (old map).to_target(source) is not none and change.pushes_off(source)
  }

  claim if fails { identical(map, old map) }
  claim if succeeds {
    every target: Int {
      map.to_source(target)
        == if (old map).to_source(target) is some(at) { change.exact_image(at) } else { none }
    }
  }

  edit_source(edit map, change)
}

fn main() {
  var map = RangeMap()
  map.insert(Range(0, 10), Range(100, 110))
  changes: List<Edit> = [:move(Range(2, 6), 4), :open(Range(0, Int.max_value())), :cut(Range(2, 4))]
  for change in changes {
    proved_edit(edit map, change) catch e { Console.print("{e}") }
    Console.print("{map}")
  }
}
END

expect_release_prints \
  "a stretch can't be moved into itself" \
  '[0..10 -> 100..110]' \
  'a mapped position would go off the end' \
  '[0..10 -> 100..110]' \
  '[0..2 -> 100..102, 2..8 -> 104..110]'
