import rangemap { Edit, EditError, Range, RangeMap }
import ./lockstep { Step, apply_to_both, build_both, run_on_both }
import ./samples { Pair, bottom, flat, mixed, near_the_end, single, top }

test "a cut is undone by opening the range and inserting it again" {
  var map = flat()
  map.apply(:cut(Range(10, 20)))
  expect "{map}" == "[0..10 -> 0..10, 20..100 -> 10..90]"
  map.apply(:open(Range(10, 20)))
  expect "{map}" == "[0..10 -> 0..10, 20..100 -> 20..100]"
  map.insert(Range(10, 20), Range(10, 20))
  expect "{map}" == "[0..100 -> 0..100]"
}

test "a clear and a cut split a reversed piece at the right end" {
  var cleared = mixed(), cut = mixed()
  cleared.apply(:clear(Range(108, 113)))
  expect "{cleared}" == "[0..8 -> 100..108, 20..27 -> 113..120 reversed]"
  cut.apply(:cut(Range(108, 113)))
  expect "{cut}" == "[0..8 -> 100..108, 20..27 -> 108..115 reversed]"
  expect cut.to_source(108) == 26
}

test "a stretch can be moved and moved back" {
  var map = flat()
  map.apply(:move(Range(10, 20), 50))
  expect "{map}" == "[0..10 -> 0..10, 10..20 -> 40..50, 20..50 -> 10..40, 50..100 -> 50..100]"
  map.apply(:move(Range(40, 50), 10))
  expect "{map}" == "[0..100 -> 0..100]"
}

test "a move to either end of its stretch does nothing, and one into it is refused" {
  var map = flat()
  map.apply(:move(Range(10, 20), each(10, 20)))
  expect map == flat()
  expect map.apply(:move(Range(10, 20), each(11, 15, 19))) fails :move_into_itself
  expect map == flat()
}

test "a stretch can be moved to the very end, which leaves no room for an open" {
  var map = single(Range(0, 10), Range(0, 10))
  map.apply(:move(Range(2, 5), top))
  moved = "[0..2 -> 0..2, 2..5 -> {top - 3}..{top}, 5..10 -> 2..7]"
  expect "{map}" == moved
  expect map.apply(:open(Range(0, 1))) fails :off_the_end
  expect "{map}" == moved
}

test "two unequal moves can give equal maps" {
  up: Edit = :move(Range(0, 3), 8)
  down: Edit = :move(Range(3, 8), 0)
  var moved_up = single(Range(0, 10), Range(0, 10)), moved_down = copy moved_up
  moved_up.apply(up)
  moved_down.apply(down)
  expect "{moved_up}" == "[0..3 -> 5..8, 3..8 -> 0..5, 8..10 -> 8..10]"
  expect moved_up == moved_down and up != down
}

test "two neighbors that change places are reported as reversed" {
  var map = single(Range(0, 10), Range(100, 110))
  map.apply(:move(Range(103, 104), 105))
  expect "{map}" == "[0..3 -> 100..103, 3..5 -> 103..105 reversed, 5..10 -> 105..110]"
}

test "reversing one position does nothing, and a move undoes reversing two" {
  var map = single(Range(0, 10), Range(100, 110))
  map.apply(:reverse(Range(103, 104)))
  expect "{map}" == "[0..10 -> 100..110]"
  map.apply(:reverse(Range(103, 105)))
  expect "{map}" == "[0..3 -> 100..103, 3..5 -> 103..105 reversed, 5..10 -> 105..110]"
  map.apply(:move(Range(103, 104), 105))
  expect "{map}" == "[0..10 -> 100..110]"
}

test "a reverse turns pieces and gaps around, and undoes itself" {
  var map = mixed()
  map.apply(:reverse(Range(105, 125)))
  expect "{map}" == "[0..5 -> 100..105, 5..10 -> 120..125 reversed, 20..30 -> 110..120]"
  map.apply(:reverse(Range(105, 125)))
  expect map == mixed()
}

test "an open may go up to the end of the line, but not past it" {
  var fitted = near_the_end(), refused = near_the_end()
  fitted.apply(:open(Range(0, 5)))
  expect fitted == single(Range(0, 10), Range(top - 10, top))
  expect refused.apply(:open(Range(0, 6))) fails :off_the_end
  expect refused == near_the_end()
}

test "an edit of an empty range changes nothing, even on a full line" {
  at = each(bottom, 0, top)
  empty = Range(at, at)
  var map = single(Range(bottom, top), Range(bottom, top))
  change: Edit = each(:clear(empty), :cut(empty), :open(empty), :move(empty, 5), :reverse(empty))
  map.apply(change)
  expect map == single(Range(bottom, top), Range(bottom, top))
}

test "the two refusals are printed differently" {
  expect "{EditError.off_the_end}" == "a mapped position would go off the end"
  expect "{EditError.move_into_itself}" == "a stretch can't be moved into itself"
}

test "the source line is edited by way of the inverse" {
  var map = mixed()
  map = map.inverse()
  map.apply(:cut(Range(5, 22)))
  map = map.inverse()
  expect "{map}" == "[0..5 -> 100..105, 5..13 -> 110..118 reversed]"
}

test "every short edit of a crowded map agrees with the model" (pairs: List<Pair>) {
  (map, model) = build_both(pairs)
  for start in -3..=3 {
    for end in start..=4 {
      range = Range(start, end)
      var changes: List<Edit> = [:clear(range), :cut(range), :open(range), :reverse(range)]
      for to in -4..=5 { changes.push(:move(range, to)) }
      for change in changes {
        var edited = copy map, expected = copy model
        apply_to_both(edit edited, edit expected, change)
      }
    }
  }
}

type EditingStep = Step where it is (:insert(_) | :apply(_))

test "edits and inserts anywhere on the line agree with the model" (steps: List<EditingStep>) {
  run_on_both(steps)
}
