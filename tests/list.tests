import random
import rangemap { Edit, EditListError, Range, RangeMap, compose }
import ./lockstep { expect_same_pieces, insert_wide_into_both }
import ./model { Model, position_after }
import ./samples { Sketch, Spot, WidePair, bottom, flat, near_the_end, single, top }

fn cut(start: Int, end: Int) -> Edit { :cut(Range(start, end)) }

fn open(start: Int, end: Int) -> Edit { :open(Range(start, end)) }

fn move(start: Int, end: Int, to: Int) -> Edit { :move(Range(start, end), to) }

test "each edit of a list uses the numbering that the one before it left" {
  var map = flat()
  changes = [cut(0, 10), open(20, 25), :reverse(Range(0, 20))]
  map.apply_all(changes)
  expect "{map}" == "[10..30 -> 0..20 reversed, 30..100 -> 25..95]"
  expect "{RangeMap.of_edits(changes).range_to_target(Range(-5, 35))}"
    == "[-5..0 -> -5..0, 0..10 unmapped, 10..30 -> 0..20 reversed, 30..35 -> 25..30]"
}

test "an empty list changes nothing" {
  var map = flat()
  map.apply_all([])
  expect map == flat()
  expect RangeMap.of_edits([]) == compose([])
}

test "a list is refused at its first move into itself" {
  var map = flat()
  changes = [cut(0, 10), move(20, 30, 25), move(0, 10, 5)]
  expect map.apply_all(changes) fails EditListError { place: 1, reason: :move_into_itself }
  expect map == flat()
  expect RangeMap.of_edits(changes) fails EditListError { place: 1, reason: :move_into_itself }
}

test "a list's own map leaves out what's pushed off the end, even if a cut would bring it back" {
  expect RangeMap.of_edits([open(0, 3), cut(0, 3)])
    == single(Range(bottom, top - 3), Range(bottom, top - 3))
  expect RangeMap.of_edits([open(bottom, top)]) == RangeMap()
}

test "a list's own map refuses an open that the list itself could have" {
  reversal: Edit = :reverse(Range(0, 10))
  var map = RangeMap.of_edits([reversal])
  expect map.apply(open(20, 25)) fails :off_the_end
  expect "{map.range_to_target(Range(5, 30))}" == "[5..10 -> 0..5 reversed, 10..30 -> 10..30]"
  expect "{RangeMap.of_edits([reversal, open(20, 25)]).range_to_target(Range(5, 30))}"
    == "[5..10 -> 0..5 reversed, 10..20 -> 10..20, 20..30 -> 25..35]"
}

test "a list is refused if it goes off the end on the way, though its result would fit" {
  var map = near_the_end()
  changes = [open(0, 3), open(0, 3), cut(0, 6)]
  expect map.apply_all(changes) fails EditListError { place: 1, reason: :off_the_end }
  expect map == near_the_end()
}

test "a position that's been cleared can't go off the end" {
  var map = near_the_end()
  map.apply_all([:clear(Range(top - 6, top - 5)), open(0, 6)])
  expect map == single(Range(0, 9), Range(top - 9, top))
}

test "of two kinds of refusal, the earlier is reported" {
  var map = near_the_end()
  expect map.apply_all([open(0, 6), move(0, 10, 5)]) fails EditListError {
    place: 0,
    reason: :off_the_end,
  }

  expect map.apply_all([move(0, 10, 5), open(0, 6)]) fails EditListError {
    place: 0,
    reason: :move_into_itself,
  }
}

expect "{EditListError { place: 1, reason: :off_the_end }}"
  == "edit 1 is refused: a mapped position would go off the end"

// Applies the list to the map in one call, and to the model one edit at a time.
fn expect_as_one_by_one(original: RangeMap, model: Model, changes: [Edit]) {
  var map = copy original, stepped = copy model, expected: EditListError? = none
  for place, change in changes {
    reason = stepped.apply(change) else continue
    expected = EditListError { place, reason }
    break
  }

  var refusal: EditListError? = none
  map.apply_all(changes) catch e { refusal = e }
  expect refusal == expected
  expect_same_pieces(map, if expected is none { stepped } else { model })
  if refusal is none { expect map == original.then(RangeMap.of_edits(changes)) }
}

test "a list does what its edits do one by one" (pairs: List<WidePair>, sketches: List<Sketch>) {
  var map = RangeMap(), model = Model {}
  for pair in pairs { insert_wide_into_both(edit map, edit model, pair) }
  expect_as_one_by_one(map, model, sketches.map(sketch => sketch.to_edit()))
}

// Generated lists are short, or refused early. These drift toward the end, and about half reach it.
test "a long list near the end does what its edits do one by one" (seed: u64) {
  var rng = random.new(seed), changes = List<Edit>()
  for _ in 0..100 {
    start = top - 100 + rng.below(50)
    range = Range(start, start + rng.below(6))
    changes.push(match rng.below(7) {
      0 => :clear(range)
      1 => :cut(range)
      2 => :reverse(range)
      3 => :move(range, range.end + rng.below(10))
      4 => :move(range, start - rng.below(10))
      else => :open(range)
    })
  }

  source = Range(0, 40)
  target = Range(top - 80, top - 40)
  var model = Model {}
  expect model.insert(source, target, :forward) is none
  expect_as_one_by_one(single(source, target), model, changes)
}

fn after_all(changes: [Edit], start: Int) -> Int? {
  if start == top { return none }

  var position = start
  for change in changes {
    image = try position_after(change, position)
    if image >= top { return none }
    position = Int(image)
  }

  position
}

test "a list's own map takes a position through each edit" (
  sketches: List<Sketch>,
  spots: List<Spot>,
) {
  changes = sketches
    .map(sketch => sketch.to_edit())
    .filter(change => not (change is :move(range, to) and range.start < to < range.end))
  map = RangeMap.of_edits(changes)
  for spot in spots {
    expect map.to_target(spot.position()) == after_all(changes, spot.position())
  }
}
