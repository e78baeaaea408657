import random
import rangemap { Direction, Range, RangeMap, compose }
import ./lockstep { build_both, expect_same_answers }
import ./samples { Pair, single }

// Cuts 0..length into blocks, moves them around, and reverses about half.
fn shuffled(edit rng: random.Rng, length: Size, block_length: Size) -> RangeMap {
  sources =
    List.filled_by(length / block_length, at => Range(at * block_length, (at + 1) * block_length))
  var targets = copy sources
  rng.shuffle(edit targets)

  var map = RangeMap()
  for at, source in sources {
    map.insert(source, targets[at], if rng.below(2) == 0 { :forward } else { :reversed })
  }

  map
}

test "only the positions that get through both maps are mapped" {
  first = single(Range(0, 10), Range(100, 110), :reversed)
  second = single(Range(107, 120), Range(7, 20), :forward)
  expect "{first.then(second)}" == "[0..3 -> 7..10 reversed]"
  expect second.then(first).pieces() == single(Range(107, 110), Range(100, 103), :reversed).pieces()
  expect first.then(first) == RangeMap()
}

test "two reversals cancel" {
  mirror = single(Range(0, 10), Range(0, 10), :reversed)
  expect "{mirror.then(mirror)}" == "[0..10 -> 0..10]"
}

test "a shuffle and its inverse compose into one piece" {
  var shuffle = RangeMap()
  shuffle.insert(Range(0, 3), Range(7, 10))
  shuffle.insert(Range(3, 4), Range(0, 1))
  shuffle.insert(Range(4, 10), Range(1, 7), :reversed)
  expect "{shuffle.then(shuffle.inverse())}" == "[0..10 -> 0..10]"
}

test "an empty chain leaves every position where it is" {
  position = each(Int.min_value(), -1, 0, Int.max_value() - 1)
  expect compose([]).to_target(position) == position
}

expect compose([]).to_target(Int.max_value()) is none

// Generated chains of three or more maps seldom let a position through, so this one is made of
// shuffles.
test "a long chain of shuffles answers as its maps do in turn" (seed: u64) {
  var rng = random.new(seed)
  var chain = List<RangeMap>()
  for block_length in [5, 3, 4, 2, 6] { chain.push(shuffled(edit rng, 600, block_length)) }

  composed = compose(chain)
  for source in 0..600 {
    var target = source
    for map in chain {
      target = map.to_target(target) else panic("a shuffle has no gaps")
    }

    expect composed.to_target(source) == target and composed.to_source(target) == source
  }
}

test "maps of the whole line compose" {
  line = Range(Int.min_value(), Int.max_value())
  mirror = single(line, line, :reversed)
  expect compose([mirror, mirror]) == compose([])
  expect compose([mirror, mirror, mirror]) == mirror
}

test "two maps compose as their models do" (first: List<Pair>, second: List<Pair>) {
  (first_map, first_model) = build_both(first)
  (second_map, second_model) = build_both(second)
  expect_same_answers(first_map.then(second_map), first_model.then(second_model))
}

test "a chain composes as its models do" (first: List<Pair>, rest: List<List<Pair>>) {
  (first_map, first_model) = build_both(first)
  var chain: List<RangeMap> = [first_map], expected = first_model
  for pairs in rest {
    (map, model) = build_both(pairs)
    chain.push(map)
    expected = expected.then(model)
    expect_same_answers(compose(chain), expected)
  }
}
