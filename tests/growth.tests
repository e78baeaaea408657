// These tests are large enough that a call whose work grew with the square of its input would run
// past a test's limit. So don't shrink them, or raise their limit, to get such a call through.

import random
import rangemap { Edit, EditListError, Range, RangeMap, compose }
import ./model { position_after }
import ./samples { top }

// The kinds of edit that move positions, which a clear doesn't.
type Rearrangement = cut | open | move | reverse
type Order = ascending | descending | scattered

const length = 1_000_000_000

// Returns multiples of ten, starting with 10.
fn places(count: Size, order: Order) -> List<Int> {
  var all = List.filled_by(count, at => 10 * (at + 1)), rng = random.new(1)
  match order {
    :ascending => {}
    :descending => all.reverse()
    :scattered => rng.shuffle(edit all)
  }

  all
}

// Returns the map of one edit of 0..length, which has two or three pieces.
fn map_at(kind: Rearrangement, at: Int) -> RangeMap {
  var map = RangeMap()
  head = Range(0, at)
  map.insert(head, if kind is :move { Range(length - at, length) } else { head })
  match kind {
    :cut => map.insert(Range(at + 3, length), Range(at, length - 3))
    :open => map.insert(Range(at, length - 3), Range(at + 3, length))
    :reverse => {
      map.insert(Range(at, at + 3), Range(at, at + 3), :reversed)
      map.insert(Range(at + 3, length), Range(at + 3, length))
    }
    :move => map.insert(Range(at, length), Range(0, length - at))
  }

  map
}

test "a recording's 20,000 cuts compose into one map" {
  cuts = 20_000
  var chain = List<RangeMap>()
  for cut in 0..cuts {
    // Each cut drops the next odd frame of the original.
    frames = 2 * cuts - cut
    var map = RangeMap()
    map.insert(Range(0, cut + 1), Range(0, cut + 1))
    map.insert(Range(cut + 2, frames), Range(cut + 1, frames - 1))
    chain.push(map)
  }

  composed = compose(chain)
  expect composed.pieces().size == cuts
  for frame in 0..cuts {
    expect composed.to_target(2 * frame) == frame and composed.to_target(2 * frame + 1) is none
  }
}

test "a long chain of any kind of edit, in any order, answers as its maps do in turn" {
  kind = each(Rearrangement.all)
  chain = places(20_000, each(Order.all)).map(at => map_at(kind, at))
  composed = compose(chain)
  for source in 0..250_000 by 12_347 {
    var target: Int? = source
    for map in chain { target = map.to_target(target else break) }
    expect composed.to_target(source) == target
  }
}

test "a call about a few pieces doesn't go through the rest of a large map" {
  starts = places(50_000, each(Order.all))
  var map = RangeMap()
  for at in starts { map.insert(Range(at, at + 5), Range(-at, 5 - at)) }

  for at in starts {
    source = Range(at, at + 5)
    target = Range(-at, 5 - at)
    expect map.to_target(at) == -at and map.to_source(-at) == at
    expect map.range_to_target(source).size == 1 and map.range_to_source(target).size == 1
    expect map.insert(Range(at, length), Range(at, length)) fails :source_taken(_)

    var window = RangeMap()
    window.insert(source, source)
    expect window.then(map).to_target(at) == -at
  }

  expect map.then(map.inverse()).pieces().size == starts.size
}

test "an edit doesn't go through the pieces that it leaves alone" {
  starts = places(20_000, each(Order.all))
  var map = RangeMap()
  for at in starts { map.insert(Range(-at, 5 - at), Range(at, at + 5)) }

  for at in starts {
    map.apply(:clear(Range(at, at + 1)))
    map.apply(:reverse(Range(at + 1, at + 5)))
    map.apply(:move(Range(at + 1, at + 5), at + 7))
  }

  // Each of these reaches over the whole map or stops at its last piece, and most change nothing.
  last = 10 * starts.size
  everything = Range(0, length)
  for _ in 0..2000 {
    map.apply(:open(Range(last, last + 10)))
    map.apply(:cut(Range(last, last + 10)))
    map.apply(:open(Range(0, 0)))
    map.apply(:cut(Range(0, 0)))
    map.apply(:move(Range(0, 0), length))
    map.apply(:move(everything, length))
    expect map.apply(:move(everything, 1)) fails :move_into_itself
    expect map.apply(:open(Range(0, Int.max_value() - last))) fails :off_the_end
  }

  expect map.pieces().size == starts.size
  for at in starts { expect map.to_target(1 - at) == at + 6 }
}

test "a list of 100,000 cuts is applied in one call" {
  var map = RangeMap()
  map.insert(Range(0, 1_000_000), Range(0, 1_000_000))
  map.apply_all(List.filled_by(100_000, at => {
    k = 99_999 - at
    Edit.cut(Range(10 * k, 10 * k + 5))
  }))

  pieces = map.pieces()
  expect pieces.size == 100_000
  for k, piece in pieces {
    expect piece.from == Range(10 * k + 5, 10 * k + 10) and piece.to == Range(5 * k, 5 * k + 5)
    expect piece.direction == :forward
  }
}

// Returns an edit that shifts all that's on one side of a place.
fn edit_at(kind: Rearrangement, at: Int) -> Edit {
  short = Range(at, at + 3)
  match kind {
    :cut => :cut(short)
    :open => :open(short)
    :move => :move(short, 0)
    :reverse => :reverse(Range(0, at))
  }
}

fn expect_applied_and_made_into_map(changes: [Edit]) {
  var recording = RangeMap()
  recording.insert(Range(0, length), Range(0, length))

  var map = copy recording
  map.apply_all(changes)
  expect map == recording.then(RangeMap.of_edits(changes))
  for source in 0..125_000 by 12_347 {
    var target: Int? = source
    for change in changes {
      target = position_after(change, target else break).map(wide => Int(wide))
    }

    expect map.to_target(source) == target
  }
}

test "a long list of any kind of edit, in any order, is applied and made into a map" {
  kind = each(Rearrangement.all)
  expect_applied_and_made_into_map(places(10_000, each(Order.all)).map(at => edit_at(kind, at)))
}

fn open_after_visiting_the_end(at: Int) -> List<Edit> {
  short = Range(at, at + 3)
  [:move(short, top), :move(Range(top - 3, top), 0), :open(short)]
}

test "a long list that visits the end before each open is applied and made into a map" {
  changes = places(10_000, each(Order.all)).flat_map(at => open_after_visiting_the_end(at))
  expect_applied_and_made_into_map(changes)
}

test "a long list is refused at the one open that goes off the end" {
  var map = RangeMap()
  start = Int.max_value() - length - 3 * 19_000
  map.insert(Range(0, length), Range(start, start + length))
  changes = places(20_000, :scattered).map(at => edit_at(:open, start + at))
  expect map.apply_all(changes) fails EditListError { place: 19_000, reason: :off_the_end }
}

test "99,999 gaps are bridged in one call" {
  var map = RangeMap()
  for k in 0..100_000 {
    map.insert(Range(10 * k, 10 * k + 9), Range(10 * k, 10 * k + 9))
  }

  expect map.bridge_gaps(1) == 99_999
  expect "{map}" == "[0..999999 -> 0..999999]"
}

test "bridging is quick when the map stays large, and many gaps have their targets taken" {
  starts = places(30_000, each(Order.all))
  var map = RangeMap()
  for k, target in starts {
    // Of each block's two gaps, the second is blocked by a position from far away.
    for step in [0, 2, 4] {
      map.insert(Range(10 * k + step, 10 * k + step + 1), Range(target + step, target + step + 1))
    }

    map.insert(Range(length + 2 * k, length + 2 * k + 1), Range(target + 3, target + 4))
  }

  expect map.bridge_gaps(1) == starts.size
  expect map.pieces().size == 3 * starts.size
}
