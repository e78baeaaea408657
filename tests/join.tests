import rangemap { Direction, Range, RangeMap }
import ./lockstep { build_both, expect_same_answers }
import ./samples { Pair }

// Each pair is a source's start, a target's start, a length and a direction.
fn pieces_after(pairs: [(Int, Int, Int, Direction)]) -> Text {
  var map = RangeMap()
  for (source, target, length, direction) in pairs {
    map.insert(Range(source, source + length), Range(target, target + length), direction)
  }

  "{map.pieces()}"
}

test "a piece that fills a hole joins both of its neighbors" {
  expect pieces_after([(0, 10, 2, :forward), (4, 14, 2, :forward), (2, 12, 2, :forward)])
    == "[0..6 -> 10..16]"
  expect pieces_after([(0, 14, 2, :reversed), (4, 10, 2, :reversed), (2, 12, 2, :reversed)])
    == "[0..6 -> 10..16 reversed]"
}

test "pieces that touch on both sides but don't continue each other stay apart" {
  expect pieces_after([(0, 12, 2, :forward), (2, 10, 2, :forward)])
    == "[0..2 -> 12..14, 2..4 -> 10..12]"
  expect pieces_after([(0, 10, 2, :reversed), (2, 12, 2, :reversed)])
    == "[0..2 -> 10..12 reversed, 2..4 -> 12..14 reversed]"
  expect pieces_after([(0, 10, 2, :forward), (2, 12, 2, :reversed)])
    == "[0..2 -> 10..12, 2..4 -> 12..14 reversed]"
}

test "single positions join in either direction, whichever they were given" {
  first = each(Direction.all)
  second = each(Direction.all)
  expect pieces_after([(0, 10, 1, first), (1, 11, 1, second)]) == "[0..2 -> 10..12]"
  expect pieces_after([(0, 11, 1, first), (1, 10, 1, second)]) == "[0..2 -> 10..12 reversed]"
}

test "two halves join into a piece that's longer than an Int can count" {
  lower = Range(Int.min_value(), 0)
  upper = Range(0, Int.max_value())
  var map = RangeMap()
  map.insert(lower, lower)
  map.insert(upper, upper)
  expect map.pieces().map(piece => piece.from.length()) == [u64.max_value()]
}

test "every way to put a pair between two others agrees with the model" {
  var pairs = List<Pair>()
  for target in -3..=3 {
    for length in 1..=2 {
      for direction in Direction.all { pairs.push(Pair { source: 0, target, length, direction }) }
    }
  }

  for left in pairs {
    for middle in pairs.filter(pair => pair.target == 0) {
      for right in pairs {
        (map, model) = build_both([
          Pair { ..left, source: -left.length },
          Pair { ..right, source: middle.length },
          middle,
        ])

        expect_same_answers(map, model)
      }
    }
  }
}

test "thousands of scattered positions end up as one piece" {
  count = 10_000
  var map = RangeMap()
  for step in 0..count {
    position = step * 7919 % count  // 7919 is prime, so this visits every position once.
    map.insert(Range(position, position + 1), Range(-position - 1, -position))
  }

  expect "{map}" == "[0..10000 -> -10000..0 reversed]"
  expect "{map.inverse()}" == "[-10000..0 -> 0..10000 reversed]"
}
