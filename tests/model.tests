// A slow, plain model of a map, which lists every pair of positions. It calls nothing of the
// package's, so that the two can't share a mistake.

import rangemap { Direction, Part, Piece, Range, RangeMap }

// The lines are short, so that generated pairs often touch or overlap.
pub type Start = Int where -6 <= it <= 6
pub type Length = Int where 0 <= it <= 4
pub data Pair { source: Start, target: Start, length: Length, direction: Direction }

// These are just outside what a Pair can reach.
pub const lowest = -7
pub const highest = 11

pub data Model { links: List<(Int, Int)> = [] }

pub fn Model.to_target(self, position: Int) -> Int? {
  link = try @links.first_where(((source, _)) => source == position)
  link.1
}

pub fn Model.to_source(self, position: Int) -> Int? {
  link = try @links.first_where(((_, target)) => target == position)
  link.0
}

// Returns false if the pair is refused.
pub fn Model.insert(edit self, pair: Pair) -> Bool {
  var added = List<(Int, Int)>()
  for step in 0..pair.length {
    source = pair.source + step
    target = pair.target + if pair.direction is :forward { step } else { pair.length - 1 - step }
    if @to_target(source) is not none or @to_source(target) is not none { return false }
    added.push((source, target))
  }

  @links.append(added)
  true
}

pub fn Model.inverse(self) -> Model {
  Model { links: @links.map(((source, target)) => (target, source)) }
}

pub fn Model.then(self, next: Model) -> Model {
  Model { links: @links.filter_map(((source, middle)) => (source, try next.to_target(middle))) }
}

pub fn Model.range_to_target(self, start: Int, end: Int) -> List<Part> {
  inside = Model { links: @links.filter(((source, _)) => start <= source < end) }
  pieces = inside.pieces()
  var parts = List<Part>()
  for position in start..end {
    if pieces.first_where(piece => piece.from.start == position) is some(piece) {
      parts.push(:mapped(piece))
    }

    if @to_target(position) is not none { continue }
    var gap_start = position
    if parts.last() is some(:gap(gap)) {
      gap_start = gap.start
      _ = parts.pop()
    }

    parts.push(:gap(Range { start: gap_start, end: position + 1 }))
  }

  parts
}

// A piece goes on for as long as neighboring positions have neighboring images.
pub fn Model.pieces(self) -> List<Piece> {
  var runs = List<List<(Int, Int)>>()
  for (source, target) in @links.sorted() {
    if edit runs.last() is some(run) and is_next_to(run[run.size - 1], (source, target)) {
      run.push((source, target))
    } else {
      runs.push([(source, target)])
    }
  }

  runs.map(run => piece_between(run[0], run[run.size - 1]))
}

fn is_next_to(link: (Int, Int), next: (Int, Int)) -> Bool {
  next.0 == link.0 + 1 and (next.1 - link.1).abs() == 1
}

fn piece_between(first: (Int, Int), last: (Int, Int)) -> Piece {
  Piece {
    from: Range { start: first.0, end: last.0 + 1 },
    to: Range { start: min(first.1, last.1), end: max(first.1, last.1) + 1 },
    direction: if last.1 < first.1 { :reversed } else { :forward },
  }
}

// Inserts the pairs into both a map and a model, and expects them to refuse the same ones.
pub fn build(pairs: [Pair]) -> (RangeMap, Model) {
  var map = RangeMap(), model = Model {}
  for pair in pairs {
    source = Range(pair.source, pair.source + pair.length)
    target = Range(pair.target, pair.target + pair.length)
    expect (map.insert(source, target, pair.direction) succeeds) == model.insert(pair)
  }

  (map, model)
}

pub fn expect_same(map: RangeMap, model: Model) {
  everything = Range(lowest, highest)
  expect map.pieces() == model.pieces()
  expect map.range_to_source(everything) == model.inverse().range_to_target(lowest, highest)
  for position in lowest..=highest {
    expect map.to_target(position) == model.to_target(position)
    expect map.to_source(position) == model.to_source(position)
  }
}
