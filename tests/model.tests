// A slow, plain model of a map, which lists every pair of positions. It uses the package's types,
// but calls none of its functions, so that the two can't share a mistake. The helpers that call
// both are in lockstep.tests.

import rangemap { Direction, Edit, EditError, InsertError, Part, Piece, Range }

pub data Model { links: List<(Int, Int)> = [] }

pub fn Model.to_target(self, position: Int) -> Int? {
  link = try @links.first_where(((source, _)) => source == position)
  link.1
}

pub fn Model.to_source(self, position: Int) -> Int? {
  link = try @links.first_where(((_, target)) => target == position)
  link.0
}

// Returns why the ranges are refused, or none if they're inserted.
pub fn Model.insert(edit self, source: Range, target: Range, direction: Direction) -> InsertError? {
  length = source.end - source.start
  if length != target.end - target.start { return :unequal_lengths }
  if @first_taken(source) is some(taken) { return :source_taken(taken) }
  if @inverse().first_taken(target) is some(taken) { return :target_taken(taken) }

  for step in 0..length {
    image = if direction is :forward { target.start + step } else { target.end - 1 - step }
    @links.push((source.start + step, image))
  }

  none
}

fn Model.first_taken(self, range: Range) -> Range? {
  for part in @range_to_target(range.start, range.end) {
    if part is :mapped(piece) { return piece.from }
  }

  none
}

pub fn Model.inverse(self) -> Model {
  Model { links: @links.map(((source, target)) => (target, source)) }
}

pub fn Model.then(self, next: Model) -> Model {
  Model { links: @links.filter_map(((source, middle)) => (source, try next.to_target(middle))) }
}

// Returns why the edit is refused, or none if it's made.
pub fn Model.apply(edit self, change: Edit) -> EditError? {
  if change is :move(range, to) and range.start < to < range.end { return :move_into_itself }

  var links = List<(Int, Int)>()
  for (source, target) in @links {
    image = position_after(change, target) else continue
    if image >= Int.max_value() { return :off_the_end }
    links.push((source, Int(image)))
  }

  @links = links
  none
}

// Returns where an edit takes a position, on a line that has no end.
pub fn position_after(change: Edit, position: Int) -> i128? {
  x = i128(position)
  (:clear(range) | :cut(range) | :open(range) | :move(range, _) | :reverse(range)) = change
  a = i128(range.start)
  b = i128(range.end)
  match change {
    :clear(_) | :cut(_) if a <= x < b => none
    :cut(_) if x >= b => x - (b - a)
    :open(_) if x >= a => x + (b - a)
    :move(_, p) if a <= x < b => if p <= a { p + (x - a) } else { p - (b - x) }
    :move(_, p) if p <= x < a => x + (b - a)
    :move(_, p) if b <= x < p => x - (b - a)
    :reverse(_) if a <= x < b => a + b - 1 - x
    else => x
  }
}

// Bridges one gap after another, and returns how many.
pub fn Model.bridge_gaps(edit self, limit: Int) -> Int {
  var count = 0
  links = @links.sorted()
  for at in 1..links.size {
    (last, x) = links[at - 1]
    (b, y) = links[at]
    a = last + 1
    length = i128(b) - a
    if length == 0 or length > limit { continue }

    step = if x < y { 1 } else { -1 }
    direction: Direction = if x < y { :forward } else { :reversed }
    if (i128(y) - x).abs() != length + 1 { continue }
    if not (@runs(a - 1, direction) and @runs(b, direction)) { continue }
    if @links.any(((_, target)) => min(x, y) < target < max(x, y)) { continue }

    for source in a..b { @links.push((source, x + step * (source - last))) }
    count += 1
  }

  count
}

// Whether the piece that holds a position counts as running in a direction.
fn Model.runs(self, position: Int, direction: Direction) -> Bool {
  @pieces().any(piece => {
    piece.from.start <= position < piece.from.end
      and (piece.direction == direction or piece.from.end == piece.from.start + 1)
  })
}

pub fn Model.range_to_target(self, start: Int, end: Int) -> List<Part> {
  inside = Model { links: @links.filter(((source, _)) => start <= source < end) }
  pieces = inside.pieces()
  var parts = List<Part>()
  for position in start..end {
    if pieces.first_where(piece => piece.from.start == position) is some(piece) {
      parts.push(:mapped(piece))
    }

    if @to_target(position) is not none { continue }
    var gap_start = position
    if parts.last() is some(:gap(gap)) {
      gap_start = gap.start
      _ = parts.pop()
    }

    parts.push(:gap(Range { start: gap_start, end: position + 1 }))
  }

  parts
}

// A piece goes on for as long as neighboring positions have neighboring images.
pub fn Model.pieces(self) -> List<Piece> {
  var runs = List<List<(Int, Int)>>()
  for (source, target) in @links.sorted() {
    if edit runs.last() is some(run) and is_next_to(run[run.size - 1], (source, target)) {
      run.push((source, target))
    } else {
      runs.push([(source, target)])
    }
  }

  runs.map(run => piece_between(run[0], run[run.size - 1]))
}

fn is_next_to(link: (Int, Int), next: (Int, Int)) -> Bool {
  next.0 == link.0 + 1 and (i128(next.1) - link.1).abs() == 1
}

fn piece_between(first: (Int, Int), last: (Int, Int)) -> Piece {
  Piece {
    from: Range { start: first.0, end: last.0 + 1 },
    to: Range { start: min(first.1, last.1), end: max(first.1, last.1) + 1 },
    direction: if last.1 < first.1 { :reversed } else { :forward },
  }
}
