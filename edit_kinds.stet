// The kinds of edit that can be made to a line, and where each takes its positions. Applying them
// to a map is in editing.stet.

import ./piece { Direction, Piece, any_maps }
import ./range { Range, whole_line }

// - `clear` unmaps its range, and shifts nothing.
// - `cut` drops its range, and shifts what comes after it down.
// - `open` shifts everything from its start up, which leaves its range unmapped.
// - `move` puts its range just before a position, as numbered before the move.
// - `reverse` turns its range around.
pub type Edit = clear(Range) | cut(Range) | open(Range) | move(Range, Int) | reverse(Range)

pub Edit is Shown {
  fn text(self) -> Text {
    match self {
      :clear(range) => "clear {range}"
      :cut(range) => "cut {range}"
      :open(range) => "open {range}"
      :move(range, to) => "move {range} to {to}"
      :reverse(range) => "reverse {range}"
    }
  }
}

// `off_the_end` means that the edit would push a mapped position off the end of the line.
pub type EditError = off_the_end | move_into_itself

pub EditError is Shown {
  fn text(self) -> Text {
    match self {
      :off_the_end => "a mapped position would go off the end"
      :move_into_itself => "a stretch can't be moved into itself"
    }
  }
}

// The first edit of a list that's refused. Its place is counted from 0.
pub data EditListError { place: Int, reason: EditError }

pub EditListError is Shown {
  fn text(self) -> Text { "edit {@place} is refused: {@reason}" }
}

internal fn Edit.is_move_into_itself(self) -> Bool {
  self is :move(range, to) and range.start < to < range.end
}

// Returns the positions that this would push off the end. The range is empty unless it's an open.
internal fn Edit.pushed_off(self) -> Range {
  claim every position: Int { result.has(position) == @pushes_off(position) }

  length = if self is :open(range) { range.length() } else { 0 }
  Range(Int(i128(whole_line.end) - length), whole_line.end)
}

// Returns the pieces that take the line before this edit to the line after it.
internal fn Edit.pieces(self) -> List<Piece> {
  require not @is_move_into_itself()
  claim every position: Int {
    every image: Int {
      any_maps(result, position, image) == (@carry(position) == image)
    }
  }

  claim can_form_map(result)

  match self {
    :clear(range) => kept(range.below()) + kept(range.above())
    :cut(range) => kept(range.below()) + placed(range.above(), range.start)
    :open(range) => {
      shifted = Range(range.start, @pushed_off().start)
      kept(range.below()) + placed(shifted, range.end)
    }
    :move(range, to) => if to <= range.start {
      swapped(to, range.start, range.end)
    } else {
      swapped(range.start, range.end, to)
    }
    :reverse(range) => {
      kept(range.below()) + placed(range, range.start, :reversed) + kept(range.above())
    }
  }
}

// Returns the pieces of a line on which start..middle and middle..end change places.
fn swapped(start: Int, middle: Int, end: Int) -> List<Piece> {
  require start <= middle <= end

  both = Range(start, end)
  late = Range(middle, end)
  kept(both.below())
    + placed(Range(start, middle), Int(i128(start) + late.length()))
    + placed(late, start)
    + kept(both.above())
}

// Returns the piece that takes a range to a new start, or no piece if the range is empty.
fn placed(from: Range, start: Int, direction: Direction = :forward) -> List<Piece> {
  require i128(start) + from.length() <= whole_line.end

  if from.is_empty() { return [] }
  [Piece(from, Range(start, Int(i128(start) + from.length())), direction)]
}

fn kept(range: Range) -> List<Piece> { placed(range, range.start) }

// The claims are written in terms of these definitions, which are never compiled.

// Where the edit would take a position if the line had no end, or none if it clears or cuts it.
pub spec fn Edit.exact_image(self, position: Int) -> Int? {
  match self {
    :clear(range) | :cut(range) if range.start <= position < range.end => none
    :cut(range) if position >= range.end => position - (range.end - range.start)
    :open(range) if position >= range.start => position + (range.end - range.start)
    :move(range, to) if range.start <= position < range.end => {
      if to <= range.start { to + (position - range.start) } else { to - (range.end - position) }
    }
    :move(range, to) if to <= position < range.start => position + (range.end - range.start)
    :move(range, to) if range.end <= position < to => position - (range.end - range.start)
    :reverse(range) if range.start <= position < range.end => range.start + range.end - 1 - position
    else => position
  }
}

// Whether the edit pushes the position off the end, which is to the largest Int or beyond.
pub spec fn Edit.pushes_off(self, position: Int) -> Bool {
  is_on_line(position) and @exact_image(position) is some(image) and image >= Int.max_value()
}

// The same as exact_image, but none for a position that starts or ends up off the line.
pub spec fn Edit.carry(self, position: Int) -> Int? {
  image = try @exact_image(position)
  if is_on_line(position) and is_on_line(image) { image } else { none }
}

// Where a position ends up if it's carried by each of the edits in turn.
pub spec fn carry_all(changes: [Edit], position: Int) -> Int? {
  claim if result is some(image) { is_on_line(position) and is_on_line(image) }

  last = changes.last() else return if is_on_line(position) { position } else { none }
  last.carry(try carry_all(changes[..changes.size - 1], position))
}

// Whether the edits before a place carry the position to where the one at that place pushes it off.
pub spec fn is_pushed_off_at(changes: [Edit], place: Int, position: Int) -> Bool {
  0 <= place < changes.size
    and carry_all(changes[..place], position) is some(reached)
    and changes[place].pushes_off(reached)
}

spec fn is_on_line(position: Int) -> Bool { Int.min_value() <= position < Int.max_value() }

// Whether the pieces are in source order, and no two of them share a position on either line.
internal spec fn can_form_map(pieces: [Piece]) -> Bool {
  every late in 0..pieces.size {
    every early in 0..late {
      pieces[early].from.end <= pieces[late].from.start
        and (pieces[early].to.end <= pieces[late].to.start
          or pieces[late].to.end <= pieces[early].to.start)
    }
  }
}
