// The edits that can be made to a line, and where each takes its positions.

import ./piece { Direction, Piece }
import ./range { Range, whole_line }

// - `clear` unmaps its range, and shifts nothing.
// - `cut` drops its range, and shifts what comes after it down.
// - `open` shifts everything from its start up, which leaves its range unmapped.
// - `move` puts its range just before a position, as numbered before the move.
// - `reverse` turns its range around.
pub type Edit = clear(Range) | cut(Range) | open(Range) | move(Range, Int) | reverse(Range)

pub Edit is Shown {
  fn text(self) -> Text {
    match self {
      :clear(range) => "clear {range}"
      :cut(range) => "cut {range}"
      :open(range) => "open {range}"
      :move(range, to) => "move {range} to {to}"
      :reverse(range) => "reverse {range}"
    }
  }
}

pub type EditError = off_the_end | move_into_itself

pub EditError is Shown {
  fn text(self) -> Text {
    match self {
      :off_the_end => "a mapped position would go off the end"
      :move_into_itself => "a stretch can't be moved into itself"
    }
  }
}

// The first edit of a list that's refused. Its place is counted from 0.
pub data EditListError { place: Int, reason: EditError }

pub EditListError is Shown {
  fn text(self) -> Text { "edit {@place} is refused: {@reason}" }
}

internal fn Edit.is_move_into_itself(self) -> Bool {
  self is :move(range, to) and range.start < to < range.end
}

// Returns the positions that this would push off the end. The range is empty unless it's an open.
internal fn Edit.pushed_off(self) -> Range {
  length = if self is :open(range) { range.length() } else { 0 }
  Range(Int(i128(whole_line.end) - length), whole_line.end)
}

// Returns the pieces that take the line before this edit to the line after it.
internal fn Edit.pieces(self) -> List<Piece> {
  require not @is_move_into_itself()

  match self {
    :clear(range) => kept(range.below()) + kept(range.above())
    :cut(range) => kept(range.below()) + placed(range.above(), range.start)
    :open(range) => {
      shifted = Range(range.start, @pushed_off().start)
      kept(range.below()) + placed(shifted, range.end)
    }
    :move(range, to) => if to <= range.start {
      swapped(to, range.start, range.end)
    } else {
      swapped(range.start, range.end, to)
    }
    :reverse(range) => {
      kept(range.below()) + placed(range, range.start, :reversed) + kept(range.above())
    }
  }
}

// Returns the pieces of a line on which start..middle and middle..end change places.
fn swapped(start: Int, middle: Int, end: Int) -> List<Piece> {
  require start <= middle <= end

  both = Range(start, end)
  late = Range(middle, end)
  kept(both.below())
    + placed(Range(start, middle), Int(i128(start) + late.length()))
    + placed(late, start)
    + kept(both.above())
}

// Returns the piece that takes a range to a new start, or no piece if the range is empty.
fn placed(from: Range, start: Int, direction: Direction = :forward) -> List<Piece> {
  require i128(start) + from.length() <= whole_line.end

  if from.is_empty() { return [] }
  [Piece(from, Range(start, Int(i128(start) + from.length())), direction)]
}

fn kept(range: Range) -> List<Piece> { placed(range, range.start) }
