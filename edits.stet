// The edits that can be made to a line, and where each takes its positions.

import ./piece { Direction, Piece }
import ./range { Range, whole_line }

// - `clear` unmaps its range, and shifts nothing.
// - `cut` drops its range, and shifts what comes after it down.
// - `open` shifts everything from its start up, which leaves its range unmapped.
// - `move` puts its range just before a position, as numbered before the move.
// - `reverse` turns its range around.
pub type Edit = clear(Range) | cut(Range) | open(Range) | move(Range, Int) | reverse(Range)

pub Edit is Shown {
  fn text(self) -> Text {
    match self {
      :clear(range) => "clear {range}"
      :cut(range) => "cut {range}"
      :open(range) => "open {range}"
      :move(range, to) => "move {range} to {to}"
      :reverse(range) => "reverse {range}"
    }
  }
}

internal fn Edit.is_move_into_itself(self) -> Bool {
  self is :move(range, to) and range.start < to < range.end
}

// Returns the positions that this would push off the end. The range is empty unless it's an open.
internal fn Edit.pushed_off(self) -> Range {
  length = if self is :open(range) { range.length() } else { 0 }
  Range(Int(i128(whole_line.end) - length), whole_line.end)
}

// Returns the pieces that take the line before this edit to the line after it.
internal fn Edit.pieces(self) -> List<Piece> {
  require not @is_move_into_itself()

  match self {
    :clear(range) => kept(below(range)) + kept(above(range))
    :cut(range) => kept(below(range)) + placed(above(range), range.start)
    :open(range) => {
      shifted = Range(range.start, @pushed_off().start)
      kept(below(range)) + placed(shifted, range.end)
    }
    :move(range, to) => if to <= range.start {
      swapped(to, range.start, range.end)
    } else {
      swapped(range.start, range.end, to)
    }
    :reverse(range) => {
      kept(below(range)) + placed(range, range.start, :reversed) + kept(above(range))
    }
  }
}

// Returns the pieces of a line on which start..middle and middle..end change places.
fn swapped(start: Int, middle: Int, end: Int) -> List<Piece> {
  require start <= middle <= end

  both = Range(start, end)
  late = Range(middle, end)
  kept(below(both))
    + placed(Range(start, middle), Int(i128(start) + late.length()))
    + placed(late, start)
    + kept(above(both))
}

// Returns the piece that takes a range to a new start, or no piece if the range is empty.
fn placed(from: Range, start: Int, direction: Direction = :forward) -> List<Piece> {
  require i128(start) + from.length() <= whole_line.end

  if from.is_empty() { return [] }
  [Piece(from, Range(start, Int(i128(start) + from.length())), direction)]
}

fn kept(range: Range) -> List<Piece> { placed(range, range.start) }

fn below(range: Range) -> Range { Range(whole_line.start, range.start) }

fn above(range: Range) -> Range { Range(range.end, whole_line.end) }
