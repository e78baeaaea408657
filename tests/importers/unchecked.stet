// Builds a range or a piece from its arguments, without checking them first. They're a range's two
// ends, or else a piece's four and its direction.

import rangemap { Direction, Piece, Range }

fn number(word: Str) -> Int { word.to_int() else panic("that isn't a number") }

fn main() {
  words = Env.args().map(argument => "{argument}")
  from = Range(number(words[0]), number(words[1]))
  if words.size == 2 { return Console.print("{from}") }

  to = Range(number(words[2]), number(words[3]))
  direction = Direction.from_name(words[4]) else panic("that isn't a direction")
  piece = Piece { from, to, direction }
  if piece.translate(from.start) is some(image) {
    Console.print("{piece} takes {from.start} to {image}")
  }
}
