test "a forward piece keeps the order, and a reversed one flips it" {
  forward = Piece(Range(0, 3), Range(10, 13), :forward)
  reversed = Piece(Range(0, 3), Range(10, 13), :reversed)
  positions = [-1, 0, 1, 2, 3]
  expect positions.map(position => forward.translate(position)) == [none, 10, 11, 12, none]
  expect positions.map(position => reversed.translate(position)) == [none, 12, 11, 10, none]
  expect "{forward}, {reversed}" == "0..3 -> 10..13, 0..3 -> 10..13 reversed"
}

test "a single position has no direction" {
  expect Piece(Range(0, 1), Range(7, 8), :reversed) == Piece(Range(0, 1), Range(7, 8), :forward)
}

test "a piece's inverse undoes it" {
  piece = Piece(Range(-2, 2), Range(10, 14), each(Direction.all))
  position = each(-2..2)
  expect piece.translate(position) is some(image) and piece.inverse().translate(image) == position
}

test "a piece can be as long as the whole line" {
  line = Range(Int.min_value(), Int.max_value())
  mirror = Piece(line, line, :reversed)
  expect mirror.translate(Int.min_value()) == Int.max_value() - 1
  expect mirror.translate(Int.max_value() - 1) == Int.min_value()
  expect mirror.translate(0) == -2
}
