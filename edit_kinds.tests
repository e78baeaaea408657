const top = Int.max_value()
const bottom = Int.min_value()

test "edits can be printed and compared" {
  range = Range(10, 20)
  all: List<Edit> = [:clear(range), :cut(range), :open(range), :move(range, -5), :reverse(range)]
  expect "{all}" == "[clear 10..20, cut 10..20, open 10..20, move 10..20 to -5, reverse 10..20]"
  for at, one in all { expect all.find(one) == at }
  expect Edit.move(range, -5) != Edit.move(range, 5)
}

fn image_of(change: Edit, position: Int) -> Int? {
  images = change.pieces().filter_map(piece => piece.translate(position))
  expect images.size <= 1
  images.first()
}

fn images(change: Edit) -> List<Int?> { List.filled_by(6, position => image_of(change, position)) }

test images {
  :clear(Range(1, 3))   => [0, none, none, 3, 4, 5]
  :cut(Range(1, 3))     => [0, none, none, 1, 2, 3]
  :open(Range(1, 3))    => [0, 3, 4, 5, 6, 7]
  :move(Range(1, 3), 5) => [0, 3, 4, 1, 2, 5]
  :move(Range(2, 4), 1) => [0, 3, 1, 2, 4, 5]
  :reverse(Range(1, 4)) => [0, 3, 2, 1, 4, 5]
}

test "an edit can be wider than an Int can count" {
  most = Range(bottom, top - 1)
  expect image_of(:cut(most), top - 1) == bottom
  expect image_of(:open(most), bottom) == top - 1 and image_of(:open(most), bottom + 1) is none
  expect image_of(:move(most, top), top - 1) == bottom
  expect image_of(:reverse(whole_line), bottom) == top - 1
  expect Edit.open(most).pushed_off() == Range(bottom + 1, top)
  expect Edit.open(whole_line).pieces() == [] and Edit.cut(whole_line).pieces() == []
}
