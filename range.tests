test "a range has its start but not its end" {
  range = Range(-2, 3)
  expect range.has(-2) and range.has(2)
  expect not range.has(-3) and not range.has(3)
  expect range.length() == 5
  expect "{range}" == "-2..3"
}

expect Range(4, 4).is_empty() and not Range(4, 5).is_empty()
expect Range(Int.min_value(), Int.max_value()).length() == u64.max_value()

expect Range.checked(4, 4) == Range(4, 4)
expect Range.checked(4, 5) == Range(4, 5)
expect Range.checked(5, 4) is none

test "any two Ints make a range, unless they're out of order" {
  ascending = [Int.min_value(), Int.min_value() + 1, -1, 0, 1, Int.max_value() - 1, Int.max_value()]
  for start_at, start in ascending {
    for end in ascending[..start_at] { expect Range.checked(start, end) is none }
    for end in ascending[start_at..] { expect Range.checked(start, end) == Range { start, end } }
  }
}

expect Range(0, 5).overlap(Range(3, 9)) == Range(3, 5)
expect Range(0, 9).overlap(Range(3, 5)) == Range(3, 5)
expect Range(0, 5).overlap(Range(5, 9)) is none
expect Range(0, 5).overlap(Range(2, 2)) is none
