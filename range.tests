test "a range has its start but not its end" {
  range = Range(-2, 3)
  expect range.has(-2) and range.has(2)
  expect not range.has(-3) and not range.has(3)
  expect range.length() == 5
  expect "{range}" == "-2..3"
}

expect Range(4, 4).is_empty() and not Range(4, 5).is_empty()
expect Range(Int.min_value(), Int.max_value()).length() == u64.max_value()

expect Range.checked(4, 4) == Range(4, 4)
expect Range.checked(5, 4) is none

expect Range(0, 5).overlap(Range(3, 9)) == Range(3, 5)
expect Range(0, 9).overlap(Range(3, 5)) == Range(3, 5)
expect Range(0, 5).overlap(Range(5, 9)) is none
expect Range(0, 5).overlap(Range(2, 2)) is none
