test "a link gets the fewest tries that lose no more than its share" {
  expect tries_needed(99_000, 90, 1) == 2
  expect tries_needed(99_001, 90, 1) == 3
  expect tries_needed(99_000, 90, each(2, 10)) == 3
  expect tries_needed(99_000, 90, 11) == 4
  expect tries_needed(99_000, 99, 1) == 1
  expect tries_needed(99_999, 100, 1) == 1
  expect tries_needed(1, 1, 1) == 1
}

test "the worst link meets the highest target, on the longest route that there could be" {
  expect tries_needed(99_999, 1, 1) == 1146
  expect 3353 <= tries_needed(99_999, 1, u32.max_value()) <= 3360
}
