import ./examples { with_days }

test "the coverage is counted at every strength" {
  wardrobe = with_days(3, [[1, 3], [2, 3], [2], [3], [3]])
  expect coverage_of(wardrobe, blow_order(wardrobe)) == [5, 4, 2, 0]
  expect coverage_of(Wardrobe(), []) == [0]
}

test "a goal is met by the strongest wind that reaches it" {
  expect strongest_covering([10, 10, 8, 8, 7, 0], 80) == 3
  expect strongest_covering([10, 10, 8, 8, 7, 0], 81) == 1
  expect strongest_covering([10, 9], 100) == 0
}

test "a percentage is 0 or 100 only if that's exact" {
  expect [
    percent_of(0, 0), percent_of(1, 500), percent_of(2, 3), percent_of(499, 500), percent_of(7, 7),
  ] == [0, 1, 66, 99, 100]
}
