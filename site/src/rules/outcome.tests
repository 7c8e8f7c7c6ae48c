import ./examples { day, with_days }

// The garments go in the order 1, 2, 3.
fn five_days() -> Wardrobe { with_days(3, [[1, 3], [2, 3], [2], [3], [3]]) }

test "a day needs every one of its garments" {
  left = Outcome(five_days(), [1, 2, 3], 2)
  expect left.blown == [1, 2] and left.remaining.keys() == [3]
  expect left.covered.keys() == [day(3), day(4)]
}

test "a wind can be stronger than there are garments to take" {
  expect Outcome(five_days(), [1, 2], 9).blown == [1, 2]
}

test "the coverage is counted at every strength" {
  expect coverage(five_days(), blow_order(five_days())) == [5, 4, 2, 0]
  expect coverage(Wardrobe(), []) == [0]
}

test "a goal is met by the strongest wind that reaches it" {
  expect strongest_covering([10, 10, 8, 8, 7, 0], 80) == 3
  expect strongest_covering([10, 10, 8, 8, 7, 0], 81) == 1
  expect strongest_covering([10, 9], 100) == 0
}

test "a percentage is 0 or 100 only if that's exact" {
  expect [
    percent_of(0, 0), percent_of(1, 500), percent_of(2, 3), percent_of(499, 500), percent_of(7, 7),
  ] == [0, 1, 66, 99, 100]
}
