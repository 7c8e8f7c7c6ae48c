import ./examples { day, with_days }

// The garments go in the order 1, 2, 3.
fn five_days() -> Wardrobe { with_days(3, [[1, 3], [2, 3], [2], [3], [3]]) }

test "a day needs every one of its garments" {
  left = Outcome(five_days(), [1, 2, 3], 2)
  expect left.blown == [1, 2] and left.remaining.keys() == [3]
  expect left.covered.keys() == [day(3), day(4)]
}

test "a wind can be stronger than there are garments to take" {
  expect Outcome(five_days(), [1, 2], 9).blown == [1, 2]
}
