import ./examples { with_days }

test "the usual companions are the three that share the most days" {
  wardrobe = with_days(6, [[1, 5, 2], [1, 5, 3], [5, 1, 4], [4, 1], [2, 3], [2, 3]])
  expect usual_companions(wardrobe, 1).map(it => (it.id, it.days)) == [(5, 3), (4, 2), (2, 1)]
  expect usual_companions(wardrobe, 6).is_empty()
}

test "a pair has one thread, however it was logged" {
  wardrobe = with_days(4, [[1, 2], [2, 1, 1], [3, 2], [4]])
  expect threads(wardrobe).map(it => (it.from, it.to, it.days)) == [(1, 2, 2), (2, 3, 1)]
}

test "the favorite outfits are the most worn, in whatever order their garments were picked" {
  wardrobe = with_days(4, [[1, 2], [2, 1], [3], [4]])
  expect favorite_outfits(wardrobe, 2).map(outfit => outfit.sum()) == [3, 4]
  expect favorite_outfits(wardrobe, 2)[0] == [1, 2]
}
