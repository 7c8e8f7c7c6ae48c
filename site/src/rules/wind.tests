import ./examples { Plan, made_from, with_days }

test "the wind goes by the days that are still covered, and not by how often a garment was worn" {
  // Garment 2 is worn more than 3 is, but once 1 has gone it only has two days left to lose.
  wardrobe = with_days(4, [[1, 2], [1, 2], [2], [2], [3], [3], [3], [4], [4], [4], [4], [4]])
  expect blow_order(wardrobe) == [1, 2, 3, 4]
}

test "a tie goes to the least worn, and then to the first that was added" {
  // After 1, both 2 and 3 would lose a day, and 3 was worn less.
  expect blow_order(with_days(3, [[1, 2], [2], [3]])) == [1, 3, 2]
  expect blow_order(with_days(3, [])) == [1, 2, 3]
}

test "a pinned garment stays, even if it was never worn" {
  var wardrobe = with_days(3, [[2], [2], [3]])
  wardrobe.set_pinned(1, true)
  expect blow_order(wardrobe) == [3, 2]
}

test "an empty closet has nothing to blow away" { expect blow_order(Wardrobe()).is_empty() }

test "the order agrees with trying every garment at every gust" (plan: Plan) {
  wardrobe = made_from(plan)
  outfits = wardrobe.diary.values()
  var left = wardrobe.garments.keys().sorted()
  for taken in blow_order(wardrobe) {
    best = left.filter(id => not wardrobe.pinned.has(id)).min_by(id => {
      wearable = outfits.count(outfit => outfit.all(worn => worn != id and left.has(worn)))
      (-wearable, outfits.count(outfit => outfit.has(id)))
    })

    expect best == taken
    left.retain(id => id != taken)
  }

  expect left == wardrobe.pinned.keys().sorted()
}

test "pinning a garment doesn't change what blew away before it" (plan: Plan) {
  wardrobe = made_from(plan)
  order = blow_order(wardrobe)
  for gust, id in order {
    var changed = copy wardrobe
    changed.set_pinned(id, true)
    expect blow_order(changed).starts_with(order[..gust])
  }
}
