import json
import random
import ./examples { Plan, SmallId, jeans, made_from, monday, tee, tuesday, two_days, with_days }

test "a day that's logged again is replaced, and one with nothing on is left blank" {
  var wardrobe = two_days()
  wardrobe.log(monday, [2, 99])
  wardrobe.log(tuesday, [99])
  expect wardrobe.diary.keys() == [monday] and wardrobe.diary[monday] == [2]
}

test "saying again what a wardrobe already says leaves it just as it was" (plan: Plan, seed: u64) {
  before = made_from(plan)
  var wardrobe = copy before, rng = random.new(seed)
  for day, outfit in before.diary {
    var worn = outfit + outfit
    rng.shuffle(edit worn)
    wardrobe.log(day, worn)
    wardrobe.set_occasion(day, before.occasions.get(day))
  }

  for id, garment in before.garments {
    wardrobe.describe(id, garment)
    wardrobe.set_pinned(id, before.pinned.has(id))
  }

  expect wardrobe == before
}

test "a deleted garment leaves the diary, and its id isn't used again" {
  var wardrobe = two_days()
  expect wardrobe.days_worn(1) == 2 and wardrobe.days_worn(2) == 1
  wardrobe.delete(1)
  expect wardrobe.diary.keys() == [monday] and wardrobe.diary[monday] == [2]
  expect wardrobe.pinned.is_empty()
  wardrobe.delete(2)
  expect wardrobe.add(tee) == 3
}

test "a garment is in a day just once, however often it's logged or saved there" {
  var wardrobe = two_days()
  wardrobe.log(tuesday, [2, 1, 2, 1])
  expect wardrobe.diary[tuesday] == [2, 1]
  expect json.try_decode<Wardrobe>(json.encode(wardrobe).replace("[2,1]", "[2,2,1,2]")) == wardrobe
}

test "a name that's taken is refused, except to the garment that has it" {
  var wardrobe = two_days()
  expect wardrobe.add(Garment { ..jeans, nickname: "WHITE TEE" }) fails NameTaken {}
  expect wardrobe.describe(2, tee) fails NameTaken {}
  expect wardrobe == two_days()
  wardrobe.describe(1, Garment { ..tee, nickname: "white tee" })
  expect wardrobe.garments[1].title() == "white tee"
}

test "an occasion outlasts a change of outfit, and goes when its day becomes unlogged" {
  var wardrobe = two_days()
  wardrobe.set_occasion(monday, :work)
  wardrobe.set_occasion(tuesday, :sport)
  wardrobe.log(monday, [2])
  expect wardrobe.occasions.values() == [:work, :sport]
  wardrobe.delete(1)
  expect wardrobe.occasions.keys() == [monday]
  wardrobe.log(monday, [])
  wardrobe.set_occasion(monday, :leisure)
  wardrobe.log(monday, [2])
  expect wardrobe.occasions.is_empty()
}

test "a merged garment's place in each outfit goes to the other, which is worn once a day at most" {
  var wardrobe = with_days(4, [[3, 1, 4], [2, 3], [1, 3, 2], [1], [4]])
  wardrobe.merge(1, 2)
  expect wardrobe.diary.values() == [[3, 2, 4], [2, 3], [2, 3], [2], [4]]
  expect wardrobe.garments.keys() == [2, 3, 4] and wardrobe.add(tee) == 5
}

test "a garment isn't merged with itself, with another kind, or with one that's unknown" {
  var wardrobe = two_days()
  for (gone, kept) in [(1, 1), (1, 2), (1, 99), (99, 1)] { wardrobe.merge(gone, kept) }
  expect wardrobe == two_days()
}

test "merging does what she could do by hand, a day at a time" (
  plan: Plan,
  gone: SmallId,
  kept: SmallId,
) {
  before = made_from(plan)
  var merged = copy before, by_hand = copy before
  merged.merge(gone, kept)
  for day, outfit in before.diary {
    by_hand.log(day, outfit.map(id => if id == gone { Int(kept) } else { id }))
  }

  if before.pinned.has(gone) { by_hand.set_pinned(kept, true) }
  if gone != kept { by_hand.delete(gone) }
  expect merged == by_hand and json.try_decode<Wardrobe>(json.encode(merged)) == merged
}
