import json
import random
import ./examples { Plan, SmallId, made_from, with_days }

const tee = Garment { shape: :tee, color: :white }
const jeans = Garment { shape: :jeans, color: :blue }
const monday = Date { year: 2026, month: 3, day: 2 }
const tuesday = Date { year: 2026, month: 3, day: 3 }

// The tee is 1, and the jeans are 2.
fn two_days() -> Wardrobe {
  var wardrobe = Wardrobe()
  wardrobe.add(tee)
  wardrobe.add(jeans)
  wardrobe.log(monday, [1, 2])
  wardrobe.log(tuesday, [1])
  wardrobe.set_pinned(1, true)
  wardrobe
}

test "a day that's logged again is replaced, and one with nothing on is left blank" {
  var wardrobe = two_days()
  wardrobe.log(monday, [2, 99])
  wardrobe.log(tuesday, [99])
  expect wardrobe.diary.keys() == [monday] and wardrobe.diary[monday] == [2]
}

test "saying again what a wardrobe already says leaves it just as it was" (plan: Plan, seed: u64) {
  before = made_from(plan)
  var wardrobe = copy before, rng = random.new(seed)
  for day, outfit in before.diary {
    var worn = outfit + outfit
    rng.shuffle(edit worn)
    wardrobe.log(day, worn)
    wardrobe.set_occasion(day, before.occasions.get(day))
  }

  for id, garment in before.garments {
    wardrobe.describe(id, garment)
    wardrobe.set_pinned(id, before.pinned.has(id))
  }

  expect wardrobe == before
}

test "a deleted garment leaves the diary, and its id isn't used again" {
  var wardrobe = two_days()
  expect wardrobe.days_worn(1) == 2 and wardrobe.days_worn(2) == 1
  wardrobe.delete(1)
  expect wardrobe.diary.keys() == [monday] and wardrobe.diary[monday] == [2]
  expect wardrobe.pinned.is_empty()
  wardrobe.delete(2)
  expect wardrobe.add(tee) == 3
}

test "a wardrobe reads back from JSON, unless it breaks a rule" {
  saved = json.encode(two_days())
  expect json.try_decode<Wardrobe>(saved) == two_days()
  for (good, bad) in [
    ("[1,2]", "[1,7]"),
    ("[1,2]", "[]"),
    (`"pinned":[1]`, `"pinned":[7]`),
    (`"next_id":3`, `"next_id":2`),
    ("[[1,", `[[2,{"shape":"hat","color":"red"}],[1,`),
  ] {
    expect json.try_decode<Wardrobe>(saved.replace(good, bad)) is none
  }
}

test "a garment is in a day just once, however often it's logged or saved there" {
  var wardrobe = two_days()
  wardrobe.log(tuesday, [2, 1, 2, 1])
  expect wardrobe.diary[tuesday] == [2, 1]
  expect json.try_decode<Wardrobe>(json.encode(wardrobe).replace("[2,1]", "[2,2,1,2]")) == wardrobe
}

test "a wardrobe is still saved just as the first version saved it" {
  saved = `{"garments":[[1,{"shape":"tee","color":"white","pattern":"plain","nickname":""}],`
    + `[2,{"shape":"jeans","color":"blue","pattern":"plain","nickname":""}]],"pinned":[1],`
    + `"diary":{"2026-03-02":[1,2],"2026-03-03":[1]},"next_id":3}`
  expect json.encode(two_days()) == saved and json.try_decode<Wardrobe>(saved) == two_days()
}

test "a name that's taken is refused, except to the garment that has it" {
  var wardrobe = two_days()
  expect wardrobe.add(Garment { ..jeans, nickname: "WHITE TEE" }) fails NameTaken {}
  expect wardrobe.describe(2, tee) fails NameTaken {}
  expect wardrobe == two_days()
  wardrobe.describe(1, Garment { ..tee, nickname: "white tee" })
  expect wardrobe.garments[1].title() == "white tee"
}

test "a saved wardrobe is renumbered only if its ids are about to run out" {
  var wardrobe = two_days()
  wardrobe.delete(wardrobe.add(Garment { shape: :hat, color: :red }))
  wardrobe.set_pinned(wardrobe.add(Garment { shape: :bag, color: :red }), true)
  wardrobe.log(tuesday, [4, 1])
  wardrobe.set_occasion(tuesday, :work)
  for (next_id, bag, added) in [
    (highest_next_id, 4, highest_next_id),
    (highest_next_id + 1, 3, 4),
    (Int.max_value(), 3, 4),
  ] {
    var found =
      json.decode<Wardrobe>(json.encode(wardrobe).replace(`"next_id":5`, "\"next_id\":{next_id}"))
    expect found.garments.keys() == [1, 2, bag] and found.pinned.keys() == [1, bag]
    expect found.diary.values() == [[1, 2], [bag, 1]] and found.occasions == wardrobe.occasions
    expect found.add(Garment { shape: :hat, color: :red }) == added
  }
}

test "whatever the editors make reads back unchanged" (
  plan: Plan,
  deleted: SmallId,
  garment: Garment,
) {
  var wardrobe = made_from(plan)
  wardrobe.delete(deleted)
  _ = wardrobe.add(garment) catch NameTaken(_) { 0 }
  saved = json.encode(wardrobe)
  expect json.encode(json.decode<Wardrobe>(saved)) == saved
}

test "an occasion outlasts a change of outfit, and goes when its day becomes unlogged" {
  var wardrobe = two_days()
  wardrobe.set_occasion(monday, :work)
  wardrobe.set_occasion(tuesday, :sport)
  wardrobe.log(monday, [2])
  expect wardrobe.occasions.values() == [:work, :sport]
  wardrobe.delete(1)
  expect wardrobe.occasions.keys() == [monday]
  wardrobe.log(monday, [])
  wardrobe.set_occasion(monday, :leisure)
  wardrobe.log(monday, [2])
  expect wardrobe.occasions.is_empty()
}

test "an occasion is saved by its name, and one for an unlogged day is dropped as it's read" {
  var wardrobe = two_days()
  wardrobe.set_occasion(monday, :going_out)
  (saved, entry) = (json.encode(wardrobe), `"2026-03-02":"going_out"`)
  expect saved.contains("\"occasions\":\{{entry}}") and json.try_decode<Wardrobe>(saved) == wardrobe
  expect json.try_decode<Wardrobe>(saved.replace(entry, entry + `,"2026-03-09":"work"`)) == wardrobe
  expect json.try_decode<Wardrobe>(saved.replace("going_out", "gardening")) is none
}

test "a merged garment's place in each outfit goes to the other, which is worn once a day at most" {
  var wardrobe = with_days(4, [[3, 1, 4], [2, 3], [1, 3, 2], [1], [4]])
  wardrobe.merge(1, 2)
  expect wardrobe.diary.values() == [[3, 2, 4], [2, 3], [2, 3], [2], [4]]
  expect wardrobe.garments.keys() == [2, 3, 4] and wardrobe.add(tee) == 5
}

test "a garment isn't merged with itself, with another kind, or with one that's unknown" {
  var wardrobe = two_days()
  for (gone, kept) in [(1, 1), (1, 2), (1, 99), (99, 1)] { wardrobe.merge(gone, kept) }
  expect wardrobe == two_days()
}

test "merging does what she could do by hand, a day at a time" (
  plan: Plan,
  gone: SmallId,
  kept: SmallId,
) {
  before = made_from(plan)
  var merged = copy before, by_hand = copy before
  merged.merge(gone, kept)
  for day, outfit in before.diary {
    by_hand.log(day, outfit.map(id => if id == gone { Int(kept) } else { id }))
  }

  if before.pinned.has(gone) { by_hand.set_pinned(kept, true) }
  if gone != kept { by_hand.delete(gone) }
  expect merged == by_hand and json.try_decode<Wardrobe>(json.encode(merged)) == merged
}
