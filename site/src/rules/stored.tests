import json
import ./examples { Plan, SmallId, made_from, monday, tuesday, two_days }
import ./wardrobe { NameTaken, Wardrobe }

test "a wardrobe reads back from JSON, unless it breaks a rule" {
  saved = json.encode(two_days())
  expect json.try_decode<Wardrobe>(saved) == two_days()
  for (good, bad) in [
    ("[1,2]", "[1,7]"),
    ("[1,2]", "[]"),
    (`"pinned":[1]`, `"pinned":[7]`),
    (`"next_id":3`, `"next_id":2`),
    ("[[1,", `[[2,{"shape":"hat","color":"red"}],[1,`),
  ] {
    expect json.try_decode<Wardrobe>(saved.replace(good, bad)) is none
  }
}

test "a wardrobe is still saved just as the first version saved it" {
  saved = `{"garments":[[1,{"shape":"tee","color":"white","pattern":"plain","nickname":""}],`
    + `[2,{"shape":"jeans","color":"blue","pattern":"plain","nickname":""}]],"pinned":[1],`
    + `"diary":{"2026-03-02":[1,2],"2026-03-03":[1]},"next_id":3}`
  expect json.encode(two_days()) == saved and json.try_decode<Wardrobe>(saved) == two_days()
}

test "whatever the editors make reads back unchanged" (
  plan: Plan,
  deleted: SmallId,
  garment: Garment,
) {
  var wardrobe = made_from(plan)
  wardrobe.delete(deleted)
  _ = wardrobe.add(garment) catch NameTaken(_) { 0 }
  saved = json.encode(wardrobe)
  expect json.encode(json.decode<Wardrobe>(saved)) == saved
}

test "an occasion is saved by its name, and one for an unlogged day is dropped as it's read" {
  var wardrobe = two_days()
  wardrobe.set_occasion(monday, :going_out)
  (saved, entry) = (json.encode(wardrobe), `"2026-03-02":"going_out"`)
  expect saved.contains("\"occasions\":\{{entry}}") and json.try_decode<Wardrobe>(saved) == wardrobe
  expect json.try_decode<Wardrobe>(saved.replace(entry, entry + `,"2026-03-09":"work"`)) == wardrobe
  expect json.try_decode<Wardrobe>(saved.replace("going_out", "gardening")) is none
}

test "a saved wardrobe is renumbered only if its ids are about to run out" {
  var wardrobe = two_days()
  wardrobe.delete(wardrobe.add(Garment { shape: :hat, color: :red }))
  wardrobe.set_pinned(wardrobe.add(Garment { shape: :bag, color: :red }), true)
  wardrobe.log(tuesday, [4, 1])
  wardrobe.set_occasion(tuesday, :work)
  for (next_id, bag, added) in [
    (highest_next_id, 4, highest_next_id),
    (highest_next_id + 1, 3, 4),
    (Int.max_value(), 3, 4),
  ] {
    var found =
      json.decode<Wardrobe>(json.encode(wardrobe).replace(`"next_id":5`, "\"next_id\":{next_id}"))
    expect found.garments.keys() == [1, 2, bag] and found.pinned.keys() == [1, bag]
    expect found.diary.values() == [[1, 2], [bag, 1]] and found.occasions == wardrobe.occasions
    expect found.add(Garment { shape: :hat, color: :red }) == added
  }
}

fn names_after_mending(nicknames: [Str]) -> List<Text> {
  var garments = Map<Id, Garment>()
  for id, nickname in nicknames {
    garments[id] = Garment { shape: :tee, color: :red, nickname }
  }

  with_own_names(garments).map((_, garment) => garment.title())
}

test "garments of one name are numbered, without taking another's name" {
  expect names_after_mending(["", "", "RED TEE", " "])
    == ["Red tee", "Red tee 2", "RED TEE 3", "Red tee 4"]
  expect names_after_mending(["", "", "Red tee 2"]) == ["Red tee", "Red tee 3", "Red tee 2"]
}
