fn names_after_mending(nicknames: [Str]) -> List<Text> {
  var garments = Map<Id, Garment>()
  for id, nickname in nicknames {
    garments[id] = Garment { shape: :tee, color: :red, nickname }
  }

  with_own_names(garments).map((_, garment) => garment.title())
}

test "garments of one name are numbered, without taking another's name" {
  expect names_after_mending(["", "", "RED TEE", " "])
    == ["Red tee", "Red tee 2", "RED TEE 3", "Red tee 4"]
  expect names_after_mending(["", "", "Red tee 2"]) == ["Red tee", "Red tee 3", "Red tee 2"]
}
