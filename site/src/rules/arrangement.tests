import ./companions { threads }
import ./examples { Plan, made_from, with_days }
import ./lines { Lines }

test "pairs that start far apart end up side by side" {
  wardrobe = with_days(6, [[1, 6], [2, 4], [3, 5]])
  pegs = List.filled_by(6, at => Point { x: F64(at) * 100.0, y: 0.0 })
  places = arrange(wardrobe.garments.keys(), threads(wardrobe), pegs)
  for (a, b) in [(1, 6), (2, 4), (3, 5)] { expect places[a].distance_to(places[b]) == 100.0 }
}

test "every garment gets a peg of its own" (plan: Plan) {
  wardrobe = made_from(plan)
  pegs = Lines(7, 4).pegs
  places = arrange(wardrobe.garments.keys(), threads(wardrobe), pegs)
  expect places.keys() == wardrobe.garments.keys()
  expect pegs.all(peg => places.values().count(place => place == peg) == 1)
}
