// Chooses a peg for each garment, so that it hangs near its usual companions.
import ./companions { Thread }
import ./lines { Point }
import ./wardrobe { Id }

// Nearly all of the gain comes in the first few passes.
const max_passes = 12

// One end of a thread. `other` is the position of the garment at its far end.
data Pull { other: Size, weight: F64 }

// This starts with the garments in order, and swaps any two for as long as that shortens the
// threads.
pub fn arrange(ids: [Id], threads: [Thread], pegs: [Point]) -> Map<Id, Point> {
  require pegs.size == ids.size

  pulls = ids.map(id => pulls_on(id, ids, threads))
  var places: List<Point> = pegs
  for _ in 0..max_passes {
    if not improve(edit places, pulls) { break }
  }

  Map.of_pairs(List.filled_by(ids.size, at => (ids[at], places[at])))
}

// The square root keeps one everyday pair from outweighing all of a garment's other companions.
fn pulls_on(id: Id, ids: [Id], threads: [Thread]) -> List<Pull> {
  threads.filter(thread => thread.from == id or thread.to == id).map(thread => {
    other = if thread.from == id { thread.to } else { thread.from }
    Pull {
      other: ids.find(other) else panic("a thread ends nowhere"),
      weight: F64(thread.days).sqrt(),
    }
  })
}

// Returns false if no swap helped.
fn improve(edit places: [Point], pulls: [List<Pull>]) -> Bool {
  var has_improved = false
  for a in 0..places.size {
    for b in 0..a {
      before = strain(places, a, pulls[a]) + strain(places, b, pulls[b])
      places.swap(a, b)
      after = strain(places, a, pulls[a]) + strain(places, b, pulls[b])
      if after < before - 0.001 { has_improved = true } else { places.swap(a, b) }
    }
  }

  has_improved
}

fn strain(places: [Point], at: Size, pulls: [Pull]) -> F64 {
  pulls.sum(pull => pull.weight * places[at].distance_to(places[pull.other]))
}
