// Which garments are worn together.
import ./wardrobe { Id, Outfit, Wardrobe }

pub const usual_count = 3

// `days` is how many days the two were worn together.
pub data Companion { key id: Id, days: Int }
pub data Thread { from: Id, to: Id, days: Int }

// The few garments that were most often worn with this one, most often first.
pub fn usual_companions(wardrobe: Wardrobe, id: Id) -> List<Companion> {
  var together = Map<Id, Int>()
  for _, outfit in wardrobe.diary {
    if not outfit.has(id) { continue }
    for other in outfit {
      if other != id { together.get_or_insert(other, 0) += 1 }
    }
  }

  var companions = together.map((other, days) => Companion { id: other, days })
  companions.sort_by(companion => (-companion.days, companion.id))
  companions.truncate(usual_count)
  companions
}

// One thread joins each garment to each of its usual companions. A thread for every pair that has
// ever met would hide the clothes.
pub fn threads(wardrobe: Wardrobe) -> List<Thread> {
  var found = Set<Thread>()
  for id, _ in wardrobe.garments {
    for companion in usual_companions(wardrobe, id) {
      found.add(Thread {
        from: min(id, companion.id),
        to: max(id, companion.id),
        days: companion.days,
      })
    }
  }

  found.keys().sorted_by(thread => (thread.from, thread.to))
}

// The outfits that were worn on the most days, with the most recent first among equals.
pub fn favorite_outfits(wardrobe: Wardrobe, count: Size) -> List<Outfit> {
  var days = Map<Outfit, Int>()
  for day in wardrobe.diary.keys().sorted().reversed() {
    days.get_or_insert(wardrobe.diary[day].sorted(), 0) += 1
  }

  var favorites = days.keys().sorted_by(outfit => -days[outfit])
  favorites.truncate(count)
  favorites
}
