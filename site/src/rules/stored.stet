// A wardrobe as it's saved. That may have been edited by hand, so it can hold what the editors
// never make. Whatever can be put right without losing anything is mended here, and isn't refused.
import json { Json }
import time { Date }
import ./garment { Garment }
import ./wardrobe { Id, Outfit }

pub data Stored {
  garments: Map<Id, Garment>,
  pinned: Set<Id>,
  diary: Map<Date, Outfit>,
  next_id: Id,
}

pub Stored is Json

// One that isn't sound has been damaged, and there's no telling what it was meant to say.
pub fn Stored.is_sound(self) -> Bool {
  @diary.all((_, outfit) => not outfit.is_empty() and outfit.all(id => @garments.has(id)))
    and @pinned.all(id => @garments.has(id))
    and @garments.all((id, _) => id < @next_id)
}

// The same days with the same garments, but with each garment just once in a day.
pub fn without_repeats(diary: Map<Date, Outfit>) -> Map<Date, Outfit> {
  claim every day: Date { result.has(day) == diary.has(day) }
  claim every day, outfit in result {
    outfit.all_distinct(id => id) and every id: Id { outfit.has(id) == diary[day].has(id) }
  }

  var mended = copy diary
  for _, edit outfit in mended { outfit = once_each(outfit) }
  mended
}

pub fn once_each(ids: [Id]) -> Outfit {
  claim result.all_distinct(id => id)
  claim every id: Id { result.has(id) == ids.has(id) }

  Set.of(ids).keys()
}
