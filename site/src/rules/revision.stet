// What she has changed of a day's outfit, and hasn't saved yet. Another tab may change that day
// meanwhile, or open a closet in which the ids are other garments'. So this holds just her own
// changes, and knows a garment by its description.
import time { Date }
import ./garment { Garment }
import ./wardrobe { Id, Wardrobe }

pub data Revision { put_on: List<Garment> = [], taken_off: List<Garment> = [] }

// The revision that makes `worn` the day's outfit. It leaves out any garment that's as it was.
pub fn Revision.to_wear(worn: Set<Id>, wardrobe: Wardrobe, day: Date) -> Revision {
  // A description stands for just one garment because their names differ.
  claim every id, garment in wardrobe.garments {
    if garment.name_key() returns _ {
      result.put_on.has(garment) == (worn.has(id) and not wardrobe.was_worn(id, day))
        and result.taken_off.has(garment) == (wardrobe.was_worn(id, day) and not worn.has(id))
    }
  }

  changed = wardrobe.garments.filter((id, _) => worn.has(id) != wardrobe.was_worn(id, day))
  Revision {
    put_on: changed.filter((id, _) => worn.has(id)).values(),
    taken_off: changed.filter((id, _) => not worn.has(id)).values(),
  }
}

// The day's outfit with her changes, in the wardrobe as it is now.
pub fn Revision.outfit(self, wardrobe: Wardrobe, day: Date) -> Set<Id> {
  claim every id in result { wardrobe.garments.has(id) }

  // Whatever another tab has logged stays, unless she changed that very garment.
  claim every id, garment in wardrobe.garments {
    result.has(id)
      == if @put_on.has(garment) {
        true
      } else if @taken_off.has(garment) {
        false
      } else {
        wardrobe.was_worn(id, day)
      }
  }

  worn = wardrobe.garments.filter(
    (id, garment) => @put_on.has(garment)
      or (wardrobe.was_worn(id, day) and not @taken_off.has(garment))
  )

  Set.of(worn.keys())
}
