// What she has changed of a day, and hasn't saved yet. Another tab may change that day meanwhile,
// or open a closet in which the ids are other garments'. So this holds just her own changes, and
// knows a garment by its description.
import time { Date }
import ./garment { Garment }
import ./occasion { Occasion }
import ./wardrobe { Id, Wardrobe }

pub type OccasionChange = untouched | to(Occasion?)

pub data Revision {
  put_on: List<Garment> = [],
  taken_off: List<Garment> = [],
  occasion_change: OccasionChange = :untouched,
}

// The revision that gives the day this outfit and occasion. It leaves out whatever is as it was.
pub fn Revision.to_wear(
  worn: Set<Id>,
  occasion: Occasion?,
  wardrobe: Wardrobe,
  day: Date,
) -> Revision {
  // A description stands for just one garment because their names differ.
  claim every id, garment in wardrobe.garments {
    if garment.name_key() returns _ {
      result.put_on.has(garment) == (worn.has(id) and not wardrobe.was_worn(id, day))
        and result.taken_off.has(garment) == (wardrobe.was_worn(id, day) and not worn.has(id))
    }
  }

  claim result.occasion(wardrobe, day) == occasion
  claim (result.occasion_change is :untouched) == (occasion == wardrobe.occasions.get(day))

  changed = wardrobe.garments.filter((id, _) => worn.has(id) != wardrobe.was_worn(id, day))
  Revision {
    put_on: changed.filter((id, _) => worn.has(id)).values(),
    taken_off: changed.filter((id, _) => not worn.has(id)).values(),
    occasion_change: if occasion == wardrobe.occasions.get(day) {
      :untouched
    } else {
      :to(occasion)
    },
  }
}

// The day's outfit with her changes, in the wardrobe as it is now.
pub fn Revision.outfit(self, wardrobe: Wardrobe, day: Date) -> Set<Id> {
  claim every id in result { wardrobe.garments.has(id) }

  // Whatever another tab has logged stays, unless she changed that very garment.
  claim every id, garment in wardrobe.garments {
    result.has(id)
      == if @put_on.has(garment) {
        true
      } else if @taken_off.has(garment) {
        false
      } else {
        wardrobe.was_worn(id, day)
      }
  }

  worn = wardrobe.garments.filter(
    (id, garment) => @put_on.has(garment)
      or (wardrobe.was_worn(id, day) and not @taken_off.has(garment))
  )

  Set.of(worn.keys())
}

// Whatever occasion another tab has given the day stays, unless she picked one herself.
pub fn Revision.occasion(self, wardrobe: Wardrobe, day: Date) -> Occasion? {
  claim if @occasion_change is :untouched { result == wardrobe.occasions.get(day) }

  match @occasion_change {
    :untouched => wardrobe.occasions.get(day)
    :to(picked) => picked
  }
}
