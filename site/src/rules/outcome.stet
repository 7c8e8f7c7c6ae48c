// What's left in a wind of a given strength, which is the number of gusts that have blown.
import time { Date }
import ./choice { Choice }
import ./wardrobe { Id, Outfit, Wardrobe, counts }
import ./wind { alike_closets_have_one_order, blow_order, days_covered, days_covered_agree }

pub data Outcome { blown: List<Id>, remaining: Set<Id>, covered: Set<Date> }

// `order` is the wardrobe's `blow_order`, which is the same at every strength.
pub fn Outcome.new(wardrobe: Wardrobe, order: [Id], strength: Size) -> Outcome {
  claim result.blown == order[..min(strength, order.size)]
  claim every id: Id {
    result.remaining.has(id) == (wardrobe.garments.has(id) and not result.blown.has(id))
  }

  // A day is covered when every garment worn that day remains, and only then.
  claim every day: Date {
    result.covered.has(day)
      == (wardrobe.diary.get(day) is some(outfit)
        and every id in outfit { result.remaining.has(id) })
  }

  // The page's figure is the same count that the wind goes by.
  claim result.covered.size == days_covered(wardrobe.diary.values(), result.blown)

  blown = order[..min(strength, order.size)]
  remaining = Set.of(wardrobe.garments.keys().filter(id => not blown.has(id)))
  Outcome { blown, remaining, covered: days_within(wardrobe.diary, remaining) }
}

spec fn is_within(logged: read Outfit?, remaining: Set<Id>) -> Bool {
  logged is some(outfit) and outfit.all(id => remaining.has(id))
}

fn days_within(diary: Map<Date, Outfit>, remaining: Set<Id>) -> Set<Date> {
  claim every day: Date { result.has(day) == is_within(diary.get(day), remaining) }
  claim result.size == diary.values().count(outfit => outfit.all(id => remaining.has(id)))

  var days = Set<Date>()
  for day, outfit in diary {
    invariant every any_day: Date {
      days.has(any_day) == (not _rest.has(any_day) and is_within(diary.get(any_day), remaining))
    }

    invariant days.size
        + _rest.entry_list().count(entry => entry.value.all(id => remaining.has(id)))
      == diary.entry_list().count(entry => entry.value.all(id => remaining.has(id)))

    if outfit.all(id => remaining.has(id)) { days.add(day) }
  }

  days
}

pub proof fn pinned_clothes_never_blow_away(wardrobe: Wardrobe, strength: Size) {
  claim every id in wardrobe.pinned {
    Outcome(wardrobe, blow_order(wardrobe), strength).remaining.has(id)
  }
}

// One step down brings back the garment that went last, and changes nothing else on the line.
pub proof fn garments_return_in_reverse(wardrobe: Wardrobe, weaker: Size, stronger: Size) {
  require stronger == weaker + 1 and stronger <= blow_order(wardrobe).size

  spec before = Outcome(wardrobe, blow_order(wardrobe), stronger)
  spec after = Outcome(wardrobe, blow_order(wardrobe), weaker)
  spec last_gone = before.blown[weaker]
  claim before.blown == after.blown + [last_gone]
  claim not before.remaining.has(last_gone)
  claim every id: Id {
    after.remaining.has(id) == (before.remaining.has(id) or id == last_gone)
  }
}

// Nobody loses a day by turning the wind down, and with no wind she has them all.
pub proof fn less_wind_never_costs_a_day(
  wardrobe: Wardrobe,
  order: [Id],
  weaker: Size,
  stronger: Size,
) {
  require weaker <= stronger

  claim every day in Outcome(wardrobe, order, stronger).covered {
    Outcome(wardrobe, order, weaker).covered.has(day)
  }

  claim every day, _ in wardrobe.diary { Outcome(wardrobe, order, 0).covered.has(day) }
}

// `trimmed` is any closet with her garments and pins, whose diary holds only the days that count.
pub proof fn only_the_days_that_count_matter(
  wardrobe: Wardrobe,
  choice: Choice,
  trimmed: Wardrobe,
  strength: Size,
) {
  require trimmed.garments == wardrobe.garments and trimmed.pinned == wardrobe.pinned
  require every day: Date {
    trimmed.diary.get(day)
      == if counts(wardrobe, choice, day) { wardrobe.diary.get(day) } else { none }
  }

  spec counted = wardrobe.narrowed_to(choice)
  spec shown = Outcome(counted, blow_order(counted), strength)
  spec wanted = Outcome(trimmed, blow_order(trimmed), strength)
  claim blow_order(counted) == blow_order(trimmed) and counted.diary.size == trimmed.diary.size
  claim shown.blown == wanted.blown
  claim shown.covered.size == wanted.covered.size
  claim every id: Id { shown.remaining.has(id) == wanted.remaining.has(id) }
  claim every day: Date { shown.covered.has(day) == wanted.covered.has(day) }
  claim every id in wardrobe.pinned { shown.remaining.has(id) }

  alike_closets_have_one_order(counted, trimmed)
  days_covered_agree(counted, trimmed, shown.blown, wanted.blown)
}
