// What's left in a wind of a given strength, which is the number of gusts that have blown.
import time { Date }
import ./wardrobe { Id, Wardrobe }
import ./wind { blow_order }

pub data Outcome { blown: List<Id>, remaining: Set<Id>, covered: Set<Date> }

// `order` is the wardrobe's `blow_order`, which is the same at every strength.
pub fn Outcome.new(wardrobe: Wardrobe, order: [Id], strength: Size) -> Outcome {
  claim result.blown == order[..min(strength, order.size)]
  claim every id: Id {
    result.remaining.has(id) == (wardrobe.garments.has(id) and not result.blown.has(id))
  }

  // A day is covered when every garment worn that day remains, and only then.
  claim every day: Date {
    result.covered.has(day)
      == (wardrobe.diary.get(day) is some(outfit)
        and every id in outfit { result.remaining.has(id) })
  }

  blown = order[..min(strength, order.size)]
  remaining = Set.of(wardrobe.garments.keys().filter(id => not blown.has(id)))
  var covered = Set<Date>()
  for day, outfit in wardrobe.diary {
    if outfit.all(id => remaining.has(id)) { covered.add(day) }
  }

  Outcome { blown, remaining, covered }
}

pub proof fn pinned_clothes_never_blow_away(wardrobe: Wardrobe, strength: Size) {
  claim every id in wardrobe.pinned {
    Outcome(wardrobe, blow_order(wardrobe), strength).remaining.has(id)
  }
}

// One step down brings back the garment that went last, and changes nothing else on the line.
pub proof fn garments_return_in_reverse(wardrobe: Wardrobe, weaker: Size, stronger: Size) {
  require stronger == weaker + 1 and stronger <= blow_order(wardrobe).size

  spec before = Outcome(wardrobe, blow_order(wardrobe), stronger)
  spec after = Outcome(wardrobe, blow_order(wardrobe), weaker)
  spec last_gone = before.blown[weaker]
  claim before.blown == after.blown + [last_gone]
  claim not before.remaining.has(last_gone)
  claim every id: Id {
    after.remaining.has(id) == (before.remaining.has(id) or id == last_gone)
  }
}

// Nobody loses a day by turning the wind down, and with no wind she has them all.
pub proof fn less_wind_never_costs_a_day(
  wardrobe: Wardrobe,
  order: [Id],
  weaker: Size,
  stronger: Size,
) {
  require weaker <= stronger

  claim every day in Outcome(wardrobe, order, stronger).covered {
    Outcome(wardrobe, order, weaker).covered.has(day)
  }

  claim every day, _ in wardrobe.diary { Outcome(wardrobe, order, 0).covered.has(day) }
}

// The number of covered days at each strength, from calm to the strongest.
pub fn coverage(wardrobe: Wardrobe, order: [Id]) -> List<Int> {
  List.filled_by(order.size + 1, strength => Outcome(wardrobe, order, strength).covered.size)
}

// The strongest wind that still covers this share of the days. `coverage` begins with all of them.
pub fn strongest_covering(coverage: [Int], percent: Int) -> Size {
  claim result == 0 or coverage[result] * 100 >= percent * coverage[0]
  claim every stronger in result + 1..coverage.size {
    coverage[stronger] * 100 < percent * coverage[0]
  }

  coverage.find_last_where(days => days * 100 >= percent * coverage[0]) else 0
}

// This rounds down, so that 100% means every day, though a single day is never called 0%.
pub fn percent_of(part: Int, whole: Int) -> Int {
  if part == 0 { 0 } else { max(1, part * 100 / whole) }
}
