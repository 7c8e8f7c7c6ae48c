// The numbers behind the bars, the goal buttons and each gust's cost.
import ./outcome { Outcome }
import ./wardrobe { Id, Wardrobe }
import ./wind { blow_order, days_covered, days_lost }

// The number of covered days at each strength, from calm to the strongest.
pub fn coverage_of(wardrobe: Wardrobe, order: [Id]) -> List<Int> {
  claim result.size == order.size + 1 and result[0] == wardrobe.diary.size
  claim every strength in 0..result.size {
    result[strength] == days_covered(wardrobe.diary.values(), order[..strength])
  }

  List.filled_by(order.size + 1, strength => Outcome(wardrobe, order, strength).covered.size)
}

// The first gust is number 0.
pub fn days_lost_to(gust: Size, coverage: [Int]) -> Int { coverage[gust] - coverage[gust + 1] }

// What a gust is said to cost is the very number that the wind chose it by, and is never negative.
pub proof fn a_gust_costs_what_it_says(wardrobe: Wardrobe, order: [Id], gust: Size) {
  require gust < order.size

  spec cost = days_lost_to(gust, coverage_of(wardrobe, order))
  claim cost == days_lost(wardrobe.diary.values(), order[..gust], order[gust])
  claim cost
    == Outcome(wardrobe, order, gust).covered.size - Outcome(wardrobe, order, gust + 1).covered.size
  claim cost >= 0
}

// The strongest wind that still covers this share of the days. `coverage` begins with all of them.
pub fn strongest_covering(coverage: [Int], percent: Int) -> Size {
  claim result == 0 or coverage[result] * 100 >= percent * coverage[0]
  claim every stronger in result + 1..coverage.size {
    coverage[stronger] * 100 < percent * coverage[0]
  }

  coverage.find_last_where(days => days * 100 >= percent * coverage[0]) else 0
}

// A goal's wind leaves at least that share of the whole diary covered, and no stronger one does.
pub proof fn a_goal_is_met(wardrobe: Wardrobe, percent: Int) {
  require 0 <= percent <= 100

  spec order = blow_order(wardrobe)
  spec strength = strongest_covering(coverage_of(wardrobe, order), percent)
  spec covered = Outcome(wardrobe, order, strength).covered.size
  claim strength <= order.size
  claim covered * 100 >= percent * wardrobe.diary.size
  claim every stronger in strength + 1..=order.size {
    Outcome(wardrobe, order, stronger).covered.size * 100 < percent * wardrobe.diary.size
  }

  // Nor does rounding make the figure beside the button look short of it.
  claim wardrobe.diary.is_empty() or percent_of(covered, wardrobe.diary.size) >= percent
}

// This rounds down, so that 100% means every day, though a single day is never called 0%.
pub fn percent_of(part: Size, whole: Size) -> Int {
  require part <= whole

  claim (result == 0) == (part == 0)
  claim (result == 100) == (part == whole and whole > 0)
  claim result <= 1 or result * whole <= part * 100
  claim whole == 0 or part * 100 < (result + 1) * whole

  if part == 0 { 0 } else { max(1, part * 100 / whole) }
}
