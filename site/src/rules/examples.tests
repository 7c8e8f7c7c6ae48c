// Small wardrobes for the rules' tests.
import time { Date }
import ./choice { Choice }
import ./garment { Color, Garment }
import ./occasion { Occasion }
import ./wardrobe { Outfit, Wardrobe }

// With so few garments, outfits often overlap and tie.
pub type SmallId = Int where 1 <= it <= 7
pub data Plan { days: List<List<SmallId>>, occasions: List<Occasion?>, pinned: List<SmallId> }

pub fn day(number: Int) -> Date {
  Date { year: 2026, month: 1, day: 1 }.plus_days(number) else panic("the day is too far off")
}

// The garments are numbered from 1, and the days from 0.
pub fn with_days(garment_count: Int, outfits: List<Outfit>) -> Wardrobe {
  var wardrobe = Wardrobe()
  for color in Color.all[..garment_count] { wardrobe.add(Garment { shape: :tee, color }) }
  for number, outfit in outfits { wardrobe.log(day(number), outfit) }
  wardrobe
}

pub fn made_from(plan: Plan) -> Wardrobe {
  var wardrobe = with_days(7, plan.days.map(ids => ids.map(id => Int(id))))
  for number, occasion in plan.occasions { wardrobe.set_occasion(day(number), occasion) }
  for id in plan.pinned { wardrobe.set_pinned(id, true) }
  wardrobe
}

// What's unticked, which is little enough that some days count.
pub data Ticks { month_off: time.Month?, weekdays_off: [SmallId; 3], occasion_off: Occasion?? }

pub fn choice_from(ticks: Ticks) -> Choice {
  var choice = Choice.everything()
  if ticks.month_off is some(month) { choice.months.swap_remove(month) }
  for weekday in ticks.weekdays_off { choice.weekdays.swap_remove(weekday) }

  if ticks.occasion_off is some(occasion) { choice.occasions.swap_remove(occasion) }
  choice
}

pub const tee = Garment { shape: :tee, color: :white }
pub const jeans = Garment { shape: :jeans, color: :blue }
pub const monday = Date { year: 2026, month: 3, day: 2 }
pub const tuesday = Date { year: 2026, month: 3, day: 3 }

// The tee is 1, and the jeans are 2.
pub fn two_days() -> Wardrobe {
  var wardrobe = Wardrobe()
  wardrobe.add(tee)
  wardrobe.add(jeans)
  wardrobe.log(monday, [1, 2])
  wardrobe.log(tuesday, [1])
  wardrobe.set_pinned(1, true)
  wardrobe
}
