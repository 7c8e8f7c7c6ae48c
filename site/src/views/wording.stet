// The counts of days that the lists, the cards and the wind's bar put into words.
import ../rules/coverage { days_lost_to }
import ../rules/wardrobe { Id }
import ../state/closet
import ../state/weather

// How many days were covered before this gust and aren't after it. The first gust is number 0.
pub fn cost_of(gust: Size) -> Text { amount(days_lost_to(gust, weather.coverage), "day", "days") }

// The other days are given too, so that a coat that summer has no use for doesn't look unworn.
pub fn wear_of(id: Id) -> Text {
  days = weather.counted.days_worn(id)
  others = if weather.is_narrowed { closet.wardrobe.days_worn(id) - days } else { 0 }
  if days + others == 0 { return "never worn" }
  if not weather.is_narrowed { return "worn on {days.with_noun("day", "days")}" }
  "worn on {amount(days, "day that counts", "days that count")} and on {amount(others, "other", "others")}"
}

fn amount(count: Int, one: Str, many: Str) -> Text {
  if count == 0 { "no {many}" } else { count.with_noun(one, many) }
}
