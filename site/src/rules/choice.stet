// What she's packing for: the months, days of the week and occasions that are ticked.
import locale
import time { Date }
import ./occasion { Occasion, occasion_name, occasions_or_none }

pub const all_months: List<Int> = [1, 2, 3, 4, 5, 6, 7, 8, 9, 10, 11, 12]

// Monday is 1.
pub const all_weekdays: List<Int> = [1, 2, 3, 4, 5, 6, 7]

pub data Choice { months: Set<Int>, weekdays: Set<Int>, occasions: Set<Occasion?> }

pub fn Choice.everything() -> Choice {
  claim every day: Date {
    every occasion: Occasion? { result.counts(day, occasion) }
  }

  Choice {
    months: Set.of(all_months),
    weekdays: Set.of(all_weekdays),
    occasions: Set.of(occasions_or_none),
  }
}

pub fn Choice.is_everything(self) -> Bool { self == Choice.everything() }

pub fn Choice.counts(self, day: Date, occasion: Occasion?) -> Bool {
  @months.has(day.month) and @weekdays.has(day.weekday()) and @occasions.has(occasion)
}

// Such as "June to August · Saturday and Sunday". A group that's all ticked isn't mentioned.
pub fn Choice.title(self) -> Text {
  var groups = List<Text>()
  if @months.size < all_months.size {
    groups.push(phrase(runs_of(@months, month => locale.month_name(month)), "months"))
  }

  if @weekdays.size < all_weekdays.size {
    groups.push(phrase(runs_of(@weekdays, day => locale.weekday_name(day)), "days of the week"))
  }

  if @occasions.size < occasions_or_none.size {
    ticked = occasions_or_none.filter(occasion => @occasions.has(occasion))
    groups.push(phrase(ticked.map(occasion_name), "occasions"))
  }

  if groups.is_empty() { "every day" } else { groups.join(" · ") }
}

fn phrase(names: [Text], group: Str) -> Text {
  if names.is_empty() { "none of the {group}" } else { locale.list(names) }
}

// Three or more in a row are named by the first and the last.
fn runs_of(ticked: Set<Int>, name: fn(Int) -> Text) -> List<Text> {
  var names = List<Text>()
  for first in ticked.keys().sorted() {
    if ticked.has(first - 1) { continue }
    var last = first
    while ticked.has(last + 1) { last += 1 }
    if last - first >= 2 {
      names.push("{name(first)} to {name(last)}")
    } else {
      for number in first..=last { names.push(name(number)) }
    }
  }

  names
}
