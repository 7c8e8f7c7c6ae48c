// What she's packing for: the months, days of the week and occasions that are ticked.
import locale
import time { Date }
import ./occasion { Occasion, occasion_name, occasions_or_none }

pub const all_months: List<Int> = [1, 2, 3, 4, 5, 6, 7, 8, 9, 10, 11, 12]

// Monday is 1.
pub const all_weekdays: List<Int> = [1, 2, 3, 4, 5, 6, 7]

pub data Choice { months: Set<Int>, weekdays: Set<Int>, occasions: Set<Occasion?> }

pub fn Choice.everything() -> Choice {
  claim every day: Date {
    every occasion: Occasion? { result.counts(day, occasion) }
  }

  Choice {
    months: Set.of(all_months),
    weekdays: Set.of(all_weekdays),
    occasions: Set.of(occasions_or_none),
  }
}

pub fn Choice.is_everything(self) -> Bool { self == Choice.everything() }

pub fn Choice.counts(self, day: Date, occasion: Occasion?) -> Bool {
  @months.has(day.month) and @weekdays.has(day.weekday()) and @occasions.has(occasion)
}

// Such as "June to August · Saturday and Sunday". A group that's all ticked isn't mentioned.
pub fn Choice.title(self) -> Text {
  var groups = List<Text>()
  if @months.size < all_months.size {
    runs = across_new_year(runs_of(@months))
    groups.push(phrase(names_of(runs, month => locale.month_name(month)), "months"))
  }

  if @weekdays.size < all_weekdays.size {
    runs = runs_of(@weekdays)
    groups.push(phrase(names_of(runs, day => locale.weekday_name(day)), "days of the week"))
  }

  if @occasions.size < occasions_or_none.size {
    ticked = occasions_or_none.filter(occasion => @occasions.has(occasion))
    groups.push(phrase(ticked.map(occasion_name), "occasions"))
  }

  if groups.is_empty() { "every day" } else { groups.join(" · ") }
}

fn phrase(names: [Text], group: Str) -> Text {
  if names.is_empty() { "none of the {group}" } else { locale.list(names) }
}

// Months or weekdays that follow one another.
type Run = List<Int>

// A run of this many or more is named by its first and its last.
const long_run = 3

fn runs_of(ticked: Set<Int>) -> List<Run> {
  var runs = List<Run>()
  for number in ticked.keys().sorted() {
    if ticked.has(number - 1) { runs[runs.size - 1].push(number) } else { runs.push([number]) }
  }

  runs
}

// Joins December's run to January's, if together they make a long one.
fn across_new_year(runs: [Run]) -> List<Run> {
  if runs.size < 2 { return runs }
  winter = runs[runs.size - 1] + runs[0]
  if winter.has(12) and winter.has(1) and winter.size >= long_run {
    runs[1..runs.size - 1] + [winter]
  } else {
    runs
  }
}

fn names_of(runs: [Run], name: fn(Int) -> Text) -> List<Text> {
  var names = List<Text>()
  for run in runs {
    if run.size >= long_run {
      names.push("{name(run[0])} to {name(run[run.size - 1])}")
    } else {
      for number in run { names.push(name(number)) }
    }
  }

  names
}
