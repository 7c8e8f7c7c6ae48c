import messages
import ./examples { Plan, Ticks, choice_from, made_from }
import ./outcome { Outcome }
import ./wind { blow_order }

test "a day counts only if its month, its weekday and its occasion are all ticked" {
  choice = Choice { months: Set.of([7]), weekdays: Set.of([6]), occasions: Set.of([none]) }
  for (year, month, day, counts) in [
    (2026, 7, 11, true),
    (2025, 7, 12, true),
    (9999, 7, 31, true),
    (2026, 7, 12, false),
    (2026, 8, 1, false),
  ] {
    date = Date.of(year, month, day) else panic("that isn't a date")
    expect choice.counts(date, none) == counts and not choice.counts(date, :work)
  }
}

test "the wind does just what it would if the other days had been cleared" (
  plan: Plan,
  ticks: Ticks,
) {
  (wardrobe, choice) = (made_from(plan), choice_from(ticks))
  var cleared = copy wardrobe
  for day, _ in wardrobe.diary {
    if not choice.counts(day, wardrobe.occasions.get(day)) { cleared.log(day, []) }
  }

  counted = wardrobe.narrowed_to(choice)
  order = blow_order(cleared)
  expect counted == cleared and blow_order(counted) == order
  for strength in 0..=order.size {
    expect Outcome(counted, order, strength) == Outcome(cleared, order, strength)
  }
}

test "a choice is named by what's ticked, in the groups where something isn't"
    with Intl = messages.English {} {
  all = Choice.everything()
  expect all.title() == "every day"
  expect Choice { ..all, months: Set.of([7]), weekdays: Set.of([7, 6]) }.title()
    == "July · Saturday and Sunday"
  expect Choice { ..all, months: Set.of([12, 8, 7, 6, 1]) }.title()
    == "January, June to August, and December"
  expect Choice {
    ..all,
    weekdays: Set.of([1, 2, 3, 4, 5]),
    occasions: Set.of([none, :work]),
  }.title() == "Monday to Friday · Work and No occasion"

  expect Choice { ..all, months: Set(), occasions: Set() }.title()
    == "none of the months · none of the occasions"
}

test "a run of three or more months can cross the new year, and weekdays don't cross the week's end"
    with Intl = messages.English {} {
  all = Choice.everything()
  cases: List<(List<Int>, Text)> = [
    ([11, 12, 1, 2, 3], "November to March"),
    ([12, 1, 2], "December to February"),
    ([11, 12, 1], "November to January"),
    ([12, 1], "January and December"),
    ([6, 7, 8], "June to August"),
    ([11, 12, 1, 2, 3, 7], "July and November to March"),
    ([1, 2, 3, 11], "January to March and November"),
    ([2, 3, 11, 12], "February, March, November, and December"),
    (all_months.filter(month => month != 6), "July to May"),
    (all_months.filter(month => month != 1), "February to December"),
  ]
  for (months, title) in cases {
    expect Choice { ..all, months: Set.of(months) }.title() == title
  }

  expect Choice { ..all, weekdays: Set.of([6, 7, 1]) }.title() == "Monday, Saturday, and Sunday"
}
