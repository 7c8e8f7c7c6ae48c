// What the calendar shows, and the ways to move through it.
import random
import test_tabs { BrowserTab, css, open_blank_tab, open_tab, role, wait }
import ./helpers/closets { backup_of, date, days_ago, small_wardrobe, two_seasons }
import ./helpers/driving {
  choose, day_cell, open_at, open_backup, open_with, set_wind, turn_to_day,
}
import ./helpers/reading { covered_days }

with test_tabs

test "a day is covered only while all of its garments remain" {
  tab = open_with(small_wardrobe())
  expect covered_days(tab) == [1, 2, 3, 4, 5, 6, 7, 8]
  set_wind(tab, 3)
  expect covered_days(tab) == [1, 3, 4, 6, 7, 8]
  expect tab.count(css(".days .lost")) == 2
  expect tab.name_of(day_cell(5)).ends_with(": lost, without Black heels")
  expect tab.name_of(day_cell(3)).ends_with(": covered, in White tee and Green skirt")
  expect tab.name_of(day_cell(9)).ends_with(": not logged")
}

test "a day draws its outfit, and fades what's missing" {
  tab = open_at(small_wardrobe(), 3)
  expect tab.count(css("#day-{days_ago(5)} .drawing")) == 3
  expect tab.attribute(css("#day-{days_ago(5)} .missing .drawing"), "data-shape") == "heels"
}

test "each month counts its own days, and earlier months can be reached" {
  var wardrobe = small_wardrobe()
  wardrobe.log(days_ago(29), [1])
  wardrobe.log(days_ago(100), [1, 2])
  tab = open_with(wardrobe)
  set_wind(tab, 3)
  recent: List<Text> = [
    "December 2026",
    "January 2027 1 of 1",
    "February 2027 6 of 8",
    "March 2027",
  ]
  expect tab.texts(css(".month h3")) == recent and tab.is_disabled("Later months")
  tab.click("Earlier months")
  expect tab.texts(css(".month h3"))
    == ["August 2026", "September 2026", "October 2026", "November 2026 1 of 1"]
  tab.click("Later months")
  expect tab.texts(css(".month h3")) == recent
}

test "a day stands under its weekday" {
  tab = open_with(small_wardrobe())
  expect tab.texts(css(".month:last-child .weekday"))[..2] == ["Sun", "Mon"]

  // The seven headings come first, and then a gap for Sunday.
  expect tab.attribute(css(".month:last-child .days > :nth-child(9)"), "id") == "day-2027-03-01"
}

test "today is the person's own, and moves on while the page is open" {
  // It's an hour before midnight there.
  tab = open_blank_tab()
  tab.set_time_zone("Pacific/Honolulu")
  tab.visit("/")
  expect tab.attribute(css("[aria-current=date]"), "id") == "day-2027-02-28"
  wait(62m)
  expect tab.attribute(css("[aria-current=date]"), "id") == "day-2027-03-01"
}

test "just after midnight, the button for today doesn't open yesterday" {
  tab = open_blank_tab()
  tab.set_time_zone("Pacific/Honolulu")
  wait(59m + 40s)
  tab.visit("/")
  wait(30s)
  tab.click("Log today")
  expect tab.texts(css(".editor h2")) == ["Monday, March 1, 2027"]
}

test "whenever the page was opened, today is the clock's once she comes back to it or logs it" {
  set_time_limit(2m)
  (opened, pressed, was_away) = (each(-50s, -15s), each(-5s, 5s), each(false, true))
  tab = open_blank_tab()
  tab.set_time_zone("Pacific/Honolulu")
  wait(1h + opened)
  tab.visit("/")
  if was_away { tab.hide() }
  wait(pressed - opened)
  today = if pressed < 0s { "day-2027-02-28" } else { "day-2027-03-01" }
  if was_away {
    tab.show()
    expect tab.attribute(css("[aria-current=date]"), "id") == today
  }

  for target in ["Log today", role(:checkbox, "Yellow hat"), "Save"] { tab.click(target) }
  expect tab.name_of(css("#{today}")).ends_with(": covered, in Yellow hat")
}

test "a day that's logged in the future can still be reached" {
  var wardrobe = small_wardrobe()
  wardrobe.log(days_ago(-40), [6])
  tab = open_with(wardrobe)
  expect tab.is_visible(day_cell(0))
  tab.click("Later months")
  expect tab.is_enabled(day_cell(-40)) and tab.is_disabled(day_cell(-39))
  expect tab.is_disabled("Later months")
}

test "the arrow keys walk through the days, and turn the calendar" {
  tab = open_with(small_wardrobe())
  tab.press_in(day_cell(0), "down")
  expect tab.is_focused(day_cell(0))
  for _ in 0..13 { tab.press("up") }
  expect tab.is_focused(css("#day-2026-11-30"))
  tab.press("right")
  expect tab.is_focused(css("#day-2026-12-01")) and tab.count(css(".day[tabindex='0']")) == 1
}

test "the keyboard reaches a day that's logged a little after today" {
  var wardrobe = small_wardrobe()
  wardrobe.log(days_ago(-3), [6])
  tab = open_with(wardrobe)
  tab.press_in(day_cell(0), "right")
  expect tab.is_focused(day_cell(-3))
}

test "the arrow keys pass through every day that can be opened, however far apart they are" {
  set_time_limit(2m)
  var rng = random.new(u64(each(0..3))), wardrobe = small_wardrobe(), counts: List<Int> = [1, 0]
  for widest_gap in [2, 6, 30, 200, 900] {
    count = counts[counts.size - 1] - 1 - rng.below(widest_gap)
    wardrobe.log(days_ago(count), [6])
    counts.push(count)
  }

  tab = open_with(wardrobe)
  tab.focus(day_cell(1))
  for (key, path) in [("right", counts), ("left", counts.reversed())] {
    for count in path[1..] {
      tab.press(key)
      expect tab.is_focused(day_cell(count))
    }
  }
}

test "a day that doesn't count is neither covered nor lost, and isn't in its month's tally" {
  tab = open_with(two_seasons())
  choose(tab, ["Only Work"])
  set_wind(tab, 5)
  expect tab.name_of(css("#day-2027-01-16.uncounted"))
    == "January 16, 2027: doesn't count, in Black dress and Camel coat"
  expect tab.count(css(".uncounted .missing")) == 0 and tab.count(css(".days .lost")) == 2
  expect tab.texts(css(".month h3")).has("January 2027 0 of 2")
  expect tab.texts(css(".legend li:has(.uncounted)")) == ["Doesn't count"]
}

fn shows(tab: BrowserTab, heading: Str) -> Bool { tab.texts(css(".month h3")).has(heading) }

test "a new choice moves the calendar to the latest day that counts, if none is in view" {
  tab = open_with(two_seasons())
  choose(tab, ["Only July"])
  expect shows(tab, "July 2026 4 of 4")
  expect tab.name_of(turn_to_day(tab, "2027-01-11")).contains(": doesn't count, in ")
  expect shows(tab, "January 2027")

  // It stays while no day counts, and while one that does is in view, even if that's not the
  // latest.
  choose(tab, ["July"])
  expect shows(tab, "January 2027")
  _ = turn_to_day(tab, "2025-07-12")
  tab.click("Tick everything")
  expect shows(tab, "July 2025 1 of 1")
  choose(tab, ["Only Work"])
  expect shows(tab, "January 2027 2 of 2")
}

test "clearing the last day in view that counts doesn't move the calendar" {
  tab = open_with(two_seasons())
  choose(tab, ["Only Going out"])
  for target in [css("#day-2027-01-16"), "Clear this day"] { tab.click(target) }
  expect shows(tab, "January 2027")
}

test "a closet whose days are all out of view opens at the latest, from a backup too" {
  (day, heading) = each(("2026-07-18", "July 2026 1 of 1"), ("2031-05-31", "May 2031 1 of 1"))
  var wardrobe = small_wardrobe()
  for logged in wardrobe.diary.keys() { wardrobe.log(logged, []) }
  for logged in [day, "2025-07-12"] { wardrobe.log(date(logged), [1]) }
  expect shows(open_with(wardrobe), heading)

  tab = open_tab("/", browser: "phone")
  open_backup(tab, backup_of(wardrobe))
  expect shows(tab, heading)
}
