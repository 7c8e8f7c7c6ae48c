// Choosing the days that count, and what the wind then does.
import locale
import messages
import test_tabs { BrowserTab, css, open_tab, role, wait }
import ./helpers/changes { Change, attempt }
import ./helpers/closets { small_wardrobe, two_seasons }
import ./helpers/driving { choose, on_line, open_with, pin, set_wind, turn_to_day }
import ./helpers/reading { blown, figures, hanging, news, occasion_on, packing_for, stored_text }
import ./read_back { unticked_in }
import ./rules/choice { Choice, all_months }

with test_tabs

fn cover(tab: BrowserTab, goal: Int) {
  tab.click("Cover {goal}% of my days")
  wait(3s)
}

// Each garment that has gone, in order, without its notes.
fn gone(tab: BrowserTab) -> List<Text> { blown(tab).map(entry => entry.cut_text(" Gust").0) }

fn covered(tab: BrowserTab) -> Text { figures(tab)[1] }

test "July alone has a capsule of its own, until the page is reloaded" {
  tab = open_with(two_seasons())
  saved = stored_text(tab)
  cover(tab, 50)
  expect gone(tab) == ["Black dress", "Blue shorts"] and covered(tab) == "50% 5 of 10 days covered"

  choose(tab, ["Only July"])
  expect tab.value("Wind") == "0" and gone(tab).is_empty() and tab.count(css(".toast")) == 0
  expect covered(tab) == "100% 5 of 5 days covered" and packing_for(tab) == "July"
  expect tab.is_disabled("Undo") and stored_text(tab) == saved

  cover(tab, 50)
  expect gone(tab) == ["Camel coat", "Gray sweater", "Blue jeans", "Black dress"]
  for gust, cost in ["no days", "no days", "1 day", "1 day"] {
    expect blown(tab)[gust].contains("Gust {gust + 1}, lost {cost}")
  }

  expect tab.texts(css(".suitcase .tag")) == ["2 packed"]
  expect hanging(tab) == ["White tee", "Blue shorts"] and covered(tab) == "60% 3 of 5 days covered"

  tab.reload()
  expect packing_for(tab) == "every day" and covered(tab) == "100% 10 of 10 days covered"
  tab.click(css("#packing-for"))
  expect tab.count(css(".choice-panel :checked")) == 12 + 7 + 5
}

test "months, days of the week and occasions narrow it together" {
  tab = open_with(two_seasons())
  choose(tab, ["Only July", "Only Saturday", "Sunday"])
  cover(tab, 90)
  expect packing_for(tab) == "July · Saturday and Sunday"
  expect gone(tab) == ["Camel coat", "Gray sweater", "Blue jeans"]
  expect covered(tab) == "100% 3 of 3 days covered"

  choose(tab, ["All days of the week", "Only Work"])
  cover(tab, 90)
  expect gone(tab) == ["Blue shorts", "Camel coat", "Gray sweater", "Black dress"]
  expect covered(tab) == "100% 1 of 1 day covered" and packing_for(tab) == "July · Work"

  tab.click("Tick everything")
  expect gone(tab).is_empty() and covered(tab) == "100% 10 of 10 days covered"
  expect tab.is_focused(css("#packing-for"))
}

test "winter is named across the new year, in the wind's bar and in a copied list" {
  tab = open_with(two_seasons())
  choose(tab, ["Only November", "December", "January", "February", "March"])
  expect tab.texts(css("#packing-for")) == ["Packing for November to March"]
  tab.click("Copy the list")
  expect tab.copied()?.lines().first() == "Packing for November to March"
}

test "any months can be told from their name" with Intl = messages.English {} {
  for bits in 0..4096 {
    ticked = all_months.filter(month => (bits >> (month - 1)) & 1 == 1)
    unticked = all_months.filter(month => not ticked.has(month))
    title = Choice { ..Choice.everything(), months: Set.of(ticked) }.title()
    expect unticked_in(title) == Set.of(unticked.map(month => locale.month_name(month)))
  }
}

test "a pin holds under a choice, and says what it did on the days that count" {
  tab = open_with(two_seasons())
  choose(tab, ["Only July"])
  set_wind(tab, 2)
  pin(tab, "Camel coat")
  expect news(tab) == ["The wind took Blue jeans. Camel coat came back."]
  expect covered(tab) == "80% 4 of 5 days covered"
  choose(tab, ["Only Sport"])
  set_wind(tab, 5)
  expect hanging(tab) == ["Camel coat, pinned"]
}

test "a change of occasion alone blows the same gusts again, and is one step" {
  tab = open_with(two_seasons())
  choose(tab, ["Only Work"])
  set_wind(tab, 2)
  expect gone(tab) == ["Blue shorts", "Black dress"] and covered(tab) == "100% 3 of 3 days covered"
  for target in [turn_to_day(tab, "2026-07-18"), "Work", "Save"] { tab.click(target) }
  expect news(tab) == ["The wind took White tee. Black dress came back."]
  expect covered(tab) == "75% 3 of 4 days covered"

  wait(20s)
  for target in [css("#day-2026-07-18"), "Save", role(:button, "Undo")] { tab.click(target) }
  expect occasion_on(tab, "2026-07-18") == "Going out" and tab.is_disabled(role(:button, "Undo"))
  expect covered(tab) == "100% 3 of 3 days covered" and news(tab).is_empty()
}

fn expect_no_day_counts(tab: BrowserTab) {
  expect figures(tab) == ["6 of 6 garments left", "No logged day counts"]
  expect tab.texts(css(".forecast")) == ["Tick more days, or log one that counts."]
  for goal in [90, 75, 50] { expect tab.is_disabled("Cover {goal}% of my days") }
}

test "if no day counts, there's no percentage and no goal until one does" {
  tab = open_with(two_seasons())
  choose(tab, ["Only July", "July"])
  expect_no_day_counts(tab)
  choose(tab, ["All months", "Only Sport"])
  expect_no_day_counts(tab)
  for label in ["Log today", "Wear White tee and Blue shorts", "Sport", "Save"] { tab.click(label) }
  expect covered(tab) == "100% 1 of 1 day covered" and tab.is_enabled("Cover 90% of my days")
}

test "a new choice stops a moving wind with no message, and the same choice leaves it alone" {
  tab = open_with(two_seasons())
  for target in [on_line("White tee"), "Pin to the line"] { tab.click(target) }
  tab.type("Wind", "5")
  wait(100ms)
  expect 0 < gone(tab).size < 5
  choose(tab, ["Only January"])
  expect gone(tab).is_empty()
  wait(3s)
  expect gone(tab).is_empty() and tab.count(css(".toast")) == 0
  set_wind(tab, 2)
  choose(tab, ["Only January", "All occasions"])
  expect gone(tab) == ["Blue shorts", "Black dress"]
}

test "the lines and threads follow the whole diary" {
  tab = open_with(two_seasons())
  (places, threads) = (tab.bounding_boxes(css(".place")), tab.count(css(".thread")))
  choose(tab, ["Only Leisure"])
  wait(3s)
  expect tab.bounding_boxes(css(".place")) == places and tab.count(css(".thread")) == threads
}

test "replacing the closet ticks everything, and no other change does" {
  set_time_limit(2m)
  change = each(Change.all)
  tab = if change == :label { open_with(small_wardrobe()) } else { open_tab("/") }
  choose(tab, ["Only February"])
  attempt(tab, change)
  expect packing_for(tab)
    == if change is :empty | :sample | :backup { "every day" } else { "February" }
}

test "each tab has its own choice, and hears what the other's occasions do to it" {
  tab = open_with(two_seasons())
  choose(tab, ["Only Work"])
  set_wind(tab, 2)
  other = open_tab("/")
  expect packing_for(other) == "every day"
  for target in [turn_to_day(other, "2026-07-18"), "Work", "Save"] { other.click(target) }
  expect news(tab) == ["The wind took White tee. Black dress came back."]
}
