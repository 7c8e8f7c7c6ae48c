// A day's occasion, and what changes it.
import test_tabs { css, role }
import ./helpers/closets { two_seasons }
import ./helpers/driving { on_line, open_with, redo, turn_to_day, undo }
import ./helpers/reading { figures, occasion_on, picked_occasion, stored_wardrobe }

with test_tabs

test "an occasion is saved with the outfit as one step, and an old favorite leaves it alone" {
  tab = open_with(two_seasons())
  tab.click("Log today")
  expect picked_occasion(tab) == "No occasion"
  tab.click("Sport")
  expect tab.is_disabled("Save")
  tab.click("Wear Black dress")
  tab.click("Save and go back a day")
  expect picked_occasion(tab) == "No occasion"
  tab.click("Cancel")
  undo(tab)
  expect stored_wardrobe(tab) == two_seasons() and tab.is_disabled(role(:button, "Undo"))
  redo(tab)
  tab.reload()
  expect occasion_on(tab, "2027-03-01") == "Sport"
}

test "an occasion can be taken off, and goes when its day is cleared" {
  tab = open_with(two_seasons())
  for target in [css("#day-2027-01-11"), "No occasion", "Save"] { tab.click(target) }
  for target in [css("#day-2027-01-12"), "Clear this day"] { tab.click(target) }
  expect figures(tab)[1] == "100% 9 of 9 days covered"
  for day in ["2027-01-11", "2027-01-12"] { expect occasion_on(tab, day) == "No occasion" }
}

test "a new occasion isn't lost without asking, and one that's put back isn't a change" {
  tab = open_with(two_seasons())
  for target in [css("#day-2027-01-11"), "Sport"] { tab.click(target) }
  tab.press("escape")
  for label in ["Keep editing", "Work"] { tab.click(label) }
  tab.press("escape")
  expect not tab.is_visible(role(:dialog))
}

test "a deletion takes the occasion of just the day that it empties, and Undo brings that back" {
  tab = open_with(two_seasons())
  for target in [on_line("Black dress"), "Edit", "Delete", "Delete it"] { tab.click(target) }
  expect occasion_on(tab, "2027-01-16") == "Going out"
  expect tab.name_of(css("#day-2027-01-16")).ends_with(": covered, in Camel coat")
  expect tab.name_of(turn_to_day(tab, "2026-07-18")).ends_with(": not logged")
  expect occasion_on(tab, "2026-07-18") == "No occasion"
  undo(tab)
  expect occasion_on(tab, "2026-07-18") == "Going out"
}
