// What follows a save that fails, as it does when the browser's storage is full.
import json
import test_tabs { BrowserTab, css, open_tab, role, wait }
import ./fixtures { covered_days, day_cell, figures, open_with, stored_wardrobe, ten_days }
import ./rules/wardrobe { Wardrobe }
import ./state/closet { Saved }

with test_tabs

fn log_dress(tab: BrowserTab, days_ago: Int) {
  for target in [day_cell(days_ago), role(:checkbox, "Black dress"), "Save"] { tab.click(target) }
}

fn is_warned(tab: BrowserTab) -> Bool {
  tab.screen().contains("Your changes couldn't be saved on this device.")
}

fn dismiss_warning(tab: BrowserTab) {
  // The message that the day is logged goes first.
  wait(6s)
  tab.click("Dismiss")
}

fn is_told_of_drop(tab: BrowserTab) -> Bool {
  tab.screen().contains("your unsaved changes were dropped")
}

fn shows_days(tab: BrowserTab, count: Int) -> Bool {
  figures(tab)[1] == "100% {count} of {count} days covered"
}

fn backup_from(tab: BrowserTab) -> Wardrobe {
  tab.click("Download a backup")
  json.decode<Saved>(tab.downloads().last()?.text() else "").wardrobe
}

test "after a failed save, another tab's days win, and Undo doesn't erase them" {
  first = open_with(ten_days())
  first.set_storage_full(true)
  log_dress(first, 0)
  expect is_warned(first)
  first.set_storage_full(false)
  second = open_tab("/")
  for days_ago in [2, 1] { log_dress(second, days_ago) }
  wait(1s)
  expect shows_days(first, 12) and covered_days(first) == [1, 2]
  expect is_told_of_drop(first) and not is_warned(first)
  expect first.is_disabled("Undo") and first.is_disabled("Redo")

  log_dress(first, 3)
  wait(1s)
  expect shows_days(first, 13) and shows_days(second, 13) and not is_told_of_drop(second)
  first.click("Undo")
  for tab in [first, second] {
    tab.reload()
    expect shows_days(tab, 12) and covered_days(tab) == [1, 2]
  }
}

test "each failed save warns, and the next one that works keeps every change" {
  tab = open_with(ten_days())
  tab.set_storage_full(true)
  log_dress(tab, 0)
  dismiss_warning(tab)
  expect not is_warned(tab)
  log_dress(tab, 1)
  expect is_warned(tab) and shows_days(tab, 12)
  expect backup_from(tab).diary.size == 12 and stored_wardrobe(tab).diary.size == 10

  tab.set_storage_full(false)
  log_dress(tab, 2)
  expect not is_warned(tab)
  tab.reload()
  expect shows_days(tab, 13)
}
