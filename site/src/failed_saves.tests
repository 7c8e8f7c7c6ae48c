// What follows a save that fails, as it does when the browser's storage is full.
import json
import random
import test_tabs { BrowserTab, css, open_tab, role, wait }
import ./helpers/changes { Change, attempt }
import ./helpers/closets { days_ago, small_wardrobe, ten_days }
import ./helpers/driving {
  choose, day_cell, log_dress, open_at, open_with, open_with_text, pin, save_elsewhere, set_wind,
  store_text, undo,
}
import ./helpers/reading {
  covered_days, figures, hanging, news, packing_for, stored_text, stored_wardrobe,
}
import ./rules/occasion { Occasion }
import ./rules/snapshot { Snapshot }
import ./rules/wardrobe { Wardrobe }

with test_tabs

fn is_warned(tab: BrowserTab) -> Bool {
  tab.screen().contains("Your changes couldn't be saved on this device.")
}

// Dismisses the messages that don't go by themselves.
fn dismiss(tab: BrowserTab, count: Int = 1) {
  wait(6s)
  for _ in 1..count { tab.click(css(".toast:first-child [aria-label=Dismiss]")) }
  tab.click("Dismiss")
}

fn is_told_of_drop(tab: BrowserTab) -> Bool {
  tab.screen().contains("your unsaved changes were dropped")
}

fn shows_days(tab: BrowserTab, count: Int) -> Bool {
  figures(tab)[1] == "100% {count} of {count} days covered"
}

fn backup_from(tab: BrowserTab) -> Wardrobe {
  tab.click("Download a backup")
  json.decode<Snapshot>(tab.downloads().last()?.text() else "").wardrobe
}

test "the page says so if it can't save, and holds the changes meanwhile" {
  tab = open_with(small_wardrobe())
  tab.set_storage_full(true)
  for count in [1, 2] {
    tab.click(day_cell(count))
    tab.click("Clear this day")
  }

  expect tab.screen().contains("Your changes couldn't be saved on this device.")
  expect covered_days(tab) == [3, 4, 5, 6, 7, 8]
}

test "after a failed save, another tab's days win, and Undo doesn't erase them" {
  first = open_with(ten_days())
  first.set_storage_full(true)
  log_dress(first, 0)
  expect is_warned(first)
  first.set_storage_full(false)
  second = open_tab("/")
  for count in [2, 1] { log_dress(second, count) }
  wait(1s)
  expect shows_days(first, 12) and covered_days(first) == [1, 2]
  expect is_told_of_drop(first) and not is_warned(first)
  expect first.is_disabled("Undo") and first.is_disabled("Redo")

  log_dress(first, 3)
  wait(1s)
  expect shows_days(first, 13) and shows_days(second, 13) and not is_told_of_drop(second)
  first.click("Undo")
  for tab in [first, second] {
    tab.reload()
    expect shows_days(tab, 12) and covered_days(tab) == [1, 2]
  }
}

test "each failed save warns, and the next one that works keeps every change" {
  tab = open_with(ten_days())
  tab.set_storage_full(true)
  log_dress(tab, 0)
  dismiss(tab)
  expect not is_warned(tab)
  log_dress(tab, 1)
  expect is_warned(tab) and shows_days(tab, 12)
  expect backup_from(tab).diary.size == 12 and stored_wardrobe(tab).diary.size == 10

  tab.set_storage_full(false)
  log_dress(tab, 2)
  expect not is_warned(tab)
  tab.reload()
  expect shows_days(tab, 13)
}

test "labels that couldn't be saved are in a backup, and are saved with the next change" {
  tab = open_with(ten_days())
  all_work = List.filled(10, Occasion.work)
  tab.set_storage_full(true)
  attempt(tab, :label)
  expect is_warned(tab) and backup_from(tab).occasions.values() == all_work
  expect stored_wardrobe(tab).occasions.is_empty()
  tab.click("OK")
  expect not is_warned(tab)

  tab.set_storage_full(false)
  attempt(tab, :pin)
  tab.reload()
  expect hanging(tab).has("White tee, pinned") and backup_from(tab).occasions.values() == all_work
}

test "Undo of a pin that couldn't be saved puts its gust back, and ends the warning" {
  tab = open_at(ten_days(), 5)
  tab.set_storage_full(true)
  pin(tab, "Blue jeans")
  expect tab.value("Wind") == "4" and news(tab) == ["Blue jeans came back."] and is_warned(tab)
  undo(tab)
  expect tab.value("Wind") == "5" and figures(tab)[0] == "0 of 5 garments left"
  expect not is_warned(tab)
}

test "she's told what the wind did about an unsaved day, and again when that day is dropped" {
  tab = open_with(ten_days())
  choose(tab, ["Only Monday"])
  set_wind(tab, 1)
  expect not hanging(tab).has("Black dress")
  tab.set_storage_full(true)
  log_dress(tab, 0)
  took_jeans = "The wind took Navy jeans. Black dress came back."
  expect is_warned(tab) and news(tab) == [took_jeans]

  tab.set_storage_full(false)
  log_dress(open_tab("/"), 1)
  wait(1s)
  expect is_told_of_drop(tab)
  expect news(tab) == ["The wind took Black dress. Navy jeans came back.", took_jeans]
  expect packing_for(tab) == "Monday" and tab.value("Wind") == "1" and shows_days(tab, 2)
}

test "every kind of change warns if it isn't saved, and so do Undo and Redo" {
  set_time_limit(4m)
  change = each(Change.all)
  tab = open_with(ten_days())
  log_dress(tab, 1)
  saved = stored_wardrobe(tab)
  tab.set_storage_full(true)
  log_dress(tab, 2)
  dismiss(tab)
  attempt(tab, change)
  if change is :empty | :sample | :backup { tab.click("Replace") }
  if change == :log { tab.click("Cancel") }
  for press in ["Undo", "Redo"] {
    expect is_warned(tab)
    dismiss(tab)
    expect not is_warned(tab)
    tab.click(role(:button, press))
  }

  expect is_warned(tab) and stored_wardrobe(tab) == saved
}

test "going back by hand to the closet that this tab last saved is still a save" {
  tab = open_with(ten_days())
  log_dress(tab, 5)
  hers = stored_wardrobe(tab)
  tab.set_storage_full(each(true, false))
  log_dress(tab, 0)
  if each(true, false) { tab.click("Undo") }
  tab.set_storage_full(false)
  save_elsewhere(tab, with_days(Set.of([5, 1])), is_heard: each(true, false))
  expect backup_from(tab).diary.has(days_ago(1))
  attempt(tab, :clear_day)
  expect stored_wardrobe(tab) == hers and not is_warned(tab)
}

test "making room by clearing the site's storage doesn't drop what's unsaved" {
  tab = open_with(ten_days())
  tab.set_storage_full(true)
  log_dress(tab, 0)
  store_text(tab, none, is_heard: each(true, false))
  tab.set_storage_full(false)
  log_dress(tab, 1)
  expect stored_wardrobe(tab).diary.size == 12 and not is_told_of_drop(tab)
}

test "a change that she agreed to save over a damaged closet is held like any other" {
  tab = open_with_text("damaged")
  tab.set_storage_full(true)
  attempt(tab, :backup)
  tab.click("Replace it")
  expect is_warned(tab) and backup_from(tab) == small_wardrobe()
  expect stored_text(tab) == "damaged"
  tab.set_storage_full(false)
  attempt(tab, :clear_day)
  expect stored_wardrobe(tab).diary.size == 7
  expect tab.stored(:local, "wardrobe.unread") == "damaged"
}

test "what another tab saves isn't replaced without asking, even if it can't be read" {
  tab = open_with(ten_days())
  tab.set_storage_full(true)
  log_dress(tab, 0)
  tab.set_storage_full(false)
  store_text(tab, "damaged", is_heard: false)
  tab.click("Undo")
  expect stored_text(tab) == "damaged" and is_told_of_drop(tab)
}

// A plain account of one tab. A diary is the days that it has in the last fortnight, by how many
// days ago they were.
data Visit {
  tab: BrowserTab,
  diary: Set<Int> = Set(),
  past: List<Set<Int>> = [],
  future: List<Set<Int>> = [],
  is_warned: Bool = false,
  is_told_of_drop: Bool = false,
}

data Device { visits: List<Visit>, saved: Set<Int> = Set(), is_full: Bool = false }

fn Device.save_from(edit self, at: Int) {
  diary = copy @visits[at].diary
  @visits[at].is_warned = @is_full and diary != @saved
  if @is_full or diary == @saved { return }
  for other, edit visit in @visits {
    if other != at { visit.give_way(from: @saved, to: diary) }
  }

  @saved = diary
}

fn Visit.give_way(edit self, from: Set<Int>, to: Set<Int>) {
  self = Visit { tab: @tab, diary: to, is_told_of_drop: @is_told_of_drop or @diary != from }
}

fn with_days(counts: Set<Int>) -> Wardrobe {
  var wardrobe = ten_days()
  for count in counts { wardrobe.log(days_ago(count), [3]) }
  wardrobe
}

// Every visit takes each kind of step this many times, in an order of its own.
table Step     | times: Int {
  log_or_clear | 10
  save_as_is   | 2
  undo         | 5
  redo         | 3
  fill_or_free | 7
  dismiss      | 3
  unheard_save | 2
  reload       | 1
}

test "in two tabs whose storage comes and goes, no save is erased, and no loss is untold" {
  set_time_limit(6m)
  var rng = random.new(u64(each(0..8)))
  var steps = Step.all.flat_map(step => List.filled(step.times, step))
  rng.shuffle(edit steps)
  var device = Device {
    visits: [Visit { tab: open_with(ten_days()) }, Visit { tab: open_tab("/") }],
  }

  var at = 0
  for step in steps {
    // She tends to stay in one tab, so that it has something to undo.
    if rng.below(4) == 0 { at = 1 - at }
    take_step(edit device, at, step, edit rng)
    wait(1s)
    expect stored_wardrobe(device.visits[0].tab) == with_days(device.saved)
    for visit in device.visits {
      tab = visit.tab
      expect covered_days(tab) == visit.diary.keys().sorted()
      expect backup_from(tab) == with_days(visit.diary)
      expect (is_warned(tab), is_told_of_drop(tab)) == (visit.is_warned, visit.is_told_of_drop)
      expect (tab.is_disabled("Undo"), tab.is_disabled("Redo"))
        == (visit.past.is_empty(), visit.future.is_empty())
    }
  }
}

fn take_step(edit device: Device, at: Int, step: Step, edit rng: random.Rng) {
  edit visit = device.visits[at]
  tab = copy visit.tab
  count = rng.below(14)
  match step {
    :log_or_clear => {
      visit.past.push(copy visit.diary)
      visit.future.clear()
      if visit.diary.swap_remove(count) {
        for target in [day_cell(count), "Clear this day"] { tab.click(target) }
      } else {
        log_dress(tab, count)
        visit.diary.add(count)
      }

      device.save_from(at)
    }
    :save_as_is => {
      for target in [css("#day-2027-02-05"), "Save"] { tab.click(target) }
      device.save_from(at)
    }
    :undo => {
      visit.future.push(replace(edit visit.diary, visit.past.pop() else return))
      tab.click("Undo")
      device.save_from(at)
    }
    :redo => {
      visit.past.push(replace(edit visit.diary, visit.future.pop() else return))
      tab.click("Redo")
      device.save_from(at)
    }
    :fill_or_free => {
      device.is_full = not device.is_full
      for each_visit in device.visits { each_visit.tab.set_storage_full(device.is_full) }
    }
    :dismiss => {
      showing = [visit.is_warned, visit.is_told_of_drop].count(shows => shows)
      if showing > 0 { dismiss(tab, count: showing) }
      (visit.is_warned, visit.is_told_of_drop) = (false, false)
    }
    :unheard_save => save_unheard(edit device, count)
    :reload => {
      tab.reload()
      visit = Visit { tab, diary: device.saved }
    }
  }
}

// A third tab saves while these two sleep, and she then presses their Undo and Redo.
fn save_unheard(edit device: Device, count: Int) {
  var theirs = copy device.saved
  if not theirs.swap_remove(count) { theirs.add(count) }
  save_elsewhere(device.visits[0].tab, with_days(theirs), is_heard: false)
  for edit visit in device.visits {
    presses = if count % 2 == 0 { ["Undo", "Redo"] } else { ["Redo", "Undo"] }
    for press in presses {
      if visit.tab.is_enabled(press) { visit.tab.click(press) }
    }

    // A tab that had neither looks again when it makes a backup.
    _ = backup_from(visit.tab)
    visit.give_way(from: device.saved, to: theirs)
  }

  device.saved = theirs
}
