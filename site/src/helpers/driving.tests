// Ways to open the page, to name what's on it, and to work it.
import json
import test_tabs { BrowserTab, css, open_blank_tab, open_tab, role, wait }
import ../rules/wardrobe { Wardrobe }
import ./closets { backup_of, days_ago }

pub fn open_with(wardrobe: Wardrobe) -> BrowserTab {
  open_with_text("\{\"wardrobe\":{json.encode(wardrobe)}}")
}

// Opens the page with this text saved in place of a closet.
pub fn open_with_text(saved: Str) -> BrowserTab {
  tab = open_blank_tab()
  store_text(tab, saved)
  tab.visit("/")
  tab
}

pub fn open_at(wardrobe: Wardrobe, strength: Int) -> BrowserTab {
  tab = open_with(wardrobe)
  set_wind(tab, strength)
  tab
}

pub fn on_line(name: Str) -> Text { css(".garment[aria-label=\"{name}\"]") }

// A garment in either list, so this finds one that has blown away too.
pub fn entry(name: Str) -> Text { css(".entry", showing: name) }

pub fn day_cell(count: Int) -> Text { css("#day-{days_ago(count)}") }

// Turns the calendar until it shows a day, such as "2026-07-18", and returns that day's cell.
pub fn turn_to_day(tab: BrowserTab, day: Str) -> Text {
  while tab.count(css("#day-{day}")) == 0 {
    first = tab.attribute(css(".month:first-child .day:first-of-type"), "id") else ""
    tab.click(if "day-{day}" < first { "Earlier months" } else { "Later months" })
  }

  css("#day-{day}")
}

pub fn set_wind(tab: BrowserTab, strength: Int) {
  tab.type("Wind", "{strength}")
  wait(3s)
}

// Opens "Packing for", makes these presses in it, and closes it.
pub fn choose(tab: BrowserTab, presses: [Str]) {
  tab.click(css("#packing-for"))
  for label in presses { tab.click(label) }
  tab.press("escape")
}

// These presses leave no three in a row ticked, so the choice's name is about as long as one gets.
pub const long_choice: List<Str> = [
  "January", "April", "July", "October", "Monday", "Thursday", "Friday", "Work",
]

// Opens a garment's card, and makes these presses.
pub fn from_card(tab: BrowserTab, name: Str, presses: [Text]) {
  tab.click(entry(name))
  for target in presses { tab.click(target) }
}

pub fn open_editor(tab: BrowserTab, name: Str) {
  tab.click(on_line(name))
  tab.click("Edit")
}

pub fn pin(tab: BrowserTab, name: Str) { from_card(tab, name, ["Pin to the line"]) }

// Returns the question, and what it goes on to say.
pub fn ask_to_merge(tab: BrowserTab, gone: Str, kept: Str) -> ignorable List<Text> {
  from_card(tab, gone, ["Merge into…", role(:menuitem, kept)])
  tab.texts(css("dialog.confirm :is(h2, p)"))
}

pub fn merge(tab: BrowserTab, gone: Str, kept: Str) {
  ask_to_merge(tab, gone, kept)
  tab.click("Merge")
}

// Returns the question.
pub fn ask_to_label(tab: BrowserTab, occasion: Str) -> List<Text> {
  for target in [css("#packing-for"), "Label them as {occasion}"] { tab.click(target) }
  tab.texts(css("dialog.confirm h2"))
}

// Once the pointer has rested on these buttons, a tooltip has their words too.
pub fn undo(tab: BrowserTab) { tab.click(role(:button, "Undo")) }
pub fn redo(tab: BrowserTab) { tab.click(role(:button, "Redo")) }

// Logs Black dress, this many days ago.
pub fn log_dress(tab: BrowserTab, count: Int) {
  for target in [day_cell(count), role(:checkbox, "Black dress"), "Save"] { tab.click(target) }
}

// Ticks Yellow hat for a day, and presses one of the editor's buttons.
pub fn add_hat(tab: BrowserTab, count: Int, button: Str) {
  tab.click(day_cell(count))
  tab.click(role(:checkbox, "Yellow hat"))
  tab.click(button)
}

// This leaves any question unanswered.
pub fn open_backup(tab: BrowserTab, contents: [u8], name: Str = "backup.json") {
  tab.add_file(name, "application/json", contents)
  tab.type(css("input[type=file]"), name)
  wait(1s)
}

// Plays another tab's save. A tab that's asleep wouldn't hear of it.
pub fn save_elsewhere(tab: BrowserTab, wardrobe: Wardrobe, is_heard: Bool = true) {
  store_text(tab, backup_of(wardrobe), is_heard: is_heard)
}

// The same for any text, or for clearing the storage.
pub fn store_text(tab: BrowserTab, text: Str?, is_heard: Bool = true) {
  tab.store(:local, "wardrobe", text, is_heard: is_heard)
}

pub fn load_sample_in_other_tab() {
  other = open_tab("/")
  for label in ["Load the sample", "Replace"] { other.click(label) }
}
