// Ways to open the page, to name what's on it, and to work it.
import json
import test_tabs { BrowserTab, css, open_blank_tab, wait }
import ../rules/wardrobe { Wardrobe }
import ./closets { days_ago }

pub fn open_with(wardrobe: Wardrobe) -> BrowserTab {
  open_with_text("\{\"wardrobe\":{json.encode(wardrobe)}}")
}

// Opens the page with this text saved in place of a closet.
pub fn open_with_text(saved: Str) -> BrowserTab {
  tab = open_blank_tab()
  tab.store(:local, "wardrobe", saved)
  tab.visit("/")
  tab
}

pub fn on_line(name: Str) -> Text { css(".garment[aria-label=\"{name}\"]") }

pub fn day_cell(count: Int) -> Text { css("#day-{days_ago(count)}") }

// Turns the calendar until it shows a day, such as "2026-07-18", and returns that day's cell.
pub fn turn_to_day(tab: BrowserTab, day: Str) -> Text {
  while tab.count(css("#day-{day}")) == 0 {
    first = tab.attribute(css(".month:first-child .day:first-of-type"), "id") else ""
    tab.click(if "day-{day}" < first { "Earlier months" } else { "Later months" })
  }

  css("#day-{day}")
}

pub fn set_wind(tab: BrowserTab, strength: Int) {
  tab.type("Wind", "{strength}")
  wait(3s)
}

// Opens "Packing for", makes these presses in it, and closes it.
pub fn choose(tab: BrowserTab, presses: [Str]) {
  tab.click(css("#packing-for"))
  for label in presses { tab.click(label) }
  tab.press("escape")
}

// These presses leave no three in a row ticked, so the choice's name is about as long as one gets.
pub const long_choice: List<Str> = [
  "January", "April", "July", "October", "Monday", "Thursday", "Friday", "Work",
]
