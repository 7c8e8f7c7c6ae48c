// Ways to read what the page shows, and what it has saved.
import json
import test_tabs { BrowserTab, css, role }
import ../rules/occasion { occasion_name, occasions_or_none }
import ../rules/snapshot { Snapshot }
import ../rules/wardrobe { Wardrobe }
import ./closets { days_ago }
import ./driving { turn_to_day }

// The names of the garments on the line, in the order that they were added.
pub fn hanging(tab: BrowserTab) -> List<Text> {
  List
    .filled_by(tab.count(css(".place")), i => ".place:nth-of-type({i + 1}) .garment:not(.blown)")
    .filter(selector => tab.count(css(selector)) == 1)
    .map(selector => tab.name_of(css(selector)))
}

pub fn packed(tab: BrowserTab) -> List<Text> { tab.texts(css(".packing-list .entry")) }
pub fn blown(tab: BrowserTab) -> List<Text> { tab.texts(css(".blown-list .entry")) }

pub fn figures(tab: BrowserTab) -> List<Text> { tab.texts(css(".figures p")) }

pub fn packing_for(tab: BrowserTab) -> Text { tab.texts(css("#packing-for strong")).join("") }

// How many days ago each covered day was, looking back a fortnight.
pub fn covered_days(tab: BrowserTab) -> List<Int> {
  List
    .filled_by(14, count => count)
    .filter(count => tab.count(css("#day-{days_ago(count)}.covered")) == 1)
}

// The occasion that's picked in the open editor.
pub fn picked_occasion(tab: BrowserTab) -> Text {
  occasions_or_none.map(occasion_name).filter(name => tab.is_checked(role(:radio, name))).join(", ")
}

pub fn occasion_on(tab: BrowserTab, day: Str) -> Text {
  tab.click(turn_to_day(tab, day))
  picked = picked_occasion(tab)
  tab.click("Cancel")
  picked
}

// The messages about what the wind took and what came back, newest first.
pub fn news(tab: BrowserTab) -> List<Text> {
  tab.texts(css(".toast > :not(button)"))
    .filter(text => text.contains("wind took") or text.contains("came back"))
}

pub fn stored_text(tab: BrowserTab) -> Text? { tab.stored(:local, "wardrobe") }

pub fn stored_wardrobe(tab: BrowserTab) -> Wardrobe {
  json.decode<Snapshot>(stored_text(tab) else "").wardrobe
}

pub fn can_label(tab: BrowserTab) -> Bool {
  tab.click(css("#packing-for"))
  enabled = tab.count(css(".labeling button:enabled"))
  tab.press("escape")
  expect enabled is 0 | 4
  enabled > 0
}
