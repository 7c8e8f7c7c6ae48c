// What the page's tests share.
import json
import random
import test_tabs { BrowserTab, css, open_blank_tab, role, wait }
import time { Date }
import ./rules/garment { Color, Garment, Pattern, Shape }
import ./rules/occasion { Occasion, occasion_name, occasions_or_none }
import ./rules/snapshot { Snapshot }
import ./rules/wardrobe { Outfit, Wardrobe }

pub fn days_ago(count: Int) -> Date {
  time.date(Clock.now()).plus_days(-count) else panic("the day is too far off")
}

// Eight days, the last of which was yesterday. The wind takes these garments as follows.
//
//     Gust  Garment          Days lost  Days left
//     1     Yellow hat (6)   0          8
//     2     Red dress (4)    1          7
//     3     Black heels (5)  1          6
//     4     Green skirt (3)  2          4
//     5     Blue jeans (2)   4          0
//     6     White tee (1)    0          0
//
// The heels were worn on as many days as the skirt, but one of those went with the dress.
pub fn small_wardrobe() -> Wardrobe {
  var wardrobe = Wardrobe()
  wardrobe.add(Garment { shape: :tee, color: :white })
  wardrobe.add(Garment { shape: :jeans, color: :blue })
  wardrobe.add(Garment { shape: :skirt, color: :green })
  wardrobe.add(Garment { shape: :dress, color: :red })
  wardrobe.add(Garment { shape: :heels, color: :black })
  wardrobe.add(Garment { shape: :hat, color: :yellow })
  outfits: List<Outfit> = [[1, 2], [4, 5], [1, 3], [1, 2], [1, 2, 5], [1, 3], [1, 2], [1, 2]]
  for i, outfit in outfits { wardrobe.log(days_ago(i + 1), outfit) }
  wardrobe
}

// Seven days, the last of which was yesterday. The wind takes the hat, and then the dress.
pub fn four_garments() -> Wardrobe {
  var wardrobe = Wardrobe()
  wardrobe.add(Garment { shape: :tee, color: :red })
  wardrobe.add(Garment { shape: :jeans, color: :blue })
  wardrobe.add(Garment { shape: :dress, color: :green })
  wardrobe.add(Garment { shape: :hat, color: :yellow })
  outfits: List<Outfit> = [[1, 2], [1, 2], [1, 2], [1, 2], [3], [3], [3, 4]]
  for i, outfit in outfits { wardrobe.log(days_ago(i + 1), outfit) }
  wardrobe
}

// Five days in July and five in January.
pub fn two_seasons() -> Wardrobe {
  var wardrobe = Wardrobe()
  tee = wardrobe.add(Garment { shape: :tee, color: :white })
  shorts = wardrobe.add(Garment { shape: :shorts, color: :blue })
  coat = wardrobe.add(Garment { shape: :coat, color: :camel })
  sweater = wardrobe.add(Garment { shape: :sweater, color: :gray })
  jeans = wardrobe.add(Garment { shape: :jeans, color: :blue })
  dress = wardrobe.add(Garment { shape: :dress, color: :black })
  days: List<(Text, Outfit, Occasion?)> = [
    ("2025-07-12", [tee, shorts], none),
    ("2026-07-06", [tee, jeans], :work),
    ("2026-07-07", [tee, shorts], none),
    ("2026-07-11", [tee, shorts], :leisure),
    ("2026-07-18", [dress], :going_out),
    ("2027-01-11", [sweater, jeans, coat], :work),
    ("2027-01-12", [sweater, jeans, coat], :work),
    ("2027-01-13", [sweater, jeans, coat], none),
    ("2027-01-14", [sweater, jeans, coat], none),
    ("2027-01-16", [dress, coat], :going_out),
  ]
  for (day, outfit, occasion) in days {
    wardrobe.log(date(day), outfit)
    wardrobe.set_occasion(date(day), occasion)
  }

  wardrobe
}

// The first ten days of February. The wind takes Blue jeans first, and White tee last.
pub fn ten_days() -> Wardrobe {
  var wardrobe = Wardrobe()
  tee = wardrobe.add(Garment { shape: :tee, color: :white })
  blue = wardrobe.add(Garment { shape: :jeans, color: :blue })
  dress = wardrobe.add(Garment { shape: :dress, color: :black })
  navy = wardrobe.add(Garment { shape: :jeans, color: :navy })
  skirt = wardrobe.add(Garment { shape: :skirt, color: :red })
  for day in 1..=10 {
    outfit: Outfit = match day {
      1..=2 => [tee, blue]
      3..=4 => [tee, navy]
      5..=7 => [dress]
      else => [tee, skirt]
    }

    wardrobe.log(date("2027-02-{day.zero_pad(2)}"), outfit)
  }

  wardrobe
}

pub fn date(text: Str) -> Date { Date.parse(text) else panic("that isn't a date") }

// Low numbers are worn most, as favorites are.
pub fn crowded_closet(size: Int, days: Int = 365) -> Wardrobe {
  var wardrobe = Wardrobe(), rng = random.new(1)
  for i in 0..size {
    wardrobe.add(Garment {
      shape: Shape.all[i % Shape.all.size],
      color: Color.all[i % 19],
      pattern: Pattern.all[i % 5],
    })
  }

  for count in 1..=days {
    wardrobe.log(days_ago(count), List.filled_by(4, _ => 1 + rng.below(1 + rng.below(size))))
  }

  wardrobe
}

pub fn open_with(wardrobe: Wardrobe) -> BrowserTab {
  open_with_text("\{\"wardrobe\":{json.encode(wardrobe)}}")
}

// Opens the page with this text saved in place of a closet.
pub fn open_with_text(saved: Str) -> BrowserTab {
  tab = open_blank_tab()
  tab.store(:local, "wardrobe", saved)
  tab.visit("/")
  tab
}

pub fn set_wind(tab: BrowserTab, strength: Int) {
  tab.type("Wind", "{strength}")
  wait(3s)
}

// Opens "Packing for", makes these presses in it, and closes it.
pub fn choose(tab: BrowserTab, presses: [Str]) {
  tab.click(css("#packing-for"))
  for label in presses { tab.click(label) }
  tab.press("escape")
}

// These presses leave no three in a row ticked, so the choice's name is about as long as one gets.
pub const long_choice: List<Str> = [
  "January", "April", "July", "October", "Monday", "Thursday", "Friday", "Work",
]

pub fn packing_for(tab: BrowserTab) -> Text { tab.texts(css("#packing-for strong")).join("") }

// The names of the garments on the line, in the order that they were added.
pub fn hanging(tab: BrowserTab) -> List<Text> {
  List
    .filled_by(tab.count(css(".place")), i => ".place:nth-of-type({i + 1}) .garment:not(.blown)")
    .filter(selector => tab.count(css(selector)) == 1)
    .map(selector => tab.name_of(css(selector)))
}

pub fn figures(tab: BrowserTab) -> List<Text> { tab.texts(css(".figures p")) }

pub fn day_cell(count: Int) -> Text { css("#day-{days_ago(count)}") }

// Turns the calendar until it shows a day, such as "2026-07-18", and returns that day's cell.
pub fn turn_to_day(tab: BrowserTab, day: Str) -> Text {
  while tab.count(css("#day-{day}")) == 0 {
    first = tab.attribute(css(".month:first-child .day:first-of-type"), "id") else ""
    tab.click(if "day-{day}" < first { "Earlier months" } else { "Later months" })
  }

  css("#day-{day}")
}

// The occasion that's picked in the open editor.
pub fn picked_occasion(tab: BrowserTab) -> Text {
  occasions_or_none.map(occasion_name).filter(name => tab.is_checked(role(:radio, name))).join(", ")
}

pub fn occasion_on(tab: BrowserTab, day: Str) -> Text {
  tab.click(turn_to_day(tab, day))
  picked = picked_occasion(tab)
  tab.click("Cancel")
  picked
}

pub fn stored_wardrobe(tab: BrowserTab) -> Wardrobe {
  json.decode<Snapshot>(tab.stored(:local, "wardrobe") else "").wardrobe
}

// How many days ago each covered day was, looking back a fortnight.
pub fn covered_days(tab: BrowserTab) -> List<Int> {
  List
    .filled_by(14, count => count)
    .filter(count => tab.count(css("#day-{days_ago(count)}.covered")) == 1)
}

pub fn on_line(name: Str) -> Text { css(".garment[aria-label=\"{name}\"]") }
pub fn packed(tab: BrowserTab) -> List<Text> { tab.texts(css(".packing-list .entry")) }
pub fn blown(tab: BrowserTab) -> List<Text> { tab.texts(css(".blown-list .entry")) }

// The messages about what the wind took and what came back, newest first.
pub fn news(tab: BrowserTab) -> List<Text> {
  tab.texts(css(".toast > :not(button)"))
    .filter(text => text.contains("wind took") or text.contains("came back"))
}
