// What the page's tests share.
import json
import random
import test_tabs { BrowserTab, css, open_blank_tab, wait }
import time { Date }
import ./rules/garment { Color, Garment, Pattern, Shape }
import ./rules/wardrobe { Outfit, Wardrobe }

pub fn days_ago(count: Int) -> Date {
  time.date(Clock.now()).plus_days(-count) else panic("the day is too far off")
}

// Eight days, the last of which was yesterday. The wind takes these garments as follows.
//
//     Gust  Garment          Days lost  Days left
//     1     Yellow hat (6)   0          8
//     2     Red dress (4)    1          7
//     3     Black heels (5)  1          6
//     4     Green skirt (3)  2          4
//     5     Blue jeans (2)   4          0
//     6     White tee (1)    0          0
//
// The heels were worn on as many days as the skirt, but one of those went with the dress.
pub fn small_wardrobe() -> Wardrobe {
  var wardrobe = Wardrobe()
  wardrobe.add(Garment { shape: :tee, color: :white })
  wardrobe.add(Garment { shape: :jeans, color: :blue })
  wardrobe.add(Garment { shape: :skirt, color: :green })
  wardrobe.add(Garment { shape: :dress, color: :red })
  wardrobe.add(Garment { shape: :heels, color: :black })
  wardrobe.add(Garment { shape: :hat, color: :yellow })
  outfits: List<Outfit> = [[1, 2], [4, 5], [1, 3], [1, 2], [1, 2, 5], [1, 3], [1, 2], [1, 2]]
  for i, outfit in outfits { wardrobe.log(days_ago(i + 1), outfit) }
  wardrobe
}

// Seven days, the last of which was yesterday. The wind takes the hat, and then the dress.
pub fn four_garments() -> Wardrobe {
  var wardrobe = Wardrobe()
  wardrobe.add(Garment { shape: :tee, color: :red })
  wardrobe.add(Garment { shape: :jeans, color: :blue })
  wardrobe.add(Garment { shape: :dress, color: :green })
  wardrobe.add(Garment { shape: :hat, color: :yellow })
  outfits: List<Outfit> = [[1, 2], [1, 2], [1, 2], [1, 2], [3], [3], [3, 4]]
  for i, outfit in outfits { wardrobe.log(days_ago(i + 1), outfit) }
  wardrobe
}

// Low numbers are worn most, as favorites are.
pub fn crowded_closet(size: Int, days: Int = 365) -> Wardrobe {
  var wardrobe = Wardrobe(), rng = random.new(1)
  for i in 0..size {
    wardrobe.add(Garment {
      shape: Shape.all[i % Shape.all.size],
      color: Color.all[i % 19],
      pattern: Pattern.all[i % 5],
    })
  }

  for count in 1..=days {
    wardrobe.log(days_ago(count), List.filled_by(4, _ => 1 + rng.below(1 + rng.below(size))))
  }

  wardrobe
}

pub fn open_with(wardrobe: Wardrobe) -> BrowserTab {
  open_with_text("\{\"wardrobe\":{json.encode(wardrobe)}}")
}

// Opens the page with this text saved in place of a closet.
pub fn open_with_text(saved: Str) -> BrowserTab {
  tab = open_blank_tab()
  tab.store(:local, "wardrobe", saved)
  tab.visit("/")
  tab
}

pub fn set_wind(tab: BrowserTab, strength: Int) {
  tab.type("Wind", "{strength}")
  wait(3s)
}

// The names of the garments on the line, in the order that they were added.
pub fn hanging(tab: BrowserTab) -> List<Text> {
  List
    .filled_by(tab.count(css(".place")), i => ".place:nth-of-type({i + 1}) .garment:not(.blown)")
    .filter(selector => tab.count(css(selector)) == 1)
    .map(selector => tab.name_of(css(selector)))
}

pub fn figures(tab: BrowserTab) -> List<Text> { tab.texts(css(".figures p")) }

pub fn day_cell(count: Int) -> Text { css("#day-{days_ago(count)}") }

// How many days ago each covered day was, looking back a fortnight.
pub fn covered_days(tab: BrowserTab) -> List<Int> {
  List
    .filled_by(14, count => count)
    .filter(count => tab.count(css("#day-{days_ago(count)}.covered")) == 1)
}

pub fn on_line(name: Str) -> Text { css(".garment[aria-label=\"{name}\"]") }
pub fn packed(tab: BrowserTab) -> List<Text> { tab.texts(css(".packing-list .entry")) }
pub fn blown(tab: BrowserTab) -> List<Text> { tab.texts(css(".blown-list .entry")) }

// The messages about what the wind took and what came back, oldest first.
pub fn news(tab: BrowserTab) -> List<Text> {
  tab.texts(css(".toast > :not(button)"))
    .filter(text => text.contains("wind took") or text.contains("came back"))
}
