import random
import test_tabs { BrowserTab, css, open_tab, wait }
import ./fixtures { blown, crowded_closet, figures, hanging, open_with, set_wind }
import ./rules/wardrobe { Wardrobe }
import ./rules/wind { blow_order }

with test_tabs

test "a crowded closet with two years of diary adds up" {
  set_time_limit(4m)
  wardrobe = crowded_closet(150, days: 730)
  tab = open_with(wardrobe)
  set_wind(tab, 12)
  left = hanging(tab)
  covered =
    wardrobe.diary.count((_, outfit) => outfit.all(id => left.has(wardrobe.garments[id].title())))
  expect left.size == 138 and covered < 730
  expect figures(tab)
    == ["138 of 150 garments left", "{covered * 100 / 730}% {covered} of 730 days covered"]
}

// The strength in each picture of a move that has just begun. Each must have lost the first so many
// of the wind's order, and have figures to match.
fn watch_move(tab: BrowserTab, wardrobe: Wardrobe) -> List<Int> {
  (order, size, days) = (blow_order(wardrobe), wardrobe.garments.size, wardrobe.diary.size)
  var pictures = List<Int>()
  for _ in 0..100 {
    strength = tab.count(css(".garment.blown"))
    if pictures.last() != strength {
      pictures.push(strength)
      gone = order[..strength]
      places = gone.map(id => ":nth-of-type({id})").join(",")
      expect gone.is_empty() or tab.count(css(".place:is({places}) .blown")) == strength
      expect tab.count(css(".blown-list li")) == strength
      expect tab.count(css(".packed")) == size - strength
      covered = wardrobe.diary.count((_, outfit) => not outfit.any(id => gone.has(id)))
      shown = figures(tab)
      expect shown[0] == "{size - strength} of {size} garments left"
      expect shown[1].ends_with("% {covered} of {days} days covered")
    }

    wait(25ms)
  }

  pictures
}

test "any move has at most 40 pictures, all true, and a closet of 40 goes one at a time" {
  set_time_limit(6m)
  size = each(40, 41, 110)
  wardrobe = crowded_closet(size, days: 60)
  tab = open_with(wardrobe)
  var rng = random.new(u64(size)), at = 0
  for setting in [size, rng.below(size / 2), size / 2 + rng.below(size / 2)] {
    tab.type("Wind", "{setting}")
    pictures = watch_move(tab, wardrobe)
    expect pictures.size <= 40
    for strength in pictures {
      expect at < strength <= setting or setting <= strength < at
      expect size > 40 or (strength - at).abs() == 1
      at = strength
    }

    expect at == setting
  }
}
