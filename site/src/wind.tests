// The wind's controls, and the figures that follow them.
import test_tabs { css, open_tab, wait }
import ./helpers/closets { small_wardrobe, ten_days }
import ./helpers/driving { open_at, open_with, set_wind }
import ./helpers/reading { figures, hanging }
import ./rules/wardrobe { Wardrobe }

with test_tabs

test "each gust does what was forecast, and the figures follow" {
  tab = open_with(small_wardrobe())
  expect figures(tab) == ["6 of 6 garments left", "100% 8 of 8 days covered"]
  expect tab.is_disabled("Less wind") and tab.is_visible("Calm")
  for (garment, cost, left, covered) in [
    ("Yellow hat", "no days", 5, "100% 8"),
    ("Red dress", "1 day", 4, "87% 7"),
    ("Black heels", "1 day", 3, "75% 6"),
    ("Green skirt", "2 days", 2, "50% 4"),
    ("Blue jeans", "4 days", 1, "0% 0"),
    ("White tee", "no days", 0, "0% 0"),
  ] {
    expect tab.texts(css(".forecast")) == ["Next to go: {garment}, losing {cost}"]
    expect hanging(tab).has(garment) and tab.name_of(css(".garment.next")) == garment
    tab.click("More wind")
    expect not hanging(tab).has(garment) and hanging(tab).size == left
    expect figures(tab) == ["{left} of 6 garments left", "{covered} of 8 days covered"]
  }

  expect tab.is_disabled("More wind") and tab.is_visible("Everything has blown away.")
  expect tab.is_visible("Hurricane")
}

test "each strength has its name, and the strongest leaves nothing to pack" {
  tab = open_with(ten_days())
  for strength, name in ["Calm", "Gentle breeze", "Stiff breeze", "Gale", "Storm", "Hurricane"] {
    set_wind(tab, strength)
    expect tab.texts(css(".wind-name")) == [name]
    expect tab.has_text(css(".packing-list"), "There's nothing to pack.") == (strength == 5)
  }
}

test "after a jump of the slider, garments come back one at a time, in reverse" {
  tab = open_at(small_wardrobe(), 6)
  tab.type("Wind", "0")
  var returned = List<Text>()
  for _ in 0..20 {
    arrivals = hanging(tab).filter(name => not returned.has(name))
    expect arrivals.size <= 1
    returned.append(arrivals)
    wait(40ms)
  }

  expect returned
    == ["White tee", "Blue jeans", "Green skirt", "Black heels", "Red dress", "Yellow hat"]
}

test "a wind that's turned again on its way ends where it was last set" {
  tab = open_with(small_wardrobe())
  tab.type("Wind", "6")
  wait(300ms)
  set_wind(tab, 2)
  expect hanging(tab) == ["White tee", "Blue jeans", "Green skirt", "Black heels"]
}

test "a goal sets the strongest wind that meets it" {
  tab = open_with(small_wardrobe())
  for (goal, strength) in [(75, "3"), (50, "4"), (90, "1")] {
    tab.click("Cover {goal}% of my days")
    expect tab.value("Wind") == strength
    expect tab.texts(css(".goals [aria-pressed=true]")) == ["{goal}%"]
  }
}

test "the bars show the share of days at each strength" {
  tab = open_at(small_wardrobe(), 2)
  for i, height in [100, 100, 87, 75, 50, 0, 0] {
    style = tab.attribute(css(".bars span:nth-child({i + 1})"), "style") else ""
    expect style.replace(" ", "").contains("height:{height}%")
  }

  expect tab.count(css(".bars .current:nth-child(3)")) == 1
}

test "the sample's dozen favorites and its pinned scarf cover most of its days" {
  tab = open_tab("/")
  tab.click("Cover 75% of my days")
  wait(3s)
  expect figures(tab) == ["13 of 33 garments left", "79% 67 of 84 days covered"]
}

test "an empty closet has no wind" {
  tab = open_with(Wardrobe())
  expect tab.is_disabled("Wind") and tab.is_disabled("Cover 75% of my days")
  expect figures(tab) == ["0 of 0 garments left", "No logged day counts"]
}
