import test_tabs { css, wait }
import ./helpers/closets { four_garments, small_wardrobe, ten_days }
import ./helpers/driving { entry, from_card, on_line, open_at, open_with, pin, set_wind }
import ./helpers/reading { blown, covered_days, hanging, packed }

with test_tabs

test "a garment's card gives its days, its fate and its companions" {
  tab = open_with(small_wardrobe())
  tab.click(on_line("White tee"))
  expect tab.texts(css(".facts")) == ["Worn on 7 days. Holds on until gust 6."]
  expect tab.texts(css(".companions li"))
    == ["Blue jeans 5 days", "Green skirt 2 days", "Black heels 1 day"]
  tab.press("escape")
  tab.click(on_line("Yellow hat"))
  expect tab.texts(css(".facts")) == ["Never worn. Holds on until gust 1."]
}

test "pointing at a garment lights its threads and its days" {
  tab = open_with(small_wardrobe())
  tab.hover(on_line("Green skirt"))
  expect tab.attribute(css(".thread.lit"), "data-between") == "1 3"
  expect tab.texts(css(".day.lit")) == ["23", "26"]
  tab.hover(css("h1"))
  expect tab.count(css(".lit")) == 0
}

test "the lists name what's packed, and what each gust took" {
  tab = open_at(small_wardrobe(), 4)
  expect packed(tab) == ["White tee Worn on 7 days", "Blue jeans Worn on 5 days"]
  expect blown(tab) == [
    "Yellow hat Gust 1, lost no days",
    "Red dress Gust 2, lost 1 day",
    "Black heels Gust 3, lost 1 day",
    "Green skirt Gust 4, lost 2 days",
  ]
  tab.click("Copy the list")
  expect tab.copied() == "White tee\nBlue jeans"
}

test "what's gone is copied in gust order, once there's any" {
  tab = open_with(four_garments())
  expect tab.is_disabled("Copy the list of what's gone")
  set_wind(tab, 2)
  tab.click("Copy the list of what's gone")
  expect tab.copied() == "Yellow hat\nGreen dress"
}

test "a pinned garment outlasts the strongest wind, and a reload" {
  tab = open_with(small_wardrobe())
  tab.click(on_line("Yellow hat"))
  tab.click("Pin to the line")
  tab.reload()
  set_wind(tab, 5)
  expect hanging(tab) == ["Yellow hat, pinned"] and packed(tab) == ["Yellow hat Pinned, never worn"]
  expect tab.is_disabled("More wind") and tab.is_visible("Only pinned clothes are left.")
}

test "pinning what blew away brings it back, and the wind takes the next best instead" {
  tab = open_at(small_wardrobe(), 2)
  tab.click(entry("Red dress"))
  expect tab.texts(css(".facts")) == ["Worn on 1 day. Blew away in gust 2."]
  tab.click("Pin to the line")
  expect blown(tab) == ["Yellow hat Gust 1, lost no days", "Green skirt Gust 2, lost 2 days"]
  expect covered_days(tab) == [1, 2, 4, 5, 7, 8]

  tab.click(on_line("Red dress, pinned"))
  tab.click("Unpin")
  expect blown(tab) == ["Yellow hat Gust 1, lost no days", "Red dress Gust 2, lost 1 day"]
}

test "a pin in the strongest wind leaves one gust fewer to turn down" {
  tab = open_at(small_wardrobe(), 6)
  pin(tab, "Yellow hat")
  expect tab.value("Wind") == "5"
  tab.click("Less wind")
  expect hanging(tab) == ["White tee", "Yellow hat, pinned"]
}

test "a garment's card closes if the wind takes it meanwhile" {
  tab = open_with(small_wardrobe())
  tab.type("Wind", "6")
  tab.click(on_line("White tee"))
  expect tab.is_visible("Pin to the line")
  wait(2s)
  expect not tab.is_visible("Pin to the line")
}

test "unpinning doesn't put back the gust that the pin took" {
  tab = open_at(ten_days(), 5)
  pin(tab, "Blue jeans")
  from_card(tab, "Blue jeans", ["Unpin"])
  expect tab.value("Wind") == "4" and hanging(tab) == ["White tee"]
}

test "a wind that pins have calmed doesn't come back by itself" {
  tab = open_at(small_wardrobe(), 6)
  for name in ["Yellow hat", "Red dress"] { pin(tab, name) }

  expect tab.value("Wind") == "4"
  tab.click(on_line("Red dress, pinned"))
  tab.click("Unpin")
  expect tab.value("Wind") == "4" and blown(tab).size == 4
}

test "a garment's days don't stay lit after its entry has moved to the other list" {
  tab = open_at(small_wardrobe(), 2)
  tab.click(entry("Red dress"))
  expect tab.count(css(".day.lit")) == 1
  tab.click("Pin to the line")
  tab.click(css("h1"))
  expect tab.count(css(".day.lit")) == 0
}
