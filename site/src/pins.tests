// What pinning and unpinning do to the wind.
import test_tabs { css }
import ./helpers/closets { small_wardrobe, ten_days }
import ./helpers/driving { entry, from_card, on_line, open_at, open_with, pin, set_wind }
import ./helpers/reading { blown, covered_days, hanging, packed }

with test_tabs

test "a pinned garment outlasts the strongest wind, and a reload" {
  tab = open_with(small_wardrobe())
  tab.click(on_line("Yellow hat"))
  tab.click("Pin to the line")
  tab.reload()
  set_wind(tab, 5)
  expect hanging(tab) == ["Yellow hat, pinned"] and packed(tab) == ["Yellow hat Pinned, never worn"]
  expect tab.is_disabled("More wind") and tab.is_visible("Only pinned clothes are left.")
}

test "pinning what blew away brings it back, and the wind takes the next best instead" {
  tab = open_at(small_wardrobe(), 2)
  tab.click(entry("Red dress"))
  expect tab.texts(css(".facts")) == ["Worn on 1 day. Blew away in gust 2."]
  tab.click("Pin to the line")
  expect blown(tab) == ["Yellow hat Gust 1, lost no days", "Green skirt Gust 2, lost 2 days"]
  expect covered_days(tab) == [1, 2, 4, 5, 7, 8]

  tab.click(on_line("Red dress, pinned"))
  tab.click("Unpin")
  expect blown(tab) == ["Yellow hat Gust 1, lost no days", "Red dress Gust 2, lost 1 day"]
}

test "a pin in the strongest wind leaves one gust fewer to turn down" {
  tab = open_at(small_wardrobe(), 6)
  pin(tab, "Yellow hat")
  expect tab.value("Wind") == "5"
  tab.click("Less wind")
  expect hanging(tab) == ["White tee", "Yellow hat, pinned"]
}

test "unpinning doesn't put back the gust that the pin took" {
  tab = open_at(ten_days(), 5)
  pin(tab, "Blue jeans")
  from_card(tab, "Blue jeans", ["Unpin"])
  expect tab.value("Wind") == "4" and hanging(tab) == ["White tee"]
}

test "a wind that pins have calmed doesn't come back by itself" {
  tab = open_at(small_wardrobe(), 6)
  for name in ["Yellow hat", "Red dress"] { pin(tab, name) }

  expect tab.value("Wind") == "4"
  tab.click(on_line("Red dress, pinned"))
  tab.click("Unpin")
  expect tab.value("Wind") == "4" and blown(tab).size == 4
}
