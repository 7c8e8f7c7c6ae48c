// The lists of what's packed and what's gone.
import test_tabs { css, wait }
import ./helpers/closets { crowded_closet, four_garments, small_wardrobe, two_seasons }
import ./helpers/driving { choose, entry, open_at, open_with, set_wind }
import ./helpers/reading { blown, packed }

with test_tabs

test "the lists name what's packed, and what each gust took" {
  tab = open_at(small_wardrobe(), 4)
  expect packed(tab) == ["White tee Worn on 7 days", "Blue jeans Worn on 5 days"]
  expect blown(tab) == [
    "Yellow hat Gust 1, lost no days",
    "Red dress Gust 2, lost 1 day",
    "Black heels Gust 3, lost 1 day",
    "Green skirt Gust 4, lost 2 days",
  ]
  tab.click("Copy the list")
  expect tab.copied() == "White tee\nBlue jeans"
}

test "what's gone is copied in gust order, once there's any" {
  tab = open_with(four_garments())
  expect tab.is_disabled("Copy the list of what's gone")
  set_wind(tab, 2)
  tab.click("Copy the list of what's gone")
  expect tab.copied() == "Yellow hat\nGreen dress"
}

test "each list is shown whole" {
  set_time_limit(2m)
  tab = open_with(crowded_closet(90, days: 30))
  set_wind(tab, 41)
  for (list, count) in [(".packing-list", 49), (".blown-list", 41)] {
    (card, entries) = (tab.bounding_box(css(list)), tab.bounding_boxes(css("{list} .entry")))
    expect entries.size == count
    expect entries.all(entry => entry.y + entry.height <= card.y + card.height)
  }
}

test "under a choice, both lists and the cards give the wear on the other days too" {
  tab = open_with(two_seasons())
  choose(tab, ["Only July"])
  set_wind(tab, 2)
  expect blown(tab) == [
    "Camel coat Gust 1, lost no days Worn on no days that count and on 5 others",
    "Gray sweater Gust 2, lost no days Worn on no days that count and on 4 others",
  ]
  expect packed(tab) == [
    "White tee Worn on 4 days that count and on no others",
    "Black dress Worn on 1 day that counts and on 1 other",
    "Blue jeans Worn on 1 day that counts and on 4 others",
    "Blue shorts Worn on 3 days that count and on no others",
  ]
  tab.click(entry("Camel coat"))
  expect tab.texts(css(".facts"))
    == ["Worn on no days that count and on 5 others. Blew away in gust 1."]
}

test "under a choice, a garment with no wear on any day was never worn" {
  tab = open_with(two_seasons())
  for label in ["Add a garment", "Hoodie", "Gray", "Hang it up"] { tab.click(label) }
  choose(tab, ["Only July"])
  expect packed(tab).has("Gray hoodie Never worn")
  set_wind(tab, 3)
  expect blown(tab)[2] == "Gray hoodie Gust 3, lost no days Never worn"
  tab.click(entry("Gray hoodie"))
  expect tab.texts(css(".facts")) == ["Never worn. Blew away in gust 3."]
  tab.click("Pin to the line")
  expect packed(tab).has("Gray hoodie Pinned, never worn")
}

test "under a choice, a copied list begins with a line that names it" {
  tab = open_with(two_seasons())
  choose(tab, ["Only July"])
  set_wind(tab, 2)
  tab.click("Copy the list of what's gone")
  expect tab.copied() == "Packing for July\nCamel coat\nGray sweater"
  tab.click("Copy the list")
  expect tab.copied() == "Packing for July\nWhite tee\nBlack dress\nBlue jeans\nBlue shorts"
  wait(10s)
  for label in ["Tick everything", "More wind", "Copy the list of what's gone"] { tab.click(label) }
  expect tab.copied() == "Black dress"
}
