// The headings and the search box in a day's editor.
import test_tabs { BrowserTab, css, open_tab, role }
import ./helpers/closets { four_garments }
import ./helpers/driving { day_cell, open_with }
import ./helpers/reading { stored_text }
import ./rules/wardrobe { Wardrobe }

with test_tabs

const search = "Search your clothes"

fn shown(tab: BrowserTab) -> List<Text> { tab.texts(css(".picker h3, .picker .tile")) }

test "tiles are under their kind's heading, and an empty heading is left out" {
  tab = open_with(four_garments())
  tab.click("Log today")
  expect shown(tab) == [
    "Tops", "Red tee", "Dresses", "Green dress", "Bottoms", "Blue jeans", "Extras", "Yellow hat",
  ]
}

test "a search keeps the tiles that match, and a hidden one keeps its tick" {
  tab = open_tab("/")
  tab.click("Log today")
  expect tab.texts(css(".picker h3")) == ["Tops", "Layers", "Dresses", "Bottoms", "Shoes", "Extras"]
  expect tab.count(css(".picker .tile")) == 33
  tab.type(search, " BLACK ")
  expect shown(tab) == ["Bottoms", "Black trousers", "Shoes", "Black heels", "Extras", "Black bag"]
  expect not tab.is_visible(css(".no-match"))
  tab.click(role(:checkbox, "Black heels"))
  tab.type(search, "zzz")
  for key in ["enter", "shift+enter"] { tab.press_in(search, key) }
  expect shown(tab).is_empty() and tab.texts(css(".no-match")) == ["Nothing matches “zzz”."]
  expect stored_text(tab) is none
  tab.type(search, "tee")
  tab.click(role(:checkbox, "White tee"))
  tab.click("Save")
  expect tab.name_of(day_cell(0)) == "March 1, 2027: covered, in White tee and Black heels"
}

test "each day opens with an empty search, which isn't a change to ask about" {
  tab = open_with(four_garments())
  tab.click(day_cell(1))
  tab.type(search, "hat")
  tab.click("Save and go back a day")
  expect tab.value(search) == "" and tab.count(css(".picker .tile")) == 4
  tab.type(search, "hat")
  tab.press_in("Cancel", "escape")
  tab.click(day_cell(2))
  expect tab.value(search) == ""
  tab.type(search, "hat")
  tab.reload()
  tab.click(day_cell(2))
  expect tab.value(search) == ""
}

test "the search box stays where it is as she types" {
  tab = open_tab("/")
  tab.click("Log today")
  top = tab.bounding_box(search).y
  tab.type(search, "hat")
  expect tab.bounding_box(search).y == top
}

test "sandals and flats are shoes and a jacket is a layer" {
  tab = open_with(Wardrobe())
  for (color, shape) in [("Red", "Sandals"), ("Black", "Flats"), ("Blue", "Jacket")] {
    for label in ["Add a garment", shape, color, "Hang it up"] { tab.click(label) }
  }

  tab.reload()
  tab.click("Log today")
  expect shown(tab) == ["Layers", "Blue jacket", "Shoes", "Black flats", "Red sandals"]
}
