// What one tab saves while another is changing the closet.
import test_tabs { css, open_tab, role, wait }
import ./fixtures { day_cell, open_with, small_wardrobe }

with test_tabs

test "two tabs that change one day keep each other's garments" {
  first = open_with(small_wardrobe())
  second = open_tab("/")
  for tab in [first, second] { tab.click(day_cell(1)) }
  first.click(role(:checkbox, "Black heels"))
  second.click(role(:checkbox, "Yellow hat"))
  second.click("Save")
  wait(1s)
  first.click("Save")
  expect first.name_of(day_cell(1))
    == "February 28, 2027: covered, in White tee, Blue jeans, Black heels, and Yellow hat"
}

test "a tick doesn't pass to the garment that another tab's closet gives its id to" {
  tab = open_with(small_wardrobe())
  tab.click("Log today")
  tab.click(role(:checkbox, "Red dress"))
  other = open_tab("/")
  for label in ["Load the sample", "Replace"] { other.click(label) }
  wait(1s)
  expect tab.texts(css("figcaption")) == ["Pick what you wore."]
}
