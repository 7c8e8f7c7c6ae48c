// Logging a day in its editor.
import test_tabs { css, role }
import ./helpers/closets { days_ago, small_wardrobe }
import ./helpers/driving { day_cell, open_at, open_with }
import ./helpers/reading { covered_days, figures, packed }
import ./rules/wardrobe { Wardrobe }

with test_tabs

fn tile(name: Str) -> Text { role(:checkbox, name) }

test "today is logged, and changes what the wind takes first" {
  tab = open_with(small_wardrobe())
  tab.click("Log today")
  expect tab.is_disabled("Save") and tab.is_visible("Pick what you wore.")
  for name in ["Yellow hat", "Red dress", "Blue jeans", "Blue jeans"] { tab.click(tile(name)) }
  tab.click("Save")
  tab.reload()
  expect tab.name_of(day_cell(0)) == "March 1, 2027: covered, in Red dress and Yellow hat"
  expect tab.is_visible("Next to go: Yellow hat, losing 1 day") and tab.is_visible("Change today")
  expect figures(tab) == ["6 of 6 garments left", "100% 9 of 9 days covered"]
}

test "a logged day opens with its outfit, and can be changed or cleared" {
  tab = open_with(small_wardrobe())
  tab.click(day_cell(3))
  expect tab.is_checked(tile("Green skirt")) and not tab.is_checked(tile("Blue jeans"))
  tab.click(tile("Green skirt"))
  tab.click("Save")
  expect tab.name_of(day_cell(3)) == "February 26, 2027: covered, in White tee"
  tab.click(day_cell(3))
  tab.click("Clear this day")
  expect covered_days(tab) == [1, 2, 4, 5, 6, 7, 8]
}

test "past days are filled in one after another, from the favorites" {
  tab = open_with(small_wardrobe())
  tab.click(day_cell(9))
  tab.click(tile("Yellow hat"))
  tab.click("Wear White tee and Green skirt")
  tab.click("Save and go back a day")
  expect tab.is_visible("Friday, February 19, 2027") and not tab.is_checked(tile("White tee"))
  tab.click(css(".favorites button:first-of-type"))
  tab.click("Save")
  expect tab.name_of(day_cell(9)) == "February 20, 2027: covered, in White tee and Green skirt"
  expect tab.name_of(day_cell(10)) == "February 19, 2027: covered, in White tee and Blue jeans"
}

test "a lost day says what the wind has taken" {
  tab = open_at(small_wardrobe(), 3)
  tab.click(day_cell(5))
  expect tab.texts(css("figcaption small")) == ["The wind has taken Black heels."]
}

test "a garment can be added in the middle of logging, and is then ticked" {
  tab = open_with(Wardrobe())
  tab.click("Log today")
  for shape in ["Dress", "Boots"] {
    tab.click("Something new")
    tab.click(shape)
    tab.click("Hang it up")
  }

  tab.click("Save")
  expect packed(tab) == ["Sky dress Worn on 1 day", "Sky boots Worn on 1 day"]
}

test "a half-picked outfit isn't saved, and isn't lost without asking" {
  tab = open_with(small_wardrobe())
  tab.click("Log today")
  tab.click(tile("Red dress"))
  tab.press("escape")
  tab.click("Discard")
  expect not tab.is_visible(role(:dialog)) and not covered_days(tab).has(0)
}

test "tomorrow can't be logged" {
  tab = open_with(small_wardrobe())
  expect tab.is_disabled(day_cell(-1)) and tab.is_enabled(day_cell(0))
}

test "going back from a day that was saved in the future doesn't log a new one there" {
  var wardrobe = small_wardrobe()
  for count in [-3, -4] { wardrobe.log(days_ago(count), [6]) }
  tab = open_with(wardrobe)
  tab.click(day_cell(-4))
  tab.click("Save and go back a day")
  expect tab.is_visible("Thursday, March 4, 2027") and tab.is_enabled("Save")
  expect tab.is_disabled("Save and go back a day")
}
