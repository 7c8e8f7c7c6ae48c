// A garment's card, and what lights up while she looks at a garment.
import test_tabs { css, wait }
import ./helpers/closets { small_wardrobe, ten_days_with_july }
import ./helpers/driving { entry, merge, on_line, open_at, open_with, undo }

with test_tabs

test "a garment's card gives its days, its fate and its companions" {
  tab = open_with(small_wardrobe())
  tab.click(on_line("White tee"))
  expect tab.texts(css(".facts")) == ["Worn on 7 days. Holds on until gust 6."]
  expect tab.texts(css(".companions li"))
    == ["Blue jeans 5 days", "Green skirt 2 days", "Black heels 1 day"]
  tab.press("escape")
  tab.click(on_line("Yellow hat"))
  expect tab.texts(css(".facts")) == ["Never worn. Holds on until gust 1."]
}

test "a garment's card closes if the wind takes it meanwhile" {
  tab = open_with(small_wardrobe())
  tab.type("Wind", "6")
  tab.click(on_line("White tee"))
  expect tab.is_visible("Pin to the line")
  wait(2s)
  expect not tab.is_visible("Pin to the line")
}

test "pointing at a garment lights its threads and its days" {
  tab = open_with(small_wardrobe())
  tab.hover(on_line("Green skirt"))
  expect tab.attribute(css(".thread.lit"), "data-between") == "1 3"
  expect tab.texts(css(".day.lit")) == ["23", "26"]
  tab.hover(css("h1"))
  expect tab.count(css(".lit")) == 0
}

test "a garment's days don't stay lit after its entry has moved to the other list" {
  tab = open_at(small_wardrobe(), 2)
  tab.click(entry("Red dress"))
  expect tab.count(css(".day.lit")) == 1
  tab.click("Pin to the line")
  tab.click(css("h1"))
  expect tab.count(css(".day.lit")) == 0
}

test "a garment that Undo brings back isn't still lit from before" {
  tab = open_at(ten_days_with_july(), 5)
  merge(tab, "Blue jeans", "Navy jeans")
  undo(tab)
  expect tab.count(css(".lit")) == 0
}
