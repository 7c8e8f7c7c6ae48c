import test_tabs { css, wait }
import ./fixtures { open_with, set_wind, small_wardrobe }

with test_tabs

test "the suitcase holds just the survivors" {
  tab = open_with(small_wardrobe())
  expect tab.count(css(".suitcase .packed")) == 6
  set_wind(tab, 2)
  expect tab.texts(css(".suitcase .tag")) == ["4 packed"]
  expect tab.count(css(".suitcase .packed")) == 4
  for shape in ["tee", "jeans", "skirt"] {
    expect tab.count(css(".suitcase .panel-front [data-shape={shape}]")) == 1
  }

  expect tab.count(css(".suitcase .stowed [data-shape=heels]")) == 1
  set_wind(tab, 6)
  expect tab.texts(css(".suitcase .tag")) == ["empty"]
}

test "the survivors fold once the wind has stopped changing" {
  tab = open_with(small_wardrobe())
  wait(1s)
  expect tab.count(css(".suitcase.settled")) == 1
  tab.click("More wind")
  expect tab.count(css(".suitcase.settled")) == 0
  wait(1s)
  expect tab.count(css(".suitcase.settled")) == 1
}
