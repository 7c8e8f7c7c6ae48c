// What's in the suitcase, and where it stands.
import test_tabs { BoundingBox, BrowserTab, css, open_tab, wait }
import ./helpers/closets { crowded_closet, small_wardrobe }
import ./helpers/driving { choose, long_choice, open_with, set_wind }
import ./helpers/layout { is_inside, resize_to }

with test_tabs

test "the suitcase holds just the survivors" {
  tab = open_with(small_wardrobe())
  expect tab.count(css(".suitcase .packed")) == 6
  set_wind(tab, 2)
  expect tab.texts(css(".suitcase .tag")) == ["4 packed"]
  expect tab.count(css(".suitcase .packed")) == 4
  for shape in ["tee", "jeans", "skirt"] {
    expect tab.count(css(".suitcase .panel-front [data-shape={shape}]")) == 1
  }

  expect tab.count(css(".suitcase .stowed [data-shape=heels]")) == 1
  set_wind(tab, 6)
  expect tab.texts(css(".suitcase .tag")) == ["empty"]
}

test "the survivors fold once the wind has stopped changing" {
  tab = open_with(small_wardrobe())
  wait(1s)
  expect tab.count(css(".suitcase.settled")) == 1
  tab.click("More wind")
  expect tab.count(css(".suitcase.settled")) == 0
  wait(1s)
  expect tab.count(css(".suitcase.settled")) == 1
}

test "the suitcase and its tag are on the first screen, clear of the wind's bar, in any closet" {
  set_time_limit(4m)
  size = each(0, 33, 55, 90, 200, 400)
  tab = if size == 33 { open_tab("/") } else { open_with(crowded_closet(size, days: min(size, 9))) }
  window = resize_to(tab, (1280, 800))
  expect_suitcase_in_sight(tab, window)
  choose(tab, long_choice)
  expect_suitcase_in_sight(tab, window)
}

fn expect_suitcase_in_sight(tab: BrowserTab, window: BoundingBox) {
  bar = tab.bounding_box(css(".wind-bar"))
  for part in tab.bounding_boxes(css(".suitcase, .suitcase .tag")) {
    expect is_inside(part, window) and part.y + part.height <= bar.y
  }
}
