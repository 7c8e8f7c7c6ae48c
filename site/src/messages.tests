// Where the messages are. Those that don't fit are in short_windows.tests.
import test_tabs { BrowserTab, css, open_tab, role, wait }
import time { Date }
import ./helpers/closets { four_garments, ten_days, ten_days_with_july }
import ./helpers/driving { add_hat, open_at, open_with, pin, save_elsewhere, set_wind, store_text }
import ./helpers/reading { news }

with test_tabs

fn top_of_messages(tab: BrowserTab) -> F64 { tab.bounding_box(css(".toasts")).y }

test "messages start below the figures just while there's news, if the window has room" {
  (height, lowered) = each((800, 224.0), (480, 224.0), (479, 16.0))
  tab = open_at(ten_days(), 1)
  tab.resize(1280, height)
  tab.set_storage_full(true)
  pin(tab, "White tee")
  expect tab.count(css(".toast")) == 1 and top_of_messages(tab) == 16.0
  pin(tab, "Blue jeans")
  expect news(tab).size == 1 and top_of_messages(tab) == lowered
  tab.click(css(".toast[data-kind=warning] button"))
  expect tab.count(css(".toast")) == 1 and top_of_messages(tab) == 16.0
}

test "the warnings about a closet that has changed or is damaged start below the figures too" {
  tab = open_with(ten_days())
  tab.resize(1280, 800)
  if each(true, false) {
    save_elsewhere(tab, ten_days_with_july(), is_heard: false)
    pin(tab, "White tee")
  } else {
    store_text(tab, "damaged")
    tab.click("Download a backup")
  }

  expect tab.count(css(".toast")) == 1 and top_of_messages(tab) == 224.0
}

test "news that comes with another message stays below the figures once that one has gone" {
  tab = open_at(four_garments(), 1)
  tab.resize(1280, 800)
  if each(true, false) {
    for count in [1, 2] { add_hat(tab, count, "Save") }
  } else {
    var theirs = four_garments()
    theirs.set_pinned(4, true)
    save_elsewhere(tab, theirs, is_heard: false)
    pin(tab, "Red tee")
  }

  expect tab.count(css(".toast")) > 1
  wait(11s)
  expect tab.count(css(".toast")) == 1 and news(tab).size == 1 and top_of_messages(tab) == 224.0
}

test "messages start below the date in a day's editor, and at the top in a garment's" {
  (width, below_date) = each((1280, 64.0), (340, 92.0))
  tab = open_at(ten_days(), 1)
  tab.resize(width, 800)
  pin(tab, "Blue jeans")
  for (press, top) in [
    ("Log today", below_date),
    ("Something new", 16.0),
    (css("[aria-label='Add a garment'] .ghost"), below_date),
    ("Cancel", 224.0),
  ] {
    tab.press_in(press, "enter")
    expect (press, top_of_messages(tab)) == (press, top)
  }
}

test "news of the wind leaves the wind's bar in sight" {
  tab = open_tab("/")
  tab.resize(each(390, 800, 1280), 800)
  set_wind(tab, 1)
  pin(tab, "Half-price coat")
  expect not tab.bounding_box(css(".toast")).overlaps(tab.bounding_box(css(".wind-bar")))
}

test "no message covers the date of the day that she has gone back to" {
  set_time_limit(2m)
  var wardrobe = four_garments()

  // These have the longest dates there are.
  for day in [Date { year: 2026, month: 9, day: 30 }, Date { year: 2026, month: 10, day: 1 }] {
    wardrobe.log(day, [1, 2])
  }

  tab = open_with(wardrobe)
  tab.resize(each(340, 390, 1280), 800)
  set_wind(tab, 1)
  add_hat(tab, 1, "Save")
  for target in ["Earlier months", css("#day-2026-10-01"), role(:checkbox, "Yellow hat")] {
    tab.press_in(target, "space")
  }

  tab.click("Save and go back a day")
  expect tab.texts(css(".editor h2")) == ["Wednesday, September 30, 2026"]
  expect news(tab) == ["The wind took Green dress. Yellow hat came back."]
    and tab.count(css(".toast")) == 3
  for part in tab.bounding_boxes(css(".editor h2, .editor footer")) {
    expect not tab.bounding_boxes(css(".toast")).any(toast => toast.overlaps(part))
  }
}
