// Messages in a laptop's window that's zoomed to 300%, and on a phone that's held sideways.
import test_tabs { BoundingBox, BrowserTab, css, role, wait }
import ./helpers/closets { days_ago, ten_days }
import ./helpers/driving { day_cell, entry, from_card, open_with, pin, set_wind }
import ./helpers/layout { is_inside, resize_to }
import ./helpers/reading { news }
import ./rules/garment { Garment, max_nickname_size }
import ./rules/wardrobe { Wardrobe }

with test_tabs

const windows: List<(Int, Int)> = [(427, 217), (844, 300)]

test "what the wind took is inside a short window, and so is the button that dismisses it" {
  tab = open_with(ten_days())
  window = resize_to(tab, each(windows))
  set_wind(tab, 1)
  pin(tab, "Blue jeans")
  wait(1s)
  expect news(tab) == ["The wind took Navy jeans. Blue jeans came back."]
  for part in [css(".toast"), "Dismiss"] { expect is_inside(tab.bounding_box(part), window) }
  tab.click("Dismiss")
  expect news(tab).is_empty()
}

// Whether turning the wheel over `scroller` brings both ends of a message into sight.
fn can_be_read(tab: BrowserTab, message: Str, scroller: Str, window: BoundingBox) -> Bool {
  frame = tab.bounding_box(css(scroller))
  var has_seen_top = false
  tab.scroll_by(css(scroller), 0.0, -5000.0)
  for _ in 0..40 {
    box = tab.bounding_box(css(message))
    top = BoundingBox { ..box, height: 1.0 }
    if is_inside(top, frame) and is_inside(top, window) { has_seen_top = true }
    bottom = BoundingBox { ..top, y: box.y + box.height - 1.0 }
    if has_seen_top and is_inside(bottom, frame) and is_inside(bottom, window) {
      return not tab.overflows_horizontally(css(message))
    }

    tab.scroll_by(css(scroller), 0.0, frame.height / 2.0)
  }

  false
}

fn long_name(number: Int) -> Text { "{number}".pad_end(max_nickname_size, 'W') }

// A wind of six takes the first six, until they've been worn together on another day.
fn long_names() -> Wardrobe {
  var wardrobe = Wardrobe()
  for number in 1..=12 {
    wardrobe.add(Garment { shape: :tee, color: :red, nickname: long_name(number) })
  }

  wardrobe.log(days_ago(2), [1, 2, 3, 4, 5, 6])
  wardrobe.log(days_ago(3), [7, 8, 9, 10, 11, 12])
  wardrobe
}

// The wind's bar stays in sight from a height of 480, and the messages then start below it.
const more_windows: List<(Int, Int)> = windows + [(320, 256), (667, 479), (390, 480), (1280, 800)]

test "the longest messages can be read and dismissed together, over the page or an editor" {
  set_time_limit(4m)
  tab = open_with(long_names())
  window = resize_to(tab, each(more_windows))
  set_wind(tab, 6)
  tab.set_storage_full(true)
  save = each("Save", "Save and go back a day")
  for target in [day_cell(1), css(".favorites [aria-label^='Wear 1W']"), save] { tab.click(target) }
  expect tab.count(css(".toast")) == 3 and news(tab).join("").contains("and 1 more came back")
  for place in 1..=3 {
    expect (place, can_be_read(tab, ".toast:nth-child({place})", ".toasts", window))
      == (place, true)
  }

  for _ in 0..3 { tab.click(css(".toast:last-child [aria-label=Dismiss]")) }
  expect tab.count(css(".toast")) == 0
}

test "a refused name, and a question about long names, can be read and answered" {
  set_time_limit(4m)
  tab = open_with(long_names())
  window = resize_to(tab, each(more_windows))
  from_card(tab, long_name(3), ["Edit"])
  tab.type("Nickname (optional)", long_name(4))
  tab.click("Save")
  expect is_inside(tab.bounding_box(css(".editor .alert")), window)
  expect not tab.overflows_horizontally(css(".editor, .editor .alert"))
  for label in ["Cancel", entry(long_name(3)), "Merge into…"] { tab.click(label) }
  tab.click(role(:menuitem, long_name(4)))
  for part in ["h2", "p"] {
    expect can_be_read(tab, ".confirm {part}", ".confirm", window)
  }

  tab.click("Merge")
  expect tab.count(css(".garment")) == 11
}
