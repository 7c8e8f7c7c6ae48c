// Messages in a laptop's window that's zoomed to 300%, and on a phone that's held sideways.
import test_tabs { BoundingBox, BrowserTab, css, wait }
import ./fixtures { news, open_with, set_wind, ten_days }

with test_tabs

const windows: List<(Int, Int)> = [(427, 217), (844, 300)]

fn window_of(tab: BrowserTab, size: (Int, Int)) -> BoundingBox {
  tab.resize(size.0, size.1)
  BoundingBox { x: 0.0, y: 0.0, width: F64(size.0), height: F64(size.1) }
}

fn is_inside(inner: BoundingBox, outer: BoundingBox) -> Bool {
  outer.x <= inner.x
    and inner.x + inner.width <= outer.x + outer.width
    and outer.y <= inner.y
    and inner.y + inner.height <= outer.y + outer.height
}

fn pin(tab: BrowserTab, name: Str) {
  for target in [css(".entry", showing: name), "Pin to the line"] { tab.click(target) }
}

test "what the wind took is inside a short window, and so is the button that dismisses it" {
  tab = open_with(ten_days())
  window = window_of(tab, each(windows))
  set_wind(tab, 1)
  pin(tab, "Blue jeans")
  wait(1s)
  expect news(tab) == ["The wind took Navy jeans. Blue jeans came back."]
  for part in [css(".toast"), "Dismiss"] { expect is_inside(tab.bounding_box(part), window) }
  tab.click("Dismiss")
  expect news(tab).is_empty()
}
