// How garments are drawn and hung, and the threads between them.
import test_tabs { BrowserTab, css, open_tab }
import ./helpers/closets { days_ago, small_wardrobe }
import ./helpers/driving { open_with, set_wind }
import ./rules/garment { Color, Garment }
import ./rules/wardrobe { Wardrobe }

with test_tabs

test "a dark garment is drawn in its color, with a pale pattern" {
  tab = open_tab("/")
  tee = "[aria-label='Navy striped tee'] [data-shape=tee]"
  expect tab.attribute(css("{tee} .cloth"), "fill") == "#2c3f6b"
  expect tab.attribute(css("{tee} .print"), "fill") == "url(#striped-pale)"
}

// In the order that they were added, each of these would hang two pegs from its only companion.
fn two_pairs() -> Wardrobe {
  var wardrobe = Wardrobe()
  for color in Color.all[..4] { wardrobe.add(Garment { shape: :tee, color }) }
  wardrobe.log(days_ago(1), [1, 3])
  wardrobe.log(days_ago(2), [2, 4])
  wardrobe
}

fn middle_of(tab: BrowserTab, id: Int) -> F64 {
  box = tab.bounding_box(css(".place:nth-of-type({id})"))
  box.x + box.width / 2.0
}

test "companions hang side by side, and their thread runs from one to the other" {
  tab = open_with(two_pairs())
  for (id, companion, stranger) in [(1, 3, 2), (4, 2, 3)] {
    ends = [middle_of(tab, id), middle_of(tab, companion)].sorted()
    expect not (ends[0] < middle_of(tab, stranger) < ends[1])

    // A slack thread may bulge a little past its ends.
    thread =
      tab.bounding_box(css(".thread[data-between='{min(id, companion)} {max(id, companion)}']"))
    expect thread.x.is_near(ends[0], 10.0) and (thread.x + thread.width).is_near(ends[1], 10.0)
  }
}

test "a thread joins each pair of companions, until either blows away" {
  tab = open_with(small_wardrobe())
  expect tab.count(css(".thread")) == 5
  set_wind(tab, 2)
  expect tab.attribute(css(".thread.snapped"), "data-between") == "4 5"
  set_wind(tab, 4)
  expect tab.attribute(css(".thread:not(.snapped)"), "data-between") == "1 2"
}
