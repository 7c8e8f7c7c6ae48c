import test_tabs { BrowserTab, css }
import ./helpers/closets { days_ago }
import ./helpers/driving { open_with }
import ./rules/garment { Color, Garment }
import ./rules/wardrobe { Wardrobe }

with test_tabs

// In the order that they were added, each of these would hang two pegs from its only companion.
fn two_pairs() -> Wardrobe {
  var wardrobe = Wardrobe()
  for color in Color.all[..4] { wardrobe.add(Garment { shape: :tee, color }) }
  wardrobe.log(days_ago(1), [1, 3])
  wardrobe.log(days_ago(2), [2, 4])
  wardrobe
}

fn middle_of(tab: BrowserTab, id: Int) -> F64 {
  box = tab.bounding_box(css(".place:nth-of-type({id})"))
  box.x + box.width / 2.0
}

test "companions hang side by side, and their thread runs from one to the other" {
  tab = open_with(two_pairs())
  for (id, companion, stranger) in [(1, 3, 2), (4, 2, 3)] {
    ends = [middle_of(tab, id), middle_of(tab, companion)].sorted()
    expect not (ends[0] < middle_of(tab, stranger) < ends[1])

    // A slack thread may bulge a little past its ends.
    thread =
      tab.bounding_box(css(".thread[data-between='{min(id, companion)} {max(id, companion)}']"))
    expect thread.x.is_near(ends[0], 10.0) and (thread.x + thread.width).is_near(ends[1], 10.0)
  }
}
