// A count of a thousand or more has a comma.
import test_tabs { BrowserTab, css }
import unicode
import ./helpers/closets { crowded_closet }
import ./helpers/driving { open_with }
import ./helpers/reading { figures }

with test_tabs

test "a long diary's figures both have the comma" {
  set_time_limit(4m)
  tab = open_with(crowded_closet(5, days: 1095))
  expect figures(tab)[1] == "100% 1,095 of 1,095 days covered"
}

// The numbers of four digits or more that are on the screen, but for the calendar's years.
fn bare_numbers(tab: BrowserTab) -> List<Text> {
  unicode
    .split_where(tab.screen(), c => not c.is_digit())
    .filter(number => number.size >= 4 and number != "2026" and number != "2027")
    .map(number => "{number}")
}

test "no count is written without its comma, in a long diary or a huge closet" {
  set_time_limit(10m)
  (size, days) = each((5, 1095), (1010, 1))
  tab = open_with(crowded_closet(size, days: days))
  for target in [css("#packing-for"), "Label them as Work"] {
    tab.click(target)
    expect bare_numbers(tab) == []
  }
}
