// A count of a thousand or more has a comma.
import test_tabs { BrowserTab, css }
import ./fixtures { crowded_closet, figures, open_with }

with test_tabs

test "a long diary's figures both have the comma" {
  set_time_limit(4m)
  tab = open_with(crowded_closet(5, days: 1095))
  expect figures(tab)[1] == "100% 1,095 of 1,095 days covered"
}
