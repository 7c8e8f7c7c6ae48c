// Giving one occasion to all the days that count and have none.
import test_tabs { css, role }
import ./helpers/closets { date, two_seasons }
import ./helpers/driving { ask_to_label, choose, open_with, set_wind, undo }
import ./helpers/reading { can_label, figures, news, occasion_on, stored_wardrobe }
import ./rules/occasion { Occasion }
import ./rules/wardrobe { Wardrobe }

with test_tabs

fn two_seasons_with(days: [Str], occasion: Occasion) -> Wardrobe {
  var wardrobe = two_seasons()
  for day in days { wardrobe.set_occasion(date(day), occasion) }
  wardrobe
}

test "weekdays are labeled after a yes, as one step, and no other day changes" {
  tab = open_with(two_seasons())
  choose(tab, ["Saturday", "Sunday"])
  expect figures(tab)[1] == "100% 6 of 6 days covered" and can_label(tab)
  tab.click(css("#packing-for"))
  expect tab.is_visible("Days that count: 6. Label the 3 with no occasion as")
  tab.press("escape")
  expect ask_to_label(tab, "Work") == ["Label 3 days as Work?"]
  tab.click("Cancel")
  expect stored_wardrobe(tab) == two_seasons() and tab.is_disabled("Undo")
  expect tab.is_focused(css("#packing-for"))

  _ = ask_to_label(tab, "Work")
  tab.click("Label")
  expect stored_wardrobe(tab) == two_seasons_with(["2026-07-07", "2027-01-13", "2027-01-14"], :work)
  expect occasion_on(tab, "2027-01-13") == "Work" and not can_label(tab)
  undo(tab)
  expect stored_wardrobe(tab) == two_seasons() and tab.is_disabled(role(:button, "Undo"))

  tab.click("Tick everything")
  expect ask_to_label(tab, "Sport") == ["Label 4 days as Sport?"]
  tab.click("Label")
  expect stored_wardrobe(tab)
    == two_seasons_with(["2025-07-12", "2026-07-07", "2027-01-13", "2027-01-14"], :sport)
  expect occasion_on(tab, "2026-07-11") == "Leisure"
}

test "there's nothing to label while No occasion is unticked" {
  tab = open_with(two_seasons())
  choose(tab, ["No occasion"])
  expect not can_label(tab)
}

test "labeling days so that they stop counting blows the same gusts again, and says so" {
  tab = open_with(two_seasons())
  choose(tab, ["Only No occasion", "Leisure"])
  set_wind(tab, 2)
  _ = ask_to_label(tab, "Work")
  tab.click("Label")
  expect news(tab) == ["The wind took Gray sweater. Black dress came back."]
  expect figures(tab) == ["4 of 6 garments left", "100% 1 of 1 day covered"]
}
