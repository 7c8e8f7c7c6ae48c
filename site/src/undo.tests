// What counts as a step for Undo and Redo. What they do to the wind is in undoing_wind.tests.
import test_tabs { css, open_tab, role }
import ./helpers/closets { days_ago, small_wardrobe }
import ./helpers/driving { day_cell, on_line, open_with }
import ./helpers/reading { covered_days, hanging }
import ./rules/garment { Garment }

with test_tabs

test "changes are undone and redone in order, and a save that changes nothing isn't a step" {
  tab = open_with(small_wardrobe())
  tab.click(on_line("Red dress"))
  tab.click("Edit")
  tab.click("Save")
  expect tab.is_disabled("Undo")
  tab.click(day_cell(1))
  tab.click("Clear this day")
  tab.click("Empty the closet")
  tab.click("Replace")
  expect hanging(tab).is_empty()
  tab.click("Undo")
  expect covered_days(tab) == [2, 3, 4, 5, 6, 7, 8]
  tab.click("Undo")
  expect covered_days(tab).size == 8 and tab.is_disabled("Undo")
  tab.click("Redo")
  tab.reload()
  expect covered_days(tab) == [2, 3, 4, 5, 6, 7, 8]
}

test "saving one of the sample's days as it is leaves nothing to undo" {
  tab = open_tab("/")
  tab.click(css("#day-2027-02-11"))
  expect tab.texts(css("figcaption")) == ["Mustard cardigan, Green floral dress, and Brown boots"]
  tab.click("Save")
  expect tab.is_disabled(role(:button, "Undo"))
}

test "an editor that's saved as it opened leaves Undo and Redo as they were" {
  // A backup may word a day or a name otherwise than the editors would.
  var wardrobe = small_wardrobe()
  wardrobe.log(days_ago(1), [6, 2, 1])
  wardrobe.add(Garment { shape: :bag, color: :red, nickname: " Satchel " })
  tab = open_with(wardrobe)
  for target in [on_line("White tee"), "Pin to the line", role(:button, "Undo")] {
    tab.click(target)
  }

  tab.click(each(day_cell(1), day_cell(2), on_line("Red dress"), on_line("Satchel")))
  if tab.is_visible(css(".garment-card")) { tab.click("Edit") }
  tab.click("Save")
  expect tab.is_disabled(role(:button, "Undo")) and tab.is_enabled(role(:button, "Redo"))
}
