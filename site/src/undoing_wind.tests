// Undo puts back the gusts that a pin, a deletion or a merge took from the wind.
import test_tabs { BrowserTab, role, wait }
import ./helpers/closets { ten_days }
import ./helpers/driving { from_card, log_dress, open_at, pin, redo, set_wind, undo }
import ./helpers/reading { figures, hanging }

with test_tabs

fn is_strongest(tab: BrowserTab) -> Bool {
  tab.value("Wind") == "5" and figures(tab)[0] == "0 of 5 garments left"
}

test "each Undo of a pin puts its gust back" {
  tab = open_at(ten_days(), 5)
  for name in ["Blue jeans", "Navy jeans"] { pin(tab, name) }
  expect tab.value("Wind") == "3"
  undo(tab)
  expect tab.value("Wind") == "4" and hanging(tab) == ["Blue jeans, pinned"]
  undo(tab)
  expect is_strongest(tab)
}

test "so does Undo of a deletion" {
  tab = open_at(ten_days(), 5)
  from_card(tab, "Blue jeans", ["Edit", "Delete", "Delete it"])
  expect tab.value("Wind") == "4"
  undo(tab)
  expect is_strongest(tab)
}

test "so does Undo of a merge that was redone" {
  tab = open_at(ten_days(), 0)
  from_card(tab, "Blue jeans", ["Merge into…", role(:menuitem, "Navy jeans"), "Merge"])
  undo(tab)
  set_wind(tab, 5)
  redo(tab)
  expect tab.value("Wind") == "4"
  undo(tab)
  expect is_strongest(tab)
}

test "unpinning doesn't put the gust back" {
  tab = open_at(ten_days(), 5)
  pin(tab, "Blue jeans")
  from_card(tab, "Blue jeans", ["Unpin"])
  expect tab.value("Wind") == "4" and hanging(tab) == ["White tee"]
}

test "nor does Undo, once she has turned the wind" {
  tab = open_at(ten_days(), 5)
  pin(tab, "Blue jeans")
  set_wind(tab, 2)
  undo(tab)
  expect tab.value("Wind") == "2" and figures(tab)[1] == "60% 6 of 10 days covered"
}

test "a pin's gust comes back with the Undo of that pin, and not of a day that was logged later" {
  tab = open_at(ten_days(), 5)
  pin(tab, "Blue jeans")
  log_dress(tab, 0)
  undo(tab)
  expect tab.value("Wind") == "4"
  undo(tab)
  expect is_strongest(tab)
}

test "Undo leaves the wind calm if a new garment has calmed it since the pin" {
  tab = open_at(ten_days(), 5)
  pin(tab, "Blue jeans")
  for label in ["Add a garment", "Hang it up"] { tab.click(label) }
  for _ in 0..2 { undo(tab) }
  wait(3s)
  expect tab.value("Wind") == "0" and figures(tab)[0] == "5 of 5 garments left"
}
