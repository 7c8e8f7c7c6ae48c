// Undo puts back the gusts that a pin, a deletion or a merge took from the wind.
import test_tabs { BrowserTab, role, wait }
import ./helpers/closets { ten_days, ten_days_with_july }
import ./helpers/driving { choose, from_card, log_dress, merge, open_at, pin, redo, set_wind, undo }
import ./helpers/reading { blown, figures, hanging, news }

with test_tabs

fn is_strongest(tab: BrowserTab) -> Bool {
  tab.value("Wind") == "5" and figures(tab)[0] == "0 of 5 garments left"
}

test "each Undo of a pin puts its gust back" {
  tab = open_at(ten_days(), 5)
  for name in ["Blue jeans", "Navy jeans"] { pin(tab, name) }
  expect tab.value("Wind") == "3"
  undo(tab)
  expect tab.value("Wind") == "4" and hanging(tab) == ["Blue jeans, pinned"]
  undo(tab)
  expect is_strongest(tab)
}

test "Undo of a deletion puts its gust back" {
  tab = open_at(ten_days(), 5)
  from_card(tab, "Blue jeans", ["Edit", "Delete", "Delete it"])
  expect tab.value("Wind") == "4"
  undo(tab)
  expect is_strongest(tab)
}

test "a merge in the strongest wind leaves a gust fewer, and Undo puts that back too" {
  tab = open_at(ten_days_with_july(), 5)
  all_five = blown(tab)
  merge(tab, "Blue jeans", "Navy jeans")
  merge(tab, "Navy jeans", "Red skirt")
  expect tab.value("Wind") == "3"
  for (press, wind) in [("Undo", "4"), ("Undo", "5"), ("Redo", "4"), ("Undo", "5")] {
    tab.click(role(:button, press))
    expect tab.value("Wind") == wind and hanging(tab).is_empty()
  }

  expect blown(tab) == all_five and news(tab).is_empty()
}

test "Undo of a merge that was redone puts back the gust that Redo took" {
  tab = open_at(ten_days(), 0)
  merge(tab, "Blue jeans", "Navy jeans")
  undo(tab)
  set_wind(tab, 5)
  redo(tab)
  expect tab.value("Wind") == "4"
  undo(tab)
  expect is_strongest(tab)
}

test "Undo leaves the wind alone if she has turned it since the pin" {
  tab = open_at(ten_days(), 5)
  pin(tab, "Blue jeans")
  set_wind(tab, 2)
  undo(tab)
  expect tab.value("Wind") == "2" and figures(tab)[1] == "60% 6 of 10 days covered"
}

test "Undo leaves the wind alone if she has turned or calmed it since the merge" {
  tab = open_at(ten_days_with_july(), 5)
  merge(tab, "Blue jeans", "Navy jeans")
  if each(true, false) { set_wind(tab, 0) } else { choose(tab, ["Only July"]) }
  undo(tab)
  expect tab.value("Wind") == "0" and hanging(tab).size == 5
}

test "a pin's gust comes back with the Undo of that pin, and not of a day that was logged later" {
  tab = open_at(ten_days(), 5)
  pin(tab, "Blue jeans")
  log_dress(tab, 0)
  undo(tab)
  expect tab.value("Wind") == "4"
  undo(tab)
  expect is_strongest(tab)
}

test "Undo leaves the wind calm if a new garment has calmed it since the pin" {
  tab = open_at(ten_days(), 5)
  pin(tab, "Blue jeans")
  for label in ["Add a garment", "Hang it up"] { tab.click(label) }
  for _ in 0..2 { undo(tab) }
  wait(3s)
  expect tab.value("Wind") == "0" and figures(tab)[0] == "5 of 5 garments left"
}
