// The message that says what a change did to the garments that have blown away.
import test_tabs { BrowserTab, css, open_tab, wait }
import ./helpers/closets { four_garments }
import ./helpers/driving {
  add_hat, day_cell, from_card, load_sample_in_other_tab, open_at, pin, set_wind,
}
import ./helpers/reading { figures, news }

with test_tabs

const dress_for_hat = "The wind took Green dress. Yellow hat came back."
const hat_for_dress = "The wind took Yellow hat. Green dress came back."

fn covers(tab: BrowserTab, days: Int) -> Bool {
  figures(tab)[1].ends_with(" {days} of 7 days covered")
}

test "a pin or an unpin says what it did, unless the same garments are gone" {
  tab = open_at(four_garments(), 1)
  expect news(tab).is_empty() and covers(tab, 6)
  pin(tab, "Yellow hat")
  expect news(tab) == [dress_for_hat] and covers(tab, 4)
  tab.click("Dismiss")
  from_card(tab, "Yellow hat", ["Unpin"])
  expect news(tab) == [hat_for_dress] and covers(tab, 6)
  tab.click("Dismiss")
  pin(tab, "Blue jeans")
  expect news(tab).is_empty()
}

test "a saved day says what it did, unless the same garments are gone" {
  tab = open_at(four_garments(), 1)
  add_hat(tab, 1, "Save")
  expect news(tab).is_empty() and covers(tab, 5)
  add_hat(tab, 2, "Save")
  expect news(tab) == [dress_for_hat] and covers(tab, 4)
}

test "a deleted garment isn't said to have come back" {
  tab = open_at(four_garments(), 1)
  from_card(tab, "Yellow hat", ["Edit", "Delete", "Delete it"])
  expect news(tab) == ["The wind took Green dress."] and covers(tab, 4)
  set_wind(tab, 0)
  expect tab.name_of(day_cell(7)) == "February 22, 2027: covered, in Green dress"
}

test "a pin in the strongest wind only brings a garment back" {
  tab = open_at(four_garments(), 4)
  pin(tab, "Red tee")
  expect news(tab) == ["Red tee came back."]
}

test "a pin in mid-move speaks of the wind as it is then" {
  tab = open_at(four_garments(), 0)
  tab.type("Wind", "3")
  pin(tab, "Yellow hat")
  wait(3s)
  expect news(tab) == [dress_for_hat] and covers(tab, 0)
}

test "the message is announced, and stays to be read while she goes on logging" {
  tab = open_at(four_garments(), 1)
  add_hat(tab, 1, "Save")
  add_hat(tab, 2, "Save and go back a day")
  for _ in 0..4 { tab.click("Save and go back a day") }
  wait(10s)
  expect tab.texts(css("[aria-live], [role=status], [role=alert]")).has("{dress_for_hat} ×")
  wait(10s)
  expect news(tab).is_empty()
}

test "what she did in another tab is told when she comes back" {
  tab = open_at(four_garments(), 1)
  tab.hide()
  other = open_tab("/")
  for name in ["Yellow hat", "Green dress"] { pin(other, name) }
  expect news(other).is_empty()
  wait(1m)
  tab.show()
  expect news(tab) == ["The wind took Red tee. Yellow hat came back."]
}

test "another closet's garments aren't mistaken for hers" {
  tab = open_at(four_garments(), 2)
  load_sample_in_other_tab()
  expect figures(tab)[0] == "31 of 33 garments left" and news(tab).is_empty()
}
