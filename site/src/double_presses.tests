// A double click or tap makes one change.
import test_tabs { BrowserTab, css, role, wait }
import ./fixtures { hanging, open_with, ten_days }

with test_tabs

const add_another = "Hang it and add another"

type Doubling = double_click | quick_clicks | slow_clicks | taps

fn press_twice(tab: BrowserTab, target: Str, doubling: Doubling) {
  if doubling == :double_click { return tab.double_click(target) }
  for _ in 0..2 {
    if doubling == :taps { tab.tap(target) } else { tab.click(target) }
    wait(if doubling == :slow_clicks { 300ms } else { 100ms })
  }
}

fn messages(tab: BrowserTab) -> List<Text> { tab.texts(css(".toast > :not(button), .alert")) }

test "a double press hangs one garment, and a later press hangs the next" {
  tab = open_with(ten_days())
  tab.click("Add a garment")
  tab.type("Nickname (optional)", "Gym top")
  press_twice(tab, add_another, each(Doubling.all))
  expect hanging(tab)[5..] == ["Gym top"] and messages(tab) == ["“Gym top” is on the line."]
  wait(2s)
  tab.click(add_another)
  expect hanging(tab)[5..] == ["Gym top", "Sky tee"]
}

test "with no nickname, a double press doesn't complain of the name" {
  tab = open_with(ten_days())
  tab.click("Add a garment")
  press_twice(tab, add_another, each(Doubling.all))
  expect hanging(tab)[5..] == ["Sky tee"] and messages(tab) == ["“Sky tee” is on the line."]
}

test "from a day's editor, a double press hangs and ticks one garment" {
  tab = open_with(ten_days())
  for label in ["Log today", "Something new"] { tab.click(label) }
  tab.type("Nickname (optional)", "Gym top")
  press_twice(tab, add_another, each(Doubling.all))
  tab.click("Close")
  expect hanging(tab)[5..] == ["Gym top"] and tab.texts(css("figcaption")) == ["Gym top"]
  expect tab.is_checked(role(:checkbox, "Gym top"))
}
