// A double click or tap makes one change.
import test_tabs { BrowserTab, css, open_tab, role, wait }
import ./helpers/closets { ten_days }
import ./helpers/driving { on_line, open_with }
import ./helpers/reading { hanging, stored_wardrobe }

with test_tabs

const add_another = "Hang it and add another"

type Doubling = double_click | quick_clicks | slow_clicks | taps | enter

fn press_twice(tab: BrowserTab, target: Str, doubling: Doubling) {
  if doubling == :double_click { return tab.double_click(target) }
  for _ in 0..2 {
    match doubling {
      :taps => tab.tap(target)
      :enter => tab.press_in(target, "enter")
      else => tab.click(target)
    }

    wait(if doubling == :slow_clicks { 300ms } else { 100ms })
  }
}

fn messages(tab: BrowserTab) -> List<Text> { tab.texts(css(".toast > :not(button), .alert")) }

test "a double press hangs one garment, and a later press hangs the next" {
  tab = open_with(ten_days())
  tab.click("Add a garment")
  tab.type("Nickname (optional)", "Gym top")
  press_twice(tab, add_another, each(Doubling.all))
  expect hanging(tab)[5..] == ["Gym top"] and messages(tab) == ["“Gym top” is on the line."]
  wait(2s)
  tab.click(add_another)
  expect hanging(tab)[5..] == ["Gym top", "Sky tee"]
}

test "with no nickname, a double press doesn't complain of the name" {
  tab = open_with(ten_days())
  tab.click("Add a garment")
  press_twice(tab, add_another, each(Doubling.all))
  expect hanging(tab)[5..] == ["Sky tee"] and messages(tab) == ["“Sky tee” is on the line."]
}

test "a quick press still hangs a garment that she has described meanwhile" {
  tab = open_with(ten_days())
  for label in ["Add a garment", add_another, "Boots", add_another] { tab.click(label) }
  expect hanging(tab)[5..] == ["Sky tee", "Sky boots"]
}

test "from a day's editor, a double press hangs and ticks one garment" {
  tab = open_with(ten_days())
  for label in ["Log today", "Something new"] { tab.click(label) }
  tab.type("Nickname (optional)", "Gym top")
  press_twice(tab, add_another, each(Doubling.all))
  tab.click("Close")
  expect hanging(tab)[5..] == ["Gym top"] and tab.texts(css("figcaption")) == ["Gym top"]
  expect tab.is_checked(role(:checkbox, "Gym top"))
}

test "a double click in the merge menu isn't a yes, even where the question opens under it" {
  set_time_limit(2m)
  tab = open_tab("/")
  tab.resize(390, 800)
  for target in [on_line("Blue jeans"), "Merge into…", role(:menuitem, "Black trousers")] {
    tab.click(target)
  }

  yes = tab.bounding_box(role(:button, "Merge"))
  for target in ["Cancel", on_line("Blue jeans"), "Merge into…"] { tab.click(target) }
  item = tab.bounding_box(role(:menuitem, "Black trousers"))
  expect item.overlaps(yes)
  tab.point_at(role(:menuitem, "Black trousers"), yes.x - item.x + 20.0, yes.y - item.y + 10.0)
  tab.double_click(role(:menuitem, "Black trousers"))
  expect tab.is_visible("Merge “Blue jeans” into “Black trousers”?") and hanging(tab).size == 33
}

// Each place where a button changes the closet, by the presses that lead there.
const places: List<List<Text>> = [
  ["Add a garment"],
  [on_line("Blue jeans")],
  [on_line("Blue jeans"), "Edit", "Pink"],
  [on_line("Blue jeans"), "Edit", "Delete"],
  [on_line("Blue jeans"), "Merge into…", role(:menuitem, "Navy jeans")],
  [css("#day-2027-02-04"), role(:checkbox, "Black dress")],
  [css("#packing-for"), "Label them as Work"],
  ["Empty the closet"],
]

fn go_to(place: [Text]) -> BrowserTab {
  tab = open_with(ten_days())
  for target in place { tab.click(target) }
  wait(1s)
  tab
}

test "in every editor, card and question, a double click saves and says what one click does" {
  set_time_limit(4m)
  place = each(places)
  first = go_to(place)
  holder = if first.is_visible(css(".confirm")) { ".confirm" } else { "footer:not(.afterword)" }
  buttons = first.texts(css("{holder} button"))
  first.close()
  expect buttons.size >= 2
  for label in buttons {
    outcomes = [false, true].map(is_double => {
      tab = go_to(place)
      button = css("{holder} button", text: label)
      if is_double { tab.double_click(button) } else { tab.click(button) }
      outcome = (label, stored_wardrobe(tab), messages(tab))
      tab.close()
      outcome
    })

    expect outcomes[0] == outcomes[1]
  }
}
