// Merging two garments that are really one.
import test_tabs { BrowserTab, css, open_blank_tab, role, wait }
import ./helpers/closets { backup_of, crowded_closet, ten_days_with_july }
import ./helpers/driving {
  ask_to_merge, choose, entry, merge, on_line, open_with, redo, store_text, undo,
}
import ./helpers/layout { is_inside, resize_to }
import ./helpers/reading {
  blown, figures, hanging, news, occasion_on, packed, packing_for, stored_wardrobe,
}
import ./rules/garment { Garment, max_nickname_size }

with test_tabs

// A card's facts, and then its companions.
fn card(tab: BrowserTab, name: Str) -> List<Text> {
  tab.click(entry(name))
  lines = tab.texts(css(".facts, .companions li"))
  tab.press("escape")
  lines
}

test "a garment can be merged only into another under its heading, picked by picture and name" {
  tab = open_with(ten_days_with_july())
  for name in ["White tee", "Black dress"] {
    tab.click(on_line(name))
    expect tab.is_disabled("Merge into…")
    tab.press("escape")
  }

  for target in [on_line("Blue jeans"), "Merge into…"] { tab.click(target) }
  expect tab.texts(role(:menuitem)) == ["Navy jeans", "Red skirt"]
  expect tab.attribute(css("[role=menuitem] [data-shape=jeans] .cloth"), "fill") == "#2c3f6b"
}

test "merging asks first, and a no changes nothing" {
  tab = open_with(ten_days_with_july())
  expect ask_to_merge(tab, "Blue jeans", "Navy jeans") == [
    "Merge “Blue jeans” into “Navy jeans”?",
    "“Navy jeans” stays, and “Blue jeans” goes. In the diary, 2 days will change to “Navy jeans”.",
  ]
  if each(true, false) { tab.click("Cancel") } else { tab.press("escape") }
  expect stored_wardrobe(tab) == ten_days_with_july() and tab.is_disabled("Undo")
}

test "after a merge, the whole page follows the new diary, and the first garment's name is free" {
  tab = open_with(ten_days_with_july())
  merge(tab, "Blue jeans", "Navy jeans")
  if each(false, true) { tab.reload() }
  expect figures(tab) == ["4 of 4 garments left", "100% 10 of 10 days covered"]
  expect hanging(tab) == ["White tee", "Black dress", "Navy jeans", "Red skirt"]
  expect card(tab, "Navy jeans") == ["Worn on 4 days. Holds on until gust 3.", "White tee 4 days"]
  expect tab.name_of(css("#day-2027-02-01"))
    == "February 1, 2027: covered, in White tee and Navy jeans"
  expect occasion_on(tab, "2027-02-01") == "Work" and tab.count(css(".thread")) == 2

  tab.click("Log today")
  expect tab.name_of(css(".favorites button:first-of-type")) == "Wear White tee and Navy jeans"
  expect tab.count(css(".favorites button")) == 3
  for label in ["Cancel", "Add a garment", "Jeans", "Blue", "Hang it up"] { tab.click(label) }
  expect packed(tab).has("Blue jeans Never worn")
}

test "merging what blew away blows the same gusts again, and is one step" {
  tab = open_with(ten_days_with_july())
  tab.click("Cover 50% of my days")
  wait(3s)
  both_gone: List<Text> = ["Blue jeans Gust 1, lost 2 days", "Navy jeans Gust 2, lost 2 days"]
  expect blown(tab) == both_gone and figures(tab)[1] == "60% 6 of 10 days covered"

  merge(tab, "Blue jeans", "Navy jeans")
  merged = stored_wardrobe(tab)
  expect tab.value("Wind") == "2"
  expect news(tab) == ["The wind took Black dress and Red skirt. Navy jeans came back."]
  expect figures(tab) == ["2 of 4 garments left", "40% 4 of 10 days covered"]

  undo(tab)
  expect stored_wardrobe(tab) == ten_days_with_july() and tab.is_disabled(role(:button, "Undo"))
  expect blown(tab) == both_gone and figures(tab)[1] == "60% 6 of 10 days covered"
  for name in ["Blue jeans", "Navy jeans"] {
    expect card(tab, name)[0].starts_with("Worn on 2 days.")
  }

  redo(tab)
  expect stored_wardrobe(tab) == merged and hanging(tab) == ["White tee", "Navy jeans"]
}

test "under a choice, the days that don't count are merged too, and the choice stays" {
  tab = open_with(ten_days_with_july())
  choose(tab, ["Only July"])
  expect ask_to_merge(tab, "Blue jeans", "Navy jeans")[1].contains(", 2 days will change")
  tab.click("Merge")
  expect packing_for(tab) == "July" and figures(tab)[1] == "100% 1 of 1 day covered"
  expect packed(tab).has("Navy jeans Worn on 1 day that counts and on 3 others")
}

test "a garment that was never worn can be merged away, or can take over another's days" {
  tab = open_with(ten_days_with_july())
  for label in ["Add a garment", "Hoodie", "Gray", "Hang it up"] { tab.click(label) }
  choose(tab, ["Only July"])
  expect packed(tab).has("Gray hoodie Never worn")
  expect card(tab, "Gray hoodie")[0].starts_with("Never worn.")
  expect ask_to_merge(tab, "Gray hoodie", "White tee")[1].ends_with("no days will change.")
  tab.click("Merge")
  expect stored_wardrobe(tab).diary == ten_days_with_july().diary and hanging(tab).size == 5

  undo(tab)
  expect ask_to_merge(tab, "White tee", "Gray hoodie")[1].contains(", 7 days will change")
  tab.click("Merge")
  expect packed(tab).has("Gray hoodie Worn on 1 day that counts and on 6 others")
}

test "the garment that stays is pinned if either was, and she's told if it gains the pin" {
  (is_blue_pinned, is_navy_pinned) = (each(false, true), each(false, true))
  var wardrobe = ten_days_with_july()
  wardrobe.set_pinned(2, is_blue_pinned)
  wardrobe.set_pinned(4, is_navy_pinned)
  tab = open_with(wardrobe)
  expect ask_to_merge(tab, "Blue jeans", "Navy jeans")[1]
      .ends_with("“Navy jeans” will get the pin.")
    == (is_blue_pinned and not is_navy_pinned)
  tab.click("Merge")
  expect hanging(tab).has("Navy jeans, pinned") == (is_blue_pinned or is_navy_pinned)
  tab.click("Undo")
  expect stored_wardrobe(tab) == wardrobe
}

test "merging works by keyboard, and the focus stays where the garment was" {
  (button, around) = each(
    (on_line("Blue jeans"), css(".clothesline")),
    (entry("Blue jeans"), css(".packing-list ul")),
  )
  tab = open_with(ten_days_with_july())
  tab.focus(button)
  for is_yes in [false, true] {
    for key in ["enter", "tab", "tab", "tab", "enter", "down", "enter"] { tab.press(key) }
    expect tab.is_visible("Merge “Blue jeans” into “Red skirt”?") and tab.is_focused("Cancel")
    if is_yes { tab.press("tab") }
    tab.press("enter")
    expect tab.is_focused(if is_yes { around } else { button })
  }

  expect packed(tab).has("Red skirt Worn on 5 days")
}

test "on a small phone, a long menu and a question with long names both fit, and can be tapped" {
  set_time_limit(2m)
  var wardrobe = crowded_closet(60, days: 30)
  (gone, kept) = ("W".repeat(max_nickname_size), "M".repeat(max_nickname_size))
  wardrobe.describe(1, Garment { shape: :tee, color: :red, nickname: gone })
  wardrobe.add(Garment { shape: :hoodie, color: :red, nickname: kept })
  tab = open_blank_tab()
  tab.add_touch_screen()
  window = resize_to(tab, (340, 640))
  store_text(tab, backup_of(wardrobe))
  tab.visit("/")
  for (target, opened) in [
    (entry(gone), ".garment-card"),
    (role(:button, "Merge into…"), "[role=menu]"),
    (role(:menuitem, kept), "dialog.confirm"),
  ] {
    tab.tap(target)
    expect is_inside(tab.bounding_box(css(opened)), window)
    expect (opened, tab.overflows_horizontally(css(opened))) == (opened, false)
  }

  tab.tap("Merge")
  expect figures(tab)[0] == "60 of 60 garments left"
}
