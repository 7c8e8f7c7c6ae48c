// Adding, editing and deleting a garment.
import test_tabs { css, role, wait }
import ./helpers/closets { small_wardrobe, ten_days }
import ./helpers/driving { from_card, on_line, open_at, open_editor, open_with }
import ./helpers/reading { blown, covered_days, figures, hanging, packed }
import ./rules/wardrobe { Wardrobe }

with test_tabs

test "a garment is drawn as it was described, and is still there after a reload" {
  tab = open_with(Wardrobe())
  tab.click("Add a garment")
  for choice in ["Coat", "Wine", "Checked"] { tab.click(choice) }
  expect tab.texts(css("figcaption")) == ["Wine checked coat"]
  tab.click("Hang it up")
  expect not tab.is_visible(role(:dialog))
  tab.reload()
  expect hanging(tab) == ["Wine checked coat"]
  expect tab.attribute(css(".garment [data-shape=coat] .cloth"), "fill") == "#82293f"
}

test "several can be added in a row, but not two of one name" {
  tab = open_with(Wardrobe())
  tab.click("Add a garment")
  tab.click("Hang it and add another")
  wait(2s)
  tab.click("Hang it and add another")
  expect tab.is_visible("You already have “Sky tee”. Give this one a nickname of its own.")
  tab.type("Nickname (optional)", "  Sleep shirt ")
  expect not tab.is_visible(css(".editor .alert"))
  tab.click("Hang it and add another")
  expect tab.is_visible("Close")
  tab.click("Boots")
  tab.click("Hang it up")
  expect hanging(tab) == ["Sky tee", "Sleep shirt", "Sky boots"]
}

test "a second space doesn't make a name new" {
  tab = open_with(small_wardrobe())
  tab.click("Add a garment")
  tab.type("Nickname (optional)", "Red  dress")
  tab.click("Hang it up")
  expect tab.is_visible(css(".editor .alert")) and hanging(tab).size == 6
}

test "the wind drops for a new garment" {
  tab = open_at(small_wardrobe(), 4)
  tab.click("Add a garment")
  tab.click("Hang it up")
  wait(3s)
  expect tab.value("Wind") == "0" and hanging(tab).size == 7
}

test "an edited garment keeps its days" {
  tab = open_with(small_wardrobe())
  open_editor(tab, "Green skirt")
  expect tab.is_checked("Skirt") and tab.is_checked("Green")
  tab.click("Save")
  open_editor(tab, "Green skirt")
  tab.click("Pink")
  tab.click("Save")
  expect packed(tab).has("Pink skirt Worn on 2 days") and packed(tab).size == 6
}

test "a garment that's edited into another kind keeps its gust, and changes its heading" {
  tab = open_at(ten_days(), 1)
  from_card(tab, "Blue jeans", ["Edit", "Coat", "Save"])
  expect tab.count(css(".toast")) == 0 and blown(tab) == ["Blue coat Gust 1, lost 2 days"]
  for target in [on_line("Navy jeans"), "Merge into…"] { tab.click(target) }
  expect tab.texts(role(:menuitem)) == ["Red skirt"]
  for _ in 0..2 { tab.press("escape") }
  tab.click("Log today")
  expect tab.texts(css(".picker [aria-label=Layers] .tile")) == ["Blue coat"]
}

test "Escape asks before it loses a change, and Cancel changes nothing" {
  tab = open_with(small_wardrobe())
  open_editor(tab, "Green skirt")
  tab.click("Pink")
  tab.press("escape")
  tab.click("Keep editing")
  expect tab.is_checked("Pink")
  tab.click("Cancel")
  open_editor(tab, "Green skirt")
  expect tab.is_checked("Green")
  tab.press("escape")
  expect not tab.is_visible(role(:dialog))
}

test "after one garment is hung, Escape asks only if she has begun to describe the next" {
  tab = open_with(ten_days())
  tab.click("Add a garment")
  expect tab.is_visible("Cancel") and not tab.is_visible("Close")
  tab.click("Hang it and add another")
  expect tab.is_visible("Close") and not tab.is_visible("Cancel")
  tab.click("Boots")
  tab.press("escape")
  expect tab.is_visible("Discard your changes?")
  for label in ["Keep editing", "Tee"] { tab.click(label) }
  tab.press("escape")
  expect not tab.is_visible(role(:dialog)) and figures(tab)[0] == "6 of 6 garments left"
}

test "deleting a garment asks first, and takes it out of the diary" {
  tab = open_with(small_wardrobe())
  for (name, days) in [("Red dress", "1 day"), ("Black heels", "2 days")] {
    open_editor(tab, name)
    tab.click("Delete")
    expect tab.is_visible("Delete “{name}”?")
    expect tab.screen().contains("taken out of {days} in the diary")
    tab.click("Delete it")
  }

  expect figures(tab) == ["4 of 4 garments left", "100% 7 of 7 days covered"]
  expect covered_days(tab) == [1, 3, 4, 5, 6, 7, 8]
}

test "a garment stays if she doesn't agree to delete it" {
  tab = open_with(small_wardrobe())
  open_editor(tab, "Red dress")
  tab.click("Delete")
  tab.press("escape")
  tab.click("Cancel")
  expect figures(tab) == ["6 of 6 garments left", "100% 8 of 8 days covered"]
}
