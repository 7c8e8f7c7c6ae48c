// A saved closet that can't be read, in whose place the sample is shown.
import test_tabs { css }
import ./helpers/changes { Change, attempt }
import ./helpers/closets { backup_of, small_wardrobe }
import ./helpers/driving { on_line, open_with, open_with_text, save_elsewhere, store_text }
import ./helpers/reading { can_label, hanging, stored_text }

with test_tabs

const damaged = `{"wardrobe":{"garments":[[1,{"shape":"tee","col`
const warning = "Your saved closet couldn't be read, so this is the sample."
const question = "Replace your saved closet?"

test "the page says so if the saved closet is damaged, and loading leaves it there" {
  tab = open_with_text("damaged")
  expect tab.is_visible("Your saved closet couldn't be read, so this is the sample.")
  expect stored_text(tab) == "damaged"
}

test "every kind of change asks first, and the damaged closet stays if she says no" {
  set_time_limit(4m)
  tab = open_with_text(damaged)
  for change in Change.all {
    // The sample has no day to label, so the test of unheard damage tries that.
    if change == :label {
      expect not can_label(tab)
      continue
    }

    attempt(tab, change)
    expect tab.is_visible(question) and stored_text(tab) == damaged
    tab.click("Keep it")

    // An editor stays open with her work in it, and nothing says that it was saved.
    expect tab.is_visible(css(".editor")) == (change is :add | :edit_garment | :log | :clear_day)
    expect tab.texts(css(".toasts")).all(text => text.is_empty())
    if tab.is_visible(css(".editor")) { tab.click("Cancel") }
    expect stored_text(tab) == damaged
    expect tab.is_visible(warning) and tab.is_disabled("Undo")
  }
}

test "if she agrees to replace a damaged closet, the change is saved, and she isn't asked again" {
  set_time_limit(2m)
  tab = open_with_text(damaged)
  attempt(tab, :pin)
  tab.click("Replace it")
  expect not tab.is_visible(warning)
  attempt(tab, :add)
  tab.reload()
  expect tab.is_visible(on_line("White tee, pinned")) and tab.is_visible(on_line("Sky tee"))
}

test "the damaged closet can be downloaded as it is, and a backup opened in its place" {
  tab = open_with_text(damaged)
  tab.click("Download what was saved")
  expect tab.downloads().map(file => file.text()) == [damaged]
  attempt(tab, :backup)
  tab.click("Replace it")
  expect stored_text(tab) == backup_of(small_wardrobe()) and hanging(tab).size == 6
}

test "damage that the tab hasn't heard of isn't saved over, by a change or by Undo" {
  (change, is_undo) = each((Change.pin, false), (Change.label, false), (Change.pin, true))
  tab = open_with(small_wardrobe())
  attempt(tab, :clear_day)
  store_text(tab, damaged, is_heard: false)
  if is_undo { tab.click("Undo") } else { attempt(tab, change) }
  expect tab.is_visible(question) == not is_undo
  expect stored_text(tab) == damaged
}

test "a yes doesn't replace a good closet that another tab saved meanwhile" {
  tab = open_with_text(damaged)
  attempt(tab, :empty)
  save_elsewhere(tab, small_wardrobe(), is_heard: false)
  tab.click("Replace it")
  expect stored_text(tab) == backup_of(small_wardrobe()) and hanging(tab).size == 6
}

test "a backup that's asked for while the closet is damaged isn't the sample" {
  tab = open_with_text(damaged)
  tab.click("Download a backup")
  expect tab.downloads().map(file => file.text()) == [damaged]
}
