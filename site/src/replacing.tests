// Emptying the closet, or putting the sample or a backup in its place.
import test_tabs { css, open_tab, role, wait }
import ./helpers/changes { attempt }
import ./helpers/closets { small_wardrobe, ten_days }
import ./helpers/driving { choose, log_dress, open_backup, open_with, save_elsewhere, set_wind }
import ./helpers/reading { figures, hanging, packing_for }

with test_tabs

test "a visitor goes from the sample to a closet of her own" {
  tab = open_tab("/")
  set_wind(tab, 10)
  tab.click("Start my own")
  expect tab.is_visible("The lines are bare") and not tab.is_visible("Start my own")
  tab.click("Hang my first garment")
  tab.click("Hang it up")
  tab.reload()
  expect hanging(tab) == ["Sky tee"]
  expect tab.is_visible("Log a day, so the wind knows what you wear.")
}

test "work isn't replaced without asking, even if it was added to the sample" {
  tab = open_tab("/")
  tab.click("Add a garment")
  tab.click("Hang it up")
  tab.click("Start my own")
  expect tab.has_text(css("dialog"), "the 34 garments and 84 days")
  tab.click("Cancel")
  expect tab.count(css(".garment")) == 34
}

test "work that another tab saved while this one was asleep isn't replaced without asking" {
  tab = open_tab("/")
  save_elsewhere(tab, small_wardrobe(), is_heard: false)
  tab.click("Start my own")
  expect tab.has_text(css("dialog"), "the 6 garments and 8 days")
  tab.click("Cancel")
  expect hanging(tab).size == 6
}

test "opening a backup calms the wind and ticks everything, but only after a yes, and for good" {
  tab = open_with(ten_days())
  tab.click("Download a backup")
  backup = copy tab.downloads()[0]
  log_dress(tab, 0)
  choose(tab, ["Only Monday"])
  set_wind(tab, 2)

  // The message that today is logged has gone by then.
  wait(5s)
  for (answer, choice, wind, covered) in [
    ("Cancel", "Monday", "2", "66% 2 of 3 days covered"),
    ("Replace", "every day", "0", "100% 10 of 10 days covered"),
  ] {
    open_backup(tab, backup.body)
    expect tab.is_visible("Open this backup?")
    expect tab.has_text(css("dialog"), "the 5 garments and 11 days")
    tab.click(answer)
    expect packing_for(tab) == choice and tab.value("Wind") == wind and figures(tab)[1] == covered
    expect tab.count(css(".toast")) == 0
  }

  tab.click("Undo")
  expect packing_for(tab) == "every day" and tab.value("Wind") == "0"
  expect figures(tab)[1] == "100% 11 of 11 days covered"
}

table Sequel    | warning: Str {
  reload        | "reload"
  other_tab     | "another tab"
  many_changes  | "100 more changes"
  fewer_changes | ""
}

test "a replaced closet can be brought back, unless the question warned of what she did next" {
  set_time_limit(6m)
  sequel = each(Sequel.all)
  tab = open_with(small_wardrobe())
  tab.click("Empty the closet")
  expect tab.has_text(css("dialog"), sequel.warning)
  tab.click("Replace")
  match sequel {
    :reload => tab.reload()
    :other_tab => open_tab("/").click("Load the sample")
    :many_changes | :fewer_changes => {
      for target in ["Log today", "Something new", "Hang it up"] { tab.click(target) }

      // Each of these logs a day, and the garment was a change too.
      for _ in 1..(if sequel == :many_changes { 100 } else { 99 }) {
        if not tab.is_checked("Sky tee") { tab.press_in(role(:checkbox, "Sky tee"), "space") }
        tab.press_in("Save and go back a day", "enter")
      }

      tab.click("Cancel")
    }
  }

  wait(1s)
  while tab.is_enabled(role(:button, "Undo")) { tab.press_in(role(:button, "Undo"), "enter") }
  expect (hanging(tab).size == 6) == sequel.warning.is_empty()
}

test "she's warned that a change in another tab would make a replacement final" {
  tab = open_with(small_wardrobe())
  other = open_tab("/")
  tab.click("Load the sample")
  question = tab.texts(css("dialog")).join("")
  tab.click("Replace")
  attempt(other, :pin)
  wait(1s)
  expect tab.is_disabled("Undo") and question.contains("another tab")
}
