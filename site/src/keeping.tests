import test_tabs { css, open_tab, role, wait }
import ./helpers/closets { backup_of, small_wardrobe, ten_days }
import ./helpers/driving {
  choose, day_cell, log_dress, on_line, open_backup, open_with, open_with_text, save_elsewhere,
  set_wind, store_text,
}
import ./helpers/reading { covered_days, figures, hanging, packed, packing_for, stored_text }

with test_tabs

test "a visitor goes from the sample to a closet of her own" {
  tab = open_tab("/")
  set_wind(tab, 10)
  tab.click("Start my own")
  expect tab.is_visible("The lines are bare") and not tab.is_visible("Start my own")
  tab.click("Hang my first garment")
  tab.click("Hang it up")
  tab.reload()
  expect hanging(tab) == ["Sky tee"]
  expect tab.is_visible("Log a day, so the wind knows what you wear.")
}

test "work isn't replaced without asking, even if it was added to the sample" {
  tab = open_tab("/")
  tab.click("Add a garment")
  tab.click("Hang it up")
  tab.click("Start my own")
  expect tab.has_text(css("dialog"), "the 34 garments and 84 days")
  tab.click("Cancel")
  expect tab.count(css(".garment")) == 34
}

test "nor is work that another tab saved while this one was asleep" {
  tab = open_tab("/")
  save_elsewhere(tab, small_wardrobe(), is_heard: false)
  tab.click("Start my own")
  expect tab.has_text(css("dialog"), "the 6 garments and 8 days")
  tab.click("Cancel")
  expect hanging(tab).size == 6
}

table Sequel    | warning: Str {
  reload        | "reload"
  other_tab     | "another tab"
  many_changes  | "100 more changes"
  fewer_changes | ""
}

test "a replaced closet can be brought back, unless the question warned of what she did next" {
  set_time_limit(6m)
  sequel = each(Sequel.all)
  tab = open_with(small_wardrobe())
  tab.click("Empty the closet")
  expect tab.has_text(css("dialog"), sequel.warning)
  tab.click("Replace")
  match sequel {
    :reload => tab.reload()
    :other_tab => open_tab("/").click("Load the sample")
    :many_changes | :fewer_changes => {
      for target in ["Log today", "Something new", "Hang it up"] { tab.click(target) }

      // Each of these logs a day, and the garment was a change too.
      for _ in 1..(if sequel == :many_changes { 100 } else { 99 }) {
        if not tab.is_checked("Sky tee") { tab.press_in(role(:checkbox, "Sky tee"), "space") }
        tab.press_in("Save and go back a day", "enter")
      }

      tab.click("Cancel")
    }
  }

  wait(1s)
  while tab.is_enabled(role(:button, "Undo")) { tab.press_in(role(:button, "Undo"), "enter") }
  expect (hanging(tab).size == 6) == sequel.warning.is_empty()
}

test "two tabs that edit at once keep each other's work" {
  first = open_with(small_wardrobe())
  second = open_tab("/")
  first.click("Log today")
  first.click(role(:checkbox, "Yellow hat"))
  second.click(day_cell(1))
  second.click("Clear this day")
  first.click("Save")
  wait(1s)
  for tab in [first, second] { expect covered_days(tab) == [0, 2, 3, 4, 5, 6, 7, 8] }
  expect first.is_enabled("Undo") and second.is_disabled("Undo")
}

test "a backup carries the closet, its pins and its diary to another browser" {
  var wardrobe = small_wardrobe()
  wardrobe.set_pinned(6, true)
  home = open_with(wardrobe)
  home.click("Download a backup")
  backup = copy home.downloads()[0]
  expect backup.name == "clothesline-2027-03-01.json"

  away = open_tab("/", browser: "phone")
  open_backup(away, backup.body, name: backup.name)
  expect packed(away) == packed(home) and covered_days(away) == covered_days(home)
}

test "opening a backup calms the wind and ticks everything, but only after a yes, and for good" {
  tab = open_with(ten_days())
  tab.click("Download a backup")
  backup = copy tab.downloads()[0]
  log_dress(tab, 0)
  choose(tab, ["Only Monday"])
  set_wind(tab, 2)

  // The message that today is logged has gone by then.
  wait(5s)
  for (answer, choice, wind, covered) in [
    ("Cancel", "Monday", "2", "66% 2 of 3 days covered"),
    ("Replace", "every day", "0", "100% 10 of 10 days covered"),
  ] {
    open_backup(tab, backup.body)
    expect tab.is_visible("Open this backup?")
    expect tab.has_text(css("dialog"), "the 5 garments and 11 days")
    tab.click(answer)
    expect packing_for(tab) == choice and tab.value("Wind") == wind and figures(tab)[1] == covered
    expect tab.count(css(".toast")) == 0
  }

  tab.click("Undo")
  expect packing_for(tab) == "every day" and tab.value("Wind") == "0"
  expect figures(tab)[1] == "100% 11 of 11 days covered"
}

type Keeping = saved | unsaved | unheard_change | damaged | unheard_damage

test "a backup holds her latest closet, and is named as damaged if that can't be read" {
  set_time_limit(2m)
  keeping = each(Keeping.all)
  is_damaged = keeping is :damaged | :unheard_damage
  var wardrobe = small_wardrobe()
  tab = open_with(wardrobe)
  wardrobe.set_pinned(6, true)
  latest: Text = if is_damaged { "damaged" } else { backup_of(wardrobe) }
  if keeping is :saved | :unsaved {
    tab.set_storage_full(keeping == :unsaved)
    for target in [on_line("Yellow hat"), "Pin to the line"] { tab.click(target) }
  } else {
    store_text(tab, latest, is_heard: keeping == :damaged)
  }

  tab.click("Download a backup")
  expect tab.downloads().map(file => (file.text(), file.name.contains("damaged")))
    == [(latest, is_damaged)]
  expect tab.has_text(css(".toasts"), "couldn't be read") == is_damaged
}

test "a file that isn't a backup changes nothing" {
  tab = open_with(small_wardrobe())
  for i, text in ["", "hello", "\{}", `{"wardrobe":{}}`] {
    open_backup(tab, text, name: "{i}.json")
    expect tab.has_text(css(".toasts"), "That file isn't a backup") and hanging(tab).size == 6
    wait(10s)
  }
}

test "the page says so if the saved closet is damaged, and loading leaves it there" {
  tab = open_with_text("damaged")
  expect tab.is_visible("Your saved closet couldn't be read, so this is the sample.")
  expect stored_text(tab) == "damaged"
}

test "the page says so if it can't save, and holds the changes meanwhile" {
  tab = open_with(small_wardrobe())
  tab.set_storage_full(true)
  for count in [1, 2] {
    tab.click(day_cell(count))
    tab.click("Clear this day")
  }

  expect tab.screen().contains("Your changes couldn't be saved on this device.")
  expect covered_days(tab) == [3, 4, 5, 6, 7, 8]
}

test "a backup with huge ids is still drawn" {
  id = 9_000_000_000_000_000_000
  garments =
    "[[1,\{\"shape\":\"hat\",\"color\":\"red\"}],[{id},\{\"shape\":\"tee\",\"color\":\"red\"}]]"
  tab = open_with_text(
    "\{\"wardrobe\":\{\"garments\":{garments},\"pinned\":[],\"diary\":\{\"2027-02-01\":[1,{id}]},\"next_id\":{id + 1}}}"
  )
  expect hanging(tab) == ["Red hat", "Red tee"] and tab.count(css(".thread, .packed")) == 3
}
