// Downloading a backup, and what comes back when one is opened.
import test_tabs { BrowserTab, css, open_tab, wait }
import ./helpers/closets { backup_of, small_wardrobe, two_seasons }
import ./helpers/driving { on_line, open_backup, open_with, store_text }
import ./helpers/reading { covered_days, figures, hanging, occasion_on, packed, stored_wardrobe }

with test_tabs

test "a backup carries the closet, its pins and its diary to another browser" {
  var wardrobe = small_wardrobe()
  wardrobe.set_pinned(6, true)
  home = open_with(wardrobe)
  home.click("Download a backup")
  backup = copy home.downloads()[0]
  expect backup.name == "clothesline-2027-03-01.json"

  away = open_tab("/", browser: "phone")
  open_backup(away, backup.body, name: backup.name)
  expect packed(away) == packed(home) and covered_days(away) == covered_days(home)
}

type Keeping = saved | unsaved | unheard_change | damaged | unheard_damage

test "a backup holds her latest closet, and is named as damaged if that can't be read" {
  set_time_limit(2m)
  keeping = each(Keeping.all)
  is_damaged = keeping is :damaged | :unheard_damage
  var wardrobe = small_wardrobe()
  tab = open_with(wardrobe)
  wardrobe.set_pinned(6, true)
  latest: Text = if is_damaged { "damaged" } else { backup_of(wardrobe) }
  if keeping is :saved | :unsaved {
    tab.set_storage_full(keeping == :unsaved)
    for target in [on_line("Yellow hat"), "Pin to the line"] { tab.click(target) }
  } else {
    store_text(tab, latest, is_heard: keeping == :damaged)
  }

  tab.click("Download a backup")
  expect tab.downloads().map(file => (file.text(), file.name.contains("damaged")))
    == [(latest, is_damaged)]
  expect tab.has_text(css(".toasts"), "couldn't be read") == is_damaged
}

test "a file that isn't a backup changes nothing" {
  tab = open_with(small_wardrobe())
  for i, text in ["", "hello", "\{}", `{"wardrobe":{}}`] {
    open_backup(tab, text, name: "{i}.json")
    expect tab.has_text(css(".toasts"), "That file isn't a backup") and hanging(tab).size == 6
    wait(10s)
  }
}

fn empty_and_open(tab: BrowserTab, backup: [u8]) {
  for label in ["Empty the closet", "Replace"] { tab.click(label) }
  expect stored_wardrobe(tab).occasions.is_empty()
  open_backup(tab, backup)
}

test "a backup brings every occasion back" {
  tab = open_with(two_seasons())
  tab.click("Download a backup")
  empty_and_open(tab, tab.downloads()[0].body)
  expect stored_wardrobe(tab) == two_seasons() and occasion_on(tab, "2027-01-16") == "Going out"
}

test "a backup from before there were occasions opens with all its days, and none" {
  older = `{"wardrobe":{"garments":[[1,{"shape":"tee","color":"white","pattern":"plain",`
    + `"nickname":""}]],"pinned":[],"diary":{"2026-07-06":[1],"2027-01-11":[1]},"next_id":2},`
    + `"is_sample":false}`
  tab = open_with(two_seasons())
  empty_and_open(tab, older)
  expect figures(tab)[1] == "100% 2 of 2 days covered"
  for day in ["2026-07-06", "2027-01-11"] { expect occasion_on(tab, day) == "No occasion" }
}
