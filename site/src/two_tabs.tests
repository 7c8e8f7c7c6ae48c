// What one tab saves while another is changing the closet.
import random
import test_tabs { css, open_tab, role, wait }
import ./helpers/changes { Change, attempt }
import ./helpers/closets { days_ago, small_wardrobe }
import ./helpers/driving { day_cell, load_sample_in_other_tab, on_line, open_with, save_elsewhere }
import ./helpers/reading { covered_days, stored_wardrobe }
import ./rules/garment { Garment }
import ./rules/wardrobe { Wardrobe }

with test_tabs

test "two tabs that edit at once keep each other's work" {
  first = open_with(small_wardrobe())
  second = open_tab("/")
  first.click("Log today")
  first.click(role(:checkbox, "Yellow hat"))
  second.click(day_cell(1))
  second.click("Clear this day")
  first.click("Save")
  wait(1s)
  for tab in [first, second] { expect covered_days(tab) == [0, 2, 3, 4, 5, 6, 7, 8] }
  expect first.is_enabled("Undo") and second.is_disabled("Undo")
}

test "two tabs that change one day keep each other's garments" {
  first = open_with(small_wardrobe())
  second = open_tab("/")
  for tab in [first, second] { tab.click(day_cell(1)) }
  first.click(role(:checkbox, "Black heels"))
  second.click(role(:checkbox, "Yellow hat"))
  second.click("Save")
  wait(1s)
  first.click("Save")
  expect first.name_of(day_cell(1))
    == "February 28, 2027: covered, in White tee, Blue jeans, Black heels, and Yellow hat"
}

test "a tick doesn't pass to the garment that another tab's closet gives its id to" {
  tab = open_with(small_wardrobe())
  tab.click("Log today")
  tab.click(role(:checkbox, "Red dress"))
  load_sample_in_other_tab()
  wait(1s)
  expect tab.texts(css("figcaption")) == ["Pick what you wore."]
}

// What the other tab does to the small wardrobe, in which yesterday's outfit is the tee and jeans.
type Rival = relog | clear_day | log_another_day | delete | restyle | other_closet | other_ids

fn saved_by(rival: Rival) -> Wardrobe {
  var wardrobe = small_wardrobe()
  garments = wardrobe.garments.values()
  match rival {
    :relog => wardrobe.log(days_ago(1), [1, 3, 6])
    :clear_day => wardrobe.log(days_ago(1), [])
    :log_another_day => wardrobe.log(days_ago(0), [4])
    :delete => wardrobe.delete(2)
    :restyle => wardrobe.describe(4, Garment { shape: :coat, color: :camel })
    :other_closet =>
      wardrobe = closet_of(garments.map(garment => Garment { ..garment, color: :teal }))
    :other_ids => wardrobe = closet_of(garments.reversed())
  }

  wardrobe
}

fn closet_of(garments: [Garment]) -> Wardrobe {
  var wardrobe = Wardrobe()
  for garment in garments { wardrobe.add(garment) }
  wardrobe.log(days_ago(1), [1, 3])
  wardrobe
}

test "saving a day changes the garments that she ticked or unticked, and nothing else" {
  set_time_limit(4m)
  rival = each(Rival.all)
  var rng = random.new(u64(Int(rival))), her_choices = Map<Text, Bool>()
  tab = open_with(small_wardrobe())
  tab.click(day_cell(1))
  for _, garment in small_wardrobe().garments {
    if rng.below(2) == 0 { continue }
    tile = role(:checkbox, garment.title())
    tab.click(tile)
    her_choices[garment.title()] = tab.is_checked(tile)
  }

  var expected = saved_by(rival)
  save_elsewhere(tab, expected)
  wait(1s)
  worn = expected.garments.keys().filter(
    id => her_choices.get(expected.garments[id].title()) else expected.was_worn(id, days_ago(1))
  )

  expected.log(days_ago(1), worn.sorted_by(id => Int(expected.garments[id].shape)))
  tab.click("Save")
  expect stored_wardrobe(tab) == expected
}

test "a yes to deleting a garment that was never worn doesn't take a day that's logged meanwhile" {
  tab = open_with(small_wardrobe())
  for target in [on_line("Yellow hat"), "Edit", "Delete"] { tab.click(target) }
  expect tab.is_visible("It was never worn, so the diary won't change.")
  other = open_tab("/")
  for target in ["Log today", role(:checkbox, "Yellow hat"), "Save"] { other.click(target) }
  wait(1s)
  tab.click("Delete it")
  expect stored_wardrobe(tab).was_worn(6, days_ago(0))
}

test "a tab that missed a change of closet doesn't delete whichever garment now has the id" {
  tab = open_with(small_wardrobe())
  theirs = saved_by(:other_ids)
  save_elsewhere(tab, theirs, is_heard: false)
  for target in [on_line("Red dress"), "Edit", "Delete", "Delete it"] { tab.click(target) }
  expect stored_wardrobe(tab).garments.values().map(garment => garment.title()).has("Green skirt")
}

test "no kind of change is made to a closet that she hasn't seen, though a garment can be added" {
  set_time_limit(4m)
  change = each(Change.all)
  tab = open_with(small_wardrobe())
  var expected = saved_by(:other_ids)

  // These look at what's saved before they ask, so the other tab saves during the question.
  is_replacement = change is :empty | :sample | :backup
  if is_replacement { attempt(tab, change) }
  save_elsewhere(tab, expected, is_heard: false)
  if is_replacement { tab.click("Replace") } else { attempt(tab, change) }

  if change == :add { expected.add(Garment { shape: :tee, color: :sky }) }
  expect stored_wardrobe(tab) == expected
  expect tab.has_text(css(".toasts"), "nothing was saved") == (change != :add)

  // She's then shown the closet as it is.
  expect tab.name_of(day_cell(1)) == "February 28, 2027: covered, in Yellow hat and Red dress"
}
