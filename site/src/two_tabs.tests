// What one tab saves while another is changing the closet.
import random
import test_tabs { css, open_tab, role, wait }
import ./helpers/changes { Change, attempt }
import ./helpers/closets { date, days_ago, small_wardrobe, ten_days_with_july, two_seasons }
import ./helpers/driving {
  ask_to_label, ask_to_merge, day_cell, from_card, load_sample_in_other_tab, merge, on_line,
  open_at, open_editor, open_with, save_elsewhere,
}
import ./helpers/reading { covered_days, hanging, news, occasion_on, packed, stored_wardrobe }
import ./rules/garment { Garment }
import ./rules/wardrobe { Wardrobe }

with test_tabs

test "two tabs that edit at once keep each other's work" {
  first = open_with(small_wardrobe())
  second = open_tab("/")
  first.click("Log today")
  first.click(role(:checkbox, "Yellow hat"))
  second.click(day_cell(1))
  second.click("Clear this day")
  first.click("Save")
  wait(1s)
  for tab in [first, second] { expect covered_days(tab) == [0, 2, 3, 4, 5, 6, 7, 8] }
  expect first.is_enabled("Undo") and second.is_disabled("Undo")
}

test "two tabs that change one day keep each other's garments" {
  first = open_with(small_wardrobe())
  second = open_tab("/")
  for tab in [first, second] { tab.click(day_cell(1)) }
  first.click(role(:checkbox, "Black heels"))
  second.click(role(:checkbox, "Yellow hat"))
  second.click("Save")
  wait(1s)
  first.click("Save")
  expect first.name_of(day_cell(1))
    == "February 28, 2027: covered, in White tee, Blue jeans, Black heels, and Yellow hat"
}

test "two tabs that change one day's occasion and its outfit keep each other's work" {
  is_occasion_first = each(true, false)
  (labeling, dressing) = (open_with(two_seasons()), open_tab("/"))
  for tab in [labeling, dressing] { tab.click(css("#day-2027-01-11")) }
  labeling.click("Leisure")
  dressing.click(role(:checkbox, "Camel coat"))
  for tab in if is_occasion_first { [labeling, dressing] } else { [dressing, labeling] } {
    tab.click("Save")
    wait(1s)
  }

  for tab in [labeling, dressing] {
    expect occasion_on(tab, "2027-01-11") == "Leisure"
    expect tab.name_of(css("#day-2027-01-11")).ends_with("in Gray sweater and Blue jeans")
  }
}

test "a tick doesn't pass to the garment that another tab's closet gives its id to" {
  tab = open_with(small_wardrobe())
  tab.click("Log today")
  tab.click(role(:checkbox, "Red dress"))
  load_sample_in_other_tab()
  wait(1s)
  expect tab.texts(css("figcaption")) == ["Pick what you wore."]
}

// What the other tab does to the small wardrobe, in which yesterday's outfit is the tee and jeans.
type Rival = relog | clear_day | log_another_day | delete | restyle | other_closet | other_ids

fn saved_by(rival: Rival) -> Wardrobe {
  var wardrobe = small_wardrobe()
  garments = wardrobe.garments.values()
  match rival {
    :relog => wardrobe.log(days_ago(1), [1, 3, 6])
    :clear_day => wardrobe.log(days_ago(1), [])
    :log_another_day => wardrobe.log(days_ago(0), [4])
    :delete => wardrobe.delete(2)
    :restyle => wardrobe.describe(4, Garment { shape: :coat, color: :camel })
    :other_closet =>
      wardrobe = closet_of(garments.map(garment => Garment { ..garment, color: :teal }))
    :other_ids => wardrobe = closet_of(garments.reversed())
  }

  wardrobe
}

fn closet_of(garments: [Garment]) -> Wardrobe {
  var wardrobe = Wardrobe()
  for garment in garments { wardrobe.add(garment) }
  wardrobe.log(days_ago(1), [1, 3])
  wardrobe
}

test "saving a day changes the garments that she ticked or unticked, and nothing else" {
  set_time_limit(4m)
  rival = each(Rival.all)
  var rng = random.new(u64(Int(rival))), her_choices = Map<Text, Bool>()
  tab = open_with(small_wardrobe())
  tab.click(day_cell(1))
  for _, garment in small_wardrobe().garments {
    if rng.below(2) == 0 { continue }
    tile = role(:checkbox, garment.title())
    tab.click(tile)
    her_choices[garment.title()] = tab.is_checked(tile)
  }

  var expected = saved_by(rival)
  save_elsewhere(tab, expected)
  wait(1s)
  worn = expected.garments.keys().filter(
    id => her_choices.get(expected.garments[id].title()) else expected.was_worn(id, days_ago(1))
  )

  expected.log(days_ago(1), worn.sorted_by(id => Int(expected.garments[id].shape)))
  tab.click("Save")
  expect stored_wardrobe(tab) == expected
}

test "a garment's editor and card go if another tab deletes it" {
  editor = open_with(small_wardrobe())
  open_editor(editor, "Red dress")
  viewer = open_tab("/")
  viewer.click(on_line("Red dress"))
  other = open_tab("/")
  open_editor(other, "Red dress")
  other.click("Delete")
  other.click("Delete it")
  wait(1s)
  for tab in [editor, viewer] {
    expect not tab.is_visible(role(:dialog)) and hanging(tab).size == 5
  }
}

test "an editor doesn't touch another garment that another tab's closet gives its id to" {
  editor = open_with(small_wardrobe())
  open_editor(editor, "Red dress")
  editor.click("Delete")
  expect editor.is_visible("Delete “Red dress”?")
  load_sample_in_other_tab()
  wait(1s)
  expect editor.count(css(".editor")) == 0
  editor.click("Delete it")
  expect not editor.is_visible(css("dialog")) and editor.count(css(".garment")) == 33
}

test "a yes to deleting a garment that was never worn doesn't take a day that's logged meanwhile" {
  tab = open_with(small_wardrobe())
  for target in [on_line("Yellow hat"), "Edit", "Delete"] { tab.click(target) }
  expect tab.is_visible("It was never worn, so the diary won't change.")
  other = open_tab("/")
  for target in ["Log today", role(:checkbox, "Yellow hat"), "Save"] { other.click(target) }
  wait(1s)
  tab.click("Delete it")
  expect stored_wardrobe(tab).was_worn(6, days_ago(0))
}

test "a tab that missed a change of closet doesn't delete whichever garment now has the id" {
  tab = open_with(small_wardrobe())
  theirs = saved_by(:other_ids)
  save_elsewhere(tab, theirs, is_heard: false)
  for target in [on_line("Red dress"), "Edit", "Delete", "Delete it"] { tab.click(target) }
  expect stored_wardrobe(tab).garments.values().map(garment => garment.title()).has("Green skirt")
}

test "another tab shows the merge, says what it did, and closes the first garment's card" {
  tab = open_at(ten_days_with_july(), 2)
  from_card(tab, "Blue jeans", ["Merge into…"])
  merge(open_tab("/"), "Blue jeans", "Navy jeans")
  wait(1s)
  expect news(tab) == ["The wind took Black dress and Red skirt. Navy jeans came back."]
  expect packed(tab) == ["White tee Worn on 7 days", "Navy jeans Worn on 4 days"]
  expect tab.count(css(".garment-card")) == 0
}

test "two tabs that merge a pair in opposite directions keep one garment, with all its days" {
  first = open_with(ten_days_with_july())
  second = open_tab("/")
  ask_to_merge(first, "Blue jeans", "Navy jeans")
  ask_to_merge(second, "Navy jeans", "Blue jeans")
  for tab in [first, second] { tab.click("Merge") }
  expect second.has_text(css(".toasts"), "nothing was saved")
  for tab in [first, second] {
    expect packed(tab).has("Navy jeans Worn on 4 days") and packed(tab).size == 4
  }
}

test "a yes to merging doesn't cover a day that's logged meanwhile, or a garment that takes an id" {
  tab = open_with(ten_days_with_july())
  ask_to_merge(tab, "Blue jeans", "Navy jeans")
  var theirs = ten_days_with_july()
  if each(true, false) {
    theirs.log(date("2027-02-20"), [1, 2])
  } else {
    theirs.describe(4, Garment { shape: :shorts, color: :pink })
  }

  save_elsewhere(tab, theirs, is_heard: each(true, false))
  tab.click("Merge")
  expect stored_wardrobe(tab) == theirs and tab.has_text(css(".toasts"), "nothing was saved")
}

test "a yes about four days doesn't label a fifth that another tab has logged meanwhile" {
  tab = open_with(two_seasons())
  _ = ask_to_label(tab, "Work")
  var theirs = two_seasons()
  theirs.log(date("2027-02-01"), [1])
  save_elsewhere(tab, theirs, is_heard: each(true, false))
  tab.click("Label")
  expect stored_wardrobe(tab) == theirs and tab.has_text(css(".toasts"), "nothing was saved")
}

test "no kind of change is made to a closet that she hasn't seen, though a garment can be added" {
  set_time_limit(4m)
  change = each(Change.all)
  tab = open_with(small_wardrobe())
  var expected = saved_by(:other_ids)

  // These look at what's saved before they ask, so the other tab saves during the question.
  is_replacement = change is :empty | :sample | :backup
  if is_replacement { attempt(tab, change) }
  save_elsewhere(tab, expected, is_heard: false)
  if is_replacement { tab.click("Replace") } else { attempt(tab, change) }

  if change == :add { expected.add(Garment { shape: :tee, color: :sky }) }
  expect stored_wardrobe(tab) == expected
  expect tab.has_text(css(".toasts"), "nothing was saved") == (change != :add)

  // She's then shown the closet as it is.
  expect tab.name_of(day_cell(1)) == "February 28, 2027: covered, in Yellow hat and Red dress"
}

test "a tab that hasn't heard of a garment can't add another of its name" {
  var wardrobe = Wardrobe()
  hat = wardrobe.add(Garment { shape: :hat, color: :red })
  wardrobe.log(days_ago(1), [hat])
  tab = open_with(wardrobe)
  tab.click("Add a garment")
  tab.click("Red")
  wardrobe.add(Garment { shape: :tee, color: :red })
  save_elsewhere(tab, wardrobe, is_heard: false)
  tab.click("Hang it up")
  expect tab.is_visible("You already have “Red tee”. Give this one a nickname of its own.")
  tab.click("Cancel")
  expect hanging(tab) == ["Red hat", "Red tee"]
}
