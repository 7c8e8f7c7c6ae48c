// Crowded closets, and the long moves of their wind.
import random
import test_tabs { BrowserTab, css, open_tab, role, wait }
import ./helpers/closets { crowded_closet, days_ago }
import ./helpers/driving { choose, on_line, open_with, set_wind }
import ./helpers/reading { blown, figures, hanging, stored_wardrobe }
import ./rules/occasion { Occasion }
import ./rules/sample { sample_wardrobe }
import ./rules/wardrobe { Wardrobe }
import ./rules/wind { blow_order }

with test_tabs

test "a crowded closet with two years of diary adds up" {
  set_time_limit(4m)
  wardrobe = crowded_closet(150, days: 730)
  tab = open_with(wardrobe)
  set_wind(tab, 12)
  left = hanging(tab)
  covered =
    wardrobe.diary.count((_, outfit) => outfit.all(id => left.has(wardrobe.garments[id].title())))
  expect left.size == 138 and covered < 730
  expect figures(tab)
    == ["138 of 150 garments left", "{covered * 100 / 730}% {covered} of 730 days covered"]
}

test "two summers of a crowded closet move as they would alone, and are labeled at once" {
  set_time_limit(6m)
  wardrobe = crowded_closet(150, days: 730)
  var summers = copy wardrobe
  for day, _ in wardrobe.diary {
    if day.month is not 6..=8 { summers.log(day, []) }
  }

  tab = open_with(wardrobe)
  choose(tab, ["Only June", "July", "August"])
  tab.click("Cover 75% of my days")
  expect watch_move(tab, summers).size > 10
  for target in [css("#packing-for"), "Label them as Leisure"] { tab.click(target) }
  expect tab.is_visible("Label 184 days as Leisure?")
  tab.click("Label")
  labeled = stored_wardrobe(tab)
  expect labeled.diary == wardrobe.diary
  expect labeled.occasions == Map.of(summers.diary.keys(), day => (day, Occasion.leisure))
}

// The strength in each picture of a move that has just begun. Each must have lost the first so many
// of the wind's order, and have figures to match.
fn watch_move(tab: BrowserTab, wardrobe: Wardrobe) -> List<Int> {
  (order, size, days) = (blow_order(wardrobe), wardrobe.garments.size, wardrobe.diary.size)
  var pictures = List<Int>()
  for _ in 0..100 {
    strength = tab.count(css(".garment.blown"))
    if pictures.last() != strength {
      pictures.push(strength)
      gone = order[..strength]
      places = gone.map(id => ":nth-of-type({id})").join(",")
      expect gone.is_empty() or tab.count(css(".place:is({places}) .blown")) == strength
      expect tab.count(css(".blown-list li")) == strength
      expect tab.count(css(".packed")) == size - strength
      covered = wardrobe.diary.count((_, outfit) => not outfit.any(id => gone.has(id)))
      shown = figures(tab)
      expect shown[0] == "{size - strength} of {size} garments left"
      expect shown[1].ends_with("% {covered} of {days} days covered")
    }

    wait(25ms)
  }

  pictures
}

test "any move has at most 40 pictures, all true, and a closet of 40 goes one at a time" {
  set_time_limit(6m)
  size = each(40, 41, 110)
  wardrobe = crowded_closet(size, days: 60)
  tab = open_with(wardrobe)
  var rng = random.new(u64(size)), at = 0
  for setting in [size, rng.below(size / 2), size / 2 + rng.below(size / 2)] {
    tab.type("Wind", "{setting}")
    pictures = watch_move(tab, wardrobe)
    expect pictures.size <= 40
    for strength in pictures {
      expect at < strength <= setting or setting <= strength < at
      expect size > 40 or (strength - at).abs() == 1
      at = strength
    }

    expect at == setting
  }
}

test "the sample's 50% takes its 23 garments one at a time" {
  tab = open_tab("/")
  tab.click("Cover 50% of my days")
  expect watch_move(tab, sample_wardrobe(days_ago(0))) == List.filled_by(23, i => i + 1)
  expect figures(tab) == ["10 of 33 garments left", "53% 45 of 84 days covered"]
}

test "gusts that are drawn together end just as they would one by one" {
  set_time_limit(4m)
  tab = open_with(crowded_closet(70, days: 30))
  tab.click("Cover 50% of my days")
  wait(3s)
  (together, strength) = (tab.screen(), blown(tab).size)
  tab.reload()
  for _ in 0..strength { tab.click("More wind") }
  expect strength > 40 and tab.screen() == together
}

test "with 400 garments each gust keeps its number and cost, and a new goal takes over midway" {
  set_time_limit(10m)
  wardrobe = crowded_closet(400)
  var outfits = wardrobe.diary.values(), entries = List<Text>(), entries_at_90 = List<Text>()
  for gust, id in blow_order(wardrobe) {
    lost = outfits.count(outfit => outfit.has(id))
    outfits.retain(outfit => not outfit.has(id))
    cost = if lost == 0 { "no days" } else { lost.with_noun("day", "days") }
    entry = "{wardrobe.garments[id].title()} Gust {gust + 1}, lost {cost}"
    if outfits.size * 100 >= 365 * 90 { entries_at_90.push(entry) }
    if outfits.size * 100 >= 365 * 50 { entries.push(entry) }
  }

  tab = open_with(wardrobe)
  tab.click("Cover 50% of my days")
  wait(2s)
  expect blown(tab) == entries

  tab.reload()
  tab.click("Cover 50% of my days")
  wait(1500ms)
  midway = tab.count(css(".blown"))
  tab.click("Cover 90% of my days")
  expect entries_at_90.size < tab.count(css(".blown")) < midway < entries.size
  wait(2s)
  expect blown(tab) == entries_at_90
}

test "with 400 garments, the most worn is merged into the last of a long menu, and back" {
  set_time_limit(10m)
  wardrobe = crowded_closet(400, days: 730)
  tops = wardrobe.garments.filter((_, garment) => garment.shape.kind == :top)
  kept = tops.keys().last() else panic("a crowded closet has tops")
  tab = open_with(wardrobe)
  for target in [on_line("White tee"), "Merge into…"] { tab.click(target) }
  expect tab.count(role(:menuitem)) == tops.size - 1
  for target in [role(:menuitem, tops[kept].title()), "Merge"] { tab.click(target) }
  merged = stored_wardrobe(tab)
  expect figures(tab) == ["399 of 399 garments left", "100% 730 of 730 days covered"]
  expect merged.days_worn(kept)
    == wardrobe.diary.count((_, outfit) => outfit.has(1) or outfit.has(kept))
  tab.click("Undo")
  expect stored_wardrobe(tab) == wardrobe
}
