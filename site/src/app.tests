// The page as a whole.
import test_tabs { BrowserTab, css, open_tab, wait }
import ./helpers/closets { small_wardrobe }
import ./helpers/driving { choose, long_choice, open_with, pin, undo }
import ./helpers/layout { is_inside, resize_to }
import ./helpers/reading { blown, figures, news, packed, packing_for, stored_wardrobe }
import ./model { Closet, Piece, counts }
import ./read_back { unticked_in }
import ./rules/garment { Garment }

with test_tabs

test "a first visit hangs out the sample" {
  tab = open_tab("/")
  expect tab.count(css(".garment")) == 33 and tab.count(css(".pin")) == 1
}

test "the README's example works as shown, on any day of the week" {
  set_time_limit(2m)
  wait(each(0..7) * 24h)
  tab = open_tab("/")
  tab.click("Cover 75% of my days")
  wait(3s)
  expect figures(tab) == ["13 of 33 garments left", "79% 67 of 84 days covered"]
  tab.click("Copy the list")
  names = (tab.copied() else "").lines().map(name => "{name}")
  expect names.size == 13 and names[0] == "White tee" and names[12] == "Grandma's scarf"
  pin(tab, "Half-price coat")
  expect news(tab) == ["The wind took Sky shirt. Half-price coat came back."]
  expect figures(tab)[1] == "70% 59 of 84 days covered"
  undo(tab)
  expect figures(tab)[1] == "79% 67 of 84 days covered"
}

test "the page and its editors fit a small phone" {
  tab = open_tab("/")
  tab.resize(340, 640)
  expect not tab.overflows_horizontally(css("html"))
  expect not tab.overflows_horizontally(css(".wind-bar"))
  for opener in ["Add a garment", "Log today"] {
    tab.click(opener)
    expect not tab.overflows_horizontally(css(".editor"))
    tab.click("Cancel")
  }
}

test "a long choice can be made on a small phone, and is named in full" {
  tab = open_tab("/")
  window = resize_to(tab, (340, 640))
  choose(tab, long_choice)
  tab.click(css("#packing-for"))
  expect not tab.overflows_horizontally(
    css("html, .wind-bar, #packing-for, .choice-panel, .option")
  )
  for box in tab.bounding_boxes(css(".wind-bar, .choice-panel")) { expect is_inside(box, window) }
}

test "the wind's controls are on the first screen, and stay in sight over the calendar" {
  tab = open_tab("/")
  window = resize_to(tab, (1280, 640))
  for distance in [0.0, 800.0] {
    tab.scroll_by(css("html"), 0.0, distance)
    expect is_inside(tab.bounding_box(css(".wind-bar")), window)
  }
}

test "clicking about at random breaks nothing, and the page still shows what's saved" {
  set_time_limit(4m)
  tab = open_with(small_wardrobe())
  for _ in 0..6 {
    tab.run_random_steps(20)
    wait(3s)
    on_the_line = tab.count(css(".garment:not(.blown)"))
    expect tab.count(css(".packed")) == on_the_line and packed(tab).size == on_the_line
    expect blown(tab).size == tab.count(css(".garment.blown"))
    expect_page_follows_saved(tab)
  }
}

// Whatever the clicks have saved and chosen, the page shows what the model's wind would leave of
// it.
fn expect_page_follows_saved(tab: BrowserTab) {
  wardrobe = stored_wardrobe(tab)
  var saved = Closet {}
  for id in wardrobe.garments.keys().sorted() {
    Garment { shape, color, .. } = wardrobe.garments[id]
    saved.pieces.push(Piece { id, shape, color, is_pinned: wardrobe.pinned.has(id) })
  }

  unticked = unticked_in(packing_for(tab))
  counted = wardrobe.diary.filter(
    (day, _) => counts(day, wardrobe.occasions.get(day)?.label else "No occasion", unticked)
  )

  for number, outfit in counted.values() { saved.log(number, outfit) }
  wind = tab.value(css(".dial input")).to_int() else panic("the slider has no number")
  gone = saved.taken_by(wind)
  for i, id in wardrobe.garments.keys() {
    state = if gone.has(id) { ".blown" } else { ":not(.blown)" }
    garment = css(".place:nth-of-type({i + 1}) .garment{state}")
    expect tab.attribute(garment, "data-tip") == wardrobe.garments[id].title()
  }

  for day, outfit in wardrobe.diary {
    wrong = if not counted.has(day) {
      ":not(.uncounted)"
    } else if outfit.any(id => gone.has(id)) {
      ":not(.lost)"
    } else {
      ":not(.covered)"
    }

    expect tab.count(css("#day-{day}{wrong}")) == 0
  }

  if counted.is_empty() {
    expect figures(tab)[1] == "No logged day counts"
  } else {
    expect figures(tab)[1].contains("% {saved.days_covered(gone)} of {saved.days.size} day")
  }
}
