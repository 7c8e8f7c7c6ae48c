// Closets and visits that are drawn at random, with the whole page compared with the model.
import random
import test_tabs { BrowserTab, css, open_tab, role, wait }
import ./helpers/driving { choose, day_cell, entry, set_wind }
import ./helpers/reading { news, packed, picked_occasion }
import ./model { Closet, Model, Piece, groups, occasions }
import ./read_back { diary_span, expect_card, expect_page_shows, open_closet }
import ./rules/garment { Color, Shape, capitalized }

with test_tabs

// A run takes seconds in Chromium, so the gate tries only these. Raise it for a longer search.
const seed_count = 12

// With so few looks, garments often share a shape or a color, and a name is sometimes taken.
const shapes: List<Shape> = [:tee, :coat, :jeans, :boots, :hat]
const colors: List<Color> = [:red, :navy, :white]

// A small closet's outfits often overlap and tie. Its ids have gaps, as after deletions.
fn drawn_closet(edit rng: random.Rng) -> Closet {
  var closet = Closet {}
  var looks = shapes.flat_map(shape => colors.map(color => (shape, color)))
  rng.shuffle(edit looks)
  for (shape, color) in looks[..3 + rng.below(5)] {
    closet.pieces.push(Piece { id: closet.next_id, shape, color, is_pinned: rng.below(5) == 0 })
    closet.next_id += 1 + rng.below(2)
  }

  for count in 0..diary_span {
    var ids = closet.pieces.map(piece => piece.id)
    rng.shuffle(edit ids)
    closet.log(count, ids[..rng.below(4)])
    if rng.below(3) > 0 { closet.label(count, one_of(occasions, edit rng)) }
  }

  closet
}

test "a drawn closet is shown rightly at every strength, up and down, with a choice or none" {
  set_time_limit(4m)
  var rng = random.new(u64(each(0..seed_count)))
  var model = Model { closet: drawn_closet(edit rng) }
  tab = open_closet(model.closet)
  if each(false, true) { make_choice(tab, edit model, edit rng) }
  strongest = model.closet.strongest_wind()
  expect_page_shows(tab, model)
  for step in 1..=2 * strongest {
    model.turn_to(strongest - (strongest - step).abs())
    set_wind(tab, model.wind)
    expect_page_shows(tab, model)
  }
}

// Every visit takes each kind of step this many times, in an order of its own.
table Step         | times: Int {
  slide            | 3
  slide_and_hurry  | 2
  nudge            | 2
  goal             | 2
  pin              | 3
  pin_in_other_tab | 1
  add              | 1
  restyle          | 2
  delete           | 1
  merge            | 2
  merge_and_undo   | 1
  log              | 3
  choose           | 3
  tick_everything  | 1
  label            | 1
  undo             | 4
  undo_and_redo    | 1
  redo             | 1
  empty_and_undo   | 1
  reload           | 1
}

test "the page agrees with the model after every step of a visit" {
  set_time_limit(6m)
  var rng = random.new(u64(100 + each(0..seed_count)))
  var model = Model { closet: drawn_closet(edit rng) }
  var steps = Step.all.flat_map(step => List.filled(step.times, step))
  rng.shuffle(edit steps)
  tab = open_closet(model.closet)
  for step in steps {
    (before, gusts) = (model.counted(), tab.count(css(".garment.blown")))
    take_step(tab, edit model, step, edit rng)
    is_told = step is :pin | :pin_in_other_tab | :delete | :merge | :log | :label
    expect_news(tab, if is_told { model.counted().news_since(before, gusts) } else { [] })

    // After this one, the next step comes while the wind is still on its way.
    if step != :slide_and_hurry { settle_and_compare(tab, model) }
  }

  settle_and_compare(tab, model)
}

// Only the strongest winds lose gusts, and the visits above seldom stay there.
const steps_in_a_gale: List<Step> = [
  :pin, :pin, :pin, :pin, :delete, :merge, :merge, :log, :undo, :undo, :undo, :undo, :undo, :undo,
  :redo, :redo, :redo, :undo_and_redo, :nudge, :empty_and_undo,
]

test "the page agrees with the model when changes are undone and redone in the strongest wind" {
  set_time_limit(6m)
  var rng = random.new(u64(200 + each(0..seed_count)))
  var model = Model { closet: drawn_closet(edit rng) }
  var steps = steps_in_a_gale
  rng.shuffle(edit steps)
  tab = open_closet(model.closet)
  for count, step in steps {
    if count % 7 == 0 { turn_to_strongest(tab, edit model) }
    take_step(tab, edit model, step, edit rng)

    // This is long enough for any news to go.
    wait(30s)
    expect_page_shows(tab, model)
  }
}

test "with the wind left alone, each Undo brings back the wind and the suitcase that she had" {
  set_time_limit(6m)
  var rng = random.new(u64(300 + each(0..seed_count / 2)))
  var model = Model { closet: drawn_closet(edit rng) }
  var views = List<(Text, List<Text>)>()
  tab = open_closet(model.closet)
  turn_to_strongest(tab, edit model)
  while model.past.size < 4 and model.closet.pieces.size > 1 {
    seen = (tab.value("Wind"), packed(tab))
    take_step(tab, edit model, one_of([:pin, :delete, :merge], edit rng), edit rng)
    if model.past.size > views.size { views.push(seen) }
    wait(30s)
  }

  for _ in 0..2 {
    for seen in reverse views {
      tab.click(role(:button, "Undo"))
      expect (tab.value("Wind"), packed(tab)) == seen
    }

    for _ in views { tab.click(role(:button, "Redo")) }
  }
}

fn turn_to_strongest(tab: BrowserTab, edit model: Model) {
  if model.wind == model.closet.strongest_wind() { return }
  model.turn_to(model.closet.strongest_wind())
  set_wind(tab, model.wind)
}

fn expect_news(tab: BrowserTab, messages: List<Text>) {
  expect news(tab) == messages
  if not messages.is_empty() { tab.click(css(".toast[data-kind=warning] button")) }
}

fn settle_and_compare(tab: BrowserTab, model: Model) {
  wait(3s)
  expect_page_shows(tab, model)
}

fn one_of<T: Copy>(choices: [T], edit rng: random.Rng) -> T { choices[rng.below(choices.size)] }

fn take_step(tab: BrowserTab, edit model: Model, step: Step, edit rng: random.Rng) {
  (shape, color) = (one_of(shapes, edit rng), one_of(colors, edit rng))

  // Redo can leave the closet empty, and most steps need a garment.
  if model.closet.pieces.is_empty() {
    add(tab, edit model, Piece { id: model.closet.next_id, shape, color })
  }

  piece = one_of(model.closet.pieces, edit rng)
  match step {
    :slide | :slide_and_hurry => {
      model.turn_to(rng.below(model.closet.strongest_wind() + 1))
      if model.closet.strongest_wind() > 0 { tab.type("Wind", "{model.wind}") }
      wait(100ms)
    }
    :nudge => if rng.below(2) == 0 {
      click_if(tab, "Less wind", model.wind > 0)
      if model.wind > 0 { model.turn_to(model.wind - 1) }
    } else {
      click_if(tab, "More wind", model.wind < model.closet.strongest_wind())
      if model.wind < model.closet.strongest_wind() { model.turn_to(model.wind + 1) }
    }
    :goal => {
      goal = one_of([90, 75, 50], edit rng)
      click_if(tab, "Cover {goal}% of my days", not model.counted().days.is_empty())
      if not model.counted().days.is_empty() { model.turn_to(model.counted().wind_for(goal)) }
    }
    :pin => toggle_pin(tab, edit model, piece)
    :pin_in_other_tab => {
      other = open_tab("/")
      unticked = replace(edit model.unticked, Set())
      toggle_pin(other, edit model, piece)
      other.close()
      (model.unticked, model.past, model.future) = (unticked, [], [])
    }
    :add => add(tab, edit model, Piece { id: model.closet.next_id, shape, color })
    :restyle => restyle(tab, edit model, piece, Piece { ..piece, shape, color })
    :delete => {
      open_card(tab, model, piece)
      for label in ["Edit", "Delete", "Delete it"] { tab.click(label) }
      model.change(closet => closet.delete(piece.id), can_take_gusts: true)
    }
    :merge => merge(tab, edit model, piece, edit rng)
    :merge_and_undo => {
      (before, gusts) = (model.counted(), tab.count(css(".garment.blown")))
      merge(tab, edit model, piece, edit rng)
      expect_news(tab, model.counted().news_since(before, gusts))
      settle_and_compare(tab, model)
      undo(tab, edit model)
    }
    :log => {
      worn = model.closet.pieces.filter(_ => rng.below(3) == 0)
      log(tab, edit model, rng.below(diary_span), worn, one_of(occasions, edit rng))
    }
    :choose => make_choice(tab, edit model, edit rng)
    :tick_everything => {
      expect tab.is_visible("Tick everything") == not model.unticked.is_empty()
      if not model.unticked.is_empty() { tab.click("Tick everything") }
      model.choose(Set())
    }
    :label => label_days(tab, edit model, one_of(occasions[..4], edit rng))
    :undo => undo(tab, edit model)
    :redo => redo(tab, edit model)
    :undo_and_redo => {
      undo(tab, edit model)
      redo(tab, edit model)
    }
    :empty_and_undo => {
      for label in ["Empty the closet", "Replace"] { tab.click(label) }
      model.change((edit closet) => closet = Closet {})
      model.choose(Set())
      model.turn_to(0)
      settle_and_compare(tab, model)
      undo(tab, edit model)
    }
    :reload => {
      tab.reload()
      model = Model { closet: model.closet }
    }
  }
}

fn click_if(tab: BrowserTab, label: Str, is_allowed: Bool) {
  expect (label, tab.is_enabled(role(:button, label))) == (label, is_allowed)
  if is_allowed { tab.click(role(:button, label)) }
}

fn undo(tab: BrowserTab, edit model: Model) {
  click_if(tab, "Undo", not model.past.is_empty())
  model.undo()
}

fn redo(tab: BrowserTab, edit model: Model) {
  click_if(tab, "Redo", not model.future.is_empty())
  model.redo()
}

fn open_card(tab: BrowserTab, model: Model, piece: Piece) {
  tab.click(entry(piece.name()))
  expect_card(tab, model, piece)
}

fn toggle_pin(tab: BrowserTab, edit model: Model, piece: Piece) {
  open_card(tab, model, piece)
  tab.click(if piece.is_pinned { "Unpin" } else { "Pin to the line" })
  model.change(
    closet => closet.put(Piece { ..piece, is_pinned: not piece.is_pinned }),
    can_take_gusts: not piece.is_pinned,
  )
}

fn merge(tab: BrowserTab, edit model: Model, first: Piece, edit rng: random.Rng) {
  others = model.closet.under_same_heading(first)
  open_card(tab, model, first)
  click_if(tab, "Merge into…", not others.is_empty())
  if others.is_empty() { return tab.press("escape") }
  expect tab.texts(role(:menuitem)) == others.map(other => other.name())
  second = one_of(others, edit rng)
  tab.click(role(:menuitem, second.name()))
  days = model.closet.days_worn(first.id)
  expect tab.has_text(css("dialog.confirm"), if days == 0 { ", no days" } else { ", {days} day" })
  tab.click("Merge")
  model.change(closet => closet.merge(first, second), can_take_gusts: true)
}

fn add(tab: BrowserTab, edit model: Model, piece: Piece) {
  tab.click("Add a garment")
  if not describe(tab, model.closet, piece, "Hang it up") { return }
  model.change(closet => {
    closet.pieces.push(piece)
    closet.next_id += 1
  })

  model.turn_to(0)
}

fn restyle(tab: BrowserTab, edit model: Model, before: Piece, after: Piece) {
  open_card(tab, model, before)
  tab.click("Edit")
  if describe(tab, model.closet, after, "Save") { model.change(closet => closet.put(after)) }
}

// Fills in the garment's editor, and returns false if its name was refused.
fn describe(tab: BrowserTab, closet: Closet, piece: Piece, button: Str) -> Bool {
  for label in [capitalized(piece.shape.noun), capitalized(piece.color.name)] { tab.click(label) }
  tab.click(button)
  is_taken = closet.pieces.any(other => other.id != piece.id and other.name() == piece.name())
  expect tab.is_visible(css(".editor .alert")) == is_taken
  if is_taken { tab.click("Cancel") }
  not is_taken
}

fn log(tab: BrowserTab, edit model: Model, days_ago: Int, worn: [Piece], occasion: Str) {
  logged: List<Int> = model.closet.days.get(days_ago) else []
  tab.click(day_cell(days_ago))
  expect picked_occasion(tab) == model.closet.occasion(days_ago)
  tab.click(role(:radio, occasion))
  for piece in model.closet.pieces {
    if worn.has(piece) != logged.has(piece.id) { tab.click(role(:checkbox, piece.name())) }
  }

  tab.click(
    if not worn.is_empty() {
      "Save"
    } else if logged.is_empty() {
      "Cancel"
    } else {
      "Clear this day"
    }
  )
  outfit = worn.sorted_by(piece => Int(piece.shape)).map(piece => piece.id)
  model.change(closet => {
    closet.log(days_ago, outfit)
    closet.label(days_ago, occasion)
  })
}

// A few presses, most of which leave some of the diary's nine days counting.
fn make_choice(tab: BrowserTab, edit model: Model, edit rng: random.Rng) {
  var presses = List<Text>()
  for _ in 0..=rng.below(3) {
    (group, names) = one_of(groups, edit rng)
    name = one_of(if group == "months" { names[..3] } else { names }, edit rng)
    var unticked = copy model.unticked
    match rng.below(8) {
      0 => {
        presses.push("All {group}")
        unticked.remove_all(Set.of(names))
      }
      1 => {
        presses.push("Only {name}")
        unticked.extend(names)
        unticked.swap_remove(name)
      }
      else => {
        presses.push(role(:checkbox, name))
        if not unticked.swap_remove(name) { unticked.add(name) }
      }
    }

    model.choose(unticked)
  }

  choose(tab, presses.map(press => press[..]))
}

fn label_days(tab: BrowserTab, edit model: Model, occasion: Str) {
  days = model.counted().days.keys().filter(day => model.closet.occasion(day) == "No occasion")
  tab.click(css("#packing-for"))
  click_if(tab, "Label them as {occasion}", not days.is_empty())
  if days.is_empty() { return tab.press("escape") }
  expect tab.is_visible("Label {days.size.with_noun("day", "days")} as {occasion}?")
  tab.click("Label")
  model.change(closet => {
    for day in days { closet.label(day, occasion) }
  })
}
