// Compares each part of the page with the model.
import json
import test_tabs { BrowserTab, css, role }
import ./helpers/closets { days_ago }
import ./helpers/driving { open_with_text }
import ./helpers/reading { blown, figures, packed, packing_for }
import ./model { Closet, Model, Piece, groups }

// A model's diary is within this many days, of which one is in March and the rest are in February.
pub const diary_span = 9

pub fn open_closet(closet: Closet) -> BrowserTab {
  garments = closet.pieces.map(
    piece => json.fill(
      `[?, {"shape": ?, "color": ?}]`,
      piece.id,
      piece.shape.name,
      piece.color.name,
    )
  )
  pinned = closet.pieces.filter(piece => piece.is_pinned).map(piece => piece.id)
  var diary = Map<Text, List<Int>>()
  for count, outfit in closet.days { diary["{days_ago(count)}"] = outfit }
  var occasions = Map<Text, Text>()
  for count, name in closet.labels {
    occasions["{days_ago(count)}"] = name.lower_ascii().replace(" ", "_")
  }

  open_with_text(
    "\{\"wardrobe\":\{\"garments\":[{garments.join(",")}],\"pinned\":{json.encode(pinned)},"
      + "\"diary\":{json.encode(diary)},\"occasions\":{json.encode(occasions)},"
      + "\"next_id\":{closet.next_id}}}"
  )
}

pub fn expect_page_shows(tab: BrowserTab, model: Model) {
  (closet, counted) = (model.closet, model.counted())
  gone = counted.taken_by(model.wind)
  left = closet.pieces.filter(piece => not gone.has(piece.id))
  expect_line(tab, closet, gone)
  expect_threads(tab, closet, gone)
  expect_suitcase(tab, left)
  expect_lists(tab, model, gone, left)
  expect_calendar(tab, closet, counted, gone)
  expect_figures(tab, counted, model.wind)
  expect_forecast(tab, counted, model.wind, has_diary: not closet.days.is_empty())
  expect unticked_in(packing_for(tab)) == model.unticked
  expect (tab.is_enabled(role(:button, "Undo")), tab.is_enabled(role(:button, "Redo")))
    == (not model.past.is_empty(), not model.future.is_empty())
}

// What a reader would take to be unticked, from a name such as "June to August · Work".
pub fn unticked_in(title: Str) -> Set<Text> {
  var unticked = Set<Text>()
  for (group, names) in groups {
    if not title.contains("none of the {group}") and not names.any(name => title.contains(name)) {
      continue
    }

    // After December, a reader goes on to January.
    onward = if group == "months" { names + names } else { names }
    var ticked = names.filter(name => title.contains(name))
    for first in 0..names.size {
      for last in first + 1..min(first + names.size, onward.size) {
        if title.contains("{onward[first]} to {onward[last]}") {
          ticked.extend(onward[first..last])
        }
      }
    }

    unticked.extend(names.filter(name => not ticked.has(name)))
  }

  unticked
}

// `whole` matches one element for each of the selectors, and no others. The selector is on both
// sides so that a failure names it.
fn expect_exactly(tab: BrowserTab, whole: Str, selectors: [Text]) {
  expect (whole, tab.count(css(whole))) == (whole, selectors.size)
  for selector in selectors { expect (selector, tab.count(css(selector))) == (selector, 1) }
}

fn drawing_of(piece: Piece) -> Text {
  "[data-shape={piece.shape.name}] .cloth[fill='{piece.color.paint}']"
}

fn expect_line(tab: BrowserTab, closet: Closet, gone: [Int]) {
  expect_exactly(tab, ".garment", closet.pieces.map(piece => {
    label = if piece.is_pinned { "{piece.name()}, pinned" } else { piece.name() }
    state = if gone.has(piece.id) { ".blown[inert]" } else { ":not(.blown):not([inert])" }
    ".garment[aria-label='{label}']{state} {drawing_of(piece)}"
  }))

  expect tab.count(css(".pin")) == closet.pieces.count(piece => piece.is_pinned)
}

fn expect_threads(tab: BrowserTab, closet: Closet, gone: [Int]) {
  var threads = Set<Text>()
  for piece in closet.pieces {
    for other in closet.companions(piece.id) {
      state = if gone.has(piece.id) or gone.has(other) { ".snapped" } else { ":not(.snapped)" }
      threads.add(".thread[data-between='{min(piece.id, other)} {max(piece.id, other)}']{state}")
    }
  }

  expect_exactly(tab, ".thread", threads.keys())
}

fn expect_suitcase(tab: BrowserTab, left: [Piece]) {
  expect_exactly(tab, ".packed", left.map(piece => {
    place = if piece.shape.kind is :shoes | :extra { ".stowed" } else { ".panel-front" }
    ".packed {place} {drawing_of(piece)}"
  }))

  expect tab.texts(css(".suitcase .tag"))
    == [if left.is_empty() { "empty" } else { "{left.size} packed" }]
}

fn expect_lists(tab: BrowserTab, model: Model, gone: [Int], left: [Piece]) {
  expect packed(tab) == left.sorted_by(piece => Int(piece.shape)).map(piece => {
    wear = wear_of(model, piece.id)
    "{piece.name()} {if piece.is_pinned { "Pinned, {wear.lower_ascii()}" } else { wear }}"
  })

  expect blown(tab) == List.filled_by(gone.size, i => {
    entry =
      "{model.closet.piece(gone[i]).name()} Gust {i + 1}, lost {cost_of(model.counted(), i + 1)}"
    if model.unticked.is_empty() { entry } else { "{entry} {wear_of(model, gone[i])}" }
  })
}

fn wear_of(model: Model, id: Int) -> Text {
  counted = model.counted()
  days = counted.days_worn(id)
  if model.closet.days_worn(id) == 0 { return "Never worn" }
  if model.unticked.is_empty() { return "Worn on {days_text(days)}" }
  others = model.closet.days.count((day, outfit) => outfit.has(id) and not counted.days.has(day))
  first: Text = match days {
    0 => "no days that count"
    1 => "1 day that counts"
    else => "{days} days that count"
  }

  "Worn on {first} and on {if others == 0 { "no others" } else { others.with_noun("other", "others") }}"
}

fn expect_calendar(tab: BrowserTab, closet: Closet, counted: Closet, gone: [Int]) {
  var cells = List<Text>(), drawings = List<Text>()
  for count, outfit in closet.days {
    missing = outfit.filter(id => gone.has(id))
    (standing, summary) = if not counted.days.has(count) {
      ("uncounted", "doesn't count, in {names_of(closet, outfit)}")
    } else if missing.is_empty() {
      ("covered", "covered, in {names_of(closet, outfit)}")
    } else {
      ("lost", "lost, without {names_of(closet, missing)}")
    }

    cell = "#day-{days_ago(count)}"
    cells.push("{cell}.{standing}[aria-label$=\": {summary}\"]")
    for id in outfit {
      state = if gone.has(id) and standing == "lost" { ".missing" } else { ":not(.missing)" }
      drawings.push("{cell} .figure > g{state} {drawing_of(closet.piece(id))}")
    }
  }

  expect_exactly(tab, ".days .day:not(.blank)", cells)
  expect_exactly(tab, ".days .drawing", drawings)
  expect tab.texts(css(".month h3")) == [
    "December 2026",
    "January 2027",
    heading("February 2027", counted.days.filter((count, _) => count > 0), gone),
    heading("March 2027", counted.days.filter((count, _) => count == 0), gone),
  ]
}

fn heading(month: Str, days: Map<Int, List<Int>>, gone: [Int]) -> Text {
  if days.is_empty() {
    month
  } else {
    "{month} {Closet { days }.days_covered(gone)} of {days.size}"
  }
}

fn expect_figures(tab: BrowserTab, closet: Closet, wind: Int) {
  (count, covered) = (closet.pieces.size, closet.covered_at(wind))
  expect figures(tab) == [
    "{count - wind} of {count.with_noun("garment", "garments")} left",
    if closet.days.is_empty() {
      "No logged day counts"
    } else {
      "{percent(closet, wind)}% {covered} of {days_text(closet.days.size)} covered"
    },
  ]
  expect tab.value("Wind") == "{wind}"
    and tab.attribute("Wind", "max") == "{closet.strongest_wind()}"
  expect_exactly(tab, ".bars span", List.filled_by(closet.strongest_wind() + 1, gusts => {
    state = if gusts == wind { ".current" } else { ":not(.current)" }
    ".bars span:nth-child({gusts + 1}){state}[style*='height: {percent(closet, gusts)}%']"
  }))

  expect tab.texts(css(".goals [aria-pressed=true]"))
    == [90, 75, 50]
      .filter(goal => wind > 0 and closet.wind_for(goal) == wind)
      .map(goal => "{goal}%")
}

fn expect_forecast(tab: BrowserTab, closet: Closet, wind: Int, has_diary: Bool) {
  next = if wind < closet.strongest_wind() {
    some(closet.piece(closet.taken_by(wind + 1)[wind]))
  } else {
    none
  }

  forecast: Text = if closet.pieces.is_empty() {
    "There's nothing on the line yet."
  } else if wind == closet.pieces.size {
    "Everything has blown away."
  } else if not has_diary {
    "Log a day, so the wind knows what you wear."
  } else if closet.days.is_empty() {
    "Tick more days, or log one that counts."
  } else if next is some(piece) {
    "Next to go: {piece.name()}, losing {cost_of(closet, wind + 1)}"
  } else {
    "Only pinned clothes are left."
  }

  expect tab.texts(css(".forecast")) == [forecast]
  marked: List<Text> = if next is some(piece) {
    [".garment.next[aria-label='{piece.name()}']"]
  } else {
    []
  }

  expect_exactly(tab, ".garment.next", marked)
}

// The card's gust is the same whether or not the wind has got there.
pub fn expect_card(tab: BrowserTab, model: Model, piece: Piece) {
  closet = model.closet
  facts = tab.texts(css(".facts")).join("")
  expect facts.starts_with("{wear_of(model, piece.id)}.")
  gust = model.counted().taken_by(closet.strongest_wind()).find(piece.id)
  expect facts.ends_with(if gust is some(at) { " gust {at + 1}." } else { "never blows away." })
  expect tab.texts(css(".companions li")) == closet.companions(piece.id).map(id => {
    shared = closet.days.count((_, outfit) => outfit.has(id) and outfit.has(piece.id))
    "{closet.piece(id).name()} {days_text(shared)}"
  })
}

fn percent(closet: Closet, gusts: Int) -> Int {
  if closet.days.is_empty() { 0 } else { closet.covered_at(gusts) * 100 / closet.days.size }
}

// The first gust is number 1.
fn cost_of(closet: Closet, gust: Int) -> Text {
  days = closet.covered_at(gust - 1) - closet.covered_at(gust)
  if days == 0 { "no days" } else { days_text(days) }
}

fn days_text(count: Int) -> Text { count.with_noun("day", "days") }

fn names_of(closet: Closet, ids: [Int]) -> Text {
  match ids.map(id => closet.piece(id).name()) {
    [one] => one
    [first, second] => "{first} and {second}"
    names => "{names[..names.size - 1].join(", ")}, and {names[names.size - 1]}"
  }
}
