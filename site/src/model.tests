// A slow, plain account of what the page should show, written from the README. It calls nothing in
// rules/, so that a slip there can't be in both.
import time { Date }
import ./helpers/closets { days_ago }
import ./rules/garment { Color, Shape }

const months: List<Text> = [
  "January", "February", "March", "April", "May", "June", "July", "August", "September", "October",
  "November", "December",
]

const weekdays: List<Text> = [
  "Monday", "Tuesday", "Wednesday", "Thursday", "Friday", "Saturday", "Sunday",
]

pub const occasions: List<Text> = ["Work", "Leisure", "Going out", "Sport", "No occasion"]

pub const groups: List<(Text, List<Text>)> = [
  ("months", months),
  ("days of the week", weekdays),
  ("occasions", occasions),
]

// A choice goes by the names of what's unticked, and an occasion by its name too.
pub fn counts(day: Date, occasion: Str, unticked: Set<Text>) -> Bool {
  not (unticked.has(months[day.month - 1])
    or unticked.has(weekdays[day.weekday() - 1])
    or unticked.has(occasion))
}

pub data Piece { id: Int, shape: Shape, color: Color, is_pinned: Bool = false }

pub fn Piece.name(self) -> Text {
  "{@color.name[..1].upper_ascii()}{@color.name[1..]} {@shape.noun}"
}

// The pieces are in the order that they were added, and a day goes by how many days ago it was.
pub data Closet {
  pieces: List<Piece> = [],
  days: Map<Int, List<Int>> = Map(),
  labels: Map<Int, Text> = Map(),
  next_id: Int = 1,
}

pub fn Closet.piece(self, id: Int) -> Piece {
  @pieces.first_where(piece => piece.id == id) else panic("the model has no such piece")
}

pub fn Closet.put(edit self, changed: Piece) {
  for edit piece in @pieces {
    if piece.id == changed.id { piece = changed }
  }
}

pub fn Closet.days_worn(self, id: Int) -> Int { @days.count((_, outfit) => outfit.has(id)) }

pub fn Closet.days_covered(self, gone: [Int]) -> Int {
  @days.count((_, outfit) => not outfit.any(id => gone.has(id)))
}

pub fn Closet.strongest_wind(self) -> Int { @pieces.count(piece => not piece.is_pinned) }

// What this many gusts take, in order. Each tries every piece against the whole diary.
pub fn Closet.taken_by(self, gusts: Int) -> List<Int> {
  var gone = List<Int>()
  for _ in 0..gusts {
    loose = @pieces.filter(piece => not piece.is_pinned and not gone.has(piece.id))
    best = loose.min_by(piece => (-@days_covered(gone + [piece.id]), @days_worn(piece.id)))
    gone.push(best?.id else panic("the model's wind is too strong"))
  }

  gone
}

pub fn Closet.covered_at(self, gusts: Int) -> Int { @days_covered(@taken_by(gusts)) }

pub fn Closet.wind_for(self, goal: Int) -> Int {
  var gusts = @strongest_wind()
  while @covered_at(gusts) * 100 < goal * @days.size { gusts -= 1 }
  gusts
}

// The three pieces that were most often worn with this one.
pub fn Closet.companions(self, id: Int) -> List<Int> {
  var shared = @pieces
    .map(other => (other.id, @days.count((_, outfit) => outfit.has(id) and outfit.has(other.id))))
    .filter(((other, days)) => other != id and days > 0)
  shared.sort_by(((_, days)) => -days)
  shared.truncate(3)
  shared.map(((other, _)) => other)
}

pub fn Closet.log(edit self, day: Int, outfit: [Int]) {
  if @days.get(day) is some(logged) and logged.sorted() == outfit.sorted() { return }
  if outfit.is_empty() { @days.swap_remove(day) } else { @days[day] = outfit }
  @label(day, @occasion(day))
}

pub fn Closet.occasion(self, day: Int) -> Text { @labels.get(day) else "No occasion" }

pub fn Closet.label(edit self, day: Int, occasion: Str) {
  if @days.has(day) and occasion != "No occasion" {
    @labels[day] = occasion
  } else {
    @labels.swap_remove(day)
  }
}

// The closet that she'd have if her diary held only the days that count.
pub fn Closet.counted(self, unticked: Set<Text>) -> Closet {
  Closet { ..self, days: @days.filter((day, _) => counts(days_ago(day), @occasion(day), unticked)) }
}

pub fn Closet.delete(edit self, id: Int) {
  @pieces.retain(piece => piece.id != id)
  for day, outfit in copy @days { @log(day, outfit.filter(other => other != id)) }
}

// In the order of the day's editor.
pub fn Closet.under_same_heading(self, piece: Piece) -> List<Piece> {
  @pieces
    .filter(other => other.id != piece.id and other.shape.kind == piece.shape.kind)
    .sorted_by(other => Int(other.shape))
}

pub fn Closet.merge(edit self, first: Piece, second: Piece) {
  for day, outfit in copy @days {
    var merged = List<Int>()
    for id in outfit {
      worn = if id == first.id { second.id } else { id }
      if not merged.has(worn) { merged.push(worn) }
    }

    @days[day] = merged
  }

  @put(Piece { ..second, is_pinned: first.is_pinned or second.is_pinned })
  @pieces.retain(piece => piece.id != first.id)
}

// What she's told of a change from `before`, in this wind. A drawn closet is too small for "and N
// more".
pub fn Closet.news_since(self, before: Closet, gusts: Int) -> List<Text> {
  (was_gone, gone) = (before.taken_by(gusts), @taken_by(min(gusts, @strongest_wind())))
  taken = gone.filter(id => not was_gone.has(id))
  back = was_gone.filter(id => not gone.has(id) and @pieces.any(piece => piece.id == id))
  match (taken.is_empty(), back.is_empty()) {
    (true, true) => []
    (false, true) => ["The wind took {@phrase(taken)}."]
    (true, false) => ["{@phrase(back)} came back."]
    (false, false) => ["The wind took {@phrase(taken)}. {@phrase(back)} came back."]
  }
}

fn Closet.phrase(self, ids: [Int]) -> Text {
  first = @piece(ids[0]).name()
  match ids.size {
    1 => first
    2 => "{first} and {@phrase(ids[1..])}"
    else => "{first}, {@phrase(ids[1..])}"
  }
}

// `past` and `future` are what Undo and Redo would bring back, with the nearest last.
pub data Model {
  closet: Closet,
  wind: Int = 0,
  unticked: Set<Text> = Set(),
  past: List<Closet> = [],
  future: List<Closet> = [],

  // For each pin, deletion and merge, its place in `past` and the wind before it was made or
  // redone. That's 0 once she has turned or calmed the wind.
  winds_before: Map<Int, Int> = Map(),
}

pub fn Model.counted(self) -> Closet { @closet.counted(@unticked) }

pub fn Model.choose(edit self, unticked: Set<Text>) {
  if unticked != @unticked { @turn_to(0) }
  @unticked = unticked
}

pub fn Model.change(edit self, make_change: fn(edit Closet), can_take_gusts: Bool = false) {
  before = copy @closet
  make_change(edit @closet)
  if @closet != before {
    @winds_before.retain((place, _) => place < @past.size)
    if can_take_gusts { @winds_before[@past.size] = @wind }
    @past.push(before)
    @future.clear()
  }

  @limit_wind()
}

pub fn Model.undo(edit self) {
  @future.push(replace(edit @closet, @past.pop() else return))
  @wind = max(@wind, @winds_before.get(@past.size) else 0)
  @limit_wind()
}

pub fn Model.redo(edit self) {
  redone = @future.pop() else return
  if @winds_before.has(@past.size) { @winds_before[@past.size] = @wind }
  @past.push(replace(edit @closet, redone))
  @limit_wind()
}

pub fn Model.turn_to(edit self, gusts: Int) {
  @wind = gusts
  for _, edit wind in @winds_before { wind = 0 }
  @limit_wind()
}

fn Model.limit_wind(edit self) { @wind = @wind.clamp(0, @closet.strongest_wind()) }
