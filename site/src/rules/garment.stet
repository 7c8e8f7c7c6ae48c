// What a garment looks like, and what it's called.
import json { Json }
import unicode

pub const max_nickname_size = 40

pub type Kind = top | layer | dress | bottom | shoes | extra

// The shapes are in the order that they're listed and packed.
pub table Shape | noun: Str  | kind: Kind {
  tee           | "tee"      | :top
  tank          | "tank top" | :top
  shirt         | "shirt"    | :top
  blouse        | "blouse"   | :top
  sweater       | "sweater"  | :top
  hoodie        | "hoodie"   | :top
  cardigan      | "cardigan" | :layer
  blazer        | "blazer"   | :layer
  jacket        | "jacket"   | :layer
  coat          | "coat"     | :layer
  dress         | "dress"    | :dress
  sundress      | "sundress" | :dress
  jeans         | "jeans"    | :bottom
  trousers      | "trousers" | :bottom
  shorts        | "shorts"   | :bottom
  skirt         | "skirt"    | :bottom
  sneakers      | "sneakers" | :shoes
  boots         | "boots"    | :shoes
  heels         | "heels"    | :shoes
  flats         | "flats"    | :shoes
  sandals       | "sandals"  | :shoes
  scarf         | "scarf"    | :extra
  hat           | "hat"      | :extra
  bag           | "bag"      | :extra
}

// Seams and patterns are drawn pale on a dark color, and dark on the others.
pub table Color | paint: Literal | is_dark: Bool {
  white         | "#fdfcf8"      | false
  cream         | "#f1e3c3"      | false
  gray          | "#aeb1b6"      | false
  black         | "#34323a"      | true
  navy          | "#2c3f6b"      | true
  blue          | "#4f7cb5"      | true
  sky           | "#9cc7ea"      | false
  teal          | "#268a8a"      | true
  green         | "#3f7d4e"      | true
  olive         | "#83874a"      | true
  mustard       | "#dda82f"      | false
  yellow        | "#f7dc6b"      | false
  orange        | "#e8823e"      | true
  red           | "#d2413a"      | true
  wine          | "#82293f"      | true
  pink          | "#f2a9b8"      | false
  lilac         | "#b79fd8"      | false
  camel         | "#cb9f6b"      | false
  brown         | "#7a5037"      | true
}

pub type Pattern = plain | striped | dotted | checked | floral

pub data Garment { shape: Shape, color: Color, pattern: Pattern = :plain, nickname: Text = "" }
pub Garment is Json

// The garment's nickname, or else a description such as "Navy striped tee".
pub fn Garment.title(self) -> Text {
  if not as_shown(@nickname).is_empty() { return unicode.trim(@nickname) }
  pattern = if @pattern == :plain { "" } else { "{@pattern.name} " }
  capitalized("{@color.name} {pattern}{@shape.noun}")
}

// Two garments with the same key would be mistaken for each other in a list.
pub fn Garment.name_key(self) -> Text { unicode.name_key(as_shown(@title())) }

// A page shows any run of spaces as one, and some characters not at all.
fn as_shown(name: Str) -> Text {
  visible = unicode.split_where(name, unicode.is_default_ignorable).join("")
  unicode.words(visible).join(" ")
}

pub fn Garment.is_named_like(self, other: Garment) -> Bool { @name_key() == other.name_key() }

// Whether its name contains this, either as it was written or as a page shows it.
pub fn Garment.is_found_by(self, search: Str) -> Bool {
  wanted = unicode.name_key(unicode.trim(search))
  unicode.name_key(@title()).contains(wanted) or @name_key().contains(wanted)
}

pub fn capitalized(words: Str) -> Text {
  first = words.first_bytes(1)
  "{first.upper_ascii()}{words[first.size..]}"
}

test "a garment without a nickname is described" {
  expect Garment { shape: :tank, color: :red }.title() == "Red tank top"
  expect Garment { shape: :tee, color: :navy, pattern: :striped }.title() == "Navy striped tee"
  expect Garment { shape: :tee, color: :navy, nickname: "my Breton" }.title() == "my Breton"
  expect Garment { shape: :tee, color: :navy, nickname: " " }.title() == "Navy tee"
}

test "names are compared without their case" {
  tee = Garment { shape: :tee, color: :red }
  expect tee.is_named_like(Garment { shape: :hat, color: :blue, nickname: "RED TEE" })
  expect not tee.is_named_like(Garment { ..tee, pattern: :dotted })
}

test "spacing and characters that don't show make no difference to a name" {
  gap = each(" ", "  ", "\t", "\u{a0}", "\u{2009}", "\u{3000}", " \u{200b} ")
  unseen = each("", "\u{ad}", "\u{200b}", "\u{200e}", "\u{2060}", "\u{fe0f}", "\u{feff}")
  tee = Garment { shape: :tee, color: :red }
  for nickname in ["{unseen}{gap}Red{gap}tee{gap}{unseen}", "Re{unseen}d{gap}tee"] {
    expect tee.is_named_like(Garment { shape: :hat, color: :blue, nickname })
  }

  expect not tee.is_named_like(Garment { ..tee, nickname: "Red{unseen}tee" })
  expect Garment { ..tee, nickname: "{unseen}{gap}" }.title() == "Red tee"
}

test "a search finds any part of a name, whatever its case and outer spaces" {
  dress = Garment { shape: :dress, color: :red, nickname: "Robe  d'été" }
  for search in ["", " ", "ÉTÉ", "\u{a0}obe ", "robe d", "robe  d"] {
    expect dress.is_found_by(search)
  }

  for search in ["red", "dress", "robed", "été robe"] { expect not dress.is_found_by(search) }
}
