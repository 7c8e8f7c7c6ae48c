// The closets that the page's tests start from. A test's clock starts on Monday, March 1, 2027.
import json
import random
import time { Date }
import ../rules/garment { Color, Garment, Pattern, Shape }
import ../rules/occasion { Occasion }
import ../rules/snapshot { Snapshot }
import ../rules/wardrobe { Outfit, Wardrobe }

pub fn date(text: Str) -> Date { Date.parse(text) else panic("that isn't a date") }

pub fn days_ago(count: Int) -> Date {
  time.date(Clock.now()).plus_days(-count) else panic("the day is too far off")
}

// Eight days, the last of which was yesterday. The wind takes these garments as follows.
//
//     Gust  Garment          Days lost  Days left
//     1     Yellow hat (6)   0          8
//     2     Red dress (4)    1          7
//     3     Black heels (5)  1          6
//     4     Green skirt (3)  2          4
//     5     Blue jeans (2)   4          0
//     6     White tee (1)    0          0
//
// The heels were worn on as many days as the skirt, but one of those went with the dress.
pub fn small_wardrobe() -> Wardrobe {
  var wardrobe = Wardrobe()
  wardrobe.add(Garment { shape: :tee, color: :white })
  wardrobe.add(Garment { shape: :jeans, color: :blue })
  wardrobe.add(Garment { shape: :skirt, color: :green })
  wardrobe.add(Garment { shape: :dress, color: :red })
  wardrobe.add(Garment { shape: :heels, color: :black })
  wardrobe.add(Garment { shape: :hat, color: :yellow })
  outfits: List<Outfit> = [[1, 2], [4, 5], [1, 3], [1, 2], [1, 2, 5], [1, 3], [1, 2], [1, 2]]
  for i, outfit in outfits { wardrobe.log(days_ago(i + 1), outfit) }
  wardrobe
}

// Seven days, the last of which was yesterday. The wind takes the hat, and then the dress.
pub fn four_garments() -> Wardrobe {
  var wardrobe = Wardrobe()
  wardrobe.add(Garment { shape: :tee, color: :red })
  wardrobe.add(Garment { shape: :jeans, color: :blue })
  wardrobe.add(Garment { shape: :dress, color: :green })
  wardrobe.add(Garment { shape: :hat, color: :yellow })
  outfits: List<Outfit> = [[1, 2], [1, 2], [1, 2], [1, 2], [3], [3], [3, 4]]
  for i, outfit in outfits { wardrobe.log(days_ago(i + 1), outfit) }
  wardrobe
}

// Five days in July and five in January.
pub fn two_seasons() -> Wardrobe {
  var wardrobe = Wardrobe()
  tee = wardrobe.add(Garment { shape: :tee, color: :white })
  shorts = wardrobe.add(Garment { shape: :shorts, color: :blue })
  coat = wardrobe.add(Garment { shape: :coat, color: :camel })
  sweater = wardrobe.add(Garment { shape: :sweater, color: :gray })
  jeans = wardrobe.add(Garment { shape: :jeans, color: :blue })
  dress = wardrobe.add(Garment { shape: :dress, color: :black })
  days: List<(Text, Outfit, Occasion?)> = [
    ("2025-07-12", [tee, shorts], none),
    ("2026-07-06", [tee, jeans], :work),
    ("2026-07-07", [tee, shorts], none),
    ("2026-07-11", [tee, shorts], :leisure),
    ("2026-07-18", [dress], :going_out),
    ("2027-01-11", [sweater, jeans, coat], :work),
    ("2027-01-12", [sweater, jeans, coat], :work),
    ("2027-01-13", [sweater, jeans, coat], none),
    ("2027-01-14", [sweater, jeans, coat], none),
    ("2027-01-16", [dress, coat], :going_out),
  ]
  for (day, outfit, occasion) in days {
    wardrobe.log(date(day), outfit)
    wardrobe.set_occasion(date(day), occasion)
  }

  wardrobe
}

// The first ten days of February. The wind takes Blue jeans first, and White tee last.
pub fn ten_days() -> Wardrobe {
  var wardrobe = Wardrobe()
  tee = wardrobe.add(Garment { shape: :tee, color: :white })
  blue = wardrobe.add(Garment { shape: :jeans, color: :blue })
  dress = wardrobe.add(Garment { shape: :dress, color: :black })
  navy = wardrobe.add(Garment { shape: :jeans, color: :navy })
  skirt = wardrobe.add(Garment { shape: :skirt, color: :red })
  for day in 1..=10 {
    outfit: Outfit = match day {
      1..=2 => [tee, blue]
      3..=4 => [tee, navy]
      5..=7 => [dress]
      else => [tee, skirt]
    }

    wardrobe.log(date("2027-02-{day.zero_pad(2)}"), outfit)
  }

  wardrobe
}

// The same, but with one of Blue jeans' two days moved to July, and with some occasions.
pub fn ten_days_with_july() -> Wardrobe {
  var wardrobe = ten_days()
  wardrobe.log(date("2026-07-06"), [1, 2])
  wardrobe.log(date("2027-02-02"), [])
  for day in ["2026-07-06", "2027-02-01"] { wardrobe.set_occasion(date(day), :work) }
  for day in 5..=7 { wardrobe.set_occasion(date("2027-02-0{day}"), :going_out) }
  wardrobe
}

// Low numbers are worn most, as favorites are.
pub fn crowded_closet(size: Int, days: Int = 365) -> Wardrobe {
  var wardrobe = Wardrobe(), rng = random.new(1)
  for i in 0..size {
    wardrobe.add(Garment {
      shape: Shape.all[i % Shape.all.size],
      color: Color.all[i % 19],
      pattern: Pattern.all[i % 5],
    })
  }

  for count in 1..=days {
    wardrobe.log(days_ago(count), List.filled_by(4, _ => 1 + rng.below(1 + rng.below(size))))
  }

  wardrobe
}

// The text of a backup, which is also what the page saves.
pub fn backup_of(wardrobe: Wardrobe) -> Text { json.encode(Snapshot { wardrobe }) }
