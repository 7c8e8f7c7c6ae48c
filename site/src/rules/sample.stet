// Twelve weeks of a made-up diary, so that a first visit has something to blow away.
import random
import time { Date }
import ./garment { Color, Garment, Pattern, Shape }
import ./occasion { Occasion }
import ./wardrobe { Id, Wardrobe }

const day_count = 84

table Piece      | shape: Shape | color: Color | pattern: Pattern | nickname: Str {
  white_tee      | :tee         | :white       | :plain           | ""
  breton         | :tee         | :navy        | :striped         | ""
  tank           | :tank        | :lilac       | :plain           | ""
  work_shirt     | :shirt       | :sky         | :plain           | ""
  flannel        | :shirt       | :red         | :checked         | ""
  pink_blouse    | :blouse      | :pink        | :plain           | ""
  teal_blouse    | :blouse      | :teal        | :dotted          | ""
  cream_sweater  | :sweater     | :cream       | :plain           | ""
  olive_sweater  | :sweater     | :olive       | :striped         | ""
  hoodie         | :hoodie      | :gray        | :plain           | ""
  cardigan       | :cardigan    | :mustard     | :plain           | ""
  blazer         | :blazer      | :navy        | :plain           | ""
  camel_coat     | :coat        | :camel       | :plain           | ""
  pink_coat      | :coat        | :pink        | :checked         | "Half-price coat"
  green_dress    | :dress       | :green       | :floral          | ""
  party_dress    | :sundress    | :red         | :plain           | "Party dress"
  sundress       | :sundress    | :yellow      | :dotted          | ""
  jeans          | :jeans       | :blue        | :plain           | ""
  black_trousers | :trousers    | :black       | :plain           | ""
  gray_trousers  | :trousers    | :gray        | :checked         | ""
  bold_trousers  | :trousers    | :orange      | :plain           | "Someday trousers"
  shorts         | :shorts      | :teal        | :plain           | "Running shorts"
  wine_skirt     | :skirt       | :wine        | :checked         | ""
  lilac_skirt    | :skirt       | :lilac       | :floral          | ""
  sneakers       | :sneakers    | :white       | :plain           | ""
  runners        | :sneakers    | :orange      | :plain           | "Running shoes"
  boots          | :boots       | :brown       | :plain           | ""
  black_heels    | :heels       | :black       | :plain           | ""
  red_heels      | :heels       | :red         | :plain           | ""
  scarf          | :scarf       | :red         | :striped         | "Grandma's scarf"
  hat            | :hat         | :yellow      | :plain           | ""
  evening_bag    | :bag         | :black       | :plain           | ""
  day_bag        | :bag         | :camel       | :plain           | ""
}

// How many times an outfit is worn, and what for.
type Habit = (Int, Occasion, List<Piece>)

// These add up to the 60 weekdays.
const weekday_habits: List<Habit> = [
  (9, :work, [:breton, :jeans, :sneakers]),
  (8, :work, [:work_shirt, :blazer, :black_trousers, :boots]),
  (7, :work, [:cream_sweater, :camel_coat, :jeans, :boots]),
  (6, :work, [:white_tee, :cardigan, :black_trousers, :sneakers]),
  (6, :work, [:green_dress, :cardigan, :boots]),
  (5, :work, [:cream_sweater, :black_trousers, :boots]),
  (5, :work, [:white_tee, :blazer, :jeans, :sneakers]),
  (4, :work, [:breton, :camel_coat, :jeans, :sneakers]),
  (3, :work, [:cream_sweater, :wine_skirt, :boots]),
  (2, :work, [:pink_blouse, :wine_skirt, :black_heels]),
  (2, :work, [:work_shirt, :blazer, :gray_trousers, :black_heels]),
  (2, :work, [:cream_sweater, :camel_coat, :jeans, :boots, :scarf]),
  (1, :work, [:teal_blouse, :gray_trousers, :black_heels]),
]

// These add up to the 24 days of the weekends.
const weekend_habits: List<Habit> = [
  (7, :leisure, [:white_tee, :jeans, :sneakers]),
  (5, :leisure, [:breton, :cardigan, :jeans, :sneakers]),
  (3, :leisure, [:green_dress, :sneakers]),
  (2, :sport, [:hoodie, :shorts, :runners]),
  (1, :sport, [:tank, :shorts, :runners]),
  (1, :leisure, [:hoodie, :jeans, :sneakers]),
  (1, :leisure, [:olive_sweater, :jeans, :boots, :scarf, :hat]),
  (1, :leisure, [:flannel, :jeans, :boots, :hat]),
  (1, :going_out, [:party_dress, :black_heels, :evening_bag]),
  (1, :leisure, [:sundress, :sneakers, :day_bag]),
  (1, :going_out, [:pink_blouse, :lilac_skirt, :red_heels, :day_bag]),
]

// The diary ends yesterday, which leaves today for the visitor to log.
pub fn sample_wardrobe(today: Date) -> Wardrobe {
  var wardrobe = Wardrobe(), ids = List<Id>()
  for piece in Piece.all {
    garment = Garment {
      shape: piece.shape,
      color: piece.color,
      pattern: piece.pattern,
      nickname: piece.nickname,
    }

    ids.push(wardrobe.add(garment) catch _ { panic("two pieces have one name") })
  }

  var weekdays = shuffled(weekday_habits), weekends = shuffled(weekend_habits)
  for days_ago in 1..=day_count {
    day = today.plus_days(-days_ago) else break
    (occasion, pieces) = (if day.weekday() <= 5 { weekdays.pop() } else { weekends.pop() })
      else panic("the habits don't fill twelve weeks")
    wardrobe.log(day, pieces.map(piece => ids[Int(piece)]))
    wardrobe.set_occasion(day, occasion)
  }

  wardrobe.set_pinned(ids[Int(Piece.scarf)], true)
  wardrobe
}

fn shuffled(habits: [Habit]) -> List<(Occasion, List<Piece>)> {
  var outfits =
    habits.flat_map(((times, occasion, pieces)) => List.filled(times, (occasion, copy pieces)))
  var rng = random.new(7)
  rng.shuffle(edit outfits)
  outfits
}

test "the sample has twelve full weeks, whichever day it is" {
  for day in 1..=7 {
    today = Date.of(2027, 1, day) else panic("January has this day")
    diary = sample_wardrobe(today).diary
    expect diary.size == 84 and diary.keys().max() == today.plus_days(-1)
  }
}

test "the sample's weekdays are for work, and its weekends for the other occasions" {
  occasions = sample_wardrobe(Date { year: 2027, month: 3, day: 1 }).occasions
  expect occasions.all((day, occasion) => (occasion == :work) == (day.weekday() <= 5))
  expect Occasion.all.map(wanted => occasions.count((_, occasion) => occasion == wanted))
    == [60, 19, 2, 3]
}
