import random
import test_tabs
import ./fixtures { days_ago, figures, hanging, open_with, set_wind }
import ./rules/garment { Color, Garment, Pattern, Shape }
import ./rules/wardrobe { Wardrobe }

with test_tabs

// Low numbers are worn most, as favorites are.
fn crowded_closet() -> Wardrobe {
  var wardrobe = Wardrobe(), rng = random.new(1)
  for i in 0..150 {
    wardrobe.add(Garment {
      shape: Shape.all[i % 21],
      color: Color.all[i % 19],
      pattern: Pattern.all[i % 5],
    })
  }

  for count in 1..=730 {
    wardrobe.log(days_ago(count), List.filled_by(4, _ => 1 + rng.below(1 + rng.below(150))))
  }

  wardrobe
}

test "a crowded closet with two years of diary adds up" {
  set_time_limit(4m)
  wardrobe = crowded_closet()
  tab = open_with(wardrobe)
  set_wind(tab, 12)
  left = hanging(tab)
  covered =
    wardrobe.diary.count((_, outfit) => outfit.all(id => left.has(wardrobe.garments[id].title())))
  expect left.size == 138 and covered < 730
  expect figures(tab)
    == ["138 of 150 garments left", "{covered * 100 / 730}% {covered} of 730 days covered"]
}
