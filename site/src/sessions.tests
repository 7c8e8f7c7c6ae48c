// Closets that are drawn at random, with the whole page compared with the model.
import random
import test_tabs
import ./fixtures { set_wind }
import ./model { Closet, Model, Piece }
import ./read_back { diary_span, expect_page_shows, open_closet }
import ./rules/garment { Color, Shape }

with test_tabs

// A run takes seconds in Chromium, so the gate tries only these. Raise it for a longer search.
const seed_count = 12

// With so few looks, garments often share a shape or a color, and a name is sometimes taken.
const shapes: List<Shape> = [:tee, :coat, :jeans, :boots, :hat]
const colors: List<Color> = [:red, :navy, :white]

// A small closet's outfits often overlap and tie. Its ids have gaps, as after deletions.
fn drawn_closet(edit rng: random.Rng) -> Closet {
  var closet = Closet {}
  var looks = shapes.flat_map(shape => colors.map(color => (shape, color)))
  rng.shuffle(edit looks)
  for (shape, color) in looks[..3 + rng.below(5)] {
    closet.pieces.push(Piece { id: closet.next_id, shape, color, is_pinned: rng.below(5) == 0 })
    closet.next_id += 1 + rng.below(2)
  }

  for count in 0..diary_span {
    var ids = closet.pieces.map(piece => piece.id)
    rng.shuffle(edit ids)
    closet.log(count, ids[..rng.below(4)])
  }

  closet
}

test "a drawn closet is shown rightly at every strength, up and down" {
  set_time_limit(4m)
  var rng = random.new(u64(each(0..seed_count)))
  var model = Model { closet: drawn_closet(edit rng) }
  tab = open_closet(model.closet)
  strongest = model.closet.strongest_wind()
  expect_page_shows(tab, model)
  for step in 1..=2 * strongest {
    model.turn_to(strongest - (strongest - step).abs())
    set_wind(tab, model.wind)
    expect_page_shows(tab, model)
  }
}
