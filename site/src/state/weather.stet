// How hard the wind is blowing, which days it counts, and what that leaves. What's left is always
// worked out afresh from the closet, so it's what that many gusts would do from a calm start.
// None of this is saved.
import ../rules/choice { Choice }
import ../rules/coverage { coverage_of }
import ../rules/force { Force }
import ../rules/outcome { Outcome }
import ../rules/pace { Pace }
import ../rules/wind { blow_order }
import ./closet

pub var choice = Choice.everything()
pub live is_narrowed = not @choice.is_everything()

// Everything below goes by this, and so never sees a day that doesn't count.
pub live counted = closet.wardrobe.narrowed_to(@choice)

pub live order = blow_order(@counted)
pub live coverage = coverage_of(@counted, @order)

// The setting is the number of gusts that the slider shows. The strength is how many have blown so
// far, and differs only while the wind is on its way there.
pub live setting: Size = min(@uncapped_setting, @order.size)
pub live strength: Size = min(@uncapped_strength, @order.size)

// A change can leave fewer garments to take than there are gusts. These still have the spare ones,
// until `drop_spare_gusts`.
var uncapped_setting: Size = 0
pub var uncapped_strength: Size = 0

// How many times the wind has been turned or calmed.
var turn_count = 0

pub live now = Outcome(@counted, @order, @strength)
pub live survivors = @counted.in_order(@now.remaining)
pub live next_to_go = @order.get(@strength)

pub live force = Force.at(@strength, @order.size)

// The wind gets there by steps, so that garments are seen to leave and return in order.
pub action turn_to(gusts: Int) {
  restart if running

  @turn_count += 1
  @uncapped_setting = gusts.clamp(0, @order.size)
  @uncapped_strength = @strength
  pace = Pace { distance: (@setting - @strength).abs(), garment_count: @counted.garments.size }
  start = Clock.monotonic()
  while @uncapped_strength != @uncapped_setting {
    elapsed = Clock.monotonic() - start
    @uncapped_strength = pace.next_strength(@uncapped_strength, @uncapped_setting, elapsed)
    await sleep(pace.pause())
  }
}

// The wind is calm at once, so there's no news to tell.
pub fn pack_for(chosen: Choice) {
  claim never uses Storage

  if chosen == @choice { return }
  turn_to.stop()
  @turn_count += 1
  (@choice, @uncapped_setting, @uncapped_strength) = (chosen, 0, 0)
}

// The wind stays as low as pins have left it, or it would rise again by itself when one came out.
pub fn drop_spare_gusts() {
  (@uncapped_setting, @uncapped_strength) = (@setting, @strength)
}

// The wind at one time, for Undo to go back to.
pub type Reading { setting: Size, turn_count: Int }

pub fn reading() -> Reading { Reading { setting: @setting, turn_count: @turn_count } }

// Puts back the gusts that have been dropped since, unless the wind has been turned or calmed.
pub fn go_back_to(earlier: Reading) {
  if earlier.turn_count == @turn_count and earlier.setting > @uncapped_setting {
    (@uncapped_setting, @uncapped_strength) = (earlier.setting, earlier.setting)
  }
}
