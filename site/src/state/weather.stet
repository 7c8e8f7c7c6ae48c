// How hard the wind is blowing, and what that leaves. Only the strength is stored. The rest is
// worked out from it and the wardrobe, so it's always what that many gusts would do from a calm
// start.
import ../rules/coverage { coverage_of, days_lost_to }
import ../rules/force { Force }
import ../rules/outcome { Outcome }
import ../rules/pace { Pace }
import ../rules/packing { packing_list }
import ../rules/wind { blow_order }
import ./closet

var wanted: Size = 0
var gusts: Size = 0

pub live order = blow_order(closet.wardrobe)
pub live coverage = coverage_of(closet.wardrobe, @order)

// Pins can leave fewer garments to take than there were when the wind was set.
pub live dial: Size = min(@wanted, @order.size)
pub live strength: Size = min(@gusts, @order.size)

pub live now = Outcome(closet.wardrobe, @order, @strength)
pub live survivors = packing_list(closet.wardrobe, @now.remaining)
pub live next_to_go = @order.get(@strength)

pub live force = Force.at(@strength, @order.size)

// The wind stays that low, or it would rise again by itself when a pin came out.
task keep_within_reach {
  restart on @order.size

  (@wanted, @gusts) = (@dial, @strength)
}

// The wind gets there by steps, so that garments are seen to leave and return in order.
pub action turn_to(setting: Int) {
  restart if running

  @wanted = setting.clamp(0, @order.size)
  @gusts = @strength
  pace = Pace { distance: (@wanted - @gusts).abs(), garment_count: closet.wardrobe.garments.size }
  start = Clock.monotonic()
  while @gusts != @wanted {
    @gusts = pace.next_strength(@gusts, @wanted, Clock.monotonic() - start)
    await sleep(pace.pause())
  }
}

// How many days were covered before this gust and aren't after it. The first gust is number 0.
pub fn cost_of(gust: Size) -> Text {
  days = days_lost_to(gust, @coverage)
  if days == 0 { "no days" } else { days.with_noun("day", "days") }
}
