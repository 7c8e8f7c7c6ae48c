// How hard the wind is blowing, and what that leaves. Only the strength is stored. The rest is
// worked out from it and the wardrobe, so it's always what that many gusts would do from a calm
// start.
import widgets/toasts
import ../rules/coverage { coverage_of, days_lost_to }
import ../rules/force { Force }
import ../rules/outcome { Outcome }
import ../rules/pace { Pace }
import ../rules/packing { packing_list }
import ../rules/turnover { Turnover }
import ../rules/wardrobe { Id, Wardrobe }
import ../rules/wind { blow_order }
import ./closet

var wanted: Size = 0
var gusts: Size = 0

// The closet as she last saw it, and its order.
var seen_wardrobe = Wardrobe()
var seen_order = List<Id>()

pub live order = blow_order(closet.wardrobe)
pub live coverage = coverage_of(closet.wardrobe, @order)

// Pins can leave fewer garments to take than there were when the wind was set.
pub live dial: Size = min(@wanted, @order.size)
pub live strength: Size = min(@gusts, @order.size)

pub live now = Outcome(closet.wardrobe, @order, @strength)
pub live survivors = packing_list(closet.wardrobe, @now.remaining)
pub live next_to_go = @order.get(@strength)

pub live force = Force.at(@strength, @order.size)

task follow_closet {
  restart on closet.wardrobe

  // In a hidden tab, a message would come and go unread.
  while not Window.is_visible() { await Window.wait_for(["visibilitychange"]) }
  if closet.is_news { tell_of_turnover() }
  (@seen_wardrobe, @seen_order) = (closet.wardrobe, @order)

  // The wind stays as low as pins have left it, or it would rise again by itself when one came out.
  (@wanted, @gusts) = (@dial, @strength)
}

// Both closets get the same number of gusts, so that turning the wind is never news.
fn tell_of_turnover() {
  was = Outcome(@seen_wardrobe, @seen_order, @gusts)
  turnover = Turnover(@seen_wardrobe, was, closet.wardrobe, @now)
  message = turnover.message(closet.wardrobe) else return

  // Later toasts never push a warning out.
  toasts.show(message, kind: :warning, duration: 10s + message.char_count() * 60ms)
}

// The wind gets there by steps, so that garments are seen to leave and return in order.
pub action turn_to(setting: Int) {
  restart if running

  @wanted = setting.clamp(0, @order.size)
  @gusts = @strength
  pace = Pace { distance: (@wanted - @gusts).abs(), garment_count: closet.wardrobe.garments.size }
  start = Clock.monotonic()
  while @gusts != @wanted {
    @gusts = pace.next_strength(@gusts, @wanted, Clock.monotonic() - start)
    await sleep(pace.pause())
  }
}

// How many days were covered before this gust and aren't after it. The first gust is number 0.
pub fn cost_of(gust: Size) -> Text {
  days = days_lost_to(gust, @coverage)
  if days == 0 { "no days" } else { days.with_noun("day", "days") }
}
