// How hard the wind is blowing, which days it counts, and what that leaves. Only the strength and
// the choice of days are stored. The rest is worked out from them and the wardrobe, so it's always
// what that many gusts would do from a calm start.
import widgets/toasts
import ../rules/choice { Choice }
import ../rules/coverage { coverage_of, days_lost_to }
import ../rules/force { Force }
import ../rules/outcome { Outcome }
import ../rules/pace { Pace }
import ../rules/packing { packing_list }
import ../rules/turnover { Turnover }
import ../rules/wardrobe { Id, Wardrobe }
import ../rules/wind { blow_order }
import ./closet

var wanted: Size = 0
var gusts: Size = 0
pub var choice = Choice.everything()

// What was counted when she last looked, and its order.
var seen_wardrobe = Wardrobe()
var seen_order = List<Id>()

// How many times she has turned or calmed the wind.
var turn_count = 0

pub live is_narrowed = not @choice.is_everything()

// Everything below goes by this, and so never sees a day that doesn't count.
pub live counted = closet.wardrobe.narrowed_to(@choice)

pub live order = blow_order(@counted)
pub live coverage = coverage_of(@counted, @order)

// Pins can leave fewer garments to take than there were when the wind was set.
pub live dial: Size = min(@wanted, @order.size)
pub live strength: Size = min(@gusts, @order.size)

pub live now = Outcome(@counted, @order, @strength)
pub live survivors = packing_list(@counted, @now.remaining)
pub live next_to_go = @order.get(@strength)

pub live force = Force.at(@strength, @order.size)

task follow_closet {
  restart on closet.wardrobe, @choice

  // In a hidden tab, a message would come and go unread.
  while not Window.is_visible() { await Window.wait_for(["visibilitychange"]) }
  if closet.is_news { tell_of_turnover() }
  (@seen_wardrobe, @seen_order) = (@counted, @order)

  // The wind stays as low as pins have left it, or it would rise again by itself when one came out.
  (@wanted, @gusts) = (@dial, @strength)
}

// Both closets get the same number of gusts, so that turning the wind is never news.
fn tell_of_turnover() {
  was = Outcome(@seen_wardrobe, @seen_order, @gusts)
  turnover = Turnover(@seen_wardrobe, was, @counted, @now)
  message = turnover.message(@counted) else return

  // Later toasts never push a warning out.
  toasts.show(message, kind: :warning, duration: 10s + message.char_count() * 60ms)
}

// The wind at one time, for Undo to go back to.
pub type Reading { dial: Size, turn_count: Int }

pub fn reading() -> Reading { Reading { dial: @dial, turn_count: @turn_count } }

// Puts back the gusts that have been taken since, unless she has set the wind herself.
pub fn go_back_to(earlier: Reading) {
  if earlier.turn_count == @turn_count and earlier.dial > @wanted {
    (@wanted, @gusts) = (earlier.dial, earlier.dial)
  }
}

// The wind is calm at once, so there's no turnover to tell of.
pub fn pack_for(chosen: Choice) {
  claim never uses Storage

  if chosen == @choice { return }
  turn_to.stop()
  @turn_count += 1
  (@choice, @wanted, @gusts) = (chosen, 0, 0)
}

// The wind gets there by steps, so that garments are seen to leave and return in order.
pub action turn_to(setting: Int) {
  restart if running

  @turn_count += 1
  @wanted = setting.clamp(0, @order.size)
  @gusts = @strength
  pace = Pace { distance: (@wanted - @gusts).abs(), garment_count: @counted.garments.size }
  start = Clock.monotonic()
  while @gusts != @wanted {
    @gusts = pace.next_strength(@gusts, @wanted, Clock.monotonic() - start)
    await sleep(pace.pause())
  }
}

// How many days were covered before this gust and aren't after it. The first gust is number 0.
pub fn cost_of(gust: Size) -> Text { amount(days_lost_to(gust, @coverage), "day", "days") }

// The other days are given too, so that a coat that summer has no use for doesn't look unworn.
pub fn wear_of(id: Id) -> Text {
  days = @counted.days_worn(id)
  others = if @is_narrowed { closet.wardrobe.days_worn(id) - days } else { 0 }
  if days + others == 0 { return "never worn" }
  if not @is_narrowed { return "worn on {days.with_noun("day", "days")}" }
  "worn on {amount(days, "day that counts", "days that count")} and on {amount(others, "other", "others")}"
}

fn amount(count: Int, one: Str, many: Str) -> Text {
  if count == 0 { "no {many}" } else { count.with_noun(one, many) }
}
