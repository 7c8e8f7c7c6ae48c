// Tells her which garments the wind has newly taken, and which have come back.
import ../rules/outcome { Outcome }
import ../rules/turnover { Turnover }
import ../rules/wardrobe { Id, Wardrobe }
import ./messages
import ./weather

// What was counted when she last looked, and its order.
var seen_wardrobe = Wardrobe()
var seen_order = List<Id>()

pub fn mark_as_seen() {
  (@seen_wardrobe, @seen_order) = (weather.counted, weather.order)
}

// Both closets get the same number of gusts, so that turning the wind is never news.
pub fn tell() {
  was = Outcome(@seen_wardrobe, @seen_order, weather.uncapped_strength)
  turnover = Turnover(@seen_wardrobe, was, weather.counted, weather.now)
  message = turnover.message(weather.counted) else return
  messages.warn_below_figures(message, duration: 10s + message.char_count() * 60ms)
}
