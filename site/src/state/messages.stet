// Warnings that start below the wind's figures. Any other message is a plain `toasts.show`.
import widgets/toasts

// A toast can't be given a class, so views/message_list.stet marks each of these as it's drawn.
// This is how many are waiting for that.
pub var unmarked_count = 0

// Later messages never push a warning out, so it mustn't hide the figures that have just changed.
pub fn warn_below_figures(text: Str, duration: Duration = 5s) {
  toasts.show(text, kind: :warning, duration: duration)
  @unmarked_count += 1
}

pub fn count_as_marked() { @unmarked_count -= 1 }
