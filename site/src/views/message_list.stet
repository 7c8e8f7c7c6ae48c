// The corner of the window where messages are shown.
import widgets/toasts { Kind, ToastList }
import ../state/messages

pub view MessageList() {
  <ToastList class="message-list">
    view icon(kind) { <Mark kind={kind}/> }
  </ToastList>
}

// Each message has one of these for as long as it shows, and the stylesheet looks for the mark.
view Mark(kind: Kind) {
  var is_below_figures = kind == :warning and messages.unmarked_count > 0

  task report {
    if @is_below_figures { messages.count_as_marked() }
  }

  if @is_below_figures { <span class="below-figures" hidden></span> }
}
