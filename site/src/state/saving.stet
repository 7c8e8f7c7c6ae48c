// Keeps the closet in the browser's storage, or in this tab alone while it can't be saved.
import json
import storage
import widgets/toasts
import ../rules/snapshot { Snapshot }
import ../rules/wardrobe { Wardrobe }
import ./closet { hear_other_tab }

const storage_key = "wardrobe"

// What was in the storage when this tab last looked or saved.
var text = saved_text()
var stored = decoded(@text)

var unsaved: Snapshot? = none

// A slot stops following other tabs once a save has failed, so this one only writes. It keeps a
// copy of any text that it replaces and couldn't read in full.
live slot = storage.slot(storage_key, Snapshot { wardrobe: Wardrobe() }, shows_notice: false)

live other_tabs = storage.watch(storage_key, on.outside_change: read_again())

pub live latest = if @unsaved is none { @stored } else { @unsaved }
pub live is_unreadable = @text is not none and @latest is none

// What's in the browser's storage, whether or not it can be read.
pub fn saved_text() -> Text? { Storage.get(:local, storage_key) }

fn decoded(text: Text?) -> Snapshot? { json.try_decode<Snapshot>(try text) }

// Whatever another tab has saved takes the place of this one's closet.
pub fn read_again() {
  found = saved_text()
  if found == @text { return }
  (@text, @stored) = (found, decoded(found))
  if @unsaved is not none {
    // Clearing the storage isn't a save, and leaves this tab with the only closet that she has.
    if found is none { return }
    forget_unsaved()
    toasts.show(
      "Another tab saved first, so your unsaved changes were dropped.",
      kind: :error,
      duration: 0s,
    )
  }

  hear_other_tab()
}

// This replaces whatever is saved, so call `read_again` first.
pub fn save_or_warn(closet: Snapshot) {
  if @stored != closet {
    @slot.set(closet)
    if @slot.has_failed {
      @unsaved = closet
      return warn_of_unsaved()
    }

    (@text, @stored) = (saved_text(), closet)
  }

  forget_unsaved()
}

fn forget_unsaved() {
  @unsaved = none
  warn_of_unsaved.stop()
}

// Only a toast that has a button goes when its action is stopped.
action warn_of_unsaved() {
  restart if running

  _ = await toasts.show_with_button(
    "Your changes couldn't be saved on this device. Make room or download a backup, or they'll be lost when you leave.",
    "OK",
    kind: :error,
    duration: 0s,
  )
}
