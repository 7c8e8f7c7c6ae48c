// Keeps the closet in the browser's storage, or in this tab alone while it can't be saved.
import json
import storage
import widgets/toasts
import ../rules/snapshot { Snapshot }
import ../rules/wardrobe { Wardrobe }

pub const storage_key = "wardrobe"

// What was in the storage when this tab last looked or saved.
var text = saved_text()
var stored = decoded(@text)

// The closet that this tab holds because saving it failed.
var unsaved: Snapshot? = none

// A slot stops following other tabs once a save has failed, so this one only writes. It keeps a
// copy of any text that it replaces and couldn't read in full.
live slot = storage.slot(storage_key, Snapshot { wardrobe: Wardrobe() }, shows_notice: false)

pub live latest = if @unsaved is none { @stored } else { @unsaved }

// Whether the storage held a damaged closet at that last look, and this tab has no other to show.
pub live is_unreadable = @text is not none and @latest is none

// What's in the browser's storage, whether or not it can be read.
pub fn saved_text() -> Text? { Storage.get(:local, storage_key) }

fn decoded(text: Text?) -> Snapshot? { json.try_decode<Snapshot>(try text) }

// Whatever another tab has saved takes the place of this one's closet, and this returns whether
// anything did. Undo has to end then, so call `changes.sync_with_storage`, which does both.
pub fn adopt_outside_save() -> Bool {
  found = saved_text()
  if found == @text { return false }
  (@text, @stored) = (found, decoded(found))
  if @unsaved is not none {
    // Clearing the storage isn't a save, and leaves this tab with the only closet that she has.
    if found is none { return false }
    forget_unsaved()
    toasts.show(
      "Another tab saved first, so your unsaved changes were dropped.",
      kind: :error,
      duration: 0s,
    )
  }

  true
}

// This replaces whatever is saved, so call `changes.sync_with_storage` first.
pub fn save_or_warn(closet: Snapshot) {
  if @stored != closet {
    @slot.set(closet)
    if @slot.has_failed {
      @unsaved = closet
      return warn_of_unsaved()
    }

    (@text, @stored) = (saved_text(), closet)
  }

  forget_unsaved()
}

fn forget_unsaved() {
  @unsaved = none
  warn_of_unsaved.stop()
}

// Only a toast that has a button goes when its action is stopped.
action warn_of_unsaved() {
  restart if running

  _ = await toasts.show_with_button(
    "Your changes couldn't be saved on this device. Make room or download a backup, or they'll be lost when you leave.",
    "OK",
    kind: :error,
    duration: 0s,
  )
}
