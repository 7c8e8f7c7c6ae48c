// The wardrobe, which is saved in the browser. Every change to it is made here, and can be undone.
import json { Json }
import locale
import storage
import time { Date }
import extra/undo { History }
import widgets/dialog
import ../rules/garment { Garment }
import ../rules/sample { sample_wardrobe }
import ../rules/wardrobe { Id, Wardrobe }
import ./today

// A backup file holds the same.
pub data Saved { wardrobe: Wardrobe, is_sample: Bool = false }
pub Saved is Json

const storage_key = "wardrobe"

var history = History<Saved>.new(max_steps: 100)

// The history is dropped when another tab saves, since Undo would erase that tab's work.
live store = storage.slot(storage_key, sample(), on.outside_change: @history.clear())

pub live saved = @store.value
pub live wardrobe = @saved.wardrobe
pub live is_unreadable = @store.is_unreadable
pub live can_undo = @history.can_undo()
pub live can_redo = @history.can_redo()

pub fn sample() -> Saved {
  Saved { wardrobe: sample_wardrobe(today.date), is_sample: true }
}

// What's in the browser's storage, whether or not it can be read.
pub fn saved_text() -> Text? { Storage.get(:local, storage_key) }

// This looks at what's saved now, since a tab that was asleep may have missed another's work.
pub fn has_work_to_lose() -> Bool {
  @store.read_again()
  not @wardrobe.garments.is_empty() and @saved != sample()
}

pub fn title(id: Id) -> Text { @wardrobe.garments[id].title() }

// The garments' names as a phrase, such as "Red hat, Blue jeans, and White tee".
pub fn titles(ids: [Id]) -> Text { locale.list(ids.map(id => title(id))) }

// A change fails with this if she'd rather keep a saved closet that couldn't be read.
pub data Declined {}

pub fn add(garment: Garment) -> Id { await change(it => it.wardrobe.add(garment)) }
pub fn describe(id: Id, garment: Garment) { await change(it => it.wardrobe.describe(id, garment)) }
pub fn log(day: Date, worn: [Id]) { await change(it => it.wardrobe.log(day, worn)) }
pub fn replace_with(other: Saved) { await change((edit it) => it = other) }

// These two are actions, since the card or the editor that calls them has closed.
pub action delete(id: Id) {
  queue if running

  await change(it => it.wardrobe.delete(id)) catch Declined(_) {}
}

pub action set_pinned(id: Id, is_pinned: Bool) {
  queue if running

  await change(it => it.wardrobe.set_pinned(id, is_pinned)) catch Declined(_) {}
}

fn change<R: Owned, E>(make_change: pure fn(edit Saved) -> R fails E) -> R fails E | Declined {
  if not await may_save() { fail Declined {} }
  before = copy @saved
  answer = @store.change(it => make_change(edit it))
  if @saved != before { @history.record(before) }
  answer
}

// While the saved closet can't be read, the sample stands in for it, and any save would replace it.
fn may_save() -> Bool {
  if not is_damaged() { return true }

  // During the question, another tab may save a good closet, which this change wasn't meant for.
  await confirm_replacement() and is_damaged()
}

pub fn confirm_replacement() -> Bool {
  claim if result { dialog.confirm returned true }

  await dialog.confirm(
    "Replace your saved closet?",
    detail: "It couldn't be read, and this change would be saved over it. Undo won't bring it back, so you may want to download it first.",
    accept: "Replace it",
    decline: "Keep it",
    is_destructive: true,
  )
}

pub fn is_damaged() -> Bool {
  @store.read_again()
  @store.is_unreadable
}

pub fn undo() {
  if is_damaged() { return }
  var restored = copy @saved
  if @history.undo(edit restored) { @store.set(restored) }
}

pub fn redo() {
  if is_damaged() { return }
  var restored = copy @saved
  if @history.redo(edit restored) { @store.set(restored) }
}
