// The closet that this tab shows. Every change to it is made here, and can be undone.
import locale
import storage
import time { Date }
import extra/undo { History }
import widgets/dialog
import widgets/toasts
import ../rules/choice { Choice }
import ../rules/garment { Garment }
import ../rules/occasion { Occasion }
import ../rules/sample { sample_wardrobe }
import ../rules/snapshot { Snapshot }
import ../rules/wardrobe { Id, Wardrobe }
import ./news
import ./saving
import ./today
import ./weather

pub const max_undo_steps = 100

// A closet that Undo or Redo can bring back, with the `wind_before` that it had.
data Version { snapshot: Snapshot, wind_before: weather.Reading? }

var history = History<Version>.new(max_steps: max_undo_steps)

// If a pin, a deletion or a merge led to this closet, the wind just before it was made or redone.
// They leave fewer garments to take, and so can lower the wind.
var wind_before: weather.Reading? = none

// Whether she's to be told what the latest change did to the garments that have blown away.
var is_news = false

task follow_closet {
  restart on @wardrobe, weather.choice

  // In a hidden tab, a message would come and go unread.
  while not Window.is_visible() { await Window.wait_for(["visibilitychange"]) }
  if @is_news { news.tell() }
  news.mark_as_seen()
  weather.drop_spare_gusts()
}

// After a failed save, this is ahead of what's saved.
pub live current = saving.latest else sample()
pub live wardrobe = @current.wardrobe
pub live can_undo = @history.can_undo()
pub live can_redo = @history.can_redo()

pub fn sample() -> Snapshot {
  Snapshot { wardrobe: sample_wardrobe(today.date), is_sample: true }
}

pub type Found = readable | unreadable

// Reads the storage again, since a tab that was asleep may have missed another's save. Such a save
// wins: it drops any unsaved changes here, and ends Undo and Redo, which would erase it.
pub fn sync_with_storage() -> ignorable Found {
  if saving.adopt_outside_save() {
    @history.clear()
    @is_news = true
  }

  if saving.is_unreadable { :unreadable } else { :readable }
}

live other_tabs = storage.watch(saving.storage_key, on.outside_change: sync_with_storage())

pub fn has_work_to_lose(seen: Snapshot) -> Bool {
  not seen.wardrobe.garments.is_empty() and seen != sample()
}

pub fn title(id: Id) -> Text { @wardrobe.garments[id].title() }

// The garments' names as a phrase, such as "Red hat, Blue jeans, and White tee".
pub fn titles(ids: [Id]) -> Text { locale.list(ids.map(id => title(id))) }

// A change fails with this if it wasn't made, and she knows why. Either she'd rather keep a saved
// closet that couldn't be read, or the closet is no longer the one that she saw. A change
// that's made but can't be saved isn't refused. It stays in this tab, and she's warned.
pub data Refused {}

// A new garment suits any closet, so this needn't be the one that she saw.
pub fn add(garment: Garment) -> Id { await change(it => it.wardrobe.add(garment), is_quiet: true) }

pub fn describe(id: Id, garment: Garment) {
  await change_as_seen(copy @current, it => it.wardrobe.describe(id, garment))
}

pub fn log(day: Date, worn: [Id], occasion: Occasion?) {
  await change_as_seen(copy @current, it => {
    it.wardrobe.log(day, worn)
    it.wardrobe.set_occasion(day, occasion)
  })
}

// Here and below, `seen` is the closet that she was asked about.
pub fn replace_with(other: Snapshot, seen: Snapshot) {
  await change_as_seen(seen, (edit it) => it = other, is_quiet: true)
}

pub fn label(choice: Choice, occasion: Occasion, seen: Snapshot) {
  await change_as_seen(seen, it => it.wardrobe.label(choice, occasion))
}

pub fn merge(gone: Id, kept: Id, seen: Snapshot) {
  await change_as_seen(seen, it => it.wardrobe.merge(gone, kept), can_take_gusts: true)
}

// These two are actions, since the card or the editor that calls them has closed.
pub action delete(id: Id, seen: Snapshot) {
  queue if running

  await change_as_seen(seen, it => it.wardrobe.delete(id), can_take_gusts: true) catch Refused(_) {}
}

pub action set_pinned(id: Id, is_pinned: Bool) {
  queue if running

  await change_as_seen(
    copy @current,
    it => it.wardrobe.set_pinned(id, is_pinned),
    can_take_gusts: is_pinned,
  ) catch Refused(_) {}
}

data Outdated {}

// Another tab may have saved during a question, or without this one hearing. An id may then be
// another garment's, and a day or the whole closet may hold work that she didn't mean to replace.
fn change_as_seen<E>(
  seen: Snapshot,
  make_change: pure fn(edit Snapshot) fails E,
  is_quiet: Bool = false,
  can_take_gusts: Bool = false,
) fails E | Refused {
  await change(
    it => {
      if it != seen { fail Outdated {} }
      make_change(edit it)
    },
    is_quiet: is_quiet,
    can_take_gusts: can_take_gusts,
  ) catch Outdated(_) {
    toasts.show(
      "The closet has just changed, perhaps in another tab, so nothing was saved. Have a look, and try again.",
      kind: :warning,
      duration: 10s,
    )

    fail Refused {}
  }
}

fn change<R: Owned, E>(
  make_change: pure fn(edit Snapshot) -> R fails E,
  is_quiet: Bool = false,
  can_take_gusts: Bool = false,
) -> R fails E | Refused {
  if not await may_save() { fail Refused {} }
  var changed = copy @current
  answer = make_change(edit changed)
  if changed != @current {
    @history.record(this_version())
    @wind_before = if can_take_gusts { weather.reading() } else { none }
    @is_news = not is_quiet
  }

  saving.save_or_warn(changed)
  answer
}

// While the saved closet can't be read, the sample stands in for it, and any save would replace it.
fn may_save() -> Bool {
  if sync_with_storage() == :readable { return true }

  // During the question, another tab may save a good closet, which this change wasn't meant for.
  await confirm_replacement() and sync_with_storage() == :unreadable
}

pub fn confirm_replacement() -> Bool {
  claim if result { dialog.confirm returned true }

  await dialog.confirm(
    "Replace your saved closet?",
    detail: "It couldn't be read, and this change would be saved over it. Undo won't bring it back, so you may want to download it first.",
    accept: "Replace it",
    decline: "Keep it",
    is_destructive: true,
  )
}

// Undo and Redo sync first. If another tab has saved, that leaves no step to take, and so its days
// are spared.
pub fn undo() {
  if sync_with_storage() == :unreadable { return }
  var version = this_version()
  if not @history.undo(edit version) { return }
  if @wind_before is some(wind) { weather.go_back_to(wind) }
  restore(version)
}

pub fn redo() {
  if sync_with_storage() == :unreadable { return }
  var version = this_version()
  if not @history.redo(edit version) { return }
  if version.wind_before is not none { version.wind_before = weather.reading() }
  restore(version)
}

fn this_version() -> Version { Version { snapshot: @current, wind_before: @wind_before } }

fn restore(version: Version) {
  saving.save_or_warn(version.snapshot)
  @wind_before = version.wind_before
  @is_news = false
}
