// Every change to the closet is made here, and can be undone.
import storage
import time { Date }
import extra/undo { History }
import widgets/dialog
import ../rules/choice { Choice }
import ../rules/garment { Garment }
import ../rules/occasion { Occasion }
import ../rules/snapshot { Snapshot }
import ../rules/wardrobe { Id }
import ./closet
import ./messages
import ./news
import ./saving
import ./weather

// What each kind of change does to the wind, and whether she's told what the wind then took or
// gave back.
table Change | wind: WindEffect | is_news: Bool {
  add        | :calms           | false
  describe   | :stays           | true
  log        | :stays           | true
  label      | :stays           | true
  pin        | :may_drop        | true
  unpin      | :stays           | true
  delete     | :may_drop        | true
  merge      | :may_drop        | true
  replace    | :starts_over     | false
  undo       | :goes_back       | false
  redo       | :stays           | false
  other_tab  | :stays           | true
}

// Whichever it is, a wind that has more gusts than there are garments to take loses the spare ones.
type WindEffect =
  // The same number of gusts blows again from calm.
  | stays
  // Likewise, but the change leaves one garment fewer to take, so Undo may have a gust to put back.
  | may_drop
  // If the change that's undone was a `may_drop`, the wind gets back the gusts that it lost.
  | goes_back
  // A new garment has never been worn, so any wind at all would take it before it was seen.
  | calms
  // The wind calms, and every day counts again.
  | starts_over

// A change that she made, and the wind just before it was made or last redone.
data Step { change: Change, wind_before: weather.Reading }

// A closet that Undo or Redo can bring back, and the step that led to it.
data Version { snapshot: Snapshot, reached_by: Step? }

pub const max_undo_steps = 100

var history = History<Version>.new(max_steps: max_undo_steps)
var step_to_undo: Step? = none
var latest_change: Change? = none

pub live can_undo = @history.can_undo()
pub live can_redo = @history.can_redo()

// Every change ends here. This and the task below do what the table says.
fn pass_to_wind(change: Change) {
  @latest_change = change
  match change.wind {
    :stays | :may_drop => {}
    :goes_back => if @step_to_undo is some(step) and step.change.wind == :may_drop {
      weather.go_back_to(step.wind_before)
    }
    :calms => weather.turn_to(0)
    :starts_over => {
      weather.pack_for(Choice.everything())
      weather.turn_to(0)
    }
  }
}

task follow_closet {
  restart on closet.wardrobe, weather.choice

  // In a hidden tab, a message would come and go unread.
  while not Window.is_visible() { await Window.wait_for(["visibilitychange"]) }
  if @latest_change is some(change) and change.is_news { news.tell() }
  news.mark_as_seen()
  weather.drop_spare_gusts()
}

pub type Found = readable | unreadable

// Reads the storage again, since a tab that was asleep may have missed another's save. Such a save
// wins: it drops any unsaved changes here, and ends Undo and Redo, which would erase it.
pub fn sync_with_storage() -> ignorable Found {
  if saving.adopt_outside_save() {
    @history.clear()
    pass_to_wind(:other_tab)
  }

  if saving.is_unreadable { :unreadable } else { :readable }
}

live other_tabs = storage.watch(saving.storage_key, on.outside_change: sync_with_storage())

// A change fails with this if it wasn't made, and she knows why. Either she'd rather keep a saved
// closet that couldn't be read, or the closet is no longer the one that she saw. A change that's
// made but can't be saved isn't refused. It stays in this tab, and she's warned.
pub data Refused {}

// A new garment suits any closet, so this needn't be the one that she saw.
pub fn add(garment: Garment) -> Id { await make(:add, it => it.wardrobe.add(garment)) }

pub fn describe(id: Id, garment: Garment) {
  await make_as_seen(:describe, copy closet.current, it => it.wardrobe.describe(id, garment))
}

pub fn log(day: Date, worn: [Id], occasion: Occasion?) {
  await make_as_seen(:log, copy closet.current, it => {
    it.wardrobe.log(day, worn)
    it.wardrobe.set_occasion(day, occasion)
  })
}

// Here and below, `seen` is the closet that she was asked about.
pub fn replace_with(other: Snapshot, seen: Snapshot) {
  await make_as_seen(:replace, seen, (edit it) => it = other)
}

pub fn label(choice: Choice, occasion: Occasion, seen: Snapshot) {
  await make_as_seen(:label, seen, it => it.wardrobe.label(choice, occasion))
}

pub fn merge(gone: Id, kept: Id, seen: Snapshot) {
  await make_as_seen(:merge, seen, it => it.wardrobe.merge(gone, kept))
}

// These two are actions, since the card or the editor that calls them has closed.
pub action delete(id: Id, seen: Snapshot) {
  queue if running

  await make_as_seen(:delete, seen, it => it.wardrobe.delete(id)) catch Refused(_) {}
}

pub action set_pinned(id: Id, is_pinned: Bool) {
  queue if running

  await make_as_seen(
    if is_pinned { :pin } else { :unpin },
    copy closet.current,
    it => it.wardrobe.set_pinned(id, is_pinned),
  ) catch Refused(_) {}
}

data Outdated {}

// Another tab may have saved during a question, or without this one hearing. An id may then be
// another garment's, and a day or the whole closet may hold work that she didn't mean to replace.
fn make_as_seen<E>(change: Change, seen: Snapshot, apply: pure fn(edit Snapshot) fails E)
    fails E | Refused {
  await make(change, it => {
    if it != seen { fail Outdated {} }
    apply(edit it)
  }) catch Outdated(_) {
    messages.warn_below_figures(
      "The closet has just changed, perhaps in another tab, so nothing was saved. Have a look, and try again.",
      duration: 10s,
    )

    fail Refused {}
  }
}

fn make<R: Owned, E>(change: Change, apply: pure fn(edit Snapshot) -> R fails E) -> R
    fails E | Refused {
  if not await may_save() { fail Refused {} }
  var changed = copy closet.current
  answer = apply(edit changed)
  if changed != closet.current {
    @history.record(this_version())
    @step_to_undo = Step { change, wind_before: weather.reading() }
  }

  saving.save_or_warn(changed)
  pass_to_wind(change)
  answer
}

// While the saved closet can't be read, the sample stands in for it, and any save would replace it.
fn may_save() -> Bool {
  if sync_with_storage() == :readable { return true }

  // During the question, another tab may save a good closet, which this change wasn't meant for.
  await confirm_replacement() and sync_with_storage() == :unreadable
}

pub fn confirm_replacement() -> Bool {
  claim if result { dialog.confirm returned true }

  await dialog.confirm(
    "Replace your saved closet?",
    detail: "It couldn't be read, and this change would be saved over it. Undo won't bring it back, so you may want to download it first.",
    accept: "Replace it",
    decline: "Keep it",
    is_destructive: true,
  )
}

// Undo and Redo sync first. If another tab has saved, that leaves no step to take, and so its days
// are spared.
pub fn undo() {
  if sync_with_storage() == :unreadable { return }
  var version = this_version()
  if @history.undo(edit version) { restore(version, :undo) }
}

pub fn redo() {
  if sync_with_storage() == :unreadable { return }
  var version = this_version()
  if not @history.redo(edit version) { return }
  if edit version.reached_by is some(step) { step.wind_before = weather.reading() }
  restore(version, :redo)
}

fn this_version() -> Version {
  Version { snapshot: closet.current, reached_by: @step_to_undo }
}

fn restore(version: Version, change: Change) {
  saving.save_or_warn(version.snapshot)
  pass_to_wind(change)
  @step_to_undo = version.reached_by
}
