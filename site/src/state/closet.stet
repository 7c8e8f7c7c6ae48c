// The wardrobe, which is saved in the browser. Every change to it is made here, and can be undone.
import json { Json }
import locale
import storage
import time { Date }
import extra/undo { History }
import ../rules/garment { Garment }
import ../rules/sample { sample_wardrobe }
import ../rules/wardrobe { Id, Wardrobe }
import ./today

// A backup file holds the same.
pub data Saved { wardrobe: Wardrobe, is_sample: Bool = false }
pub Saved is Json

var history = History<Saved>.new(max_steps: 100)

// The history is dropped when another tab saves, since Undo would erase that tab's work.
live store = storage.slot("wardrobe", sample(), on.outside_change: @history.clear())

pub live saved = @store.value
pub live wardrobe = @saved.wardrobe
pub live is_unreadable = @store.is_unreadable
pub live can_undo = @history.can_undo()
pub live can_redo = @history.can_redo()

pub fn sample() -> Saved {
  Saved { wardrobe: sample_wardrobe(today.date), is_sample: true }
}

pub fn title(id: Id) -> Text { @wardrobe.garments[id].title() }

// The garments' names as a phrase, such as "Red hat, Blue jeans, and White tee".
pub fn titles(ids: [Id]) -> Text { locale.list(ids.map(id => title(id))) }

pub fn add(garment: Garment) -> Id { change(it => it.wardrobe.add(garment)) }
pub fn describe(id: Id, garment: Garment) { change(it => it.wardrobe.describe(id, garment)) }
pub fn delete(id: Id) { change(it => it.wardrobe.delete(id)) }
pub fn set_pinned(id: Id, is_pinned: Bool) { change(it => it.wardrobe.set_pinned(id, is_pinned)) }
pub fn log(day: Date, worn: [Id]) { change(it => it.wardrobe.log(day, worn)) }
pub fn replace_with(other: Saved) { change((edit it) => it = other) }

fn change<R: Owned, E>(make_change: pure fn(edit Saved) -> R fails E) -> R fails E {
  @store.read_again()
  before = copy @saved
  answer = @store.change(it => make_change(edit it))
  if @saved != before { @history.record(before) }
  answer
}

pub fn undo() {
  @store.read_again()
  var restored = copy @saved
  if @history.undo(edit restored) { @store.set(restored) }
}

pub fn redo() {
  @store.read_again()
  var restored = copy @saved
  if @history.redo(edit restored) { @store.set(restored) }
}
