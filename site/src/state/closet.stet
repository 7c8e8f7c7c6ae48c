// The wardrobe, which is saved in the browser.
import json { Json }
import locale
import storage
import time { Date }
import ../rules/garment { Garment }
import ../rules/sample { sample_wardrobe }
import ../rules/wardrobe { Id, Wardrobe }
import ./today

data Saved { wardrobe: Wardrobe, is_sample: Bool = false }
Saved is Json

live store =
  storage.slot("wardrobe", Saved { wardrobe: sample_wardrobe(today.date), is_sample: true })

pub live wardrobe = @store.value.wardrobe

pub fn title(id: Id) -> Text { @wardrobe.garments[id].title() }

// The garments' names as a phrase, such as "Red hat, Blue jeans, and White tee".
pub fn titles(ids: [Id]) -> Text { locale.list(ids.map(id => title(id))) }

pub fn set_pinned(id: Id, is_pinned: Bool) {
  @store.change(saved => saved.wardrobe.set_pinned(id, is_pinned))
}

pub fn add(garment: Garment) -> Id { @store.change(saved => saved.wardrobe.add(garment)) }

pub fn describe(id: Id, garment: Garment) {
  @store.change(saved => saved.wardrobe.describe(id, garment))
}

pub fn delete(id: Id) { @store.change(saved => saved.wardrobe.delete(id)) }

pub fn log(day: Date, worn: [Id]) { @store.change(saved => saved.wardrobe.log(day, worn)) }
