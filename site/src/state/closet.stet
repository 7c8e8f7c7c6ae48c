// The wardrobe, which is saved in the browser.
import json { Json }
import locale
import storage
import ../rules/sample { sample_wardrobe }
import ../rules/wardrobe { Id, Wardrobe }
import ./today

data Saved { wardrobe: Wardrobe, is_sample: Bool = false }
Saved is Json

live store =
  storage.slot("wardrobe", Saved { wardrobe: sample_wardrobe(today.date), is_sample: true })

pub live wardrobe = @store.value.wardrobe

// The garments' names as a phrase, such as "Red hat, Blue jeans, and White tee".
pub fn titles(ids: [Id]) -> Text { locale.list(ids.map(id => @wardrobe.garments[id].title())) }
