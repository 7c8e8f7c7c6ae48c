// The wardrobe, which is saved in the browser.
import json { Json }
import storage
import ../rules/sample { sample_wardrobe }
import ../rules/wardrobe { Wardrobe }
import ./today

data Saved { wardrobe: Wardrobe, is_sample: Bool = false }
Saved is Json

live store =
  storage.slot("wardrobe", Saved { wardrobe: sample_wardrobe(today.date), is_sample: true })

pub live wardrobe = @store.value.wardrobe
