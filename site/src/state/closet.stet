// The closet that this tab shows. To change it, see changes.stet.
import locale
import ../rules/sample { sample_wardrobe }
import ../rules/snapshot { Snapshot }
import ../rules/wardrobe { Id }
import ./saving
import ./today

// After a failed save, this is ahead of what's saved.
pub live current = saving.latest else sample()
pub live wardrobe = @current.wardrobe

pub fn sample() -> Snapshot {
  Snapshot { wardrobe: sample_wardrobe(today.date), is_sample: true }
}

pub fn has_work_to_lose(seen: Snapshot) -> Bool {
  not seen.wardrobe.garments.is_empty() and seen != sample()
}

pub fn title(id: Id) -> Text { @wardrobe.garments[id].title() }

// The garments' names as a phrase, such as "Red hat, Blue jeans, and White tee".
pub fn titles(ids: [Id]) -> Text { locale.list(ids.map(id => title(id))) }
