// The menu on a garment's card that merges it into another.
import icons { Icon }
import widgets/dialog
import widgets/menus
import ../art/drawing { Picture }
import ../rules/snapshot { Snapshot }
import ../rules/wardrobe { Id }
import ../state/changes { Refused }
import ../state/closet

pub view MergeMenu(id: Id) {
  live others =
    closet.wardrobe.garments.keys().filter(other => closet.wardrobe.can_merge(id, other))

  <menus.Menu popup_label="Merge {closet.title(id)} into" disabled={@others.is_empty()}>
    view label() { <Icon name={icons.merge}/>"Merge into…" }
    for other in closet.wardrobe.in_order(Set.of(@others)) {
      <menus.MenuItem on.click={ask_to_merge(id, other)}>
        <span class="candidate">
          <Picture garment={closet.wardrobe.garments[other]}/>
          {closet.title(other)}
        </span>
      </menus.MenuItem>
    }
  </menus.Menu>
}

// This is outside the card, which closes for the question.
action ask_to_merge(gone: Id, kept: Id) {
  skip if running

  menus.close_popover()
  seen = copy closet.current
  if not await confirm_merging(gone, kept, seen) { return }
  await changes.merge(gone, kept, seen) catch Refused(_) {}
}

pub fn confirm_merging(gone: Id, kept: Id, seen: Snapshot) -> Bool {
  claim if result { dialog.confirm returned true }

  wardrobe = seen.wardrobe
  (first, second) = (wardrobe.garments[gone].title(), wardrobe.garments[kept].title())
  days = wardrobe.days_worn(gone)
  var detail = "“{second}” stays, and “{first}” goes. "
  if days == 0 {
    detail += "In the diary, no days will change."
  } else {
    detail += "In the diary, {days.with_noun("day", "days")} will change to “{second}”."
  }

  if wardrobe.pinned.has(gone) and not wardrobe.pinned.has(kept) {
    detail += " “{second}” will get the pin."
  }

  await dialog.confirm(
    "Merge “{first}” into “{second}”?",
    detail: detail,
    accept: "Merge",
    is_destructive: true,
  )
}
