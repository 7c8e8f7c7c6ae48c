// Each way to change the closet, for the tests that try them all. They suit the small wardrobe
// and the ten days. All but labeling suit the sample too, in which every day has its occasion.
import test_tabs { BrowserTab, css, role }
import ./closets { backup_of, small_wardrobe }
import ./driving { day_cell, on_line, open_backup }

pub type Change =
  | pin
  | add
  | edit_garment
  | delete
  | merge
  | log
  | clear_day
  | label
  | empty
  | sample
  | backup

pub fn attempt(tab: BrowserTab, change: Change) {
  presses: List<Text> = match change {
    :pin => [on_line("White tee"), "Pin to the line"]
    :add => ["Add a garment", "Hang it up"]
    :edit_garment => [on_line("White tee"), "Edit", "Pink", "Save"]
    :delete => [on_line("White tee"), "Edit", "Delete", "Delete it"]
    :merge => [on_line("Blue jeans"), "Merge into…", css("[role=menuitem]:first-child"), "Merge"]
    :log => ["Log today", role(:checkbox, "White tee"), "Save and go back a day"]
    :clear_day => [day_cell(1), "Clear this day"]
    :label => [css("#packing-for"), "Label them as Work", "Label"]
    :empty => ["Empty the closet"]
    :sample => ["Load the sample"]
    :backup => []
  }

  for target in presses { tab.click(target) }
  if change == :backup { open_backup(tab, backup_of(small_wardrobe())) }
}
