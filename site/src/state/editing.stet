// Which editor is open.
import time { Date }
import ../rules/garment { Garment }
import ../rules/wardrobe { Id }
import ./closet
import ./today

pub type Subject = new_garment | garment(Id) | day(Date)

pub var subject: Subject? = none
var as_opened: Garment? = none

pub fn open(chosen: Subject) {
  @subject = chosen
  if chosen is :garment(id) { @as_opened = closet.wardrobe.garments.get(id) }
}

pub fn open_today() {
  today.catch_up()
  open(:day(today.date))
}

pub fn close() { @subject = none }

// A day after today can't be logged, though one that's there already can be changed.
pub fn can_open(day: Date) -> Bool { day <= today.date or closet.wardrobe.diary.has(day) }

// Another tab may delete a garment while it's being edited, or open a closet in which its id is
// another garment's.
task close_when_changed {
  run while @subject is some(:garment(id))
    and not (closet.wardrobe.garments.get(id) is some(garment) and @as_opened == garment)

  close()
}
