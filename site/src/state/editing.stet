// Which editor is open.
import time { Date }
import ../rules/wardrobe { Id }
import ./closet
import ./today

pub type Subject = new_garment | garment(Id) | day(Date)

pub var subject: Subject? = none

pub fn open(chosen: Subject) { @subject = chosen }
pub fn close() { @subject = none }

// A day after today can't be logged, though one that's there already can be changed.
pub fn can_open(day: Date) -> Bool { day <= today.date or closet.wardrobe.diary.has(day) }

// Another tab may delete a garment while it's being edited.
task close_when_deleted {
  run while @subject is some(:garment(id)) and not closet.wardrobe.garments.has(id)

  close()
}
