// The garment that's being looked at, whose threads and days stand out.
import ../rules/wardrobe { Id }
import ./weather

var under_pointer: Id? = none
var in_focus: Id? = none

pub live garment = if @under_pointer is none { @in_focus } else { @under_pointer }

pub fn point_at(id: Id?) { @under_pointer = id }
pub fn focus_on(id: Id?) { @in_focus = id }

// A garment's button goes when it moves from one list to the other, and then never hears the
// pointer or the focus leave.
task forget_garment {
  restart on weather.now.remaining

  (@under_pointer, @in_focus) = (none, none)
}
