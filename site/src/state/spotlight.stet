// The garment that's being looked at, whose threads and days stand out.
import ../rules/wardrobe { Id }

var under_pointer: Id? = none
var in_focus: Id? = none

pub live garment = if @under_pointer is none { @in_focus } else { @under_pointer }

pub fn point_at(id: Id?) { @under_pointer = id }
pub fn focus_on(id: Id?) { @in_focus = id }
