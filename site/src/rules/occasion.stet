// What a day's outfit was worn for.
import json { Json }

pub table Occasion | label: Str {
  work             | "Work"
  leisure          | "Leisure"
  going_out        | "Going out"
  sport            | "Sport"
}

pub Occasion is Json

// All that a logged day can have.
pub const occasions_or_none: List<Occasion?> = Occasion.all.map(occasion => some(occasion)) + [none]

pub fn occasion_name(occasion: Occasion?) -> Text { occasion?.label else "No occasion" }
