// How the wind looks, and what it's called. Restyling the whole garden is slow, so this goes up in
// a few steps and not at every gust.

// `share` is how hard it shakes the clothes, from 0 to 1.
pub table Force | label: Str      | share: F64 {
  calm          | "Calm"          | 0.0
  light_air     | "Light air"     | 0.15
  gentle_breeze | "Gentle breeze" | 0.3
  stiff_breeze  | "Stiff breeze"  | 0.5
  gale          | "Gale"          | 0.7
  storm         | "Storm"         | 0.85
  hurricane     | "Hurricane"     | 1.0
}

pub fn Force.at(strength: Size, strongest: Size) -> Force {
  require strength <= strongest

  if strength == 0 { return :calm }
  Force.all[1 + strength * (Force.all.size - 2) / strongest]
}

expect [Force.at(0, 0), Force.at(1, 32), Force.at(31, 32), Force.at(32, 32)]
  == [:calm, :light_air, :storm, :hurricane]
