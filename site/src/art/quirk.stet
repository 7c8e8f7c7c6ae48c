// A number below `range` that looks random but never changes, so that no two things hang quite
// alike.
pub fn quirk(seed: Int, range: Int) -> Int { seed.floor_mod(range) * 37 % range }
