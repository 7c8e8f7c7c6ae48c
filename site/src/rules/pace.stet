// How the wind moves from one setting to another. Every picture takes time to draw, and most in a
// crowded closet, so there the wind keeps to the clock, and a picture may show several gusts.

const largest_uncrowded = 40
const longest_move = 2s
const longest_gust = 90ms

// `distance` is how many gusts there were to go when the wind was set.
pub data Pace { distance: Size, garment_count: Size }

fn Pace.gust_time(self) -> Duration { min(longest_gust, longest_move / max(1, @distance)) }

// How long each picture stays.
pub fn Pace.pause(self) -> Duration { max(@gust_time(), longest_move / largest_uncrowded) }

// The strength in the next picture, this long after the wind was set.
pub fn Pace.next_strength(self, at: Size, wanted: Size, elapsed: Duration) -> Size {
  require at != wanted

  // The wind always gets nearer to its setting, and never passes it.
  claim at < result <= wanted or wanted <= result < at
  claim if @garment_count <= 40 { (result - at).abs() == 1 }

  // However few pictures there has been time for, the first one after two seconds is the last.
  claim if @garment_count > 40 and elapsed >= 2s { result == wanted }

  left = (wanted - at).abs()
  not_yet_due = @distance - (elapsed + @pause()) / @gust_time()
  gusts = if @garment_count <= largest_uncrowded { 1 } else { (left - not_yet_due).clamp(1, left) }
  if at < wanted { at + gusts } else { at - gusts }
}

test "a long move is spread over two seconds, and catches up after a slow picture" {
  pace = Pace { distance: 400, garment_count: 400 }
  expect pace.pause() == 50ms
  expect pace.next_strength(0, 400, 0s) == 10 and pace.next_strength(10, 400, 50ms) == 20
  expect pace.next_strength(10, 400, 950ms) == 200 and pace.next_strength(390, 0, 1450ms) == 100
}

test "a short move goes one at a time even in a crowded closet, if the page keeps up" {
  pace = Pace { distance: 5, garment_count: 400 }
  expect pace.pause() == 90ms
  for at in 0..5 { expect pace.next_strength(at, 5, at * 95ms) == at + 1 }
}
