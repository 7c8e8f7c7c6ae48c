// The shape of the clotheslines, in units in which a garment is 100 wide. Each row has two ropes,
// which cross, and its garments hang from each in turn.

pub const garment_size = 100.0
pub const post_inset = 22.0

const margin = 42.0
const row_height = 126.0
const headroom = 34.0
const footroom = 12.0
const least_rows = 3
const widest_spacing = 135.0

pub data Point { x: F64, y: F64 }

pub fn Point.distance_to(self, other: Point) -> F64 { (@x - other.x).hypot(@y - other.y) }

// `left` and `right` are how far down it's tied to each post.
pub data Rope { left: F64, right: F64, sag: F64 }

// `pegs` has a place for the top of each garment.
pub data Lines { width: F64, height: F64, ropes: List<Rope>, pegs: List<Point> }

pub type Columns = Int where 1 <= it <= 20

pub fn Lines.new(garment_count: Size, columns: Columns) -> Lines {
  // A few garments gather on the top lines, and don't scatter over all of them.
  used_rows = max(garment_count.ceil_div(columns), min(least_rows, garment_count.ceil_div(4)))
  rows = max(used_rows, least_rows)
  var lines = Lines {
    width: F64(columns) * garment_size + 2.0 * margin,
    height: headroom + F64(rows) * row_height + footroom,
    ropes: [],
    pegs: [],
  }

  for row in 0..rows { lines.ropes.append(crossed_ropes(row)) }
  for row in 0..used_rows { lines.add_pegs(row, (garment_count + row) / used_rows) }
  lines
}

fn crossed_ropes(row: Int) -> List<Rope> {
  level = headroom + F64(row) * row_height
  tilt = [13.0, -9.0, 11.0][row % 3]
  [
    Rope { left: level - tilt, right: level + tilt, sag: 9.0 },
    Rope { left: level + tilt, right: level - tilt, sag: 17.0 },
  ]
}

fn Lines.add_pegs(edit self, row: Int, count: Int) {
  spacing = min(widest_spacing, (@width - 2.0 * margin) / F64(count))
  for place in 0..count {
    x = @width / 2.0 + (F64(place) - F64(count - 1) / 2.0) * spacing
    @pegs.push(Point { x, y: @level_of(@ropes[2 * row + place % 2], x) })
  }
}

fn Lines.level_of(self, rope: Rope, x: F64) -> F64 {
  along = (x - post_inset) / (@width - 2.0 * post_inset)
  rope.left + (rope.right - rope.left) * along + 4.0 * rope.sag * along * (1.0 - along)
}

// This is the parabola that `level_of` follows.
pub fn Lines.path_of(self, rope: Rope) -> Text {
  pull = (rope.left + rope.right) / 2.0 + 2.0 * rope.sag
  "M{post_inset} {rope.left} Q{@width / 2.0} {pull} {@width - post_inset} {rope.right}"
}

// Between each row and the next, a spare rope wanders from post to post with a loop in it.
pub fn Lines.tangles(self) -> List<Text> {
  List.filled_by(@ropes.size / 2 - 1, row => {
    (above, below) = (@ropes[2 * row], @ropes[2 * row + 3])
    (left, right) = if row % 2 == 0 { (above.left, below.right) } else { (below.left, above.right) }
    x = @width * [0.62, 0.3, 0.74][row % 3]
    y = (left + right) / 2.0 + 40.0
    "M{post_inset} {left}Q{x / 2.0} {y + 30.0} {x} {y}c40-10 22-42 2-28s8 40 52 32"
      + "Q{(x + @width) / 2.0 + 30.0} {y - 10.0} {@width - post_inset} {right}"
  })
}

test "every garment has a peg between the posts, with room to itself" (
  count: u8,
  columns: Columns,
) {
  lines = Lines(count, columns)
  expect lines.pegs.size == count
  for i, peg in lines.pegs {
    expect post_inset < peg.x - 50.0 and peg.x + 50.0 < lines.width - post_inset
    expect 0.0 < peg.y and peg.y + garment_size < lines.height
    expect lines.pegs[..i].all(
      other => max((other.x - peg.x).abs(), (other.y - peg.y).abs()) > 99.0
    )
  }
}
