// Lays garments out in a compartment of the suitcase.
import ./lines { Point }

// A single garment shouldn't fill the whole case.
const largest_cell = 84.0

pub data Compartment { x: F64, y: F64, width: F64, height: F64 }

// Each garment gets a square of this size round its center.
pub data Packing { cell: F64, centers: List<Point> }

// This uses the grid that makes the garments largest, and centers each of its rows.
pub fn pack(count: Size, space: Compartment) -> Packing {
  columns = List.filled_by(count, i => i + 1).max_by(tried => cell_size(count, tried, space)) else 1
  cell = min(cell_size(count, columns, space), largest_cell)
  rows = count.ceil_div(columns)
  centers = List.filled_by(count, i => {
    (row, column) = (i / columns, i % columns)
    in_row = min(columns, count - row * columns)
    Point {
      x: space.x + space.width / 2.0 + (F64(column) - F64(in_row - 1) / 2.0) * cell,
      y: space.y + space.height / 2.0 + (F64(row) - F64(rows - 1) / 2.0) * cell,
    }
  })

  Packing { cell, centers }
}

fn cell_size(count: Int, columns: Int, space: Compartment) -> F64 {
  min(space.width / F64(columns), space.height / F64(count.ceil_div(columns)))
}

test "however many there are, they fit inside without overlapping" (count: u8) {
  Packing { cell, centers } =
    pack(count, Compartment { x: 10.0, y: 20.0, width: 260.0, height: 110.0 })
  half = cell / 2.0 - 0.001
  expect centers.size == count
  for i, at in centers {
    expect 10.0 < at.x - half and at.x + half < 270.0 and 20.0 < at.y - half and at.y + half < 130.0
    expect centers[..i].all(other => other.distance_to(at) > 2.0 * half)
  }
}
