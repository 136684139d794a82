// Exact positions in the picture. As in SVG, x grows to the right and y grows downward.

// With this many units to a cell, every corner of a line falls on a whole number.
pub const cell_units = 8

// The side of a cell, in millimeters.
pub type CellSize = F64 where 0.1 <= it <= 10_000.0, "must be from 0.1 to 10000 millimeters"

pub fn millimeters(units: F64, cell_size: CellSize) -> F64 { units / F64(cell_units) * cell_size }

pub data Point { x: Int, y: Int }

// These are in clockwise order.
pub table Direction | dx: Int | dy: Int {
  north             | 0       | -1
  north_east        | 1       | -1
  east              | 1       | 0
  south_east        | 1       | 1
  south             | 0       | 1
  south_west        | -1      | 1
  west              | -1      | 0
  north_west        | -1      | -1
}

pub fn Direction.is_diagonal(self) -> Bool { @dx != 0 and @dy != 0 }

// Turns clockwise by this many eighths of a circle.
pub fn Direction.turned(self, eighths: Int) -> Direction {
  Direction.all[(Int(self) + eighths).floor_mod(8)]
}

pub fn Direction.opposite(self) -> Direction { @turned(4) }

pub fn Point.moved(self, direction: Direction, steps: Int) -> Point {
  Point { x: @x + direction.dx * steps, y: @y + direction.dy * steps }
}

expect Direction.north.turned(-1) == :north_west and Direction.west.turned(2) == :north
expect Direction.all.all(way => way.opposite().dx == -way.dx and way.opposite().dy == -way.dy)
