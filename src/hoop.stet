// The machine's positions. They're whole steps of 0.1 mm from the origin, and y grows upward.
import vectors { vec2 }
import ./curves { Position }
import ./grid { cell_units }
import ./mask { Mask }

pub const steps_per_mm = 10.0

// A place where the needle goes through the cloth.
pub data Hole { x: Int, y: Int }

pub fn squared_steps(from: Hole, to: Hole) -> Int {
  (to.x - from.x) * (to.x - from.x) + (to.y - from.y) * (to.y - from.y)
}

// Where the grid lies under the machine. The origin is in the grid's units.
pub data Hoop { origin: Position, steps_per_unit: F64 }

// The origin is the center of the rectangle around all of the shape's cells, even unfilled ones.
pub fn Hoop.new(mask: Mask, cell_size: F64) -> Hoop {
  var low = vec2(F64.infinity(), F64.infinity()), high = -low
  for y, row in mask.rows {
    for x in 0..row.size {
      if not mask.has(x, y) { continue }
      low = low.min(vec2(F64(x), F64(y)))
      high = high.max(vec2(F64(x + 1), F64(y + 1)))
    }
  }

  Hoop {
    origin: (low + high) / 2.0 * F64(cell_units),
    steps_per_unit: cell_size * steps_per_mm / F64(cell_units),
  }
}

fn Hoop.steps(self, units: F64) -> Int {
  (units * @steps_per_unit).round().to_int() else panic("a line's points are finite")
}

pub fn Hoop.nearest_hole(self, at: Position) -> Hole {
  Hole { x: @steps(at.x - @origin.x), y: @steps(@origin.y - at.y) }
}

pub fn Hoop.position(self, hole: Hole) -> Position {
  @origin + vec2(F64(hole.x), -F64(hole.y)) / @steps_per_unit
}
