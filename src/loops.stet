// Covers a mask with small square loops, before any of them are joined.
//
// The loops sit on the grid's crossings and not in its cells. That keeps them half a cell from the
// edge, and lets a strip that's two cells wide hold a row of them wherever it lies.
import ./grid { Direction, Point, cell_units }
import ./mask { Mask, has_block, is_in_shape }

// Each loop has a square plot to itself, which extends `reach` from its center. The loop runs at
// `radius`, which is half of that, so it's as far from its neighbors as from its own other side.
pub table Scale | reach: Int | radius: Int {
  large         | 4          | 2
  small         | 2          | 1
}

pub data Loop { center: Point, scale: Scale }

// The distance between the centers of neighboring loops of this one's scale.
pub fn Loop.spacing(self) -> Int { 2 * @scale.reach }

// Where a neighbor of the same scale would be. No loop of the other scale is ever centered there.
pub fn Loop.next_center(self, direction: Direction) -> Point {
  @center.moved(direction, @spacing())
}

// Whether cell (x, y) is less than `margin` from the loop's plot, or overlaps it if that's 0.
spec fn is_near(item: Loop, x: Int, y: Int, margin: Int) -> Bool {
  distance = item.scale.reach + margin
  x * cell_units < item.center.x + distance
    and item.center.x - distance < (x + 1) * cell_units
    and y * cell_units < item.center.y + distance
    and item.center.y - distance < (y + 1) * cell_units
}

spec fn suits(mask: Mask, item: Loop) -> Bool {
  every x: Int, y: Int {
    (if is_near(item, x, y, cell_units / 2) { is_in_shape(mask, x, y) })
      and (if is_near(item, x, y, 0) and item.scale == :large { mask.rows[y][x] == :light })
  }
}

// Whether the point is in the loop's plot, which includes its top and left borders.
pub spec fn holds(item: Loop, x: Int, y: Int) -> Bool {
  -item.scale.reach <= x - item.center.x < item.scale.reach
    and -item.scale.reach <= y - item.center.y < item.scale.reach
}

pub spec fn is_taken(placed: [Loop], x: Int, y: Int) -> Bool {
  any item in placed { holds(item, x, y) }
}

// The row or the column of crossings that's nearest to a position.
pub spec fn crossing_of(units: Int) -> Int { (units + cell_units / 2).floor_div(cell_units) }

// A large loop is centered on a crossing, and a small one on a quarter of a cell.
pub spec fn is_aligned(item: Loop) -> Bool {
  match item.scale {
    :large => item.center.x.floor_mod(8) == 0 and item.center.y.floor_mod(8) == 0
    :small => item.center.x.floor_mod(4) == 2 and item.center.y.floor_mod(4) == 2
  }
}

pub spec fn are_apart(a: Loop, b: Loop) -> Bool {
  gap = a.scale.reach + b.scale.reach
  not (-gap < a.center.x - b.center.x < gap and -gap < a.center.y - b.center.y < gap)
}

// Whether the plots line up like tiles, and no two of them overlap.
pub spec fn is_tiled(placed: [Loop]) -> Bool {
  every j in 0..placed.size {
    is_aligned(placed[j]) and every i in 0..j { are_apart(placed[i], placed[j]) }
  }
}

// Whether the plots tile the square around each crossing that has room, and nothing else.
pub spec fn is_layout(mask: Mask, placed: [Loop]) -> Bool {
  is_tiled(placed) and every x: Int, y: Int {
    is_taken(placed, x, y) == has_block(mask, crossing_of(x), crossing_of(y))
  }
}

// Returns the loops for crossing (x, y): four small ones if it touches a dark cell, or else a large
// one, or none if there's no room.
fn loops_at(mask: Mask, x: Int, y: Int) -> List<Loop> {
  claim every item in result { suits(mask, item) }
  claim is_tiled(result)
  claim every item in result {
    crossing_of(item.center.x) == x and crossing_of(item.center.y) == y
  }

  claim every i: Int, j: Int {
    is_taken(result, i, j)
      == (has_block(mask, x, y) and crossing_of(i) == x and crossing_of(j) == y)
  }

  if not mask.has_room_at(x, y) { return [] }
  center = Point { x: x * cell_units, y: y * cell_units }
  tones = [mask.tone(x - 1, y - 1), mask.tone(x, y - 1), mask.tone(x - 1, y), mask.tone(x, y)]
  if not tones.has(:dark) { return [Loop { center, scale: :large }] }

  [
    Loop { center: center.moved(:north_west, Scale.small.reach), scale: :small },
    Loop { center: center.moved(:north_east, Scale.small.reach), scale: :small },
    Loop { center: center.moved(:south_west, Scale.small.reach), scale: :small },
    Loop { center: center.moved(:south_east, Scale.small.reach), scale: :small },
  ]
}

spec fn is_read_before(i: Int, j: Int, x: Int, y: Int) -> Bool { j < y or j == y and i < x }

// Returns all of the mask's loops, starting from the top left.
pub fn place(mask: Mask) -> List<Loop> {
  // Every loop is at least half a cell inside the shape, and no large loop covers a dark cell.
  claim every item in result { suits(mask, item) }

  // Each crossing that has room gets loops, so no usable cell is left without one.
  claim is_layout(mask, result)

  var placed = List<Loop>()
  for y, row in mask.rows {
    for x in 0..row.size {
      invariant is_tiled(placed)
      invariant every item in placed {
        is_read_before(crossing_of(item.center.x), crossing_of(item.center.y), x, y)
      }

      invariant every i: Int, j: Int {
        is_taken(placed, i, j)
          == (has_block(mask, crossing_of(i), crossing_of(j))
            and is_read_before(crossing_of(i), crossing_of(j), x, y))
      }

      placed.append(loops_at(mask, x, y))
    }
  }

  placed
}
