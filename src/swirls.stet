// Packs each zone with square spirals, for the spiral style to follow.
import random
import ./grid { Direction, Point }
import ./loops { Loop }

// The largest and the smallest spirals have this many whole rings of loops around the center.
const max_rings = 4
const min_rings = 1

data Swirl { center: Point, spacing: Int, quarter_turns: Int, is_mirrored: Bool }

// Counts the steps to (x, y) along a spiral that leaves (0, 0) eastward and winds clockwise.
fn steps_to(x: Int, y: Int) -> Int {
  ring = max(x.abs(), y.abs())
  ring_end = (2 * ring + 1).pow(2) - 1  // Each ring ends at its top right corner.
  if y == -ring { return ring_end - (ring - x) }
  if x == -ring { return ring_end - 2 * ring - (y + ring) }
  if y == ring { return ring_end - 4 * ring - (x + ring) }
  ring_end - 6 * ring - (ring - y)
}

fn Swirl.steps_to(self, point: Point) -> Int {
  var x = (point.x - @center.x) / @spacing, y = (point.y - @center.y) / @spacing
  for _ in 0..@quarter_turns { (x, y) = (y, -x) }
  steps_to(if @is_mirrored { -x } else { x }, y)
}

// `owners` has the center of every loop, with the position of its swirl once it has one.
pub type Swirls { swirls: List<Swirl>, owners: Map<Point, Size?> }

// Returns the centers of a square of loops around this one, if they all exist and are still free.
fn Swirls.free_square(self, middle: Loop, rings: Int) -> List<Point>? {
  var square = List<Point>()
  for row in -rings..=rings {
    for column in -rings..=rings {
      center =
        middle.center.moved(:south, row * middle.spacing()).moved(:east, column * middle.spacing())
      if try @owners.get(center) is not none { return none }
      square.push(center)
    }
  }

  square
}

// Gives each free loop to the nearest swirl of its zone, whose rings then carry on into the gaps.
fn Swirls.spread(edit self) {
  var frontier = Deque<(Point, Size)>()
  for center, owner in @owners {
    if owner is some(swirl) { frontier.push_back((center, swirl)) }
  }

  while frontier.pop_front() is some((center, swirl)) {
    for direction in Direction.all {
      next = center.moved(direction, @swirls[swirl].spacing)
      if @owners.get(next) is some(none) {
        @owners[next] = swirl
        frontier.push_back((next, swirl))
      }
    }
  }
}

// Drops spirals at random wherever they fit, starting with the largest.
pub fn pack(loops: [Loop], edit rng: random.Rng) -> Swirls {
  var packed = Swirls { swirls: [], owners: Map() }, shuffled = copy loops
  for item in loops { packed.owners[item.center] = none }
  rng.shuffle(edit shuffled)
  for rings in reverse min_rings..max_rings + 1 {
    for item in shuffled {
      square = packed.free_square(item, rings) else continue
      for center in square { packed.owners[center] = packed.swirls.size }
      packed.swirls.push(Swirl {
        center: item.center,
        spacing: item.spacing(),
        quarter_turns: rng.below(4),
        is_mirrored: rng.chance(0.5),
      })
    }
  }

  packed.spread()
  packed
}

// Whether one of these loops' centers comes right after the other along the same spiral.
pub fn Swirls.is_on_arm(self, from: Point, to: Point) -> Bool {
  some(some(owner)) = @owners.get(from) else return false
  swirl = @swirls[owner]
  @owners.get(to) == some(owner) and (swirl.steps_to(from) - swirl.steps_to(to)).abs() == 1
}
