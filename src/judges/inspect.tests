// Judges lines by the rules in NOTES.md. It works from the mask's text and calls none of the
// program's code, so that the two can't share a mistake. Positions and lengths are in cells.
import random
import vectors { Vec2, vec2 }

pub type Spot = Vec2<F64>

pub type Square = (Int, Int)

// A line is judged at points that are at most this far apart.
pub const step = 0.05

// Two passes of the line that cross have such points within `step` of each other, so this rules
// that out with room to spare. Points within `same_pass` along the line belong to one pass.
const min_gap = 0.15
const same_pass = 0.3

pub data Side { cells: Int } where 2 <= cells <= 10

// Returns a mask with scattered holes and dark cells, whose amounts vary from seed to seed.
pub fn random_mask(width: Side, height: Side, seed: u32) -> Text {
  var rng = random.new(seed), text = ""
  holes = rng.float() * 0.35
  darkness = rng.float().powi(3)
  for y in 0..height.cells {
    for x in 0..width.cells {
      is_hole = rng.chance(holes) and (x, y) != (0, 0)  // An empty mask is refused.
      text.add(if is_hole { "." } else if rng.chance(darkness) { "#" } else { "+" })
    }

    text.add("\n")
  }

  text
}

// Returns the mask whose cells are the digits of `code`, with a symbol for each digit.
pub fn numbered_mask(code: Int, width: Int, height: Int, symbols: Str) -> Text {
  var text = "", left = code
  for cell in 1..=width * height {
    text.push(symbols[left % symbols.size])
    left /= symbols.size
    if cell % width == 0 { text.add("\n") }
  }

  text
}

pub fn cells_of(text: Str) -> Set<Square> {
  var cells = Set<Square>()
  for y, row in text.lines() {
    for x, symbol in row.bytes {
      if symbol is '#' | '+' { cells.add((x, y)) }
    }
  }

  cells
}

// Returns the cells of each chain of overlapping 2 by 2 blocks.
pub fn regions_of(text: Str) -> List<Set<Square>> {
  cells = cells_of(text)
  var regions = List<Set<Square>>()
  for (x, y) in cells {
    var merged = Set.of([(x, y), (x + 1, y), (x, y + 1), (x + 1, y + 1)])
    if not cells.has_all(merged) { continue }
    for region in regions {
      if region.has_any(merged) { merged.add_all(region) }
    }

    regions.retain(region => not region.has_any(merged))
    regions.push(merged)
  }

  regions
}

// Adds points on the way from the last one to `end`.
pub fn go_straight(edit path: List<Spot>, end: Spot) {
  start = path[path.size - 1]
  count = ((end - start).length() / step).ceil().to_int() else panic("a line is finite")
  for i in 1..=count { path.push(start.mix(end, F64(i) / F64(count))) }
}

pub fn square_at(spot: Spot, size: F64 = 1.0) -> Square {
  (
    (spot.x / size).floor().to_int() else panic("x"),
    (spot.y / size).floor().to_int() else panic("y"),
  )
}

fn around(square: Square) -> [Square; 9] {
  (x, y) = square
  [
    (x - 1, y - 1),
    (x, y - 1),
    (x + 1, y - 1),
    (x - 1, y),
    (x, y),
    (x + 1, y),
    (x - 1, y + 1),
    (x, y + 1),
    (x + 1, y + 1),
  ]
}

pub fn length_of(path: [Spot]) -> F64 {
  var length = 0.0
  for i in 1..path.size { length += (path[i] - path[i - 1]).length() }
  length
}

// Returns the angle by which a closed path turns at each of its points. Clockwise is positive.
pub fn bends_of(path: [Spot]) -> List<F64> {
  strides = List.filled_by(path.size - 1, i => path[i + 1] - path[i])
  List.filled_by(strides.size, i => {
    before = strides[(i + strides.size - 1) % strides.size]
    before.cross(strides[i]).atan2(before.dot(strides[i]))
  })
}

pub fn keeps_clear_of_edge(cells: Set<Square>, spot: Spot, margin: F64 = 0.5) -> Bool {
  around(square_at(spot)).all(((x, y)) => {
    nearest = spot.max(vec2(F64(x), F64(y))).min(vec2(F64(x + 1), F64(y + 1)))
    (nearest - spot).length() >= margin or cells.has((x, y))
  })
}

data Passing { line: Int, distance: F64, spot: Spot }

fn keeps_apart(paths: [List<Spot>]) -> Bool {
  var seen = Map<Square, List<Passing>>()
  for line, path in paths {
    length = length_of(path)
    var distance = 0.0
    for i in 1..path.size {
      spot = path[i]
      distance += (spot - path[i - 1]).length()
      for square in around(square_at(spot, min_gap)) {
        for other in seen.get(square) else continue {
          along = distance - other.distance
          is_same_pass = other.line == line and min(along, length - along) < same_pass
          if not is_same_pass and (other.spot - spot).length() < min_gap { return false }
        }
      }

      seen.get_or_insert(square_at(spot, min_gap), []).push(Passing { line, distance, spot })
    }
  }

  true
}

// Whether each region has one path, which visits all of its cells and no others.
pub fn visits_each_region(text: Str, paths: [List<Spot>]) -> Bool {
  visited = paths.map(path => Set.of(path.map(spot => square_at(spot))))
  regions = regions_of(text)
  paths.size == regions.size and regions.all(region => visited.has(region))
}

pub type Fault = open | outside | touches | wrong_cells

// Returns the first rule that the lines break. Each path has a point at every `step` or sooner.
pub fn fault_in(text: Str, paths: [List<Spot>]) -> Fault? {
  if paths.any(path => (path[0] - path[path.size - 1]).length() > 1e-9) { return :open }
  cells = cells_of(text)
  if paths.any(path => path.any(spot => not keeps_clear_of_edge(cells, spot))) { return :outside }
  if not keeps_apart(paths) { return :touches }
  if not visits_each_region(text, paths) { return :wrong_cells }
  none
}

pub fn through(corners: [Spot]) -> List<Spot> {
  var path: List<Spot> = [corners[0]]
  for corner in corners[1..] { go_straight(edit path, corner) }
  path
}

test "the inspection notices each kind of fault" {
  (a, b, c, d) = (vec2(0.75, 0.75), vec2(1.25, 0.75), vec2(1.25, 1.25), vec2(0.75, 1.25))
  ring = through([a, b, c, d, a])
  expect fault_in("++\n++", [ring]) is none
  expect fault_in("++\n++", [through([a, b, c, d])]) == :open
  expect fault_in("++\n+.", [ring]) == :outside
  expect fault_in("++\n++", [through([a, c, b, d, a])]) == :touches
  expect fault_in("++\n++", [ring, ring]) == :touches
  expect fault_in("+++\n+++", [ring]) == :wrong_cells
  expect fault_in("++\n++", []) == :wrong_cells
}
