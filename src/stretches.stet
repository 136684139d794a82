// Exact geometry for claims: which spots lie on a straight stretch. None of this is compiled.
import ./grid { Point, cell_units }

// A Point whose numbers have no limit.
pub spec data Node { x: Int, y: Int }

pub spec fn node(point: Point) -> Node { Node { x: point.x, y: point.y } }

// The position (x / parts, y / parts). If two stretches meet at all, they meet at such a position.
pub spec data Spot { x: Int, y: Int, parts: Int } where parts > 0

pub spec fn Spot.rounded_down(self) -> Node {
  Node { x: @x.floor_div(@parts), y: @y.floor_div(@parts) }
}

pub spec fn Spot.is_in_cell(self, x: Int, y: Int) -> Bool {
  @rounded_down().x.floor_div(cell_units) == x and @rounded_down().y.floor_div(cell_units) == y
}

// Whether it's at least a unit inside the 2 by 2 block of cells around crossing (x, y).
pub spec fn Spot.is_inside_block(self, x: Int, y: Int) -> Bool {
  (x - 1) * cell_units + 1 <= @rounded_down().x < (x + 1) * cell_units - 1
    and (y - 1) * cell_units + 1 <= @rounded_down().y < (y + 1) * cell_units - 1
}

pub spec fn halfway(from: Node, to: Node) -> Spot {
  Spot { x: from.x + to.x, y: from.y + to.y, parts: 2 }
}

spec fn is_between(value: Int, from: Int, to: Int) -> Bool {
  from <= value < to or to < value <= from
}

// Whether the spot is on the stretch, which includes its start but not its end. So a line that
// never touches itself has each of its spots on just one stretch, even at a corner.
pub spec fn is_on(spot: Spot, from: Node, to: Node) -> Bool {
  opaque
  (x, y) = (from.x * spot.parts, from.y * spot.parts)
  (spot.x - x) * (to.y - from.y) == (spot.y - y) * (to.x - from.x)
    and (is_between(spot.x, x, to.x * spot.parts) or is_between(spot.y, y, to.y * spot.parts))
}

pub proof fn halfway_is_on(from: Node, to: Node) {
  claim is_on(halfway(from, to), from, to) == (from != to)
}

pub proof fn nothing_is_on_a_point(spot: Spot, from: Node, to: Node) {
  about is_on(spot, from, to)
  claim if is_on(spot, from, to) { from != to }
}

pub spec fn are_in_line(a: Node, b: Node, c: Node) -> Bool {
  (b.x - a.x) * (c.y - b.y) == (b.y - a.y) * (c.x - b.x)
}

spec fn turns_back(a: Int, b: Int, c: Int) -> Bool { a < b and c < b or a > b and c > b }

proof fn turning_back_overlaps(a: Node, b: Node, c: Node) {
  require are_in_line(a, b, c), turns_back(a.x, b.x, c.x) or turns_back(a.y, b.y, c.y)

  claim a != b and b != c and (is_on(halfway(a, b), b, c) or is_on(halfway(b, c), a, b))
}

proof fn going_on_joins(spot: Spot, a: Node, b: Node, c: Node) {
  require are_in_line(a, b, c), not turns_back(a.x, b.x, c.x), not turns_back(a.y, b.y, c.y)

  claim is_on(spot, a, c) == (is_on(spot, a, b) or is_on(spot, b, c))
}

// Two stretches in line, which don't overlap, have the same spots as one that skips the middle.
pub proof fn middle_can_go(a: Node, b: Node, c: Node) {
  require are_in_line(a, b, c), every spot: Spot { not (is_on(spot, a, b) and is_on(spot, b, c)) }

  claim every spot: Spot {
    is_on(spot, a, c) == (is_on(spot, a, b) or is_on(spot, b, c))
  }

  // If the line turned back at b, the middle of the shorter stretch would be on both.
  halfway_is_on(a, b)
  halfway_is_on(b, c)
  if turns_back(a.x, b.x, c.x) or turns_back(a.y, b.y, c.y) { turning_back_overlaps(a, b, c) }
  prove every spot: Spot {
    is_on(spot, a, c) == (is_on(spot, a, b) or is_on(spot, b, c))
  } by {
    going_on_joins(spot, a, b, c)
  }
}

// Twice the fraction if that's a whole number, and otherwise the odd number nearest to twice it.
spec fn in_halves(value: Int, parts: Int) -> Int {
  require parts > 0

  2 * value.floor_div(parts) + if value.floor_mod(parts) == 0 { 0 } else { 1 }
}

// Roughly where the spot is, in half units. That's fine enough to tell a line's stretches apart,
// and it lets the rest of the proof do without fractions.
pub spec fn Spot.roughly(self) -> Node {
  opaque

  claim @rounded_down() == Node { x: result.x.floor_div(2), y: result.y.floor_div(2) }

  Node { x: in_halves(@x, @parts), y: in_halves(@y, @parts) }
}

spec fn is_strictly_within(halves: Int, from: Int, to: Int) -> Bool {
  2 * from < halves < 2 * to or 2 * to < halves < 2 * from or from == to and halves == 2 * to
}

spec fn is_within(halves: Int, from: Int, to: Int) -> Bool {
  2 * from <= halves <= 2 * to or 2 * to <= halves <= 2 * from
}

// Whether a rough position is inside the smallest upright octagon around the stretch, and at
// neither end.
pub spec fn is_amid(rough: Node, from: Node, to: Node) -> Bool {
  is_strictly_within(rough.x, from.x, to.x)
    and is_strictly_within(rough.y, from.y, to.y)
    and is_within(rough.x + rough.y, from.x + from.y, to.x + to.y)
    and is_within(rough.x - rough.y, from.x - from.y, to.x - to.y)
}

pub spec fn is_along(rough: Node, from: Node, to: Node) -> Bool {
  from != to and (rough.x == 2 * from.x and rough.y == 2 * from.y or is_amid(rough, from, to))
}

proof fn halves_keep_order(spot: Spot, at: Node) {
  spec rough = spot.roughly()
  spec x = spot.x - at.x * spot.parts
  spec y = spot.y - at.y * spot.parts
  claim (rough.x - 2 * at.x).sign() == x.sign(), (rough.y - 2 * at.y).sign() == y.sign()
  claim if x + y >= 0 { rough.x + rough.y >= 2 * (at.x + at.y) }
  claim if x + y <= 0 { rough.x + rough.y <= 2 * (at.x + at.y) }
  claim if x - y >= 0 { rough.x - rough.y >= 2 * (at.x - at.y) }
  claim if x - y <= 0 { rough.x - rough.y <= 2 * (at.x - at.y) }
}

// A spot that's part of the way along a stretch by one measure is so by any other.
proof fn is_as_far(gone: Int, whole: Int, other_gone: Int, other_whole: Int, parts: Int) {
  require is_between(gone, 0, whole * parts), gone * other_whole == other_gone * whole, parts > 0

  claim if gone == 0 or other_whole == 0 {
    other_gone == 0
  } else {
    other_gone != 0 and is_between(other_gone, 0, other_whole * parts)
  }
}

pub proof fn on_is_along(spot: Spot, from: Node, to: Node) {
  require is_on(spot, from, to)

  claim is_along(spot.roughly(), from, to)

  halves_keep_order(spot, from)
  halves_keep_order(spot, to)
  (x, y) = (spot.x - from.x * spot.parts, spot.y - from.y * spot.parts)
  (dx, dy) = (to.x - from.x, to.y - from.y)
  (gone, whole) = if is_between(x, 0, dx * spot.parts) { (x, dx) } else { (y, dy) }
  is_as_far(gone, whole, x, dx, spot.parts)
  is_as_far(gone, whole, y, dy, spot.parts)
  is_as_far(gone, whole, x + y, dx + dy, spot.parts)
  is_as_far(gone, whole, x - y, dx - dy, spot.parts)
}
