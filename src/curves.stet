// Rounds a line's corners into arcs of circles, and measures it. Lengths are in the grid's units.
import vectors { Vec2, vec2 }
import ./lines { Corner, Line }
import ./loops { Scale }

pub type Position = Vec2<F64>

// An arc through `angle` radians, which is negative for a turn to the left.
pub data Turn { from: Position, to: Position, radius: F64, angle: F64 }

// A smooth closed line. It runs straight from each turn to the next, and from the last to the
// first.
pub data Curve { turns: List<Turn> }

// The radius of a turn that has all the room it needs.
table max_radius(scale: Scale) -> F64 {
  // Much more would swing the line out of the cell at a corner of the shape, and leave that
  // unvisited.
  :large => 5.0
  // A light turn can be squeezed down to this, and a dark one mustn't be wider.
  :small => 1.0
}

fn position(corner: Corner) -> Position { vec2(F64(corner.point.x), F64(corner.point.y)) }

// A turn takes at most half of the stretch on each side of it, so it can't overlap the next one.
fn turn_at(before: Corner, corner: Corner, after: Corner) -> Turn {
  tip = position(corner)
  incoming = tip - position(before)
  outgoing = position(after) - tip
  room = min(incoming.length(), outgoing.length()) / 2.0
  angle = incoming.cross(outgoing).atan2(incoming.dot(outgoing))

  // A gentle turn begins later, so that it's no wider than a right angle of the same scale.
  sweep_per_radius = (angle.abs() / 2.0).tan()
  sweep = min(room, max_radius(corner.scale) * min(sweep_per_radius, 1.0))
  Turn {
    from: tip - incoming * (sweep / incoming.length()),
    to: tip + outgoing * (sweep / outgoing.length()),
    radius: sweep / sweep_per_radius,
    angle,
  }
}

pub fn rounded(line: Line) -> Curve {
  corners = line.corners
  count = corners.size
  Curve {
    turns: List.filled_by(
      count,
      i => turn_at(corners[(i + count - 1) % count], corners[i], corners[(i + 1) % count]),
    ),
  }
}

fn Turn.middle(self) -> Position {
  chord = @to - @from
  @from + chord / 2.0 - chord.perpendicular() * ((@angle / 4.0).tan() / 2.0)
}

fn Turn.length(self) -> F64 { @radius * @angle.abs() }

// Returns the point that's this far around the turn.
fn Turn.point_at(self, distance: F64) -> Position {
  chord = @to - @from
  to_center = chord / 2.0 + chord.perpendicular() / (2.0 * (@angle / 2.0).tan())
  swept = @angle * distance / @length()
  @from + to_center - to_center.rotate(vec2(swept.cos(), swept.sin()))
}

// The line starts halfway around its first turn, since either end may be outside the corner's cell.
pub fn Curve.start(self) -> Position { @turns[0].middle() }

pub fn Curve.length(self) -> F64 {
  var length = 0.0
  for i, turn in @turns {
    next = @turns[(i + 1) % @turns.size]
    length += turn.length() + (next.from - turn.to).length()
  }

  length
}

// Finds a curve's points by their distance from its start. `marks` has the distance at which each
// turn begins, which is negative for the first, and then the one at which the first comes again.
pub type Ruler { turns: [Turn], marks: List<F64> }

pub fn Ruler.new(curve: Curve) -> Ruler {
  var marks: List<F64> = [-curve.turns[0].length() / 2.0]
  for i, turn in curve.turns {
    next = curve.turns[(i + 1) % curve.turns.size]
    marks.push(marks[i] + turn.length() + (next.from - turn.to).length())
  }

  Ruler { turns: curve.turns, marks }
}

// The distance is from 0 to the curve's length.
pub fn Ruler.point_at(self, distance: F64) -> Position {
  i = @marks.partition_point(mark => mark <= distance) - 1
  turn = @turns[i % @turns.size]
  along = distance - @marks[i]
  if along <= turn.length() { return turn.point_at(along) }
  onward = @turns[(i + 1) % @turns.size].from - turn.to
  turn.to + onward.normalize_or_zero() * (along - turn.length())
}
