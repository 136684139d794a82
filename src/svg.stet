// Writes numbers and lines as SVG. Its coordinates are the grid's units.
import markup
import ./curves { Curve, Position, Turn }

// Decimal places. A hole needs more, or on a large cell it would be drawn several steps off.
pub const usual_places = 3
pub const hole_places = 6

pub fn number(value: F64, places: Int = usual_places) -> Text {
  value.to_fixed(places).without_trailing_zeros()
}

pub fn pair(at: Position, places: Int = usual_places) -> Text {
  "{number(at.x, places)} {number(at.y, places)}"
}

// Follows the turn as far as `end`.
fn add_arc(edit path: Text, turn: Turn, end: Position) {
  radius = number(turn.radius)
  path.add(" A{radius} {radius} 0 0 {if turn.angle > 0.0 { 1 } else { 0 }} {pair(end)}")
}

pub fn curve_path(curve: Curve) -> Text {
  var path = "M{pair(curve.start())}"
  for i, turn in curve.turns {
    add_arc(edit path, turn, turn.to)
    next = curve.turns[(i + 1) % curve.turns.size]
    if (next.from - turn.to).length() > 1e-6 { path.add(" L{pair(next.from)}") }
  }

  add_arc(edit path, curve.turns[0], curve.start())
  path.add(" Z")
  path
}

pub fn line_element(index: Int, path: Str, length: Str, caps: Str? = none) -> Html {
  """
    <path class="line" d="{path}" stroke-linecap="{caps}"><title>Line {index + 1}: {length}</title></path>

    """
}
