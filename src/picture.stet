// Draws a design as SVG. Its coordinates are the grid's units, and its size is in millimeters.
import markup
import ./curves { Curve, Position, Turn }
import ./design { Design }
import ./grid { cell_units }
import ./hoop { Hoop, steps_per_mm }
import ./mask { Cell, Mask, Pinch }
import ./runs { Run, Sewing, reach_of }

// The side of a cell, in millimeters.
pub type CellSize = F64 where 0.1 <= it <= 10_000.0, "must be from 0.1 to 10000 millimeters"

// The page is never narrower than this many cells, so that its caption can be read.
const min_page_cells = 16

// Decimal places. A hole needs more, or on a large cell it would be drawn several steps off.
const usual_places = 3
const hole_places = 6

// librsvg gives up once it holds 10 MB of a file. It only lets go of what it has read if it's
// between elements near the end of a 4,000-byte block, which a longer run of blanks makes sure of.
const gap_size = 8192

// In bytes. A stitched picture over `whole` has its lines cut into pieces of about `piece`, with a
// gap after each, or after as many short lines as come to that size.
pub data SizeLimits { whole: Int = 9_500_000, piece: Int = 1_000_000 }

fn number(value: F64, places: Int = usual_places) -> Text {
  value.to_fixed(places).without_trailing_zeros()
}

fn pair(at: Position, places: Int = usual_places) -> Text {
  "{number(at.x, places)} {number(at.y, places)}"
}

fn millimeters(units: F64, cell_size: CellSize) -> F64 { units / F64(cell_units) * cell_size }

fn length_text(units: F64, cell_size: CellSize) -> Text {
  length = millimeters(units, cell_size)
  if length < 1000.0 { "{length.to_fixed(1)} mm" } else { "{(length / 1000.0).to_fixed(3)} m" }
}

// With stitches, every length is theirs.
fn line_lengths(design: Design, sewing: Sewing?) -> List<F64> {
  stitched = sewing else return design.curves.map(curve => curve.length())
  stitched.runs.map(run => run.length(stitched.hoop))
}

// The smallest rectangle that's centered on the origin and holds every hole.
fn hoop_text(runs: [Run]) -> Text {
  reach = reach_of(runs)
  width = F64(2 * max(reach.left, reach.right)) / steps_per_mm
  height = F64(2 * max(reach.up, reach.down)) / steps_per_mm
  "{width.to_fixed(1)} by {height.to_fixed(1)} mm"
}

pub fn summary(design: Design, cell_size: CellSize, sewing: Sewing?) -> Text {
  length = length_text(line_lengths(design, sewing).sum(), cell_size)
  var text = "{design.curves.size.with_noun("line", "lines")}, total length {length}"
  if sewing is some(stitched) {
    text.add(
      ", {stitched.runs.sum(run => run.stitch_count())} stitches, hoop {hoop_text(stitched.runs)}"
    )
  }

  if not design.unfilled.is_empty() {
    text.add(", {design.unfilled.size.with_noun("cell", "cells")} unfilled")
  }

  text
}

// Covers the shape with a rectangle for each run of cells in a row.
fn shape_path(mask: Mask) -> Text {
  var path = ""
  for y, row in mask.rows {
    var x = 0
    for run in row.chunks_by(tone => tone == :outside) {
      width = run.size * cell_units
      if mask.has(x, y) {
        path.add("M{x * cell_units} {y * cell_units}h{width}v{cell_units}h-{width}z")
      }

      x += run.size
    }
  }

  path
}

// Follows the turn as far as `end`.
fn add_arc(edit path: Text, turn: Turn, end: Position) {
  radius = number(turn.radius)
  path.add(" A{radius} {radius} 0 0 {if turn.angle > 0.0 { 1 } else { 0 }} {pair(end)}")
}

fn curve_path(curve: Curve) -> Text {
  var path = "M{pair(curve.start())}"
  for i, turn in curve.turns {
    add_arc(edit path, turn, turn.to)
    next = curve.turns[(i + 1) % curve.turns.size]
    if (next.from - turn.to).length() > 1e-6 { path.add(" L{pair(next.from)}") }
  }

  add_arc(edit path, curve.turns[0], curve.start())
  path.add(" Z")
  path
}

fn run_path(run: Run, hoop: Hoop) -> Text {
  var path = ""
  for i, hole in run.holes {
    path.add("{if i == 0 { "M" } else { " L" }}{pair(hoop.position(hole), hole_places)}")
  }

  path.add(" Z")
  path
}

fn line_path(design: Design, sewing: Sewing?, index: Int) -> Text {
  stitched = sewing else return curve_path(design.curves[index])
  run_path(stitched.runs[index], stitched.hoop)
}

fn line_element(index: Int, path: Str, length: Str, caps: Str? = none) -> Html {
  """
    <path class="line" d="{path}" stroke-linecap="{caps}"><title>Line {index + 1}: {length}</title></path>

    """
}

// Cuts a run's path into open ones, each of which begins in the hole where the one before ends.
fn each_piece(path: Str, size: Int, draw: fn(Str)) {
  if path.size <= size { return draw(path) }
  var rest = path.trim_prefix("M").trim_suffix(" Z")
  while rest.size > size and rest[size..].find_bytes(" L") is some(extra) {
    holes = rest[..size + extra]
    draw("M{holes}")
    rest = rest[(holes.find_last('L') else panic("a piece has room for a stitch")) + 1..]
  }

  draw("M{rest}")
}

fn lines_in_pieces(take paths: List<Text>, lengths: [Text], size: Int) -> List<Html> {
  var elements = List<Html>(), since_gap = 0
  for i, path in take paths {
    each_piece(path, size, piece => {
      // Two round ends in one hole look just like the round corner at any other.
      elements.push(line_element(i, piece, lengths[i], caps: "round"))
      since_gap += piece.size
      if since_gap >= size {
        elements.push("{" ".repeat(gap_size)}\n")
        since_gap = 0
      }
    })
  }

  elements
}

fn circle(at: Position, places: Int, class: Str, radius: F64) -> Html {
  """
    <circle class="{class}" cx="{number(at.x, places)}" cy="{number(at.y, places)}" r="{number(radius)}"/>

    """
}

fn circles_at_starts(design: Design, sewing: Sewing?, class: Str, radius: F64) -> List<Html> {
  match sewing {
    some(stitched) => stitched.runs.map(
      run => circle(stitched.hoop.position(run.holes[0]), hole_places, class, radius)
    )
    none => design.curves.map(curve => circle(curve.start(), usual_places, class, radius))
  }
}

fn origin_element(sewing: Sewing?, arm: F64) -> Html {
  at = sewing?.hoop.origin else return ""
  """
    <path id="origin" class="origin" d="M{number(at.x - arm)} {number(at.y)}h{number(2.0 * arm)}M{number(at.x)} {number(at.y - arm)}v{number(2.0 * arm)}" fill="none" stroke="#0066ff" stroke-width="0.6"/>

    """
}

// A square with a cross in it, so that the mark survives a black and white printer.
fn unfilled_element(cell: Cell) -> Html {
  """
    <path class="unfilled" d="M{cell.x * cell_units} {cell.y * cell_units} m0.5 0.5h7v7h-7z m2 2l3 3m0 -3l-3 3"/>

    """
}

fn pinch_element(pinch: Pinch) -> Html {
  bar = if pinch.side == :top { "h" } else { "v" }
  """
    <path class="pinch" d="M{pinch.cell.x * cell_units} {pinch.cell.y * cell_units} {bar}{cell_units}" stroke-width="1.5"/>

    """
}

fn legend(design: Design, sewing: Sewing?) -> Text {
  var text = "Start at a green dot."
  if sewing is not none {
    text.add(" The blue cross is the origin: center the hoop on it.")
  }

  if not design.unfilled.is_empty() or not design.pinches.is_empty() {
    text.add(" Parts marked in red are too narrow to sew.")
  }

  text
}

fn page_around(
  lines: [Html],
  mask: Mask,
  design: Design,
  cell_size: CellSize,
  sewing: Sewing?,
) -> Text {
  inner_width = F64(max(mask.width(), min_page_cells) * cell_units)
  halo_radius = max(3.0, inner_width / 70.0)  // A start has to be easy to find on a large page too.

  // A start is at least half a cell inside the shape, and the rest of its halo needs room.
  margin = max(F64(cell_units), (halo_radius - F64(cell_units / 2)).ceil())
  width = inner_width + 2.0 * margin
  caption = summary(design, cell_size, sewing)
  explanation = legend(design, sewing)

  // The rows about stitches are longer, and have to be fitted to the page.
  ems = if sewing is none { 45.0 } else { 0.65 * F64(max(caption.size, explanation.size)) }
  font_size = width / ems
  baseline = F64(mask.height() * cell_units) + margin / 2.0 + font_size * 1.5
  var height = margin + baseline + font_size * 1.5 + margin
  if sewing is not none { height = height.ceil() }  // A rounded fraction would change the scale.

  joins = sewing.map(_ => "round")  // A mitered corner would reach past its hole.
  halos = circles_at_starts(design, sewing, "halo", halo_radius)
  starts = circles_at_starts(design, sewing, "start", 1.3)
  unfilled = design.unfilled.map(cell => unfilled_element(cell))
  pinches = design.pinches.map(pinch => pinch_element(pinch))

  // The halos lie under the rest and fade as a group, so that they hide nothing where they overlap.
  page: Html = """
    <svg xmlns="http://www.w3.org/2000/svg" width="{number(millimeters(width, cell_size))}mm" height="{number(millimeters(height, cell_size))}mm" viewBox="{-margin} {-margin} {number(width)} {number(height)}">
    <title>{caption}</title>
    <rect id="paper" x="{-margin}" y="{-margin}" width="{number(width)}" height="{number(height)}" fill="#ffffff"/>
    <path id="shape" fill="#f8f1e4" d="{shape_path(mask)}"/>
    <g id="halos" fill="#0aa64b" opacity="0.3">
    {halos}</g>
    <g id="unfilled" fill="#fbdad5" stroke="#c8402f" stroke-width="0.4">
    {unfilled}{pinches}</g>
    {origin_element(sewing, halo_radius)}<g id="lines" fill="none" stroke="#1f2f54" stroke-width="0.8" stroke-linejoin="{joins}">
    {lines}</g>
    <g id="starts" fill="#0aa64b">
    {starts}</g>
    <g id="caption" font-family="sans-serif" font-size="{number(font_size)}" fill="#1f2f54">
    <text x="0" y="{number(baseline)}">{caption}</text>
    <text x="0" y="{number(baseline + font_size * 1.5)}" fill="#6b7280">{explanation}</text>
    </g>
    </svg>

    """
  page.xml()
}

pub fn svg(
  mask: Mask,
  design: Design,
  cell_size: CellSize,
  sewing: Sewing? = none,
  limits: SizeLimits = SizeLimits {},
) -> Text {
  lengths = line_lengths(design, sewing).map(length => length_text(length, cell_size))
  paths = List.filled_by(lengths.size, i => line_path(design, sewing, i))
  var size = page_around([], mask, design, cell_size, sewing).size
  for i, path in paths {
    size += line_element(i, "", lengths[i]).text().size + path.size
  }

  // Without stitches, the picture is what gets sewn, so each line has to stay one closed path.
  lines = if sewing is not none and size > limits.whole {
    lines_in_pieces(paths, lengths, limits.piece)
  } else {
    List.filled_by(paths.size, i => line_element(i, paths[i], lengths[i]))
  }

  page_around(lines, mask, design, cell_size, sewing)
}
