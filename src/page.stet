// Lays out a picture's page, and draws all that's on it besides the lines.
import markup
import ./captions { Caption }
import ./curves { Position }
import ./design { Design }
import ./grid { CellSize, cell_units, millimeters }
import ./mask { Cell, Mask, Pinch }
import ./svg { number }

// The page is never narrower than this many cells, so that its caption can be read.
const min_page_cells = 16

// In the grid's units. The page begins a `margin` above the mask and to its left.
pub type Layout {
  margin: F64,
  width: F64,
  height: F64,
  halo_radius: F64,
  font_size: F64,
  summary_y: F64,
  legend_y: F64,
}

// The caption's font gets the size at which the page is `ems_across` wide.
pub fn Layout.new(mask: Mask, ems_across: F64) -> Layout {
  inner_width = F64(max(mask.width(), min_page_cells) * cell_units)
  halo_radius = max(3.0, inner_width / 70.0)  // A start has to be easy to find on a large page too.

  // A start is at least half a cell inside the shape, and the rest of its halo needs room.
  margin = max(F64(cell_units), (halo_radius - F64(cell_units / 2)).ceil())
  width = inner_width + 2.0 * margin
  font_size = width / ems_across
  row_height = font_size * 1.5
  summary_y = F64(mask.height() * cell_units) + margin / 2.0 + row_height
  legend_y = summary_y + row_height
  height = margin + summary_y + row_height + margin
  Layout { margin, width, height, halo_radius, font_size, summary_y, legend_y }
}

// A fraction of a unit is rounded when it's written, which changes the scale a little.
pub fn Layout.with_whole_height(self) -> Layout { Layout { ..self, height: @height.ceil() } }

pub data Page {
  mask: read Mask,
  design: read Design,
  cell_size: CellSize,
  caption: Caption,
  layout: Layout,
  starts: List<Position>,
  start_places: Int,  // These are the lines' decimal places, so that each dot is on its start.
  origin: Position? = none,  // A blue cross goes here.
  line_joins: Str? = none,
}

// Covers the shape with a rectangle for each run of cells in a row.
fn shape_path(mask: Mask) -> Text {
  var path = ""
  for y, row in mask.rows {
    var x = 0
    for run in row.chunks_by(tone => tone == :outside) {
      width = run.size * cell_units
      if mask.has(x, y) {
        path.add("M{x * cell_units} {y * cell_units}h{width}v{cell_units}h-{width}z")
      }

      x += run.size
    }
  }

  path
}

fn circle(at: Position, places: Int, class: Str, radius: F64) -> Html {
  """
    <circle class="{class}" cx="{number(at.x, places)}" cy="{number(at.y, places)}" r="{number(radius)}"/>

    """
}

fn origin_element(origin: Position?, arm: F64) -> Html {
  at = origin else return ""
  """
    <path id="origin" class="origin" d="M{number(at.x - arm)} {number(at.y)}h{number(2.0 * arm)}M{number(at.x)} {number(at.y - arm)}v{number(2.0 * arm)}" fill="none" stroke="#0066ff" stroke-width="0.6"/>

    """
}

// A square with a cross in it, so that the mark survives a black and white printer.
fn unfilled_element(cell: Cell) -> Html {
  """
    <path class="unfilled" d="M{cell.x * cell_units} {cell.y * cell_units} m0.5 0.5h7v7h-7z m2 2l3 3m0 -3l-3 3"/>

    """
}

fn pinch_element(pinch: Pinch) -> Html {
  bar = if pinch.side == :top { "h" } else { "v" }
  """
    <path class="pinch" d="M{pinch.cell.x * cell_units} {pinch.cell.y * cell_units} {bar}{cell_units}" stroke-width="1.5"/>

    """
}

// Returns the whole SVG, with these lines on it.
pub fn Page.around(self, lines: [Html]) -> Text {
  Layout { margin, width, height, halo_radius, font_size, summary_y, legend_y } = @layout
  halos = @starts.map(at => circle(at, @start_places, "halo", halo_radius))
  starts = @starts.map(at => circle(at, @start_places, "start", 1.3))
  unfilled = @design.unfilled.map(cell => unfilled_element(cell))
  pinches = @design.pinches.map(pinch => pinch_element(pinch))

  // The halos lie under the rest and fade as a group, so that they hide nothing where they overlap.
  page: Html = """
    <svg xmlns="http://www.w3.org/2000/svg" width="{number(millimeters(width, @cell_size))}mm" height="{number(millimeters(height, @cell_size))}mm" viewBox="{-margin} {-margin} {number(width)} {number(height)}">
    <title>{@caption.summary}</title>
    <rect id="paper" x="{-margin}" y="{-margin}" width="{number(width)}" height="{number(height)}" fill="#ffffff"/>
    <path id="shape" fill="#f8f1e4" d="{shape_path(@mask)}"/>
    <g id="halos" fill="#0aa64b" opacity="0.3">
    {halos}</g>
    <g id="unfilled" fill="#fbdad5" stroke="#c8402f" stroke-width="0.4">
    {unfilled}{pinches}</g>
    {origin_element(@origin, halo_radius)}<g id="lines" fill="none" stroke="#1f2f54" stroke-width="0.8" stroke-linejoin="{@line_joins}">
    {lines}</g>
    <g id="starts" fill="#0aa64b">
    {starts}</g>
    <g id="caption" font-family="sans-serif" font-size="{number(font_size)}" fill="#1f2f54">
    <text x="0" y="{number(summary_y)}">{@caption.summary}</text>
    <text x="0" y="{number(legend_y)}" fill="#6b7280">{@caption.legend}</text>
    </g>
    </svg>

    """
  page.xml()
}
