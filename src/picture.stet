// Draws a design as SVG, with either its smooth lines or its stitches.
import markup
import ./captions { length_text }
import ./design { Design }
import ./grid { CellSize }
import ./hoop { Hoop }
import ./mask { Mask }
import ./page { Layout, Page }
import ./runs { Run, Sewing }
import ./svg { curve_path, hole_places, line_element, pair, usual_places }

// The summary is the first row of the picture's caption.
pub data Picture { svg: Text, summary: Text }

// librsvg gives up once it holds 10 MB of a file. It only lets go of what it has read if it's
// between elements near the end of a 4,000-byte block, which a longer run of blanks makes sure of.
const gap_size = 8192

// In bytes. A stitched picture over `whole` has its lines cut into pieces of about `piece`, with a
// gap after each, or after as many short lines as come to that size.
pub data SizeLimits { whole: Int = 9_500_000, piece: Int = 1_000_000 }

fn run_path(run: Run, hoop: Hoop) -> Text {
  var path = ""
  for i, hole in run.holes {
    path.add("{if i == 0 { "M" } else { " L" }}{pair(hoop.position(hole), hole_places)}")
  }

  path.add(" Z")
  path
}

// Cuts a run's path into open ones, each of which begins in the hole where the one before ends.
fn each_piece(path: Str, size: Int, draw: fn(Str)) {
  if path.size <= size { return draw(path) }
  var rest = path.trim_prefix("M").trim_suffix(" Z")
  while rest.size > size and rest[size..].find_bytes(" L") is some(extra) {
    holes = rest[..size + extra]
    draw("M{holes}")
    rest = rest[(holes.find_last('L') else panic("a piece has room for a stitch")) + 1..]
  }

  draw("M{rest}")
}

fn lines_in_pieces(take paths: List<Text>, lengths: [Text], size: Int) -> List<Html> {
  var elements = List<Html>(), since_gap = 0
  for i, path in take paths {
    each_piece(path, size, piece => {
      // Two round ends in one hole look just like the round corner at any other.
      elements.push(line_element(i, piece, lengths[i], caps: "round"))
      since_gap += piece.size
      if since_gap >= size {
        elements.push("{" ".repeat(gap_size)}\n")
        since_gap = 0
      }
    })
  }

  elements
}

// This picture is itself what gets sewn, so each line is one closed path, however long it is.
pub fn smooth(mask: Mask, design: Design, cell_size: CellSize) -> Picture {
  lengths = design.curves.map(curve => curve.length())
  caption = captions.smooth(design, length_text(lengths.sum(), cell_size))
  page = Page {
    mask,
    design,
    cell_size,
    caption,
    layout: Layout(mask, ems_across: 45.0),
    starts: design.curves.map(curve => curve.start()),
    start_places: usual_places,
  }

  lines = List.filled_by(
    lengths.size,
    i => line_element(i, curve_path(design.curves[i]), length_text(lengths[i], cell_size)),
  )
  Picture { svg: page.around(lines), summary: caption.summary }
}

// Every start and every length in this picture is that of the stitches.
pub fn stitched(
  mask: Mask,
  design: Design,
  cell_size: CellSize,
  sewing: Sewing,
  limits: SizeLimits = SizeLimits {},
) -> Picture {
  lengths = sewing.runs.map(run => run.length(sewing.hoop))
  caption = captions.stitched(design, length_text(lengths.sum(), cell_size), sewing.runs)
  page = Page {
    mask,
    design,
    cell_size,
    caption,
    // The rows about stitches are longer, and have to be fitted to the page.
    layout: Layout(mask, ems_across: caption.width_in_ems()).with_whole_height(),
    starts: sewing.runs.map(run => sewing.hoop.position(run.holes[0])),
    start_places: hole_places,
    origin: sewing.hoop.origin,
    line_joins: "round",  // A mitered corner would reach past its hole.
  }

  stated = lengths.map(length => length_text(length, cell_size))
  Picture { svg: draw_stitches(page, sewing, stated, limits), summary: caption.summary }
}

fn draw_stitches(page: Page, sewing: Sewing, lengths: [Text], limits: SizeLimits) -> Text {
  paths = sewing.runs.map(run => run_path(run, sewing.hoop))
  var size = page.around([]).size
  for i, path in paths {
    size += line_element(i, "", lengths[i]).text().size + path.size
  }

  if size > limits.whole {
    return page.around(lines_in_pieces(paths, lengths, limits.piece))
  }

  page.around(List.filled_by(paths.size, i => line_element(i, paths[i], lengths[i])))
}
