// Draws a design as SVG, with either its smooth lines or its stitches.
import ./captions { length_text }
import ./design { Design }
import ./grid { CellSize }
import ./mask { Mask }
import ./page { Layout, Page }
import ./pieces { SizeLimits }
import ./runs { Sewing }
import ./svg { curve_path, hole_places, line_element, usual_places }

// The summary is the first row of the picture's caption.
pub data Picture { svg: Text, summary: Text }

// This picture is itself what gets sewn, so each line is one closed path, however long it is.
pub fn smooth(mask: Mask, design: Design, cell_size: CellSize) -> Picture {
  lengths = design.curves.map(curve => curve.length())
  caption = captions.smooth(design, length_text(lengths.sum(), cell_size))
  page = Page {
    mask,
    design,
    cell_size,
    caption,
    layout: Layout(mask, ems_across: 45.0),
    starts: design.curves.map(curve => curve.start()),
    start_places: usual_places,
  }

  lines = List.filled_by(
    lengths.size,
    i => line_element(i, curve_path(design.curves[i]), length_text(lengths[i], cell_size)),
  )
  Picture { svg: page.around(lines), summary: caption.summary }
}

// Every start and every length in this picture is that of the stitches.
pub fn stitched(
  mask: Mask,
  design: Design,
  cell_size: CellSize,
  sewing: Sewing,
  limits: SizeLimits = SizeLimits {},
) -> Picture {
  lengths = sewing.runs.map(run => run.length(sewing.hoop))
  caption = captions.stitched(design, length_text(lengths.sum(), cell_size), sewing.runs)
  page = Page {
    mask,
    design,
    cell_size,
    caption,
    // The rows about stitches are longer, and have to be fitted to the page.
    layout: Layout(mask, ems_across: caption.width_in_ems()).with_whole_height(),
    starts: sewing.runs.map(run => sewing.hoop.position(run.holes[0])),
    start_places: hole_places,
    origin: sewing.hoop.origin,
    line_joins: "round",  // A mitered corner would reach past its hole.
  }

  stated = lengths.map(length => length_text(length, cell_size))
  Picture { svg: pieces.draw(page, sewing, stated, limits), summary: caption.summary }
}
