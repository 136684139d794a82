// These read a stitched picture back. design.tests does that for a smooth one.
import ./judges/drawing { check_lengths, check_page }
import ./judges/inspect { Side }
import ./judges/readback { between, circles_in }
import ./judges/sewn
import ./samples { drawn, drawn_with_stitches, tenths_of }

// The picture shows each hole to 0.001 mm, and its dots and lengths are those of the stitches.
fn check_stitched(text: Str, cell_size: CellSize, seed: Int) {
  (picture, sewing) = drawn_with_stitches(text, cell_size, seed)
  origin = sewn.origin_of(text)
  expect readback.origin_in(picture) == origin and picture.contains("blue cross is the origin")

  shown = readback.holes_in(picture)
  expect shown.map(run => run.size) == sewing.runs.map(run => run.holes.size)
  for line, run in tenths_of(sewing) {
    for i, at in sewn.spots_of(run, origin, cell_size) {
      expect (shown[line][i] - at).length() * cell_size < 0.001
    }
  }

  expect circles_in(picture, "start").map(dot => dot.center) == shown.map(run => run[0])
  check_lengths(picture, shown, cell_size)
  check_page(text, picture, shown, cell_size)
  page = readback.page_of(picture)
  expect (page.millimeters - page.size * cell_size).length() < 0.001
}

test "any mask's stitches are drawn as they're sewn" (width: Side, height: Side, seed: u32) {
  check_stitched(inspect.random_mask(width, height, seed), each(5.0, 12.7), seed)
}

test "stitches are drawn exactly on a huge cell or a wide page" {
  check_stitched("+++\n++", 9999.9, 1)
  check_stitched("{"+++.+.".repeat(400)}\n".repeat(3), 7.3, 1)
}

test "only stitches need their corners rounded off" {
  expect between(drawn_with_stitches("++\n++", 10.0).0, "id=\"lines\"", ">")
    .contains(`stroke-linejoin="round"`)
  expect not drawn("++\n++").contains("linejoin")
}
