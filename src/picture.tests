// These read the finished SVG back, and judge what it really draws.
import vectors { vec2 }
import ./design { check_rules }
import ./judges/drawing { check_lengths, check_page }
import ./judges/inspect { Side, Spot, Square }
import ./judges/paint
import ./judges/readback { attribute, between, circles_in, elements, paths_in }
import ./judges/sewn
import ./samples { Sample, drawn, tenths_of }
import ./styles { Style }

test "the cell size sets the page's size and the length" {
  picture = drawn("++\n++", cell_size: 20.0)
  expect picture.contains("width=\"360mm\"") and picture.contains("viewBox=\"-8 -8 144 ")
  expect picture.contains("<title>1 line, total length 31.4 mm</title>")  // A circle 10 mm across.
  expect drawn("++\n++", cell_size: 2000.0).contains("total length 3.142 m<")
}

test "the caption mentions red marks only if there's a cross or a bar" {
  expect drawn("++\n++").contains(">Start at a green dot.<")
  for text in ["+++\n++", "++\n++++\n..++"] {
    expect drawn(text)
      .contains(">Start at a green dot. Parts marked in red are too narrow to sew.<")
  }
}

test "a wide or a tall shape lies whole on a life-size page" {
  (width, height) = each((2, 2), (17, 3), (3, 17), (40, 25), (120, 2), (400, 2), (2, 400))
  cell_size = each(0.1, 12.7, 10_000.0)
  text = "{each("+", "#").repeat(width)}\n".repeat(height)
  picture = drawn(text, cell_size: cell_size)
  check_page(text, picture, paths_in(picture), cell_size)
}

test "the page is as wide as the longest row, wherever that is" {
  var rows: List<Text> = ["++", "++", "++"]
  rows[each(0..3)] = "+".repeat(30)
  check_rules(rows.join("\n"), :wander, 1)
}

test "lines of different lengths each state their own, at any cell size" {
  cell_size = each(0.1, 1.0, 12.7, 250.0, 10_000.0)
  picture = drawn("++.####.+++\n".repeat(4), each(Style.all), cell_size: cell_size)
  expect paths_in(picture).size == 3
  check_lengths(picture, paths_in(picture), cell_size)
}

test "the lines of a wide border of small patches can be seen" {
  picture = drawn("{"+++.".repeat(100)}\n".repeat(3))
  path = paths_in(picture)[50]
  expect paint.painting_of(picture).shows("line", path[path.size / 2])
}

// Returns the spots at this distance to the left and the right of the path's stride from point `i`.
fn either_side(path: [Spot], i: Int, distance: F64) -> List<Spot> {
  across = (path[i + 1] - path[i]).perpendicular()
  [-distance, distance].map(side => path[i] + across * (side / across.length()))
}

// Every line, dot, cross and bar in these columns stands out from whatever else is painted there,
// and the passes of a line don't run together.
fn check_seen(picture: Str, left: Int, right: Int) {
  painting = paint.painting_of(picture)
  var marks = List<(Text, Spot)>()
  for path in paths_in(picture) {
    for at in either_side(path, 0, 0.1) { marks.push(("start", at)) }
    for i in 0..path.size - 1 by 16 {
      // The dot may cover the line, but not as far as the next pass.
      if (path[i] - path[0]).length() > 0.2 { marks.push(("line", path[i])) }
      if F64(left) <= path[i].x < F64(right) {
        expect either_side(path, i, 0.06).all(at => not painting.shows("line", at))
      }
    }
  }

  for cell in readback.crosses_in(picture) {
    for way in [vec2(0.1, 0.1), vec2(0.1, -0.1)] { marks.push(("unfilled", middle_of(cell) + way)) }
  }

  for (a, b) in readback.bars_in(picture) {
    marks.push(("pinch", middle_of(a).mix(middle_of(b), 0.5)))
  }

  for (class, at) in marks {
    if F64(left) <= at.x < F64(right) { expect painting.shows(class, at) }
  }
}

fn middle_of(cell: Square) -> Spot { vec2(F64(cell.0) + 0.5, F64(cell.1) + 0.5) }

// A patch is repeated across the page, and the copy in the middle is judged.
test "all that's drawn can be seen, however wide and crowded the page is" (
  width: Side,
  height: Side,
  style: Style,
  seed: u32,
) {
  set_time_limit(120s)
  copies = each(1, 10, 100)
  rows = inspect.random_mask(width, height, seed).lines().map(row => "{row}.".repeat(copies))
  left = copies / 2 * (width.cells + 1)
  check_seen(drawn(rows.join("\n"), style, seed), left, left + width.cells)
}

fn drawn_with_stitches(text: Str, cell_size: CellSize, seed: Int = 1) -> (Text, Sewing) {
  sample = Sample(text, :wander, seed, cell_size)
  sewing = sample.sew(12.0)
  (sample.stitched_svg(sewing), sewing)
}

// The picture shows each hole to 0.001 mm, and its dots and lengths are those of the stitches.
fn check_stitched(text: Str, cell_size: CellSize, seed: Int) {
  (picture, sewing) = drawn_with_stitches(text, cell_size, seed)
  origin = sewn.origin_of(text)
  expect readback.origin_in(picture) == origin and picture.contains("blue cross is the origin")

  shown = readback.holes_in(picture)
  expect shown.map(run => run.size) == sewing.runs.map(run => run.holes.size)
  for line, run in tenths_of(sewing) {
    for i, at in sewn.spots_of(run, origin, cell_size) {
      expect (shown[line][i] - at).length() * cell_size < 0.001
    }
  }

  expect circles_in(picture, "start").map(dot => dot.center) == shown.map(run => run[0])
  check_lengths(picture, shown, cell_size)
  check_page(text, picture, shown, cell_size)
  page = readback.page_of(picture)
  expect (page.millimeters - page.size * cell_size).length() < 0.001
}

test "any mask's stitches are drawn as they're sewn" (width: Side, height: Side, seed: u32) {
  check_stitched(inspect.random_mask(width, height, seed), each(5.0, 12.7), seed)
}

test "stitches are drawn exactly on a huge cell or a wide page" {
  check_stitched("+++\n++", 9999.9, 1)
  check_stitched("{"+++.+.".repeat(400)}\n".repeat(3), 7.3, 1)
}

test "the hoop is centered on the origin, even if the stitches aren't" {
  (picture, _) = drawn_with_stitches("++++++++++\n" + "++++\n".repeat(3) + "+\n", 40.0)
  expect between(picture, "<title>", "<")
    .ends_with(" stitches, hoop 340.0 by 140.0 mm, 7 cells unfilled")
}

test "the blue cross can be seen, and hides no stitch" {
  text = each("++\n++", "####\n".repeat(4), "++\n++++\n..++")
  (picture, _) = drawn_with_stitches(text, 10.0)
  painting = paint.painting_of(picture)
  expect painting.shows("origin", sewn.origin_of(text))
  for path in paths_in(picture) {
    expect path.all(at => (at - path[0]).length() < 0.2 or painting.shows("line", at))
  }

  expect not drawn(text).contains("origin")
}

test "only stitches need their corners rounded off" {
  expect between(drawn_with_stitches("++\n++", 10.0).0, "id=\"lines\"", ">")
    .contains(`stroke-linejoin="round"`)
  expect not drawn("++\n++").contains("linejoin")
}

// Joins each line's pieces into one closed path again, and leaves out the gaps.
fn rejoined(picture: Str) -> Text {
  var rows = List<Text>(), path = ""
  for row in picture.lines().filter(row => not row.is_blank()) {
    if not row.contains(`class="line"`) {
      rows.push(row)
      continue
    }

    piece = attribute(row, "d")
    expect attribute(row, "stroke-linecap") == "round"
    (first, some(rest)) = piece[1..].cut_text(" L") else panic("{piece} has no stitch")
    if path.is_empty() {
      path = copy piece
    } else {
      expect path.ends_with(" L{first}") and not piece.contains("Z")
      before = rows.pop() else panic("no piece came before")
      expect between(before, "<title>", "<") == between(row, "<title>", "<")
      path.add(" L{rest}")
    }

    if path.ends_with(" L{between(path, "M", " L")}") { path.add(" Z") }
    rows.push(row.replace(piece, path).replace(` stroke-linecap="round"`, ""))
    if path.ends_with("Z") { path.clear() }
  }

  rows.join("\n") + "\n"
}

test "pieces show the same stitches and lengths as whole lines" (
  width: Side,
  height: Side,
  seed: u32,
  extra: u8,
) {
  sample = Sample(inspect.random_mask(width, height, seed), :wander, seed, 7.3)
  sewing = sample.sew(2.5)
  piece = 30 + Int(extra) * each(1, 20)
  picture = sample.stitched_svg(sewing, SizeLimits { whole: 0, piece })
  expect rejoined(picture) == sample.stitched_svg(sewing)

  // A piece may run over by one hole, and may follow short lines that nearly make another.
  for part in picture.split_text(" ".repeat(8000)) {
    expect elements(part, "line").sum(line => attribute(line, "d").size) < 2 * piece + 25
  }
}

test "only a stitched picture that's over the limit is drawn in pieces" {
  sample = Sample("####.+++\n".repeat(3))
  sewing = sample.sew(2.5)
  whole = sample.stitched_svg(sewing)
  expect sample.stitched_svg(sewing, SizeLimits { whole: whole.size, piece: 99 }) == whole
  expect sample.stitched_svg(sewing, SizeLimits { whole: whole.size - 1, piece: 99 }) != whole

  // This leaves a picture of 9 MB alone, whichever megabyte is meant.
  expect 9 * 1024 * 1024 <= SizeLimits {}.whole < 9_900_000
}
