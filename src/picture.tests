// These read the finished SVG back, and judge what it really draws.
import math { tau }
import vectors { vec2 }
import ./curves
import ./judges/inspect { Side, Spot, Square }
import ./judges/paint
import ./judges/readback { Arc, attribute, between, circles_in, elements, paths_in, spot }
import ./judges/sewn
import ./samples { Sample, drawn, examples, random_lines, tenths_of }
import ./styles { Style }

// The page is life size, and nothing that's drawn is cut off.
fn check_page(text: Str, picture: Str, paths: [List<Spot>], cell_size: F64) {
  page = readback.page_of(picture)

  // Both the millimeters and the eighths of a cell are rounded to three places.
  rounding = 0.0005 + 0.0005 / 8.0 * cell_size
  expect (page.millimeters - page.size * cell_size).max_abs_component() <= rounding

  paper = between(picture, "id=\"paper\"", ">")
  expect spot(attribute(paper, "x"), attribute(paper, "y")) == page.corner
  expect spot(attribute(paper, "width"), attribute(paper, "height")) == page.size

  cells = inspect.cells_of(text).keys()
  expect readback.shaded_cells(picture) == cells
  expect cells.all(((x, y)) => page.shows(vec2(F64(x) + 0.5, F64(y) + 0.5), 0.5))
  expect paths.all(path => path.all(at => page.shows(at, 0.05)))
  circles = circles_in(picture, "start") + circles_in(picture, "halo")
  expect circles.all(circle => page.shows(circle.center, circle.radius))

  // The caption is below the shape. A sans-serif letter takes under 0.6 of its size on average.
  font_size = readback.float(attribute(picture, "font-size")) / 8.0
  for row in picture.lines().filter(line => line.starts_with("<text")) {
    left = spot(attribute(row, "x"), attribute(row, "y"))
    right = left + vec2(0.6 * font_size * F64(between(row, ">", "<").size), 0.0)
    expect left.y - font_size >= F64(text.lines().size)
    expect page.shows(left, 0.0) and page.shows(right, font_size / 4.0)  // A "g" hangs this low.
  }
}

// The caption counts the lines and gives their total length, and each line's title gives its own.
fn check_lengths(picture: Str, paths: [List<Spot>], cell_size: F64) {
  caption = between(picture, "<title>", "<")
  expect between(picture, "<text", "</text>").ends_with(">{caption}")
  expect caption.starts_with("{paths.size} line")
  expect readback.is_length_of(between(caption, "total length ", ","), paths, cell_size)
  for i, element in elements(picture, "line") {
    expect readback.is_length_of(
      between(element, "<title>Line {i + 1}: ", "<"),
      paths[i..i + 1],
      cell_size,
    )
  }
}

// A bar lies between two visited cells wherever the opening there is only one cell wide. So no line
// goes through a bar, and two lines' cells never touch without one.
fn check_bars(text: Str, picture: Str, paths: [List<Spot>]) {
  bars = readback.bars_in(picture)
  var line_in = Map<Square, Int>()
  for line, path in paths {
    for i in 1..path.size {
      (from, to) = (inspect.square_at(path[i - 1]), inspect.square_at(path[i]))
      expect not bars.has((from, to)) and not bars.has((to, from))
      if from != to { line_in[to] = line }
    }
  }

  cells = inspect.cells_of(text)
  var narrow = List<(Square, Square)>()
  for (x, y), line in line_in {
    for (dx, dy) in [(1, 0), (0, 1)] {
      gap = ((x, y), (x + dx, y + dy))
      other = line_in.get(gap.1) else continue
      expect other == line or bars.has(gap)
      is_wider = [(x + dy, y + dx), (x - dy, y - dx)].any(
        ((i, j)) => cells.has((i, j)) and cells.has((i + dx, j + dy))
      )
      if not is_wider { narrow.push(gap) }
    }
  }

  expect bars.sorted() == narrow.sorted()
}

// Each line starts at its dot, in the first cell of its region's top row, and runs clockwise.
fn check_starts(picture: Str, paths: [List<Spot>], regions: [Set<Square>]) {
  starts = paths.map(path => path[0])
  expect circles_in(picture, "start").map(dot => dot.center) == starts
  expect circles_in(picture, "halo").map(halo => halo.center) == starts

  first_cells = regions.filter_map(region => region.keys().min_by(((x, y)) => (y, x)))
  expect starts.map(start => inspect.square_at(start)).sorted() == first_cells.sorted()
  expect paths.all(path => (inspect.bends_of(path).sum() - tau).abs() < 1e-6)
}

// Returns the crossing of the grid that's nearest to this spot.
fn crossing_near(at: Spot) -> Square { inspect.square_at(at + vec2(0.5, 0.5)) }

// Judges the square around each crossing, which is dark if any cell that meets there is.
fn check_tones(text: Str, picture: Str, paths: [List<Spot>]) {
  var dark = Set<Square>(), lengths = Map<Square, F64>()
  for (x, y) in inspect.cells_of(text.replace("+", ".")) {
    dark.extend([(x, y), (x + 1, y), (x, y + 1), (x + 1, y + 1)])
  }

  for path in paths {
    for i in 1..path.size {
      square = crossing_near(path[i].mix(path[i - 1], 0.5))
      lengths.get_or_insert(square, 0.0) += (path[i] - path[i - 1]).length()
    }
  }

  // A dark square holds four passes, which rounding can shorten to about 3 cells. A light one holds
  // two, which splices can stretch to about 2.7. One with no block is only clipped by a slanting
  // neck.
  cells = inspect.cells_of(text)
  for (x, y), length in lengths {
    expect (length > 2.85) == (dark.has((x, y)) and has_block(cells, x, y))
  }

  // No turn in a dark square has a radius over 1/8 of a cell. None in a light square has one under
  // 1/4, unless the line leaves by a slanting neck or for a dark square.
  arcs = readback.arcs_in(picture)
  for arc in arcs {
    (x, y) = crossing_near(arc.middle)
    if dark.has((x, y)) {
      expect arc.radius <= 1.0 / 8.0
    } else if arc.radius < 1.0 / 4.0 {
      expect has_slanting_neck(cells, x, y)
        or [(x - 1, y), (x + 1, y), (x, y - 1), (x, y + 1)].any(beside => dark.has(beside))
    }
  }

  // No dark turn is wider than any light one, and dark ones are tighter on average.
  in_dark = arcs.filter(arc => dark.has(crossing_near(arc.middle)))
  in_light = arcs.filter(arc => not dark.has(crossing_near(arc.middle)))
  if in_dark.max_by(arc => arc.radius) is some(widest) and not in_light.is_empty() {
    expect in_light.all(arc => widest.radius <= arc.radius)
    expect mean_radius_of(in_dark) < mean_radius_of(in_light)
  }
}

// Whether the block at this crossing shares one cell with another, and the shape is narrowed from
// both sides there.
fn has_slanting_neck(cells: Set<Square>, x: Int, y: Int) -> Bool {
  [(x - 1, y - 1), (x + 1, y - 1), (x - 1, y + 1), (x + 1, y + 1)].any(
    ((i, j)) => has_block(cells, i, j) and not has_block(cells, i, y) and not has_block(cells, x, j)
  )
}

fn has_block(cells: Set<Square>, x: Int, y: Int) -> Bool {
  [(x - 1, y - 1), (x, y - 1), (x - 1, y), (x, y)].all(cell => cells.has(cell))
}

fn check_rules(text: Str, style: Style, seed: Int) {
  picture = drawn(text, style, seed, 100.0)
  paths = paths_in(picture)
  expect inspect.fault_in(text, paths) is none
  check_page(text, picture, paths, 100.0)

  // No corner is left sharp. An arc is read as eight chords or more, and is under a third of a
  // circle.
  expect paths.all(path => inspect.bends_of(path).all(angle => angle.abs() < tau / 24.0))

  regions = inspect.regions_of(text)
  narrow = inspect.cells_of(text).keys().filter(cell => not regions.any(region => region.has(cell)))
  expect readback.crosses_in(picture) == narrow

  check_starts(picture, paths, regions)
  check_bars(text, picture, paths)
  check_tones(text, picture, paths)
  check_lengths(picture, paths, 100.0)
  expect between(picture, "<title>", "<").ends_with(match narrow.size {
    0 => "m"
    1 => ", 1 cell unfilled"
    else => ", {narrow.size} cells unfilled"
  })
}

test "any mask's picture keeps the rules" (width: Side, height: Side, style: Style, seed: u32) {
  check_rules(inspect.random_mask(width, height, seed), style, seed)
}

// The proofs stop before rounding, and a style picks only some of the possible trees.
test "any tree's lines keep the rules once they're rounded" (width: Side, height: Side, seed: u32) {
  text = inspect.random_mask(width, height, seed)
  rounded = random_lines(text, seed).map(line => curves.rounded(line))
  picture =
    smooth(mask.parse(text), Design { curves: rounded, unfilled: [], pinches: [] }, 10.0).svg
  expect inspect.fault_in(text, paths_in(picture)) is none
}

test "every 3 by 3 mask keeps the rules" {
  set_time_limit(120s)
  for code in 1..Int(3).pow(9) {
    check_rules(
      inspect.numbered_mask(code, 3, 3, ".+#"),
      Style.all[code / 7 % Style.all.size],
      code,
    )
  }
}

test "every light 4 by 4 mask keeps the rules" {
  set_time_limit(120s)
  for code in 1..1 << 16 {
    check_rules(inspect.numbered_mask(code, 4, 4, ".+"), Style.all[code % Style.all.size], code)
  }
}

test "the examples keep the rules, with one line each" {
  set_time_limit(120s)
  style = each(Style.all)
  for (_, contents) in examples {
    text = contents.utf8() else panic("an example is text")
    check_rules(text, style, 1)
    expect elements(drawn(text, style), "line").size == 1
  }
}

test "a dark zone gets about twice as much line as a light one" {
  style = each(Style.all)
  [path] = paths_in(drawn("##########++++++++++\n".repeat(10), style)) else panic("not one line")
  var dark = 0.0, light = 0.0
  for i in 1..path.size {
    length = (path[i] - path[i - 1]).length()
    if 1.0 <= path[i].x < 9.0 {
      dark += length
    } else if 11.0 <= path[i].x < 19.0 {
      light += length
    }
  }

  expect 1.8 < dark / light < 2.2
}

// The radius of the picture's turns, averaged over all of the turning that they do.
fn mean_radius(picture: Str) -> F64 { mean_radius_of(readback.arcs_in(picture)) }

fn mean_radius_of(arcs: [Arc]) -> F64 {
  arcs.sum(arc => arc.radius * arc.angle) / arcs.sum(arc => arc.angle)
}

test "a dark spiral turns more tightly than the light band beside it" {
  arcs = readback.arcs_in(drawn("######++++++++\n".repeat(2) + "######\n".repeat(4), :spirals))
  expect mean_radius_of(arcs.filter(arc => arc.middle.x < 6.5))
    < mean_radius_of(arcs.filter(arc => arc.middle.x > 6.5))
}

test "any shape turns more tightly dark than light" (
  width: Side,
  height: Side,
  style: Style,
  seed: u32,
) {
  text = inspect.random_mask(width, height, seed)
  if inspect.regions_of(text).is_empty() { return }
  expect mean_radius(drawn(text.replace("+", "#"), style, seed))
    < mean_radius(drawn(text.replace("#", "+"), style, seed))
}

test "the cell size sets the page's size and the length" {
  picture = drawn("++\n++", cell_size: 20.0)
  expect picture.contains("width=\"360mm\"") and picture.contains("viewBox=\"-8 -8 144 ")
  expect picture.contains("<title>1 line, total length 31.4 mm</title>")  // A circle 10 mm across.
  expect drawn("++\n++", cell_size: 2000.0).contains("total length 3.142 m<")
}

test "a shape with no room at all is drawn as unfilled" {
  expect drawn(".##.+").contains("0 lines, total length 0.0 mm, 3 cells unfilled")
  expect drawn(".##.+").contains("d=\"M8 0h16v8h-16zM32 0h8v8h-8z\"")
}

test "a pinch between two regions is marked with a bar" {
  expect drawn("++\n++++\n..++").contains("class=\"pinch\" d=\"M16 8 v8\"")
  expect drawn("++\n++\n.++\n.++").contains("class=\"pinch\" d=\"M8 16 h8\"")
}

test "the caption mentions red marks only if there's a cross or a bar" {
  expect drawn("++\n++").contains(">Start at a green dot.<")
  for text in ["+++\n++", "++\n++++\n..++"] {
    expect drawn(text)
      .contains(">Start at a green dot. Parts marked in red are too narrow to sew.<")
  }
}

test "a wide or a tall shape lies whole on a life-size page" {
  (width, height) = each((2, 2), (17, 3), (3, 17), (40, 25), (120, 2), (400, 2), (2, 400))
  cell_size = each(0.1, 12.7, 10_000.0)
  text = "{each("+", "#").repeat(width)}\n".repeat(height)
  picture = drawn(text, cell_size: cell_size)
  check_page(text, picture, paths_in(picture), cell_size)
}

test "the page is as wide as the longest row, wherever that is" {
  var rows: List<Text> = ["++", "++", "++"]
  rows[each(0..3)] = "+".repeat(30)
  check_rules(rows.join("\n"), :wander, 1)
}

test "lines of different lengths each state their own, at any cell size" {
  cell_size = each(0.1, 1.0, 12.7, 250.0, 10_000.0)
  picture = drawn("++.####.+++\n".repeat(4), each(Style.all), cell_size: cell_size)
  expect paths_in(picture).size == 3
  check_lengths(picture, paths_in(picture), cell_size)
}

test "a region that curls round to touch itself has a bar there, and still one line" {
  text = "++++++\n++++++\n++..++\n+++.++\n++++++\n...+++"
  check_rules(text, each(Style.all), 1)
  expect readback.bars_in(drawn(text)) == [((2, 4), (3, 4))] and paths_in(drawn(text)).size == 1
}

test "a dark line's gentle turns are tight too" {
  check_rules("#++++.\n++++++\n+.+.++", each(Style.all), each(0..10))
  expect mean_radius(drawn("##\n###\n.##", seed: 34)) < mean_radius(drawn("++\n+++\n.++", seed: 34))
}

test "the lines of a wide border of small patches can be seen" {
  picture = drawn("{"+++.".repeat(100)}\n".repeat(3))
  path = paths_in(picture)[50]
  expect paint.painting_of(picture).shows("line", path[path.size / 2])
}

// Returns the spots at this distance to the left and the right of the path's stride from point `i`.
fn either_side(path: [Spot], i: Int, distance: F64) -> List<Spot> {
  across = (path[i + 1] - path[i]).perpendicular()
  [-distance, distance].map(side => path[i] + across * (side / across.length()))
}

// Every line, dot, cross and bar in these columns stands out from whatever else is painted there,
// and the passes of a line don't run together.
fn check_seen(picture: Str, left: Int, right: Int) {
  painting = paint.painting_of(picture)
  var marks = List<(Text, Spot)>()
  for path in paths_in(picture) {
    for at in either_side(path, 0, 0.1) { marks.push(("start", at)) }
    for i in 0..path.size - 1 by 16 {
      // The dot may cover the line, but not as far as the next pass.
      if (path[i] - path[0]).length() > 0.2 { marks.push(("line", path[i])) }
      if F64(left) <= path[i].x < F64(right) {
        expect either_side(path, i, 0.06).all(at => not painting.shows("line", at))
      }
    }
  }

  for cell in readback.crosses_in(picture) {
    for way in [vec2(0.1, 0.1), vec2(0.1, -0.1)] { marks.push(("unfilled", middle_of(cell) + way)) }
  }

  for (a, b) in readback.bars_in(picture) {
    marks.push(("pinch", middle_of(a).mix(middle_of(b), 0.5)))
  }

  for (class, at) in marks {
    if F64(left) <= at.x < F64(right) { expect painting.shows(class, at) }
  }
}

fn middle_of(cell: Square) -> Spot { vec2(F64(cell.0) + 0.5, F64(cell.1) + 0.5) }

// A patch is repeated across the page, and the copy in the middle is judged.
test "all that's drawn can be seen, however wide and crowded the page is" (
  width: Side,
  height: Side,
  style: Style,
  seed: u32,
) {
  set_time_limit(120s)
  copies = each(1, 10, 100)
  rows = inspect.random_mask(width, height, seed).lines().map(row => "{row}.".repeat(copies))
  left = copies / 2 * (width.cells + 1)
  check_seen(drawn(rows.join("\n"), style, seed), left, left + width.cells)
}

fn drawn_with_stitches(text: Str, cell_size: CellSize, seed: Int = 1) -> (Text, Sewing) {
  sample = Sample(text, :wander, seed, cell_size)
  sewing = sample.sew(12.0)
  (sample.stitched_svg(sewing), sewing)
}

// The picture shows each hole to 0.001 mm, and its dots and lengths are those of the stitches.
fn check_stitched(text: Str, cell_size: CellSize, seed: Int) {
  (picture, sewing) = drawn_with_stitches(text, cell_size, seed)
  origin = sewn.origin_of(text)
  expect readback.origin_in(picture) == origin and picture.contains("blue cross is the origin")

  shown = readback.holes_in(picture)
  expect shown.map(run => run.size) == sewing.runs.map(run => run.holes.size)
  for line, run in tenths_of(sewing) {
    for i, at in sewn.spots_of(run, origin, cell_size) {
      expect (shown[line][i] - at).length() * cell_size < 0.001
    }
  }

  expect circles_in(picture, "start").map(dot => dot.center) == shown.map(run => run[0])
  check_lengths(picture, shown, cell_size)
  check_page(text, picture, shown, cell_size)
  page = readback.page_of(picture)
  expect (page.millimeters - page.size * cell_size).length() < 0.001
}

test "any mask's stitches are drawn as they're sewn" (width: Side, height: Side, seed: u32) {
  check_stitched(inspect.random_mask(width, height, seed), each(5.0, 12.7), seed)
}

test "stitches are drawn exactly on a huge cell or a wide page" {
  check_stitched("+++\n++", 9999.9, 1)
  check_stitched("{"+++.+.".repeat(400)}\n".repeat(3), 7.3, 1)
}

test "the hoop is centered on the origin, even if the stitches aren't" {
  (picture, _) = drawn_with_stitches("++++++++++\n" + "++++\n".repeat(3) + "+\n", 40.0)
  expect between(picture, "<title>", "<")
    .ends_with(" stitches, hoop 340.0 by 140.0 mm, 7 cells unfilled")
}

test "the blue cross can be seen, and hides no stitch" {
  text = each("++\n++", "####\n".repeat(4), "++\n++++\n..++")
  (picture, _) = drawn_with_stitches(text, 10.0)
  painting = paint.painting_of(picture)
  expect painting.shows("origin", sewn.origin_of(text))
  for path in paths_in(picture) {
    expect path.all(at => (at - path[0]).length() < 0.2 or painting.shows("line", at))
  }

  expect not drawn(text).contains("origin")
}

test "only stitches need their corners rounded off" {
  expect between(drawn_with_stitches("++\n++", 10.0).0, "id=\"lines\"", ">")
    .contains(`stroke-linejoin="round"`)
  expect not drawn("++\n++").contains("linejoin")
}

// Joins each line's pieces into one closed path again, and leaves out the gaps.
fn rejoined(picture: Str) -> Text {
  var rows = List<Text>(), path = ""
  for row in picture.lines().filter(row => not row.is_blank()) {
    if not row.contains(`class="line"`) {
      rows.push(row)
      continue
    }

    piece = attribute(row, "d")
    expect attribute(row, "stroke-linecap") == "round"
    (first, some(rest)) = piece[1..].cut_text(" L") else panic("{piece} has no stitch")
    if path.is_empty() {
      path = copy piece
    } else {
      expect path.ends_with(" L{first}") and not piece.contains("Z")
      before = rows.pop() else panic("no piece came before")
      expect between(before, "<title>", "<") == between(row, "<title>", "<")
      path.add(" L{rest}")
    }

    if path.ends_with(" L{between(path, "M", " L")}") { path.add(" Z") }
    rows.push(row.replace(piece, path).replace(` stroke-linecap="round"`, ""))
    if path.ends_with("Z") { path.clear() }
  }

  rows.join("\n") + "\n"
}

test "pieces show the same stitches and lengths as whole lines" (
  width: Side,
  height: Side,
  seed: u32,
  extra: u8,
) {
  sample = Sample(inspect.random_mask(width, height, seed), :wander, seed, 7.3)
  sewing = sample.sew(2.5)
  piece = 30 + Int(extra) * each(1, 20)
  picture = sample.stitched_svg(sewing, SizeLimits { whole: 0, piece })
  expect rejoined(picture) == sample.stitched_svg(sewing)

  // A piece may run over by one hole, and may follow short lines that nearly make another.
  for part in picture.split_text(" ".repeat(8000)) {
    expect elements(part, "line").sum(line => attribute(line, "d").size) < 2 * piece + 25
  }
}

test "only a stitched picture that's over the limit is drawn in pieces" {
  sample = Sample("####.+++\n".repeat(3))
  sewing = sample.sew(2.5)
  whole = sample.stitched_svg(sewing)
  expect sample.stitched_svg(sewing, SizeLimits { whole: whole.size, piece: 99 }) == whole
  expect sample.stitched_svg(sewing, SizeLimits { whole: whole.size - 1, piece: 99 }) != whole

  // This leaves a picture of 9 MB alone, whichever megabyte is meant.
  expect 9 * 1024 * 1024 <= SizeLimits {}.whole < 9_900_000
}
