// Judges a finished SVG by its mask's text, with none of the program's code. Positions are in
// cells.
import math { tau }
import vectors { vec2 }
import ./inspect { Spot, Square }
import ./readback { Arc, attribute, between, circles_in, elements, spot }

// The page is life size, and nothing that's drawn is cut off.
pub fn check_page(text: Str, picture: Str, paths: [List<Spot>], cell_size: F64) {
  page = readback.page_of(picture)

  // Both the millimeters and the eighths of a cell are rounded to three places.
  rounding = 0.0005 + 0.0005 / 8.0 * cell_size
  expect (page.millimeters - page.size * cell_size).max_abs_component() <= rounding

  paper = between(picture, "id=\"paper\"", ">")
  expect spot(attribute(paper, "x"), attribute(paper, "y")) == page.corner
  expect spot(attribute(paper, "width"), attribute(paper, "height")) == page.size

  cells = inspect.cells_of(text).keys()
  expect readback.shaded_cells(picture) == cells
  expect cells.all(((x, y)) => page.shows(vec2(F64(x) + 0.5, F64(y) + 0.5), 0.5))
  expect paths.all(path => path.all(at => page.shows(at, 0.05)))
  circles = circles_in(picture, "start") + circles_in(picture, "halo")
  expect circles.all(circle => page.shows(circle.center, circle.radius))

  // The caption is below the shape. A sans-serif letter takes under 0.6 of its size on average.
  font_size = readback.float(attribute(picture, "font-size")) / 8.0
  for row in picture.lines().filter(line => line.starts_with("<text")) {
    left = spot(attribute(row, "x"), attribute(row, "y"))
    right = left + vec2(0.6 * font_size * F64(between(row, ">", "<").size), 0.0)
    expect left.y - font_size >= F64(text.lines().size)
    expect page.shows(left, 0.0) and page.shows(right, font_size / 4.0)  // A "g" hangs this low.
  }
}

// The caption counts the lines and gives their total length, and each line's title gives its own.
pub fn check_lengths(picture: Str, paths: [List<Spot>], cell_size: F64) {
  caption = between(picture, "<title>", "<")
  expect between(picture, "<text", "</text>").ends_with(">{caption}")
  expect caption.starts_with("{paths.size} line")
  expect readback.is_length_of(between(caption, "total length ", ","), paths, cell_size)
  for i, element in elements(picture, "line") {
    expect readback.is_length_of(
      between(element, "<title>Line {i + 1}: ", "<"),
      paths[i..i + 1],
      cell_size,
    )
  }
}

// A bar lies between two visited cells wherever the opening there is only one cell wide. So no line
// goes through a bar, and two lines' cells never touch without one.
pub fn check_bars(text: Str, picture: Str, paths: [List<Spot>]) {
  bars = readback.bars_in(picture)
  var line_in = Map<Square, Int>()
  for line, path in paths {
    for i in 1..path.size {
      (from, to) = (inspect.square_at(path[i - 1]), inspect.square_at(path[i]))
      expect not bars.has((from, to)) and not bars.has((to, from))
      if from != to { line_in[to] = line }
    }
  }

  cells = inspect.cells_of(text)
  var narrow = List<(Square, Square)>()
  for (x, y), line in line_in {
    for (dx, dy) in [(1, 0), (0, 1)] {
      gap = ((x, y), (x + dx, y + dy))
      other = line_in.get(gap.1) else continue
      expect other == line or bars.has(gap)
      is_wider = [(x + dy, y + dx), (x - dy, y - dx)].any(
        ((i, j)) => cells.has((i, j)) and cells.has((i + dx, j + dy))
      )
      if not is_wider { narrow.push(gap) }
    }
  }

  expect bars.sorted() == narrow.sorted()
}

// Each line starts at its dot, in the first cell of its region's top row, and runs clockwise.
pub fn check_starts(picture: Str, paths: [List<Spot>], regions: [Set<Square>]) {
  starts = paths.map(path => path[0])
  expect circles_in(picture, "start").map(dot => dot.center) == starts
  expect circles_in(picture, "halo").map(halo => halo.center) == starts

  first_cells = regions.filter_map(region => region.keys().min_by(((x, y)) => (y, x)))
  expect starts.map(start => inspect.square_at(start)).sorted() == first_cells.sorted()
  expect paths.all(path => (inspect.bends_of(path).sum() - tau).abs() < 1e-6)
}

// Returns the crossing of the grid that's nearest to this spot.
fn crossing_near(at: Spot) -> Square { inspect.square_at(at + vec2(0.5, 0.5)) }

// Judges the square around each crossing, which is dark if any cell that meets there is.
pub fn check_tones(text: Str, picture: Str, paths: [List<Spot>]) {
  var dark = Set<Square>(), lengths = Map<Square, F64>()
  for (x, y) in inspect.cells_of(text.replace("+", ".")) {
    dark.extend([(x, y), (x + 1, y), (x, y + 1), (x + 1, y + 1)])
  }

  for path in paths {
    for i in 1..path.size {
      square = crossing_near(path[i].mix(path[i - 1], 0.5))
      lengths.get_or_insert(square, 0.0) += (path[i] - path[i - 1]).length()
    }
  }

  // A dark square holds four passes, which rounding can shorten to about 3 cells. A light one holds
  // two, which splices can stretch to about 2.7. One with no block is only clipped by a slanting
  // neck.
  cells = inspect.cells_of(text)
  for (x, y), length in lengths {
    expect (length > 2.85) == (dark.has((x, y)) and has_block(cells, x, y))
  }

  // No turn in a dark square has a radius over 1/8 of a cell. None in a light square has one under
  // 1/4, unless the line leaves by a slanting neck or for a dark square.
  arcs = readback.arcs_in(picture)
  for arc in arcs {
    (x, y) = crossing_near(arc.middle)
    if dark.has((x, y)) {
      expect arc.radius <= 1.0 / 8.0
    } else if arc.radius < 1.0 / 4.0 {
      expect has_slanting_neck(cells, x, y)
        or [(x - 1, y), (x + 1, y), (x, y - 1), (x, y + 1)].any(beside => dark.has(beside))
    }
  }

  // No dark turn is wider than any light one, and dark ones are tighter on average.
  in_dark = arcs.filter(arc => dark.has(crossing_near(arc.middle)))
  in_light = arcs.filter(arc => not dark.has(crossing_near(arc.middle)))
  if in_dark.max_by(arc => arc.radius) is some(widest) and not in_light.is_empty() {
    expect in_light.all(arc => widest.radius <= arc.radius)
    expect mean_radius_of(in_dark) < mean_radius_of(in_light)
  }
}

// Whether the block at this crossing shares one cell with another, and the shape is narrowed from
// both sides there.
fn has_slanting_neck(cells: Set<Square>, x: Int, y: Int) -> Bool {
  [(x - 1, y - 1), (x + 1, y - 1), (x - 1, y + 1), (x + 1, y + 1)].any(
    ((i, j)) => has_block(cells, i, j) and not has_block(cells, i, y) and not has_block(cells, x, j)
  )
}

fn has_block(cells: Set<Square>, x: Int, y: Int) -> Bool {
  [(x - 1, y - 1), (x, y - 1), (x - 1, y), (x, y)].all(cell => cells.has(cell))
}

// The radius of these turns, averaged over all of the turning that they do.
pub fn mean_radius_of(arcs: [Arc]) -> F64 {
  arcs.sum(arc => arc.radius * arc.angle) / arcs.sum(arc => arc.angle)
}
