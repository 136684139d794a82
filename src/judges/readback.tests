// Reads a finished SVG as a viewer would, with none of the program's code. Positions are in cells.
import vectors { vec2 }
import ./inspect { Spot, Square }

pub fn between(text: Str, before: Str, after: Str) -> Str {
  rest = text.cut_text(before).1 else panic("no {before}")
  rest.cut_text(after).0
}

pub fn elements(picture: Str, class: Str) -> List<Str> {
  picture.lines().filter(line => line.contains("class=\"{class}\""))
}

pub fn float(word: Str) -> F64 { word.to_float() else panic("{word} isn't a number") }

pub fn spot(x: Str, y: Str) -> Spot { vec2(float(x), float(y)) / 8.0 }

pub data Arc { middle: Spot, radius: F64, angle: F64 }

// Follows the shorter arc to `end`, as SVG defines it.
fn go_around(edit path: List<Spot>, end: Spot, radius: F64, is_clockwise: Bool) -> Arc {
  start = path[path.size - 1]
  chord = end - start
  side = if is_clockwise { 1.0 } else { -1.0 }
  angle = 2.0 * (chord.length() / 2.0 / radius).asin()
  center = start + chord / 2.0 + chord.perpendicular() * (side / 2.0 / (angle / 2.0).tan())
  count = max((radius * angle / inspect.step).ceil().to_int() else panic("a bad arc"), 8)
  for i in 1..count {
    swept = side * angle * F64(i) / F64(count)
    path.push(center + (start - center).rotate(vec2(swept.cos(), swept.sin())))
  }

  path.push(end)
  half = side * angle / 2.0
  Arc { middle: center + (start - center).rotate(vec2(half.cos(), half.sin())), radius, angle }
}

data Stroke { path: List<Spot>, arcs: List<Arc> }

pub fn paths_in(picture: Str) -> List<List<Spot>> { strokes_in(picture).map(stroke => stroke.path) }

pub fn arcs_in(picture: Str) -> List<Arc> { strokes_in(picture).flat_map(stroke => stroke.arcs) }

fn strokes_in(picture: Str) -> List<Stroke> {
  elements(picture, "line").map(element => {
    words = between(element, " d=\"", "\"").words().list()
    var path: List<Spot> = [spot(words[0].trim_prefix("M"), words[1])], at = 2
    var arcs = List<Arc>()
    while at < words.size {
      match words[at..] {
        ["Z"] => {
          inspect.go_straight(edit path, path[0])
          at += 1
        }
        [x, y, ..] if x.starts_with("L") => {
          inspect.go_straight(edit path, spot(x[1..], y))
          at += 2
        }
        [first, radius, "0", "0", sweep, x, y, ..] if first == "A{radius}" => {
          arcs.push(go_around(edit path, spot(x, y), float(radius) / 8.0, sweep == "1"))
          at += 7
        }
        else => panic("unexpected {words[at]}")
      }
    }

    Stroke { path, arcs }
  })
}

// Returns the ends of the stitches of each line, which has to have only straight parts.
pub fn holes_in(picture: Str) -> List<List<Spot>> {
  elements(picture, "line").map(element => {
    between(element, " d=\"M", " Z\"").split('L').map(hole => {
      [x, y] = hole.words().list() else panic("{hole} isn't a hole")
      spot(x, y)
    })
  })
}

// Returns the spot where the blue cross's two strokes halve each other.
pub fn origin_in(picture: Str) -> Spot {
  [element] = elements(picture, "origin") else panic("not one cross")
  path = attribute(element, "d")
  ["", left, y, width, x, top, height] =
    path.split_in(ascii_set(" Mhv")).list() else panic("{path} isn't a cross")
  expect (spot(left, top) + spot(width, height) / 2.0 - spot(x, y)).length() < 0.001
  spot(x, y)
}

// Whether a length such as "31.4 mm" or "3.142 m" is that of these paths, on cells of this size.
pub fn is_length_of(stated: Str, paths: [List<Spot>], cell_size: F64) -> Bool {
  (millimeters, rounding) = match stated.words().list() {
    [amount, "mm"] => (float(amount), 0.05)
    [amount, "m"] => (float(amount) * 1000.0, 0.5)
    else => panic("{stated} isn't a length")
  }

  // Eight chords fall short of a quarter circle by 0.16%.
  measured = paths.sum(path => inspect.length_of(path)) * cell_size
  (millimeters - measured).abs() <= measured * 0.002 + rounding
}

pub fn attribute(element: Str, name: Str) -> Text { between(element, " {name}=\"", "\"") }

pub data Circle { center: Spot, radius: F64 }

pub fn circles_in(picture: Str, class: Str) -> List<Circle> {
  elements(picture, class).map(element => Circle {
    center: spot(attribute(element, "cx"), attribute(element, "cy")),
    radius: float(attribute(element, "r")) / 8.0,
  })
}

// The page shows `size` cells from its top left `corner` on, and is printed at `millimeters`.
pub data Page { corner: Spot, size: Spot, millimeters: Spot }

pub fn page_of(picture: Str) -> Page {
  root = between(picture, "<svg", ">")
  [x, y, width, height] = attribute(root, "viewBox").words().list() else panic("a bad viewBox")
  Page {
    corner: spot(x, y),
    size: spot(width, height),
    millimeters: vec2(printed_size(root, "width"), printed_size(root, "height")),
  }
}

fn printed_size(root: Str, name: Str) -> F64 {
  float(attribute(root, name).strip_suffix("mm") else panic("the {name} isn't in millimeters"))
}

// Whether everything within `reach` of `at` is on the page.
pub fn Page.shows(self, at: Spot, reach: F64) -> Bool {
  near = at - @corner
  far = @size - near
  min(min(near.x, near.y), min(far.x, far.y)) >= reach
}

// Returns the cells that are shaded as part of the shape.
pub fn shaded_cells(picture: Str) -> List<Square> {
  var cells = List<Square>()
  for rectangle in attribute(between(picture, "id=\"shape\"", ">"), "d").split('M').list()[1..] {
    [x, y, width, "8", back] =
      rectangle.split_in(ascii_set(" hv")).list() else panic("{rectangle} isn't one row high")
    if back != "-{width}z" { panic("{rectangle} isn't a rectangle") }
    (left, row) = inspect.square_at(spot(x, y))
    for column in 0..inspect.square_at(spot(width, "0")).0 { cells.push((left + column, row)) }
  }

  cells
}

// Returns the cells that have a red cross.
pub fn crosses_in(picture: Str) -> List<Square> {
  elements(picture, "unfilled").map(element => {
    [x, y] = between(element, "d=\"M", " m").words().list() else panic("no position")
    inspect.square_at(spot(x, y))
  })
}

// Returns the two cells that each red bar lies between, with the upper or the left one first.
pub fn bars_in(picture: Str) -> List<(Square, Square)> {
  elements(picture, "pinch").map(element => {
    path = attribute(element, "d")
    [left, top, stroke] = path.words().list() else panic("{path} isn't a bar")
    (x, y) = inspect.square_at(spot(left.trim_prefix("M"), top))
    match stroke {
      "h8" => ((x, y - 1), (x, y))
      "v8" => ((x - 1, y), (x, y))
      else => panic("{path} isn't the side of a cell")
    }
  })
}
