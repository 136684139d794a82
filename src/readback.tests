// Reads a finished SVG as a viewer would, with none of the program's code. Positions are in cells.
import vectors { vec2 }
import ./inspect { Spot }

pub fn between(text: Str, before: Str, after: Str) -> Str {
  rest = text.cut_text(before).1 else panic("no {before}")
  rest.cut_text(after).0
}

pub fn elements(picture: Str, class: Str) -> List<Str> {
  picture.lines().filter(line => line.contains("class=\"{class}\""))
}

pub fn float(word: Str) -> F64 { word.to_float() else panic("{word} isn't a number") }

pub fn spot(x: Str, y: Str) -> Spot { vec2(float(x), float(y)) / 8.0 }

// Follows the shorter arc to `end`, as SVG defines it.
fn go_around(edit path: List<Spot>, end: Spot, radius: F64, is_clockwise: Bool) {
  start = path[path.size - 1]
  chord = end - start
  side = if is_clockwise { 1.0 } else { -1.0 }
  angle = 2.0 * (chord.length() / 2.0 / radius).asin()
  center = start + chord / 2.0 + chord.perpendicular() * (side / 2.0 / (angle / 2.0).tan())
  count = max((radius * angle / inspect.step).ceil().to_int() else panic("a bad arc"), 8)
  for i in 1..count {
    swept = side * angle * F64(i) / F64(count)
    path.push(center + (start - center).rotate(vec2(swept.cos(), swept.sin())))
  }

  path.push(end)
}

pub fn paths_in(picture: Str) -> List<List<Spot>> {
  elements(picture, "line").map(element => {
    words = between(element, " d=\"", "\"").words().list()
    var path: List<Spot> = [spot(words[0].trim_prefix("M"), words[1])], at = 2
    while at < words.size {
      match words[at..] {
        ["Z"] => {
          inspect.go_straight(edit path, path[0])
          at += 1
        }
        [x, y, ..] if x.starts_with("L") => {
          inspect.go_straight(edit path, spot(x[1..], y))
          at += 2
        }
        [first, radius, "0", "0", sweep, x, y, ..] if first == "A{radius}" => {
          go_around(edit path, spot(x, y), float(radius) / 8.0, sweep == "1")
          at += 7
        }
        else => panic("unexpected {words[at]}")
      }
    }

    path
  })
}

pub fn stated_millimeters(picture: Str) -> F64 {
  [amount, unit, ..] = between(picture, "total length ", "<").words().list() else panic("no length")
  float(amount) * if unit.starts_with("mm") { 1.0 } else { 1000.0 }
}
