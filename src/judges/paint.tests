// Paints single spots of a finished SVG as a viewer would, to tell what can be seen there. It uses
// none of the program's code, and leaves out the caption. Positions are in cells.
import vectors { Vec4, vec2, vec4 }
import ./inspect { Spot }
import ./readback { attribute, float, spot }

// Red, green and blue, each multiplied by the opacity, which comes last.
type Color = Vec4<F64>

const clear = vec4(0.0, 0.0, 0.0, 0.0)

// A circle is one point and a `radius`. Nothing is painted outside the box from `low` to `high`.
pub data Figure {
  class: Text,
  outlines: List<List<Spot>>,
  radius: F64,
  fill: Color,
  stroke: Color,
  stroke_width: F64,
  low: Spot,
  high: Spot,
}

// A group's figures are painted together, and only then made see-through.
data Layer { opacity: F64, figures: List<Figure> }

pub data Painting { layers: List<Layer> }

// Returns the first value that these tags give the attribute.
fn setting(tags: Str, name: Str, fallback: Str) -> Text {
  if tags.contains(" {name}=\"") { attribute(tags, name) } else { fallback }
}

fn color(tags: Str, name: Str, fallback: Str) -> Color {
  value = setting(tags, name, fallback)
  if value == "none" { return clear }
  [red, green, blue] = [1, 3, 5].map(at => {
    F64(value[at..at + 2].parse_digits(16) else panic("{value} isn't a color")) / 255.0
  }) else panic("a color has three parts")

  vec4(red, green, blue, 1.0) * float(setting(tags, "{name}-opacity", "1"))
}

// Follows a path that has no arcs.
fn straight_outlines(path: Str) -> List<List<Spot>> {
  var spaced = "", outlines = List<List<Spot>>(), pen = vec2(0.0, 0.0)
  for byte in path.bytes {
    spaced.add(if byte.is_letter() { ";{Char(byte)} " } else { "{Char(byte)}" })
  }

  for command in spaced.split(';').list()[1..] {
    pen = match command.words().list() {
      ["M", x, y] => spot(x, y)
      ["m" | "l", x, y] => pen + spot(x, y)
      ["h", x] => pen + spot(x, "0")
      ["v", y] => pen + spot("0", y)
      ["z"] => outlines[outlines.size - 1][0]
      else => panic("unexpected {command}")
    }

    if command[0] is 'M' | 'm' { outlines.push([]) }
    outlines[outlines.size - 1].push(pen)
  }

  outlines
}

fn outlines_of(element: Str) -> List<List<Spot>> {
  if element.contains("class=\"line\"") { return readback.paths_in(element) }
  if element.starts_with("<path") { return straight_outlines(attribute(element, "d")) }
  if element.starts_with("<circle") {
    return [[spot(attribute(element, "cx"), attribute(element, "cy"))]]
  }

  [x, y, width, height] =
    ["x", "y", "width", "height"].map(name => attribute(element, name)) else panic("a bad rect")
  straight_outlines("M{x} {y}h{width}v{height}h-{width}z")
}

fn figure_of(element: Str, group: Str) -> Figure {
  tags = element + group
  outlines = outlines_of(element)
  radius = float(setting(element, "r", "0")) / 8.0
  stroke_width = float(setting(tags, "stroke-width", "1")) / 8.0
  var low = outlines[0][0], high = low
  for outline in outlines {
    for at in outline { (low, high) = (low.min(at), high.max(at)) }
  }

  reach = vec2(1.0, 1.0) * (radius + stroke_width)
  opacity = float(setting(element, "opacity", "1"))
  Figure {
    class: setting(element, "class", ""),
    outlines,
    radius,
    fill: color(tags, "fill", "#000000") * opacity,
    stroke: color(tags, "stroke", "none") * opacity,
    stroke_width,
    low: low - reach,
    high: high + reach,
  }
}

pub fn painting_of(picture: Str) -> Painting {
  var layers: List<Layer> = [Layer { opacity: 1.0, figures: [] }], group = ""
  for row in picture.lines() {
    if row.starts_with("<g ") or row == "</g>" {
      group = row
      layers.push(Layer { opacity: float(setting(row, "opacity", "1")), figures: [] })
    } else if ["<path ", "<circle ", "<rect "].any(tag => row.starts_with(tag)) {
      layers[layers.size - 1].figures.push(figure_of(row, group))
    }
  }

  Painting { layers }
}

fn over(top: Color, below: Color) -> Color { top + below * (1.0 - top.w) }

fn Figure.color_at(self, at: Spot) -> Color {
  if at.max(@low).min(@high) != at { return clear }
  var winding = 0, is_stroked = false
  for outline in @outlines {
    for i, from in outline {
      to = outline[(i + 1) % outline.size]
      way = to - from
      if (from.y <= at.y) != (to.y <= at.y) and way.cross(at - from) * way.y > 0.0 {
        winding += if way.y > 0.0 { 1 } else { -1 }
      }

      if i + 1 < outline.size and from != to {
        nearest = from + way * ((at - from).dot(way) / way.dot(way)).clamp(0.0, 1.0)
        if (at - nearest).length() < @stroke_width / 2.0 { is_stroked = true }
      }
    }
  }

  is_filled = winding != 0 or (at - @outlines[0][0]).length() < @radius
  over(if is_stroked { @stroke } else { clear }, if is_filled { @fill } else { clear })
}

fn Painting.color_at(self, at: Spot, without: Str?) -> Color {
  var seen = clear
  for layer in @layers {
    var painted = clear
    for figure in layer.figures {
      if figure.class != without { painted = over(figure.color_at(at), painted) }
    }

    seen = over(painted * layer.opacity, seen)
  }

  seen
}

// Whether this spot would look plainly different with no figures of this class.
pub fn Painting.shows(self, class: Str, at: Spot) -> Bool {
  (@color_at(at, none) - @color_at(at, class)).max_abs_component() > 0.4
}

test "the painter sees through a group, but not through its figures piled up" {
  paper = `<rect x="0" y="0" width="16" height="16" fill="#ffffff"/>`
  bar = `<path class="bar" d="M0 8h16" stroke="#000000"/>`
  disc = `<circle cx="8" cy="8" r="4" fill="#ffffff"/>` + "\n"
  (group, is_seen) = each((`<g opacity="0.3">`, true), (`<g fill-opacity="0.3">`, false))
  painting = painting_of([paper, bar, group, disc.repeat(3), "</g>"].join("\n"))
  expect painting.shows("bar", vec2(1.0, 1.0)) == is_seen
  expect painting.shows("bar", vec2(0.25, 1.0)) and not painting.shows("bar", vec2(0.25, 0.9))
  expect not painting_of([bar, paper].join("\n")).shows("bar", vec2(1.0, 1.0))
}
