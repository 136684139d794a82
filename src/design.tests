// These judge a design by its finished SVG, since the proofs stop before the corners are rounded.
import math { tau }
import ./judges/drawing {
  check_bars, check_lengths, check_page, check_starts, check_tones, mean_radius_of,
}
import ./judges/inspect { Side }
import ./judges/readback { between, elements, paths_in }
import ./picture { smooth }
import ./samples { drawn, examples, random_lines }

pub fn check_rules(text: Str, style: Style, seed: Int) {
  picture = drawn(text, style, seed, 100.0)
  paths = paths_in(picture)
  expect inspect.fault_in(text, paths) is none
  check_page(text, picture, paths, 100.0)

  // No corner is left sharp. An arc is read as eight chords or more, and is under a third of a
  // circle.
  expect paths.all(path => inspect.bends_of(path).all(angle => angle.abs() < tau / 24.0))

  regions = inspect.regions_of(text)
  narrow = inspect.cells_of(text).keys().filter(cell => not regions.any(region => region.has(cell)))
  expect readback.crosses_in(picture) == narrow

  check_starts(picture, paths, regions)
  check_bars(text, picture, paths)
  check_tones(text, picture, paths)
  check_lengths(picture, paths, 100.0)
  expect between(picture, "<title>", "<").ends_with(match narrow.size {
    0 => "m"
    1 => ", 1 cell unfilled"
    else => ", {narrow.size} cells unfilled"
  })
}

// Every mask keeps all of the rules at once.

test "any mask's picture keeps the rules" (width: Side, height: Side, style: Style, seed: u32) {
  check_rules(inspect.random_mask(width, height, seed), style, seed)
}

// A style picks only some of the possible trees.
test "any tree's lines keep the rules once they're rounded" (width: Side, height: Side, seed: u32) {
  text = inspect.random_mask(width, height, seed)
  rounded = random_lines(text, seed).map(line => curves.rounded(line))
  picture =
    smooth(mask.parse(text), Design { curves: rounded, unfilled: [], pinches: [] }, 10.0).svg
  expect inspect.fault_in(text, paths_in(picture)) is none
}

test "every 3 by 3 mask keeps the rules" {
  set_time_limit(120s)
  for code in 1..Int(3).pow(9) {
    check_rules(
      inspect.numbered_mask(code, 3, 3, ".+#"),
      Style.all[code / 7 % Style.all.size],
      code,
    )
  }
}

test "every light 4 by 4 mask keeps the rules" {
  set_time_limit(120s)
  for code in 1..1 << 16 {
    check_rules(inspect.numbered_mask(code, 4, 4, ".+"), Style.all[code % Style.all.size], code)
  }
}

test "the examples keep the rules, with one line each" {
  set_time_limit(120s)
  style = each(Style.all)
  for (_, contents) in examples {
    text = contents.utf8() else panic("an example is text")
    check_rules(text, style, 1)
    expect elements(drawn(text, style), "line").size == 1
  }
}

// Dark zones get more line, and tighter turns.

test "a dark zone gets about twice as much line as a light one" {
  style = each(Style.all)
  [path] = paths_in(drawn("##########++++++++++\n".repeat(10), style)) else panic("not one line")
  var dark = 0.0, light = 0.0
  for i in 1..path.size {
    length = (path[i] - path[i - 1]).length()
    if 1.0 <= path[i].x < 9.0 {
      dark += length
    } else if 11.0 <= path[i].x < 19.0 {
      light += length
    }
  }

  expect 1.8 < dark / light < 2.2
}

fn mean_radius(picture: Str) -> F64 { mean_radius_of(readback.arcs_in(picture)) }

test "a dark spiral turns more tightly than the light band beside it" {
  arcs = readback.arcs_in(drawn("######++++++++\n".repeat(2) + "######\n".repeat(4), :spirals))
  expect mean_radius_of(arcs.filter(arc => arc.middle.x < 6.5))
    < mean_radius_of(arcs.filter(arc => arc.middle.x > 6.5))
}

test "any shape turns more tightly dark than light" (
  width: Side,
  height: Side,
  style: Style,
  seed: u32,
) {
  text = inspect.random_mask(width, height, seed)
  if inspect.regions_of(text).is_empty() { return }
  expect mean_radius(drawn(text.replace("+", "#"), style, seed))
    < mean_radius(drawn(text.replace("#", "+"), style, seed))
}

test "a dark line's gentle turns are tight too" {
  check_rules("#++++.\n++++++\n+.+.++", each(Style.all), each(0..10))
  expect mean_radius(drawn("##\n###\n.##", seed: 34)) < mean_radius(drawn("++\n+++\n.++", seed: 34))
}

// Parts that are too narrow are marked.

test "a shape with no room at all is drawn as unfilled" {
  expect drawn(".##.+").contains("0 lines, total length 0.0 mm, 3 cells unfilled")
  expect drawn(".##.+").contains("d=\"M8 0h16v8h-16zM32 0h8v8h-8z\"")
}

test "a pinch between two regions is marked with a bar" {
  expect drawn("++\n++++\n..++").contains("class=\"pinch\" d=\"M16 8 v8\"")
  expect drawn("++\n++\n.++\n.++").contains("class=\"pinch\" d=\"M8 16 h8\"")
}

test "a region that curls round to touch itself has a bar there, and still one line" {
  text = "++++++\n++++++\n++..++\n+++.++\n++++++\n...+++"
  check_rules(text, each(Style.all), 1)
  expect readback.bars_in(drawn(text)) == [((2, 4), (3, 4))] and paths_in(drawn(text)).size == 1
}
