import ./judges/inspect { Side }
import ./judges/readback { attribute, between, elements }
import ./samples { Sample }

// Joins each line's pieces into one closed path again, and leaves out the gaps.
fn rejoined(picture: Str) -> Text {
  var rows = List<Text>(), path = ""
  for row in picture.lines().filter(row => not row.is_blank()) {
    if not row.contains(`class="line"`) {
      rows.push(row)
      continue
    }

    piece = attribute(row, "d")
    expect attribute(row, "stroke-linecap") == "round"
    (first, some(rest)) = piece[1..].cut_text(" L") else panic("{piece} has no stitch")
    if path.is_empty() {
      path = copy piece
    } else {
      expect path.ends_with(" L{first}") and not piece.contains("Z")
      before = rows.pop() else panic("no piece came before")
      expect between(before, "<title>", "<") == between(row, "<title>", "<")
      path.add(" L{rest}")
    }

    if path.ends_with(" L{between(path, "M", " L")}") { path.add(" Z") }
    rows.push(row.replace(piece, path).replace(` stroke-linecap="round"`, ""))
    if path.ends_with("Z") { path.clear() }
  }

  rows.join("\n") + "\n"
}

test "pieces show the same stitches and lengths as whole lines" (
  width: Side,
  height: Side,
  seed: u32,
  extra: u8,
) {
  sample = Sample(inspect.random_mask(width, height, seed), :wander, seed, 7.3)
  sewing = sample.sew(2.5)
  piece = 30 + Int(extra) * each(1, 20)
  picture = sample.stitched_svg(sewing, SizeLimits { whole: 0, piece })
  expect rejoined(picture) == sample.stitched_svg(sewing)

  // A piece may run over by one hole, and may follow short lines that nearly make another.
  for part in picture.split_text(" ".repeat(8000)) {
    expect elements(part, "line").sum(line => attribute(line, "d").size) < 2 * piece + 25
  }
}

test "only a stitched picture that's over the limit is drawn in pieces" {
  sample = Sample("####.+++\n".repeat(3))
  sewing = sample.sew(2.5)
  whole = sample.stitched_svg(sewing)
  expect sample.stitched_svg(sewing, SizeLimits { whole: whole.size, piece: 99 }) == whole
  expect sample.stitched_svg(sewing, SizeLimits { whole: whole.size - 1, piece: 99 }) != whole

  // This leaves a picture of 9 MB alone, whichever megabyte is meant.
  expect 9 * 1024 * 1024 <= SizeLimits {}.whole < 9_900_000
}
