import vectors { vec2 }
import ./design { check_rules }
import ./judges/drawing { check_page }
import ./judges/inspect { Side, Spot, Square }
import ./judges/paint
import ./judges/readback { paths_in }
import ./judges/sewn
import ./samples { drawn, drawn_with_stitches }
import ./styles { Style }

// The page is life size, and everything lies on it.

test "the cell size sets the page's size and the length" {
  picture = drawn("++\n++", cell_size: 20.0)
  expect picture.contains("width=\"360mm\"") and picture.contains("viewBox=\"-8 -8 144 ")
  expect picture.contains("<title>1 line, total length 31.4 mm</title>")  // A circle 10 mm across.
  expect drawn("++\n++", cell_size: 2000.0).contains("total length 3.142 m<")
}

test "a wide or a tall shape lies whole on a life-size page" {
  (width, height) = each((2, 2), (17, 3), (3, 17), (40, 25), (120, 2), (400, 2), (2, 400))
  cell_size = each(0.1, 12.7, 10_000.0)
  text = "{each("+", "#").repeat(width)}\n".repeat(height)
  picture = drawn(text, cell_size: cell_size)
  check_page(text, picture, paths_in(picture), cell_size)
}

test "the page is as wide as the longest row, wherever that is" {
  var rows: List<Text> = ["++", "++", "++"]
  rows[each(0..3)] = "+".repeat(30)
  check_rules(rows.join("\n"), :wander, 1)
}

// Nothing on the page hides a line or a mark.

// Returns the spots at this distance to the left and the right of the path's stride from point `i`.
fn either_side(path: [Spot], i: Int, distance: F64) -> List<Spot> {
  across = (path[i + 1] - path[i]).perpendicular()
  [-distance, distance].map(side => path[i] + across * (side / across.length()))
}

// Every line, dot, cross and bar in these columns stands out from whatever else is painted there,
// and the passes of a line don't run together.
fn check_seen(picture: Str, left: Int, right: Int) {
  painting = paint.painting_of(picture)
  var marks = List<(Text, Spot)>()
  for path in paths_in(picture) {
    for at in either_side(path, 0, 0.1) { marks.push(("start", at)) }
    for i in 0..path.size - 1 by 16 {
      // The dot may cover the line, but not as far as the next pass.
      if (path[i] - path[0]).length() > 0.2 { marks.push(("line", path[i])) }
      if F64(left) <= path[i].x < F64(right) {
        expect either_side(path, i, 0.06).all(at => not painting.shows("line", at))
      }
    }
  }

  for cell in readback.crosses_in(picture) {
    for way in [vec2(0.1, 0.1), vec2(0.1, -0.1)] { marks.push(("unfilled", middle_of(cell) + way)) }
  }

  for (a, b) in readback.bars_in(picture) {
    marks.push(("pinch", middle_of(a).mix(middle_of(b), 0.5)))
  }

  for (class, at) in marks {
    if F64(left) <= at.x < F64(right) { expect painting.shows(class, at) }
  }
}

fn middle_of(cell: Square) -> Spot { vec2(F64(cell.0) + 0.5, F64(cell.1) + 0.5) }

// A patch is repeated across the page, and the copy in the middle is judged.
test "all that's drawn can be seen, however wide and crowded the page is" (
  width: Side,
  height: Side,
  style: Style,
  seed: u32,
) {
  set_time_limit(120s)
  copies = each(1, 10, 100)
  rows = inspect.random_mask(width, height, seed).lines().map(row => "{row}.".repeat(copies))
  left = copies / 2 * (width.cells + 1)
  check_seen(drawn(rows.join("\n"), style, seed), left, left + width.cells)
}

test "the lines of a wide border of small patches can be seen" {
  picture = drawn("{"+++.".repeat(100)}\n".repeat(3))
  path = paths_in(picture)[50]
  expect paint.painting_of(picture).shows("line", path[path.size / 2])
}

test "the blue cross can be seen, and hides no stitch" {
  text = each("++\n++", "####\n".repeat(4), "++\n++++\n..++")
  (picture, _) = drawn_with_stitches(text, 10.0)
  painting = paint.painting_of(picture)
  expect painting.shows("origin", sewn.origin_of(text))
  for path in paths_in(picture) {
    expect path.all(at => (at - path[0]).length() < 0.2 or painting.shows("line", at))
  }

  expect not drawn(text).contains("origin")
}
