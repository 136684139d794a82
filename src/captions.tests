import ./judges/drawing { check_lengths }
import ./judges/readback { between, paths_in }
import ./samples { drawn, drawn_with_stitches }
import ./styles { Style }

test "lines of different lengths each state their own, at any cell size" {
  cell_size = each(0.1, 1.0, 12.7, 250.0, 10_000.0)
  picture = drawn("++.####.+++\n".repeat(4), each(Style.all), cell_size: cell_size)
  expect paths_in(picture).size == 3
  check_lengths(picture, paths_in(picture), cell_size)
}

test "the hoop is centered on the origin, even if the stitches aren't" {
  (picture, _) = drawn_with_stitches("++++++++++\n" + "++++\n".repeat(3) + "+\n", 40.0)
  expect between(picture, "<title>", "<")
    .ends_with(" stitches, hoop 340.0 by 140.0 mm, 7 cells unfilled")
}

test "the caption mentions red marks only if there's a cross or a bar" {
  expect drawn("++\n++").contains(">Start at a green dot.<")
  for text in ["+++\n++", "++\n++++\n..++"] {
    expect drawn(text)
      .contains(">Start at a green dot. Parts marked in red are too narrow to sew.<")
  }
}
