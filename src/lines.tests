import vectors { vec2 }
import ./judges/inspect { Side }
import ./samples { random_lines }

fn corners_in(text: Str) -> List<List<(Int, Int)>> {
  random_lines(text).map(line => line.corners.map(corner => (corner.point.x, corner.point.y)))
}

fn paths_in(text: Str, seed: u32) -> List<List<inspect.Spot>> {
  random_lines(text, seed).map(line => {
    closed = (line.corners + [line.corners[0]]).map(corner => corner.point)
    inspect.through(closed.map(point => vec2(F64(point.x), F64(point.y)) / F64(grid.cell_units)))
  })
}

test "a row of loops becomes one long rectangle" {
  expect corners_in("++++\n++++") == [[(6, 6), (26, 6), (26, 10), (6, 10)]]
}

test "a splice at a corner makes a slanting neck" {
  expect corners_in("++\n+++\n.++") == [
    [(6, 6), (10, 6), (10, 8), (16, 14), (18, 14), (18, 18), (14, 18), (14, 16), (8, 10), (6, 10)],
  ]
}

test "a splice between the two scales makes no spike" {
  expect inspect.fault_in("++#\n+++", paths_in("++#\n+++", u32(each(0..20)))) is none
}

test "two parts that meet only by a narrow neck get a line each" {
  expect random_lines("++.##\n+++##").size == 2
}

test "any tree gives lines that keep the rules" (width: Side, height: Side, seed: u32) {
  text = inspect.random_mask(width, height, seed)
  expect inspect.fault_in(text, paths_in(text, seed)) is none
}
