import math { pi }
import ./grid { Point }

fn curve_through(points: [(Int, Int)], scale: Scale) -> Curve {
  rounded(Line { corners: points.map(((x, y)) => Corner { point: Point { x, y }, scale }) })
}

fn is_close(a: F64, b: F64) -> Bool { (a - b).abs() < 1e-9 }

test "a lone loop becomes a circle" {
  circle = curve_through([(6, 6), (10, 6), (10, 10), (6, 10)], :large)
  expect (circle.start() - vec2(1.0, 1.0) * (8.0 - 2.0.sqrt())).length() < 1e-9
  expect circle.turns.all(turn => is_close(turn.radius, 2.0) and is_close(turn.angle, pi / 2.0))
  expect is_close(circle.length(), 4.0 * pi)
}

test "where there's room, a small loop's corner still turns tightly" {
  (scale, radius) = each((Scale.large, 5.0), (Scale.small, 1.0))
  square = curve_through([(0, 0), (40, 0), (40, 40), (0, 40)], scale)
  expect square.turns.all(turn => is_close(turn.radius, radius))
  expect is_close(square.length(), 160.0 - 8.0 * radius + 2.0 * pi * radius)
}

test "a turn to the left has a negative angle" {
  ell = curve_through([(0, 0), (4, 0), (4, 8), (12, 8), (12, 12), (0, 12)], :large)
  expect ell.turns.map(turn => turn.angle < 0.0) == [false, false, true, false, false, false]
}

test "a ruler measures clockwise from the start, around turns and along straights" {
  square = curve_through([(0, 0), (40, 0), (40, 40), (0, 40)], :large)
  ruler = Ruler(square)
  (distance, point) = each(
    (0.0, square.start()),
    (1.25 * pi + 7.0, vec2(12.0, 0.0)),
    (square.length() / 4.0, vec2(40.0 - square.start().x, square.start().y)),
    (square.length(), square.start()),
  )
  expect (ruler.point_at(distance) - point).length() < 1e-9
}

test "a ruler moves evenly through turns to the left and the right" {
  ell = curve_through([(0, 0), (4, 0), (4, 8), (9, 8), (12, 12), (0, 12)], each(Scale.all))
  ruler = Ruler(ell)
  step = ell.length() / 2000.0
  for i in 0..2000 {
    stride = ruler.point_at(F64(i + 1) * step) - ruler.point_at(F64(i) * step)
    expect (stride.length() / step - 1.0).abs() < 1e-3
  }
}
