import math { pi }
import ./grid { Point }

fn curve_through(points: [(Int, Int)], scale: Scale) -> Curve {
  rounded(Line { corners: points.map(((x, y)) => Corner { point: Point { x, y }, scale }) })
}

fn is_close(a: F64, b: F64) -> Bool { (a - b).abs() < 1e-9 }

test "a lone loop becomes a circle" {
  circle = curve_through([(6, 6), (10, 6), (10, 10), (6, 10)], :large)
  expect (circle.start() - vec2(1.0, 1.0) * (8.0 - 2.0.sqrt())).length() < 1e-9
  expect circle.turns.all(turn => is_close(turn.radius, 2.0) and is_close(turn.angle, pi / 2.0))
  expect is_close(circle.length(), 4.0 * pi)
}

test "where there's room, a small loop's corner still turns tightly" {
  (scale, radius) = each((Scale.large, 5.0), (Scale.small, 1.0))
  square = curve_through([(0, 0), (40, 0), (40, 40), (0, 40)], scale)
  expect square.turns.all(turn => is_close(turn.radius, radius))
  expect is_close(square.length(), 160.0 - 8.0 * radius + 2.0 * pi * radius)
}

test "a turn to the left has a negative angle" {
  ell = curve_through([(0, 0), (4, 0), (4, 8), (12, 8), (12, 12), (0, 12)], :large)
  expect ell.turns.map(turn => turn.angle < 0.0) == [false, false, true, false, false, false]
}
