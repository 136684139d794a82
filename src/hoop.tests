test "the origin counts unfilled cells, but not the blanks around the shape" {
  expect Hoop(mask.parse("\n...++....\n...+++\n....+\n.\n\n"), 10.0).origin == vec2(36.0, 20.0)
}

test "holes are tenths of a millimeter, to the right and upward" {
  hoop = Hoop(mask.parse("++\n++"), 10.0)
  expect hoop.nearest_hole(vec2(16.0, 4.0)) == Hole { x: 100, y: 50 }
  expect hoop.position(Hole { x: 100, y: 50 }) == vec2(16.0, 4.0)
  expect hoop.nearest_hole(vec2(8.03, 8.05)) == Hole { x: 0, y: -1 }
  expect hoop.nearest_hole(vec2(9.0, 9.0)) == Hole { x: 13, y: -13 }
}
