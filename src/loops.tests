fn placed(text: Str) -> List<(Int, Int, Scale)> {
  place(mask.parse(text)).map(item => (item.center.x, item.center.y, item.scale))
}

test "light cells get a large loop at each crossing that has room" {
  expect placed("+++\n+++\n+") == [(8, 8, :large), (16, 8, :large)]
}

test "one dark cell is enough to give a crossing four small loops" {
  expect placed("#++\n+++")
    == [(6, 6, :small), (10, 6, :small), (6, 10, :small), (10, 10, :small), (16, 8, :large)]
}

test "a shape that's one cell wide gets no loops" {
  expect placed(each("#", "++++", "###\n#.#\n###")).is_empty()
}
