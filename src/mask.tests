test "reads each symbol, and treats what lies beyond a row as outside" {
  mask = parse("#+. \n+")
  expect mask.rows == [[:dark, :light, :outside, :outside], [:light]]
  expect mask.width() == 4 and mask.height() == 2
  expect mask.tone(1, 1) == :outside and mask.tone(-1, 0) == :outside and not mask.has(0, 2)
}

test "accepts a file from a Windows editor" {
  expect parse("\u{feff}#+\r\n+#\r\n").rows == parse("#+\n+#").rows
}

test "refuses what isn't a mask, and says where" {
  expect parse("##\n#é#") fails :unknown_symbol(2, 2)
  expect parse("\t##") fails :unknown_symbol(1, 1)
  expect parse([0xff]) fails :not_text
  expect parse(each("", "\n", ". .\n..")) fails :empty
}

test "a tail that's one cell wide is unfilled" {
  expect parse("++\n++##").unfilled_cells() == [Cell { x: 2, y: 1 }, Cell { x: 3, y: 1 }]
}

test "a strip that's two cells wide is usable wherever it lies" {
  margin = ".".repeat(each(0..4))
  expect parse("\n".repeat(each(0..4)) + "{margin}+#\n".repeat(3)).unfilled_cells().is_empty()
}

test "wide parts that share just one side of a cell are pinched there" {
  expect parse("++\n++++\n..++").pinches() == [Pinch { cell: Cell { x: 2, y: 1 }, side: :left }]
  expect parse("++\n++\n.##\n.##").pinches() == [Pinch { cell: Cell { x: 1, y: 2 }, side: :top }]
  expect parse(each("+++\n+++", "++\n+++\n.++", "++.++\n+++++", "++\n++\n..++\n..++"))
    .pinches()
    .is_empty()
}
