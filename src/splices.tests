import ./mask

fn possible_in(text: Str) -> List<(Size, Direction, Size)> {
  possible(loops.place(mask.parse(text))).map(splice => (splice.from, splice.direction, splice.to))
}

test "loops that share a side can be spliced, and so need no splice at a corner" {
  expect possible_in("+++\n+++\n+++")
    == [(0, :east, 1), (0, :south, 2), (1, :south, 3), (2, :east, 3)]
  expect possible_in("+++\n+++\n++") == [(0, :east, 1), (0, :south, 2)]
}

test "a large loop is spliced to just one of the two small loops beside it" {
  expect possible_in("#++\n+++").filter(((_, _, to)) => to == 4) == [(3, :east, 4)]
  expect possible_in("++#\n+++").filter(((from, _, _)) => from == 0) == [(0, :east, 1)]
}

test "loops that meet only at a corner are spliced there" {
  expect possible_in("++\n+++\n.++") == [(0, :south_east, 1)]
  expect possible_in(".++\n+++\n++") == [(0, :south_west, 1)]
  expect possible_in("#+\n+++\n.++").has((3, :south_east, 4))
}

test "nothing is spliced through a gap that's one cell wide" {
  expect possible_in(each("++.++\n+++++", "++\n++++\n..++")).is_empty()
}

test "the tree leaves out the dearest splice of a ring" {
  choices = possible(loops.place(mask.parse("+++\n+++\n+++")))
  dearest = each(0..4)
  chosen = spanning_trees(choices, List.filled_by(4, i => if i == dearest { u32(9) } else { 1 }))
  expect chosen.size == 3 and not chosen.has(choices[dearest])
}
