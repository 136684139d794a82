import ./mask

test "a spiral's steps wind outward from its center" {
  rows =
    [-2, -1, 0, 1, 2].map(y => [-2, -1, 0, 1, 2].map(x => steps_to(x, y).zero_pad(2)).join(" "))
  expect rows
    == ["20 21 22 23 24", "19 06 07 08 09", "18 05 00 01 10", "17 04 03 02 11", "16 15 14 13 12"]
}

test "a square is packed with one spiral at its center" (seed: Int) {
  var rng = random.new(seed)
  packed = pack(loops.place(mask.parse("++++++++\n".repeat(8))), edit rng)
  expect packed.swirls.map(swirl => swirl.center) == [Point { x: 32, y: 32 }]
}

test "spirals spread over their own zone, and no other" (seed: Int) {
  var rng = random.new(seed)
  placed = loops.place(mask.parse("####++++++++++\n".repeat(7)))
  packed = pack(placed, edit rng)
  for item in placed {
    expect packed.owners.get(item.center) is some(some(owner))
      and packed.swirls[owner].spacing == item.spacing()
  }
}
