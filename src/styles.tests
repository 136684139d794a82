import ./mask

// Returns the centers of the loops that each chosen splice joins.
fn tree(text: Str, style: Style, seed: Int) -> List<(Point, Point)> {
  placed = loops.place(mask.parse(text))
  choices = splices.possible(placed)
  splices.spanning_trees(choices, costs(style, seed, placed, choices))
    .map(splice => (placed[splice.from].center, placed[splice.to].center))
}

test "a spiral makes one path, which steps from each ring to the next just once" (seed: Int) {
  joins = tree("++++++++\n".repeat(8), :spirals, seed)
  expect joins.count(((from, to)) => ring_of(from) != ring_of(to)) == 3
  expect joins.all(
    ((center, _)) => joins.count(((from, to)) => from == center or to == center) <= 2
  )
}

fn ring_of(point: Point) -> Int { max((point.x - 32).abs(), (point.y - 32).abs()) }

test "stripes run the whole width, and turn at alternate ends" (seed: Int) {
  turns = tree("++++++\n".repeat(5), :stripes, seed).filter(((from, to)) => from.y != to.y)
  expect turns.map(((from, _)) => (from.y, from.x)).sorted() == [(8, 40), (16, 8), (24, 40)]
}

test "wandering favors no direction" {
  joins = tree("{"+".repeat(40)}\n".repeat(40), :wander, each(1..4))
  expect 45 <= 100 * joins.count(((from, to)) => from.y == to.y) / joins.size <= 55
}

test "a light zone and a dark one are spliced just once" (style: Style, seed: Int) {
  joins = tree("###+++\n".repeat(6), style, seed)
  expect joins.count(((from, to)) => (from.x < 28) != (to.x < 28)) == 1
}
