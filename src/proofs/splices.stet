// Why two loops can be spliced just when each is the other's neighbor.
part of splices

// Whether loop `to` holds the point where loop `from` looks for its neighbor.
spec fn looks_at(loops: [Loop], from: Size, direction: Direction, to: Size) -> Bool {
  if from >= loops.size or to >= loops.size { return false }
  item = loops[from]
  x = item.center.x + direction.dx * (item.scale.reach + 1)
  y = item.center.y + direction.dy * (item.scale.reach + 1)
  if direction.is_diagonal() {
    holds(loops[to], x, y) and is_bare(loops, item, direction)
  } else {
    holds(loops[to], x + direction.dy, y - direction.dx)
  }
}

proof fn neighbors_agree(loops: [Loop], from: Size, direction: Direction, to: Size) {
  about can_splice(loops, from, direction, to)
  claim if is_tiled(loops) {
    can_splice(loops, from, direction, to)
      == (looks_at(loops, from, direction, to) and looks_at(loops, to, direction.opposite(), from))
  }
}

pub proof fn goes_both_ways(loops: [Loop], from: Size, direction: Direction, to: Size) {
  claim can_splice(loops, from, direction, to) == can_splice(loops, to, direction.opposite(), from)
}

pub proof fn has_one_neighbor(loops: [Loop], from: Size, direction: Direction, to: Size) {
  require is_tiled(loops), can_splice(loops, from, direction, to)

  claim every other: Size {
    if can_splice(loops, from, direction, other) { other == to }
  }
}

pub proof fn first_loop_is_in_its_tree(joins: [Splice], index: Int) {
  about tree_of(joins, index)
  claim tree_of(joins, tree_of(joins, index)) == tree_of(joins, index)

  if joins.last() is some(last) {
    earlier = joins[..joins.size - 1]
    first_loop_is_in_its_tree(earlier, index)
    first_loop_is_in_its_tree(earlier, last.from)
    first_loop_is_in_its_tree(earlier, last.to)
  }
}

pub proof fn trees_span(loops: [Loop], choices: [Splice], chosen: [Splice]) {
  require has_splices_up_to(loops, choices, loops.size)
  require every splice in choices { tree_of(chosen, splice.from) == tree_of(chosen, splice.to) }

  claim spans(loops, chosen)

  // A splice to the west or the north is listed from its other end.
  prove every from: Size, direction: Direction, to: Size {
    if can_splice(loops, from, direction, to) { tree_of(chosen, from) == tree_of(chosen, to) }
  } by {
    // The same two loops can be spliced from that end.
    goes_both_ways(loops, from, direction, to)
  }
}
