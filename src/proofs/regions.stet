// Why a line for each tree is a line for each region.
part of lines

proof fn tree_keeps_to_its_blocks(
  mask: Mask,
  loops: [Loop],
  joins: [Splice],
  tree: Int,
  spot: Spot,
) {
  require is_joined_up(mask, loops, joins), is_sound(loops, joins)

  claim if is_on_tree(loops, joins, tree, spot) { is_in_region(mask, loops, joins, tree, spot) }

  prove every place: Place {
    if place.at < loops.size
        and tree_of(joins, place.at) == tree
        and is_on_piece(loops, joins, place, spot) {
      is_in_region(mask, loops, joins, tree, spot)
    }
  } by {
    piece_keeps_its_lane(loops, joins, place, spot)
    if uses_gap(loops, joins, place, spot.roughly()) {
      lane_is_in_region(mask, loops, joins, place, spot)
    }

    prove every side: Place {
      if uses_wedge(loops, joins, place, side, spot.roughly()) {
        is_in_region(mask, loops, joins, tree, spot)
      }
    }
  }
}

// Whether the spot is inside a block whose loops are in this tree.
spec fn is_in_region(mask: Mask, loops: [Loop], joins: [Splice], tree: Int, spot: Spot) -> Bool {
  opaque
  any x: Int, y: Int {
    has_block(mask, x, y) and spot.is_inside_block(x, y) and tree_at(loops, joins, x, y) == tree
  }
}

proof fn lane_is_in_region(mask: Mask, loops: [Loop], joins: [Splice], place: Place, spot: Spot) {
  require is_joined_up(mask, loops, joins), place.at < loops.size
  require is_in_plot(loops[place.at], spot.roughly())
    or is_beside(loops[place.at], place.direction, spot.roughly())

  claim is_in_region(mask, loops, joins, tree_of(joins, place.at), spot)

  (x, y) = (crossing_of(loops[place.at].center.x), crossing_of(loops[place.at].center.y))
  blocks.is_in_a_block(mask, loops, place.at)
  blocks.block_has_one_tree(mask, loops, joins, place.at, x, y)
  prove spot.is_inside_block(x, y)
}

spec fn enters(loops: [Loop], joins: [Splice], tree: Int, x: Int, y: Int) -> Bool {
  any spot: Spot {
    is_on_tree(loops, joins, tree, spot) and spot.is_in_cell(x, y)
  }
}

proof fn cell_has_one_tree(
  mask: Mask,
  loops: [Loop],
  joins: [Splice],
  a: Int,
  b: Int,
  x: Int,
  y: Int,
) {
  require is_joined_up(mask, loops, joins), is_sound(loops, joins)

  claim if enters(loops, joins, a, x, y) and enters(loops, joins, b, x, y) { a == b }

  prove every spot: Spot {
    (if is_on_tree(loops, joins, a, spot) { is_in_region(mask, loops, joins, a, spot) })
      and (if is_on_tree(loops, joins, b, spot) { is_in_region(mask, loops, joins, b, spot) })
  } by {
    // Each tree has a block that holds the cell, so those two blocks overlap.
    tree_keeps_to_its_blocks(mask, loops, joins, a, spot)
    tree_keeps_to_its_blocks(mask, loops, joins, b, spot)
  }

  prove every i: Int, j: Int, column: Int, row: Int {
    if has_block(mask, i, j)
        and has_block(mask, column, row)
        and -1 <= column - i <= 1
        and -1 <= row - j <= 1 {
      tree_at(loops, joins, i, j) == tree_at(loops, joins, column, row)
    }
  } by {
    blocks.overlapping_blocks_are_joined(mask, loops, joins, i, j, column, row)
  }
}

// The line comes to each corner of a loop, or else leaves by a splice there.
proof fn corner_is_reached(loops: [Loop], joins: [Splice], place: Place, x: Int, y: Int) {
  require is_sound(loops, joins), place.at < loops.size, place.direction.is_diagonal()
  require holds(loops[place.at], 8 * x + place.direction.dx, 8 * y + place.direction.dy)

  spec tree = tree_of(joins, place.at)
  spec column = x + min(place.direction.dx, 0)
  spec row = y + min(place.direction.dy, 0)
  claim enters(loops, joins, tree, column, row)

  onward = next_place(joins, place)
  start = start_of(loops, joins, place)
  exit_is_possible(loops, joins, place)
  if exit_at(joins, place) is none {
    exit_is_possible(loops, joins, onward)
    spot = Spot { x: start.x, y: start.y, parts: 1 }
    prove is_on_piece(loops, joins, onward, spot)
  } else {
    exit_leads_back(loops, joins, place)
    stretches.halfway_is_on(start, start_of(loops, joins, onward))
    spot = stretches.halfway(start, start_of(loops, joins, onward))
    prove is_on_piece(loops, joins, place, spot)
    prove is_on_tree(loops, joins, tree, spot) and spot.is_in_cell(column, row)
  }
}

proof fn block_is_visited(mask: Mask, loops: [Loop], joins: [Splice], line: Line, x: Int, y: Int) {
  require is_joined_up(mask, loops, joins), is_sound(loops, joins), has_block(mask, x, y)
  require traces(line, loops, joins, tree_at(loops, joins, x, y))

  claim line.visits_block(x, y)

  prove every corner: Direction {
    if corner.is_diagonal() { visits_corner(line, x, y, corner) }
  } by {
    blocks.has_loop_in(mask, loops, x, y, corner)
    blocks.block_has_one_tree(mask, loops, joins, loop_in(loops, x, y, corner), x, y)
    corner_is_reached(
      loops,
      joins,
      Place { at: loop_in(loops, x, y, corner), direction: corner },
      x,
      y,
    )
  }
}

spec fn visits_corner(line: Line, x: Int, y: Int, corner: Direction) -> Bool {
  opaque
  line.visits(x + min(corner.dx, 0), y + min(corner.dy, 0))
}

pub proof fn each_region_has_one_line(mask: Mask, loops: [Loop], joins: [Splice], found: [Line]) {
  require is_joined_up(mask, loops, joins), is_sound(loops, joins)
  require traces_trees(found, loops, joins, loops.size)

  spec firsts = first_loops(joins, loops.size)
  claim every j in 0..found.size {
    every i in 0..j {
      every x: Int, y: Int { not (found[i].visits(x, y) and found[j].visits(x, y)) }
    }
  } by {
    cell_has_one_tree(mask, loops, joins, firsts[i], firsts[j], x, y)
  }

  claim every x: Int, y: Int {
    if has_block(mask, x, y) {
      any line in found { line.visits_block(x, y) }
    }
  } by {
    // The block's tree is one of those that were walked.
    prove firsts.has(tree_at(loops, joins, x, y))
    if firsts.find(tree_at(loops, joins, x, y)) is some(i) {
      block_is_visited(mask, loops, joins, found[i], x, y)
    }
  }

  claim every i in 0..found.size {
    every spot: Spot {
      if found[i].passes(spot) > 0 {
        any x: Int, y: Int { has_block(mask, x, y) and spot.is_inside_block(x, y) }
      }
    }
  } by {
    tree_keeps_to_its_blocks(mask, loops, joins, firsts[i], spot)
  }

  claim every i in 0..found.size {
    any x: Int, y: Int { has_block(mask, x, y) and found[i].visits_block(x, y) }
  } by {
    first = Size(firsts[i])
    (x, y) = (crossing_of(loops[first].center.x), crossing_of(loops[first].center.y))
    blocks.block_has_one_tree(mask, loops, joins, first, x, y)
    block_is_visited(mask, loops, joins, found[i], x, y)
  }
}
