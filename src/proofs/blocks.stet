// Why the loops of two blocks that overlap always end up in the same tree.
import ../grid { Direction }
import ../loops { Loop, crossing_of, holds, is_aligned, is_layout, is_taken }
import ../mask { Mask, has_block }
import ../splices { Splice, can_splice, spans, tree_of }

pub spec fn is_at(item: Loop, x: Int, y: Int) -> Bool {
  crossing_of(item.center.x) == x and crossing_of(item.center.y) == y
}

// The loop in one corner of the square around crossing (x, y).
pub spec fn loop_in(loops: [Loop], x: Int, y: Int, corner: Direction) -> Size {
  opaque

  claim if loops.size <= 1 << 48 and is_taken(loops, 8 * x + corner.dx, 8 * y + corner.dy) {
    result < loops.size and holds(loops[result], 8 * x + corner.dx, 8 * y + corner.dy)
  }

  index = loops.find_where(item => holds(item, 8 * x + corner.dx, 8 * y + corner.dy)) else 0
  min(index, 1 << 48)
}

pub proof fn has_loop_in(mask: Mask, loops: [Loop], x: Int, y: Int, corner: Direction) {
  require loops.size <= 1 << 48, is_layout(mask, loops), has_block(mask, x, y)

  spec index = loop_in(loops, x, y, corner)
  claim index < loops.size and is_aligned(loops[index]) and is_at(loops[index], x, y)
  claim holds(loops[index], 8 * x + corner.dx, 8 * y + corner.dy)

  prove is_taken(loops, 8 * x + corner.dx, 8 * y + corner.dy)
}

pub proof fn is_in_a_block(mask: Mask, loops: [Loop], index: Size) {
  require is_layout(mask, loops), index < loops.size

  spec center = loops[index].center
  claim has_block(mask, crossing_of(center.x), crossing_of(center.y))
}

proof fn is_free(mask: Mask, loops: [Loop], x: Int, y: Int) {
  require is_layout(mask, loops), not has_block(mask, crossing_of(x), crossing_of(y))
  require x.abs() < 1 << 62, y.abs() < 1 << 62

  claim not is_taken(loops, x, y)
}

pub spec fn tree_at(loops: [Loop], joins: [Splice], x: Int, y: Int) -> Int {
  tree_of(joins, loop_in(loops, x, y, :north_west))
}

pub spec fn is_joined_up(mask: Mask, loops: [Loop], joins: [Splice]) -> Bool {
  loops.size <= 1 << 48 and is_layout(mask, loops) and spans(loops, joins)
}

pub proof fn block_has_one_tree(
  mask: Mask,
  loops: [Loop],
  joins: [Splice],
  index: Size,
  x: Int,
  y: Int,
) {
  require is_joined_up(mask, loops, joins), index < loops.size, is_at(loops[index], x, y)

  claim tree_of(joins, index) == tree_at(loops, joins, x, y)

  is_in_a_block(mask, loops, index)
  has_loop_in(mask, loops, x, y, :north_west)
  has_loop_in(mask, loops, x, y, :north_east)
  (left, right) = (loop_in(loops, x, y, :north_west), loop_in(loops, x, y, :north_east))
  prove left == right or can_splice(loops, left, :east, right)
  prove index == left
    or index == right
    or can_splice(loops, left, :south, index)
    or can_splice(loops, right, :south, index)
}

proof fn next_block_is_joined(
  mask: Mask,
  loops: [Loop],
  joins: [Splice],
  x: Int,
  y: Int,
  way: Direction,
) {
  require is_joined_up(mask, loops, joins), has_block(mask, x, y)
  require has_block(mask, x + way.dx, y + way.dy)
  require not way.is_diagonal()
    or not (has_block(mask, x + way.dx, y) or has_block(mask, x, y + way.dy))

  claim tree_at(loops, joins, x, y) == tree_at(loops, joins, x + way.dx, y + way.dy)

  far = way.turned(if way.is_diagonal() { 4 } else { -3 })
  to = loop_in(loops, x + way.dx, y + way.dy, far)
  has_loop_in(mask, loops, x + way.dx, y + way.dy, far)
  near = way.turned(if way.is_diagonal() { 0 } else if loops[to].scale == :large { 1 } else { -1 })
  from = loop_in(loops, x, y, near)
  has_loop_in(mask, loops, x, y, near)
  block_has_one_tree(mask, loops, joins, from, x, y)
  block_has_one_tree(mask, loops, joins, to, x + way.dx, y + way.dy)
  if way.is_diagonal() {
    (tip_x, tip_y) = (8 * x + 4 * way.dx, 8 * y + 4 * way.dy)
    is_free(mask, loops, tip_x + way.dx, tip_y - way.dy)
    is_free(mask, loops, tip_x - way.dx, tip_y + way.dy)
    prove loops[from].center.x + way.dx * loops[from].scale.reach == tip_x
    prove loops[from].center.y + way.dy * loops[from].scale.reach == tip_y
  }

  prove can_splice(loops, from, way, to)
}

pub proof fn overlapping_blocks_are_joined(
  mask: Mask,
  loops: [Loop],
  joins: [Splice],
  x: Int,
  y: Int,
  i: Int,
  j: Int,
) {
  require is_joined_up(mask, loops, joins), has_block(mask, x, y), has_block(mask, i, j)
  require -1 <= i - x <= 1, -1 <= j - y <= 1
  decreases (i - x).abs() + (j - y).abs()

  claim tree_at(loops, joins, x, y) == tree_at(loops, joins, i, j)

  if x != i and y != j and (has_block(mask, i, y) or has_block(mask, x, j)) {
    (column, row) = if has_block(mask, i, y) { (i, y) } else { (x, j) }
    overlapping_blocks_are_joined(mask, loops, joins, x, y, column, row)
    overlapping_blocks_are_joined(mask, loops, joins, column, row, i, j)
  } else if Direction.all.first_where(way => way.dx == i - x and way.dy == j - y) is some(way) {
    next_block_is_joined(mask, loops, joins, x, y, way)
  }
}
