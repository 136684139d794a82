// Finds where neighboring loops can be spliced, and picks enough of those places to join them all.
part proofs/splices

import graph
import ./grid { Direction, Point }
import ./loops { Loop, Scale, holds, is_taken, is_tiled }

// `from` and `to` are positions in the list of loops, and `to` lies in `direction` from `from`.
pub data Splice { from: Size, to: Size, direction: Direction }

// Whether nothing lies to either side of this corner of the loop's plot.
pub spec fn is_bare(loops: [Loop], item: Loop, corner: Direction) -> Bool {
  x = item.center.x + corner.dx * item.scale.reach
  y = item.center.y + corner.dy * item.scale.reach
  not is_taken(loops, x + corner.dx, y - corner.dy)
    and not is_taken(loops, x - corner.dx, y + corner.dy)
}

// Whether b's plot touches a's in this direction. Side by side, the two scales are off center.
pub spec fn faces(a: Loop, direction: Direction, b: Loop) -> Bool {
  gap = a.scale.reach + b.scale.reach
  shift = if direction.is_diagonal() or a.scale == b.scale { 0 } else { 2 }
  b.center.x == a.center.x + direction.dx * gap + direction.dy * shift
    and b.center.y == a.center.y + direction.dy * gap - direction.dx * shift
}

pub spec fn can_splice(loops: [Loop], from: Size, direction: Direction, to: Size) -> Bool {
  from < loops.size
    and to < loops.size
    and faces(loops[from], direction, loops[to])
    and (not direction.is_diagonal() or is_bare(loops, loops[from], direction))
}

// Finds loops by where they are.
type Plots { loops: [Loop], by_center: Map<Point, Size> }
  claim every center, index in @by_center { index < @loops.size and @loops[index].center == center }
  claim every item in @loops { @by_center.has(item.center) }

fn Plots.new(loops: [Loop]) -> Plots {
  var by_center = Map<Point, Size>()
  for index, item in loops { by_center[item.center] = index }
  Plots { loops, by_center }
}

// Returns the loop whose plot holds this point, which mustn't be on a plot's border.
fn Plots.owner(self, point: Point) -> Size? {
  claim if is_tiled(@loops) {
    match result {
      some(index) => index < @loops.size and holds(@loops[index], point.x, point.y)
      none => not is_taken(@loops, point.x, point.y)
    }
  }

  large = Scale.large.reach
  small = Scale.small.reach
  crossing = Point {
    x: middle(point.x + large, large) - large,
    y: middle(point.y + large, large) - large,
  }

  if @by_center.get(crossing) is some(index) { return index }
  @by_center.get(Point { x: middle(point.x, small), y: middle(point.y, small) })
}

// Cuts the number line at each multiple of `2 * reach`, and returns the middle of the value's
// piece.
fn middle(value: Int, reach: Int) -> Int { value - value.floor_mod(2 * reach) + reach }

// Returns the loop across a side of this one. A large loop's side may face two small loops, but has
// room for only one splice, so this picks the one that comes first, going clockwise.
fn Plots.across_side(self, index: Size, side: Direction) -> Size? {
  item = @loops[index]
  @owner(item.center.moved(side, item.scale.reach + 1).moved(side.turned(-2), 1))
}

// Returns the loop across a corner of this one, if that corner is all that they share. Without
// these splices, a thin slanting part would fall into many separate lines.
fn Plots.across_corner(self, index: Size, corner: Direction) -> Size? {
  item = @loops[index]
  tip = item.center.moved(corner, item.scale.reach)
  is_flanked = [-2, 2].any(turn => @owner(tip.moved(corner.turned(turn), 1)) is not none)
  if is_flanked { none } else { @owner(tip.moved(corner, 1)) }
}

fn Plots.neighbor(self, index: Size, direction: Direction) -> Size? {
  claim if is_tiled(@loops) {
    every other: Size {
      (result == other) == looks_at(@loops, index, direction, other)
    }
  }

  if direction.is_diagonal() {
    @across_corner(index, direction)
  } else {
    @across_side(index, direction)
  }
}

// Whether the list has every possible splice that goes east or south from the first `count` loops.
pub spec fn has_splices_up_to(loops: [Loop], found: [Splice], count: Int) -> Bool {
  every from: Size, direction: Direction, to: Size {
    if from < count and 2 <= Int(direction) < 6 and can_splice(loops, from, direction, to) {
      found.has(Splice { from, to, direction })
    }
  }
}

// Returns every possible splice once. No two of them use the same side or corner of a loop.
pub fn possible(loops: [Loop]) -> List<Splice> {
  claim if is_tiled(loops) {
    every splice in result { can_splice(loops, splice.from, splice.direction, splice.to) }
  }

  claim if is_tiled(loops) { has_splices_up_to(loops, result, loops.size) }

  plots = Plots(loops)
  var found = List<Splice>()
  for from in 0..loops.size {
    invariant if is_tiled(loops) { has_splices_up_to(loops, found, from) }

    for direction in [Direction.east, :south_east, :south, :south_west] {
      to = plots.neighbor(from, direction) else continue
      if plots.neighbor(to, direction.opposite()) == from {
        found.push(Splice { from, to, direction })
      }
    }
  }

  found
}

// The first of the loops that these splices join to this one, directly or through others.
pub spec fn tree_of(joins: [Splice], index: Int) -> Int {
  claim min(index, 0) <= result <= index

  last = joins.last() else return index
  earlier = joins[..joins.size - 1]
  (from, to) = (tree_of(earlier, last.from), tree_of(earlier, last.to))
  own = tree_of(earlier, index)
  if own == from or own == to { min(from, to) } else { own }
}

// Whether each splice joins two loops that the ones before it hadn't joined.
pub spec fn is_forest(joins: [Splice]) -> Bool {
  last = joins.last() else return true
  earlier = joins[..joins.size - 1]
  is_forest(earlier) and tree_of(earlier, last.from) != tree_of(earlier, last.to)
}

// Whether any two loops that could be spliced are in the same tree.
pub spec fn spans(loops: [Loop], joins: [Splice]) -> Bool {
  every from: Size, direction: Direction, to: Size {
    if can_splice(loops, from, direction, to) { tree_of(joins, from) == tree_of(joins, to) }
  }
}

// Returns the cheapest splices that join each region's loops, by Kruskal's algorithm. They form a
// tree, because a splice between two loops that were already joined would cut their line in two.
// The graph library's own version gives the same tree, but doesn't claim that it is one.
pub fn spanning_trees(choices: [Splice], costs: [u32]) -> List<Splice> {
  require costs.size == choices.size

  claim every splice in result { choices.has(splice) }
  claim is_forest(result)
  claim every splice in choices { tree_of(result, splice.from) == tree_of(result, splice.to) }

  var order = List.filled_by(choices.size, index => index)
  order.sort_by_int(index => Int(costs[index]))
  var trees = graph.UnionFind(), chosen = List<Splice>()
  for done, index in order {
    invariant every i: Size { trees.smallest_in_set(i) == tree_of(chosen, i) }
    invariant is_forest(chosen)  // A splice is only taken if it merges two trees.
    invariant every i in order[..done] {
      tree_of(chosen, choices[i].from) == tree_of(chosen, choices[i].to)
    }

    splice = choices[index]
    if trees.union(splice.from, splice.to) { chosen.push(splice) }
  }

  chosen
}
