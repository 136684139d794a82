// Follows spliced loops, to turn each tree of them into one closed line.
part proofs/lanes, proofs/regions, proofs/tours, proofs/tracing

import ./grid { Direction, Point }
import ./loops { Loop, Scale, crossing_of, holds, is_aligned, is_tiled }
import ./mask { Mask, has_block }
import ./proofs/blocks { is_joined_up, loop_in, tree_at }
import ./splices { Splice, can_splice, faces, is_forest, tree_of }
import ./stretches { Node, Spot, are_in_line, is_along, is_on, node }

// `scale` is that of the loop that the corner came from.
pub data Corner { point: Point, scale: Scale }

// A closed line with sharp corners. It runs clockwise, and turns at every corner.
pub data Line { corners: List<Corner> }

// How many times the line passes the spot.
pub spec fn Line.passes(self, spot: Spot) -> Int {
  first = @corners.first() else return 0
  passes_on_way(@corners, node(first.point), spot)
}

pub spec fn Line.visits(self, x: Int, y: Int) -> Bool {
  any spot: Spot { @passes(spot) > 0 and spot.is_in_cell(x, y) }
}

// Whether it visits all four of the cells that meet at crossing (x, y).
pub spec fn Line.visits_block(self, x: Int, y: Int) -> Bool {
  @visits(x - 1, y - 1) and @visits(x, y - 1) and @visits(x - 1, y) and @visits(x, y)
}

// How many times a path through these corners passes the spot on its way to `end`.
spec fn passes_on_way(corners: [Corner], end: Node, spot: Spot) -> Int {
  claim result >= 0

  last = corners.last() else return 0
  earlier = passes_on_way(corners[..corners.size - 1], node(last.point), spot)
  if is_on(spot, node(last.point), end) { earlier + 1 } else { earlier }
}

// One side or corner of a loop.
data Place { at: Size, direction: Direction }

// Whether the splices are possible ones, which join loops that don't overlap into trees.
pub spec fn is_sound(loops: [Loop], chosen: [Splice]) -> Bool {
  is_tiled(loops)
    and is_forest(chosen)
    and every splice in chosen { can_splice(loops, splice.from, splice.direction, splice.to) }
}

// For each side and corner of a loop, the loop that it's spliced to.
type Exits = [u32?; 8]

fn exits_of(loop_count: Size, chosen: [Splice]) -> List<Exits> {
  claim result.size == loop_count and lists_exits(result, chosen)

  no_exits: Exits = [none; 8]
  var exits = List.filled(loop_count, no_exits)
  for splice in chosen {
    exits[splice.from][Int(splice.direction)] = u32(splice.to)
    exits[splice.to][Int(splice.direction.opposite())] = u32(splice.from)
  }

  exits
}

// Returns a corner of the loop, or the middle of a side.
fn point_on(item: Loop, direction: Direction) -> Corner {
  Corner { point: item.center.moved(direction, item.scale.radius), scale: item.scale }
}

// Adds a point, in place of the last one if the line doesn't turn there.
fn extend(edit corners: List<Corner>, corner: Corner) {
  proved require every spot: Spot { passes_on_way(corners, node(corner.point), spot) <= 1 }

  claim corners.size >= min(old corners.size + 1, 2) and corners.last() == corner
  claim corners[0] == ((old corners).first() else corner)
  claim every spot: Spot {
    passes_on_way(corners[..corners.size - 1], node(corner.point), spot)
      == passes_on_way(old corners, node(corner.point), spot)
  }

  if corners.size >= 2 {
    before = corners[corners.size - 2].point
    last = corners[corners.size - 1].point
    next = corner.point
    if (last.x - before.x) * (next.y - last.y) == (last.y - before.y) * (next.x - last.x) {
      proof last_corner_can_go(corners, node(next))
      _ = corners.pop()
    }
  }

  corners.push(corner)
}

// Adds the points that this place gives the line, and returns the place that comes next.
fn advance(
  loops: [Loop],
  chosen: ProofOnly<List<Splice>>,
  exits: [Exits],
  place: Place,
  edit corners: List<Corner>,
) -> Place {
  proved require is_sound(loops, chosen), exits.size == loops.size, lists_exits(exits, chosen)
  proved require is_ready(loops, chosen, corners, place)
  proved require every spot: Spot { passes_after(loops, chosen, corners, place, spot) <= 1 }

  claim result == next_place(chosen, place), is_ready(loops, chosen, corners, result)
  claim corners.size > 0 and node(corners[0].point) == origin(loops, chosen, old corners, place)
  claim every spot: Spot {
    passes_on_way(corners, start_of(loops, chosen, result), spot)
      == passes_after(loops, chosen, old corners, place, spot)
  }

  Place { at, direction } = place
  next = exits[at][Int(direction)] else {
    if direction.is_diagonal() { extend(edit corners, point_on(loops[at], direction)) }
    return Place { at, direction: direction.turned(1) }
  }

  onward = direction.opposite().turned(1)
  proof exit_leads_back(loops, chosen, place)

  // A splice at a side just leaves that side out. One at a corner cuts both corners off.
  if direction.is_diagonal() {
    extend(edit corners, point_on(loops[at], direction.turned(-1)))
    extend(edit corners, point_on(loops[next], onward))
  } else if loops[at].scale == :small and loops[next].scale == :large {
    // The splice takes only the half of the long side that faces the small loop. Heading
    // straight for the far corner would make a spike.
    extend(edit corners, point_on(loops[next], direction.opposite()))
  }

  Place { at: next, direction: onward }
}

// Goes clockwise around a loop, and takes every splice that it meets, like someone who walks a maze
// with one hand on the wall. In a tree, that passes every loop before it comes back to the start.
//
// `first` has to be the tree's top left loop, so that the line starts at a corner.
fn walk(
  loops: [Loop],
  chosen: ProofOnly<List<Splice>>,
  exits: [Exits],
  first: Size,
  edit is_visited: List<Bool>,
) -> Line {
  proved require is_sound(loops, chosen), exits.size == loops.size, lists_exits(exits, chosen)
  proved require first < loops.size, is_visited.size == loops.size

  claim terminates
  claim traces(result, loops, chosen, first)
  claim is_visited.size == loops.size and every i in 0..loops.size {
    is_visited[i] == ((old is_visited)[i] or tree_of(chosen, i) == tree_of(chosen, first))
  }

  start = Place { at: first, direction: :north_west }
  var corners = List<Corner>(), place = start
  spec var passed = List<Place>()
  loop {
    decreases 8 * loops.size - passed.size
    invariant is_route(chosen, start, passed, place), not passed.has(place)
    invariant is_visited.size == loops.size and every i in 0..loops.size {
      is_visited[i] == ((old is_visited)[i] or any earlier in passed { earlier.at == i })
    }

    // The corners so far are ready for this place's piece.
    invariant is_ready(loops, chosen, corners, place)
    invariant origin(loops, chosen, corners, place) == start_of(loops, chosen, start)

    // The line so far is made of the pieces of the places that were passed.
    invariant draws(loops, chosen, corners, passed, place)

    is_visited[place.at] = true
    proof new_piece_is_clear(loops, chosen, corners, passed, place)
    spec passed += [place]
    place = advance(loops, chosen, exits, place, edit corners)
    proof route_tours_its_tree(loops, chosen, start, passed, place)
    if place == start { break }
  }

  prove every i in 0..loops.size {
    passed.has(Place { at: i, direction: :north }) == (tree_of(chosen, i) == tree_of(chosen, first))
  }

  // Going on to the start drops a last point at which the line doesn't turn.
  extend(edit corners, corners[0])
  _ = corners.pop()
  Line { corners }
}

// Returns a line for each tree of splices. The loops are in the order that `loops.place` gives.
pub fn follow(loops: [Loop], chosen: [Splice]) -> List<Line> {
  proved require is_sound(loops, chosen)

  claim terminates
  claim traces_trees(result, loops, chosen, loops.size)

  exits = exits_of(loops.size, chosen)
  var found = List<Line>(), is_visited = List.filled(loops.size, false)
  for first in 0..loops.size {
    invariant traces_trees(found, loops, chosen, first)
    invariant is_visited.size == loops.size
      and every i in 0..loops.size { is_visited[i] == (tree_of(chosen, i) < first) }

    if not is_visited[first] {
      found.push(walk(loops, proof_only(chosen), exits, first, edit is_visited))
    }
  }

  found
}
