// Why the corners that a walk collects draw the pieces of its tree, each once, and nothing else.
part of lines

spec fn is_on_tree(loops: [Loop], joins: [Splice], tree: Int, spot: Spot) -> Bool {
  any place: Place {
    place.at < loops.size
      and tree_of(joins, place.at) == tree
      and is_on_piece(loops, joins, place, spot)
  }
}

spec fn traces(line: Line, loops: [Loop], joins: [Splice], member: Int) -> Bool {
  every spot: Spot {
    line.passes(spot) == if is_on_tree(loops, joins, tree_of(joins, member), spot) { 1 } else { 0 }
  }
}

// Those of the first `count` loops that are the first of their trees.
spec fn first_loops(joins: [Splice], count: Int) -> [Int] {
  claim every i in result { 0 <= i < count and tree_of(joins, i) == i }
  claim every i in 0..count {
    if tree_of(joins, i) == i { result.has(i) }
  }

  claim result.all_distinct(i => i)

  if count <= 0 { return [] }
  earlier = first_loops(joins, count - 1)
  if tree_of(joins, count - 1) == count - 1 { earlier + [count - 1] } else { earlier }
}

// Whether there's a line for each tree that has one of the first `count` loops.
pub spec fn traces_trees(found: [Line], loops: [Loop], joins: [Splice], count: Int) -> Bool {
  firsts = first_loops(joins, count)
  found.size == firsts.size
    and every i in 0..found.size { traces(found[i], loops, joins, firsts[i]) }
}

proof fn last_corner_can_go(corners: [Corner], end: Node) {
  require corners.size >= 2, every spot: Spot { passes_on_way(corners, end, spot) <= 1 }
  require are_in_line(
    node(corners[corners.size - 2].point),
    node(corners[corners.size - 1].point),
    end,
  )

  claim every spot: Spot {
    passes_on_way(corners[..corners.size - 1], end, spot) == passes_on_way(corners, end, spot)
  }

  (before, last) = (node(corners[corners.size - 2].point), node(corners[corners.size - 1].point))
  prove every spot: Spot { not (is_on(spot, before, last) and is_on(spot, last, end)) } by {
    unfold passes_on_way(corners, end, spot) 2
  }

  stretches.middle_can_go(before, last, end)
}

// A side's piece starts at a point that has been added already, and a corner's adds its own.
spec fn is_ready(loops: [Loop], joins: [Splice], corners: [Corner], place: Place) -> Bool {
  place.direction.is_diagonal()
    or corners.last() is some(last) and node(last.point) == start_of(loops, joins, place)
}

spec fn origin(loops: [Loop], joins: [Splice], corners: [Corner], place: Place) -> Node {
  if corners.first() is some(first) { node(first.point) } else { start_of(loops, joins, place) }
}

// How many times the line will have passed the spot, once it has this place's piece.
spec fn passes_after(
  loops: [Loop],
  joins: [Splice],
  corners: [Corner],
  place: Place,
  spot: Spot,
) -> Int {
  (start, bend) = (start_of(loops, joins, place), bend_of(loops, joins, place))
  end = start_of(loops, joins, next_place(joins, place))
  passes_on_way(corners, start, spot) + Int(is_on(spot, start, bend)) + Int(is_on(spot, bend, end))
}

spec fn is_on_any(loops: [Loop], joins: [Splice], passed: [Place], spot: Spot) -> Bool {
  any place in passed { is_on_piece(loops, joins, place, spot) }
}

// Whether the line up to this place is made of the pieces of the places that it has passed.
spec fn draws(
  loops: [Loop],
  joins: [Splice],
  corners: [Corner],
  passed: [Place],
  place: Place,
) -> Bool {
  every spot: Spot {
    passes_on_way(corners, start_of(loops, joins, place), spot)
      == Int(is_on_any(loops, joins, passed, spot))
  }
}

proof fn new_piece_is_clear(
  loops: [Loop],
  joins: [Splice],
  corners: [Corner],
  passed: [Place],
  place: Place,
) {
  require is_sound(loops, joins), draws(loops, joins, corners, passed, place)
  require place.at < loops.size, every other in passed { other.at < loops.size and other != place }

  claim every spot: Spot {
    passes_after(loops, joins, corners, place, spot)
      == Int(is_on_any(loops, joins, passed + [place], spot))
  } by {
    if is_on_piece(loops, joins, place, spot) {
      piece_keeps_its_lane(loops, joins, place, spot)
      if passed.first_where(other => is_on_piece(loops, joins, other, spot)) is some(other) {
        pieces_never_meet(loops, joins, place, other, spot)
      }
    }
  }
}

spec fn through(points: [(i8, i8)]) -> Line {
  require points.size <= 8

  Line { corners: points.map(((x, y)) => Corner { point: Point { x, y }, scale: :large }) }
}

// The claims would say little if `passes` missed a fault, so this tries it on each kind.
pub proof fn faults_are_noticed() {
  spec square = through([(0, 0), (2, 0), (2, 2), (0, 2)])
  spec crossing = through([(0, 0), (1, 1), (2, 0), (0, 1)])
  spec touching = through([(0, 0), (4, 0), (4, 2), (2, 0), (0, 2)])
  spec retracing = through([(0, 0), (4, 0), (2, 0), (0, 2)])
  claim square.passes(Spot { x: 0, y: 1, parts: 1 }) == 1
  claim square.passes(Spot { x: 1, y: 1, parts: 1 }) == 0
  claim crossing.passes(Spot { x: 2, y: 2, parts: 3 }) == 2
  claim touching.passes(Spot { x: 2, y: 0, parts: 1 }) == 2
  claim retracing.passes(Spot { x: 3, y: 0, parts: 1 }) == 2
}
