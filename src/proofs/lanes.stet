// Why the lines never touch. Each place draws one piece of a line, and a spot's rough position is
// enough to tell which place that could be.
part of lines

spec fn node_on(item: Loop, direction: Direction) -> Node {
  Node {
    x: item.center.x + direction.dx * item.scale.radius,
    y: item.center.y + direction.dy * item.scale.radius,
  }
}

// Where the piece for a corner, or for the side after it, starts. A splice cuts the corner off.
spec fn start_on(item: Loop, direction: Direction, is_cut: Bool) -> Node {
  node_on(item, if direction.is_diagonal() == is_cut { direction.turned(-1) } else { direction })
}

// Whether this corner, or the one before this side, is spliced.
spec fn is_cut_at(joins: [Splice], at: Size, direction: Direction) -> Bool {
  corner = if direction.is_diagonal() { direction } else { direction.turned(-1) }
  exit_at(joins, Place { at, direction: corner }) is not none
}

spec fn start_of(loops: [Loop], joins: [Splice], place: Place) -> Node {
  item = loops.get(place.at) else return Node { x: 0, y: 0 }
  start_on(item, place.direction, is_cut_at(joins, place.at, place.direction))
}

// A piece from a small loop's side to a large one's bends once. Any other is straight.
spec fn bend_of(loops: [Loop], joins: [Splice], place: Place) -> Node {
  if exit_at(joins, place) is some(next)
      and place.at < loops.size
      and next < loops.size
      and has_bend(loops[place.at], place.direction, loops[next]) {
    return node_on(loops[next], place.direction.opposite())
  }

  start_of(loops, joins, place)
}

spec fn has_bend(from: Loop, direction: Direction, to: Loop) -> Bool {
  not direction.is_diagonal() and from.scale == :small and to.scale == :large
}

spec fn is_on_piece(loops: [Loop], joins: [Splice], place: Place, spot: Spot) -> Bool {
  opaque
  bend = bend_of(loops, joins, place)
  is_on(spot, start_of(loops, joins, place), bend)
    or is_on(spot, bend, start_of(loops, joins, next_place(joins, place)))
}

spec fn is_in_plot(item: Loop, rough: Node) -> Bool {
  holds(item, rough.x.floor_div(2), rough.y.floor_div(2))
}

// How far a rough position is to the right of someone who looks out from the loop's center.
spec fn rightward(item: Loop, direction: Direction, rough: Node) -> Int {
  (rough.y - 2 * item.center.y) * direction.dx - (rough.x - 2 * item.center.x) * direction.dy
}

// The diagonals cut a plot into four wedges, one for each side.
spec fn is_in_wedge(item: Loop, side: Direction, rough: Node) -> Bool {
  ahead = (rough.x - 2 * item.center.x) * side.dx + (rough.y - 2 * item.center.y) * side.dy
  is_in_plot(item, rough)
    and not side.is_diagonal()
    and -ahead <= rightward(item, side, rough) < ahead
}

// Whether a rough position is just outside the plot, to the left of this corner. A splice there
// leaves by that way. It swings wider in the middle of a cell, where large plots have their
// corners.
spec fn is_beside(item: Loop, corner: Direction, rough: Node) -> Bool {
  x = rough.x - 2 * (item.center.x + corner.dx * item.scale.reach)
  y = rough.y - 2 * (item.center.y + corner.dy * item.scale.reach)
  most = if (rough.x - x).floor_mod(16) == 8 and (rough.y - y).floor_mod(16) == 8 { 4 } else { 2 }
  (x >= 0) == (corner.dy > 0) and (y >= 0) == (corner.dx < 0) and x.abs() + y.abs() <= most
}

proof fn plain_side_lane(
  item: Loop,
  side: Direction,
  is_cut_before: Bool,
  is_cut_after: Bool,
  rough: Node,
) {
  require not side.is_diagonal()
  require is_along(
    rough,
    start_on(item, side, is_cut_before),
    start_on(item, side.turned(1), is_cut_after),
  )

  claim is_in_wedge(item, side, rough)
    and not (if rightward(item, side, rough) < 0 { is_cut_before } else { is_cut_after })
}

proof fn side_splice_lane(from: Loop, side: Direction, to: Loop, is_cut: Bool, rough: Node) {
  require not side.is_diagonal(), faces(from, side, to), has_bend(from, side, to) or not is_cut

  spec start = node_on(from, side.turned(-1))
  spec bend = if has_bend(from, side, to) { node_on(to, side.opposite()) } else { start }
  spec end = start_on(to, side.opposite().turned(1), is_cut)
  claim not (is_along(rough, start, bend) and is_along(rough, bend, end)) by { cases side }
  claim if is_along(rough, start, bend) or is_along(rough, bend, end) {
    is_in_wedge(from, side, rough) and rightward(from, side, rough) <= -from.scale.radius
      or is_in_wedge(to, side.opposite(), rough)
        and rightward(to, side.opposite(), rough) > -to.scale.radius
        and not (is_cut and rightward(to, side.opposite(), rough) >= 0)
  } by {
    cases side
  }
}

proof fn corner_splice_lane(from: Loop, corner: Direction, to: Loop, rough: Node) {
  require corner.is_diagonal(), faces(from, corner, to), is_aligned(from), is_aligned(to)
  require is_along(
    rough,
    node_on(from, corner.turned(-1)),
    node_on(to, corner.opposite().turned(1)),
  )

  spec onward = corner.opposite().turned(1)
  claim is_in_wedge(from, corner.turned(-1), rough)
        and rightward(from, corner.turned(-1), rough) >= 0
      or is_beside(from, corner, rough)
      or is_in_wedge(to, onward, rough) and rightward(to, onward, rough) < 0 by {
    cases corner
  }
}

// A splice at a side takes the room that one at the corner before it would need.
proof fn side_keeps_its_corners(loops: [Loop], joins: [Splice], place: Place, next: Size) {
  require is_sound(loops, joins), exit_at(joins, place) == next, not place.direction.is_diagonal()

  claim can_splice(loops, place.at, place.direction, next)
  claim not is_cut_at(joins, place.at, place.direction)
  claim has_bend(loops[next], place.direction, loops[place.at])
    or not is_cut_at(joins, place.at, place.direction.turned(1))

  exit_is_possible(loops, joins, place)
  exit_is_possible(loops, joins, Place { at: place.at, direction: place.direction.turned(-1) })
  exit_is_possible(loops, joins, Place { at: place.at, direction: place.direction.turned(1) })
}

spec fn facing(joins: [Splice], place: Place) -> Place {
  Place { at: exit_at(joins, place) else place.at, direction: place.direction.opposite() }
}

// The only place whose piece can come to this part of a wedge.
spec fn user_of(item: Loop, joins: [Splice], side: Place, rough: Node) -> Place {
  before = Place { at: side.at, direction: side.direction.turned(-1) }
  after = Place { at: side.at, direction: side.direction.turned(1) }
  right = rightward(item, side.direction, rough)
  if right < 0 and exit_at(joins, before) is not none { return facing(joins, before) }
  if right >= 0 and exit_at(joins, after) is not none { return after }
  if right > -item.scale.radius and exit_at(joins, side) is not none {
    facing(joins, side)
  } else {
    side
  }
}

spec fn uses_wedge(loops: [Loop], joins: [Splice], place: Place, side: Place, rough: Node) -> Bool {
  side.at < loops.size
    and is_in_wedge(loops[side.at], side.direction, rough)
    and user_of(loops[side.at], joins, side, rough) == place
}

spec fn uses_gap(loops: [Loop], joins: [Splice], place: Place, rough: Node) -> Bool {
  place.at < loops.size
    and place.direction.is_diagonal()
    and exit_at(joins, place) is not none
    and is_beside(loops[place.at], place.direction, rough)
}

spec fn is_in_lane(loops: [Loop], joins: [Splice], place: Place, rough: Node) -> Bool {
  uses_gap(loops, joins, place, rough)
    or any side: Place { uses_wedge(loops, joins, place, side, rough) }
}

proof fn piece_keeps_its_lane(loops: [Loop], joins: [Splice], place: Place, spot: Spot) {
  require is_sound(loops, joins), place.at < loops.size, is_on_piece(loops, joins, place, spot)

  spec onward = next_place(joins, place)
  spec start = start_of(loops, joins, place)
  spec bend = bend_of(loops, joins, place)
  spec end = start_of(loops, joins, onward)
  claim is_in_lane(loops, joins, place, spot.roughly())
  claim not (is_on(spot, start, bend) and is_on(spot, bend, end))

  if is_on(spot, start, bend) { stretches.on_is_along(spot, start, bend) }
  if is_on(spot, bend, end) { stretches.on_is_along(spot, bend, end) }
  (item, direction, rough) = (loops[place.at], place.direction, spot.roughly())
  is_end_cut = is_cut_at(joins, onward.at, onward.direction)
  if exit_at(joins, place) is some(next) {
    exit_is_possible(loops, joins, place)
    exit_leads_back(loops, joins, place)
    if direction.is_diagonal() {
      corner_splice_lane(item, direction, loops[next], rough)
      prove uses_wedge(
        loops,
        joins,
        place,
        Place { at: place.at, direction: direction.turned(-1) },
        rough,
      )
        or uses_gap(loops, joins, place, rough)
        or uses_wedge(loops, joins, place, onward, rough)
    } else {
      side_keeps_its_corners(loops, joins, place, next)
      side_keeps_its_corners(loops, joins, facing(joins, place), place.at)
      side_splice_lane(item, direction, loops[next], is_end_cut, rough)
      prove uses_wedge(loops, joins, place, place, rough)
        or uses_wedge(loops, joins, place, facing(joins, place), rough)
    }
  } else {
    plain_side_lane(item, direction, is_cut_at(joins, place.at, direction), is_end_cut, rough)
  }
}

proof fn gap_is_free(loops: [Loop], joins: [Splice], place: Place, rough: Node) {
  require is_sound(loops, joins), uses_gap(loops, joins, place, rough)

  claim every item in loops { not is_in_plot(item, rough) }

  exit_is_possible(loops, joins, place)
}

proof fn gaps_are_apart(loops: [Loop], a: Place, b: Place, rough: Node) {
  require is_tiled(loops), a.at < loops.size, b.at < loops.size
  require a.direction.is_diagonal(), is_beside(loops[a.at], a.direction, rough)
  require b.direction.is_diagonal(), is_beside(loops[b.at], b.direction, rough)

  claim a == b
}

proof fn wedges_are_apart(loops: [Loop], a: Place, b: Place, rough: Node) {
  require is_tiled(loops), a.at < loops.size, b.at < loops.size
  require is_in_wedge(loops[a.at], a.direction, rough), is_in_wedge(loops[b.at], b.direction, rough)

  claim a == b
}

proof fn pieces_never_meet(loops: [Loop], joins: [Splice], a: Place, b: Place, spot: Spot) {
  require is_sound(loops, joins), a.at < loops.size, b.at < loops.size
  require is_on_piece(loops, joins, a, spot), is_on_piece(loops, joins, b, spot)

  claim a == b

  rough = spot.roughly()
  piece_keeps_its_lane(loops, joins, a, spot)
  piece_keeps_its_lane(loops, joins, b, spot)
  if uses_gap(loops, joins, a, rough) { gap_is_free(loops, joins, a, rough) }
  if uses_gap(loops, joins, b, rough) { gap_is_free(loops, joins, b, rough) }
  if uses_gap(loops, joins, a, rough) and uses_gap(loops, joins, b, rough) {
    gaps_are_apart(loops, a, b, rough)
  }

  prove every one: Place, other: Place {
    if uses_wedge(loops, joins, a, one, rough) and uses_wedge(loops, joins, b, other, rough) {
      one == other
    }
  } by {
    wedges_are_apart(loops, one, other, rough)
  }
}
