// Why a walk that takes every splice passes every place of its tree.
part of lines

spec fn near_end(splice: Splice) -> Place { Place { at: splice.from, direction: splice.direction } }

spec fn far_end(splice: Splice) -> Place {
  Place { at: splice.to, direction: splice.direction.opposite() }
}

// The loop that this place is spliced to.
spec fn exit_at(joins: [Splice], place: Place) -> Size? {
  claim if result is some(next) { tree_of(joins, next) == tree_of(joins, place.at) }

  last = joins.last() else return none
  if place == far_end(last) { return last.from }
  if place == near_end(last) { return last.to }
  exit_at(joins[..joins.size - 1], place)
}

spec fn lists_exits(exits: [Exits], joins: [Splice]) -> Bool {
  every place: Place {
    if place.at < exits.size {
      match exits[place.at][Int(place.direction)] {
        some(next) => exit_at(joins, place) == Size(next)
        none => exit_at(joins, place) is none
      }
    }
  }
}

spec fn next_place(joins: [Splice], place: Place) -> Place {
  match exit_at(joins, place) {
    some(next) => Place { at: next, direction: place.direction.opposite().turned(1) }
    none => Place { at: place.at, direction: place.direction.turned(1) }
  }
}

proof fn exit_is_possible(loops: [Loop], joins: [Splice], place: Place) {
  require is_sound(loops, joins)

  claim if exit_at(joins, place) is some(next) {
    can_splice(loops, place.at, place.direction, next)
  }

  if joins.last() is some(last) { exit_is_possible(loops, joins[..joins.size - 1], place) }
}

proof fn last_splice_is_new(loops: [Loop], joins: [Splice]) {
  require is_sound(loops, joins), joins.size > 0

  spec earlier = joins[..joins.size - 1]
  spec last = joins[joins.size - 1]
  claim is_sound(loops, earlier)
  claim exit_at(earlier, near_end(last)) is none, exit_at(earlier, far_end(last)) is none

  exit_is_possible(loops, earlier, near_end(last))
  splices.has_one_neighbor(loops, last.from, last.direction, last.to)
  splices.has_one_neighbor(loops, last.to, last.direction.opposite(), last.from)
}

proof fn exit_leads_back(loops: [Loop], joins: [Splice], place: Place) {
  require is_sound(loops, joins)

  claim if exit_at(joins, place) is some(next) {
    exit_at(joins, Place { at: next, direction: place.direction.opposite() }) == place.at
  }

  if joins.size > 0 {
    last_splice_is_new(loops, joins)
    exit_leads_back(loops, joins[..joins.size - 1], place)
  }
}

proof fn ways_never_merge(loops: [Loop], joins: [Splice], a: Place, b: Place) {
  require is_sound(loops, joins)

  claim if next_place(joins, a) == next_place(joins, b) { a == b }

  // A place is reached from the one before it, or else by the splice there, but never both.
  exit_leads_back(loops, joins, a)
  exit_leads_back(loops, joins, b)
}

// A new splice just swaps where its two ends lead.
proof fn splice_swaps_ways(loops: [Loop], joins: [Splice]) {
  require is_sound(loops, joins), joins.size > 0

  spec earlier = joins[..joins.size - 1]
  spec near = near_end(joins[joins.size - 1])
  spec far = far_end(joins[joins.size - 1])
  claim next_place(joins, near) == next_place(earlier, far)
  claim next_place(joins, far) == next_place(earlier, near)
  claim every place: Place {
    place == near or place == far or next_place(joins, place) == next_place(earlier, place)
  }

  last_splice_is_new(loops, joins)
}

// Whether no step in gap's tree goes into or out of `seen`, except perhaps the one from `gap`.
spec fn is_sealed(joins: [Splice], seen: [Place], gap: Place) -> Bool {
  every place: Place {
    if tree_of(joins, place.at) == tree_of(joins, gap.at) and place != gap {
      seen.has(place) == seen.has(next_place(joins, place))
    }
  }
}

spec fn has_all_or_none(joins: [Splice], seen: [Place], member: Place) -> Bool {
  every place: Place {
    if tree_of(joins, place.at) == tree_of(joins, member.at) { seen.has(place) == seen.has(member) }
  }
}

// A tree's places form a single ring. The last splice made it out of two smaller rings.
proof fn tree_is_one_ring(loops: [Loop], joins: [Splice], seen: [Place], gap: Place) {
  require is_sound(loops, joins), is_sealed(joins, seen, gap)

  claim has_all_or_none(joins, seen, gap)

  if joins.last() is some(last) {
    earlier = joins[..joins.size - 1]
    last_splice_is_new(loops, joins)
    splice_swaps_ways(loops, joins)
    if tree_of(earlier, gap.at) == tree_of(earlier, last.from) {
      tree_is_one_ring(loops, earlier, seen, far_end(last))
    } else if tree_of(earlier, gap.at) == tree_of(earlier, last.to) {
      tree_is_one_ring(loops, earlier, seen, near_end(last))
    }

    tree_is_one_ring(loops, earlier, seen, gap)
  } else {
    prove every place: Place {
      if place.at == gap.at { seen.has(place) == seen.has(gap) }
    }
  }
}

// Whether a walk from `start` passes these places, each once, and then comes to `place`.
spec fn is_route(joins: [Splice], start: Place, passed: [Place], place: Place) -> Bool {
  last = passed.last() else return place == start
  earlier = passed[..passed.size - 1]
  is_route(joins, start, earlier, last)
    and not earlier.has(last)
    and place == next_place(joins, last)
}

proof fn route_stays_in_tree(
  loops: [Loop],
  joins: [Splice],
  start: Place,
  passed: [Place],
  end: Place,
) {
  require is_sound(loops, joins), is_route(joins, start, passed, end), start.at < loops.size

  claim passed.all_distinct(place => 8 * place.at + Int(place.direction))
  claim end.at < loops.size and tree_of(joins, end.at) == tree_of(joins, start.at)
  claim every place in passed {
    place.at < loops.size and tree_of(joins, place.at) == tree_of(joins, start.at)
  }

  if passed.last() is some(last) {
    route_stays_in_tree(loops, joins, start, passed[..passed.size - 1], last)
    exit_is_possible(loops, joins, last)
  }
}

proof fn route_is_a_chain(
  loops: [Loop],
  joins: [Splice],
  start: Place,
  passed: [Place],
  end: Place,
  place: Place,
) {
  require is_sound(loops, joins), is_route(joins, start, passed, end), start.at < loops.size

  spec next = next_place(joins, place)
  claim passed.is_empty() or passed.has(start)
  claim if passed.has(place) { passed.has(next) or next == end }
  claim if next != start and (passed.has(next) or next == end) { passed.has(place) }

  if passed.last() is some(last) {
    route_is_a_chain(loops, joins, start, passed[..passed.size - 1], last, place)
    ways_never_merge(loops, joins, last, place)
  }
}

// A walk repeats no place until it's back at its start, and by then it has passed its whole tree.
proof fn route_tours_its_tree(
  loops: [Loop],
  joins: [Splice],
  start: Place,
  passed: [Place],
  end: Place,
) {
  require is_sound(loops, joins), is_route(joins, start, passed, end), start.at < loops.size
  require passed.size > 0

  claim passed.size <= 8 * loops.size, end.at < loops.size
  claim end == start or not passed.has(end)
  claim if end == start {
    every place: Place {
      passed.has(place)
        == (place.at < loops.size and tree_of(joins, place.at) == tree_of(joins, start.at))
    }
  }

  route_stays_in_tree(loops, joins, start, passed, end)
  pigeonhole_in_range(passed, place => 8 * place.at + Int(place.direction), 0, 8 * loops.size)
  last = passed[passed.size - 1]
  if end == start {
    prove every place: Place {
      passed.has(start)
        and (place == last or passed.has(place) == passed.has(next_place(joins, place)))
    } by {
      route_is_a_chain(loops, joins, start, passed, end, place)
      ways_never_merge(loops, joins, last, place)
    }

    tree_is_one_ring(loops, joins, passed, last)
  } else {
    route_is_a_chain(loops, joins, start, passed[..passed.size - 1], last, last)
  }
}
