// Follows spliced loops, to turn each tree of them into one closed line.
import ./grid { Direction, Point }
import ./loops { Loop, Scale }
import ./splices { Splice }

// `scale` is that of the loop that the corner came from.
pub data Corner { point: Point, scale: Scale }

// A closed line with sharp corners. It runs clockwise, and turns at every corner.
pub data Line { corners: List<Corner> }

// For each side and corner of a loop, the loop that it's spliced to.
type Exits = [u32?; 8]

fn exits_of(loop_count: Size, chosen: [Splice]) -> List<Exits> {
  no_exits: Exits = [none; 8]
  var exits = List.filled(loop_count, no_exits)
  for splice in chosen {
    exits[splice.from][Int(splice.direction)] = u32(splice.to)
    exits[splice.to][Int(splice.direction.opposite())] = u32(splice.from)
  }

  exits
}

// Returns a corner of the loop, or the middle of a side.
fn point_on(item: Loop, direction: Direction) -> Corner {
  Corner { point: item.center.moved(direction, item.scale.radius), scale: item.scale }
}

// Adds a point, in place of the last one if the line doesn't turn there.
fn extend(edit corners: List<Corner>, corner: Corner) {
  if corners.size >= 2 {
    before = corners[corners.size - 2].point
    last = corners[corners.size - 1].point
    next = corner.point
    if (last.x - before.x) * (next.y - last.y) == (last.y - before.y) * (next.x - last.x) {
      _ = corners.pop()
    }
  }

  corners.push(corner)
}

// Goes clockwise around a loop, and takes every splice that it meets, like someone who walks a maze
// with one hand on the wall. In a tree, that passes every loop before it comes back to the start.
//
// `first` has to be the tree's top left loop, so that the line starts at a corner.
fn walk(loops: [Loop], exits: [Exits], first: Size, edit is_visited: List<Bool>) -> Line {
  var corners = List<Corner>(), at = first, direction = Direction.north_west
  loop {
    is_visited[at] = true
    if exits[at][Int(direction)] is some(next) {
      onward = direction.opposite().turned(1)

      // A splice at a side just leaves that side out. One at a corner cuts both corners off.
      if direction.is_diagonal() {
        extend(edit corners, point_on(loops[at], direction.turned(-1)))
        extend(edit corners, point_on(loops[next], onward))
      } else if loops[at].scale == :small and loops[next].scale == :large {
        // The splice takes only the half of the long side that faces the small loop. Heading
        // straight for the far corner would make a spike.
        extend(edit corners, point_on(loops[next], direction.opposite()))
      }

      at = next
      direction = onward
    } else {
      if direction.is_diagonal() { extend(edit corners, point_on(loops[at], direction)) }
      direction = direction.turned(1)
    }

    if at == first and direction == :north_west { break }
  }

  // Going on to the start drops a last point at which the line doesn't turn.
  extend(edit corners, corners[0])
  _ = corners.pop()
  Line { corners }
}

// Returns a line for each tree of splices. The loops are in the order that `loops.place` gives.
pub fn follow(loops: [Loop], chosen: [Splice]) -> List<Line> {
  exits = exits_of(loops.size, chosen)
  var found = List<Line>(), is_visited = List.filled(loops.size, false)
  for first in 0..loops.size {
    if not is_visited[first] { found.push(walk(loops, exits, first, edit is_visited)) }
  }

  found
}
