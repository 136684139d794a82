// Judges locks by trying every stitch that could have been sewn. It takes the smooth line's points
// from the program, but none of its search. Lengths are in tenths of a millimeter.
import vectors { Vec2, vec2 }
import ./sewn

pub type Point = Vec2<F64>

// How far apart the points of a line are.
pub const spacing = 0.025

// A hole that the line rounds to for `samples` points in a row, from point `first` on.
data Place { hole: Point, first: Int, samples: Int }

// One line, in one direction.
pub type Course { points: List<Point>, places: List<Place>, aim: F64, cell: F64 }

pub fn Course.new(points: [Point], aim: F64, cell: F64) -> Course {
  var places = List<Place>()
  for i, at in points {
    hole = vec2(at.x.round(), at.y.round())
    if places.last()?.hole != hole { places.push(Place { hole, first: i, samples: 0 }) }
    places[places.size - 1].samples += 1
  }

  Course { points, places, aim, cell }
}

// Returns the places that a stitch from `start` can reach, if it's at most `under` short of the aim
// and at most 0.1 mm over. It leaves out what may be overlooked: a hole that under 0.01 mm of the
// line rounds to, and a stitch that strays over 0.06 of a cell.
fn Course.reach(self, start: Place, under: F64 = 1.0) -> List<Int> {
  var found = List<Int>()
  for to in @places.partition_point(place => place.first <= start.first)..@places.size {
    end = @places[to]
    if F64(end.first - start.first) * spacing > 4.0 * @aim { break }
    if F64(end.samples - 1) * spacing < 0.1 and to < @places.size - 1 { continue }
    if not (-under <= (end.hole - start.hole).length() - @aim <= 1.0) { continue }
    passed = @points[start.first..end.first]
    if passed.all(at => sewn.distance_to(at, start.hole, end.hole) <= 0.06 * @cell) {
      found.push(to)
    }
  }

  found
}

// Returns the places that one more even stitch can reach. That's one within 0.1 mm of the aim.
fn Course.beyond(self, places: [Int]) -> List<Int> {
  Set.of(places.flat_map(from => @reach(@places[from]))).keys()
}

fn Course.has_even_lock(self, count: Int) -> Bool {
  var places: List<Int> = [0]
  for _ in 0..count { places = @beyond(places) }
  not places.is_empty()
}

fn Course.divides_evenly(self) -> Bool {
  var places: List<Int> = [0]
  while not places.is_empty() and not places.has(@places.size - 1) { places = @beyond(places) }
  not places.is_empty()
}

// Judges the lock that `holes` begin with.
pub fn Course.check(self, holes: [Point], count: Int) {
  misses = List.filled_by(holes.size - 1, i => ((holes[i + 1] - holes[i]).length() - @aim).abs())
  lock = misses.first_items(count)
  if lock.all(miss => miss <= 1.0) { return }
  expect not @divides_evenly()

  // Unless the locks meet, only a turn excuses a short stitch, and it's as long as the turn allows.
  if misses.size <= 2 * count + 1 { return }
  expect not @has_even_lock(count)
  for i, miss in lock {
    if miss <= 1.0 { continue }
    first = @points.find_where(at => (at - holes[i]).length() < 0.75) else panic("a stray hole")
    expect @reach(Place { hole: holes[i], first, samples: 1 }, under: miss - 1e-9).is_empty()
  }
}
