// Marks out a smooth line with the places where the needle may go, and says which can be stitched
// together.
//
// Four measures of length meet here.
// - The smooth line is in the grid's *units*, of which a cell has eight.
// - Holes and stitches are in the machine's *steps* of 0.1 mm. The hoop has `steps_per_unit`.
// - A *stride* is half a step along the line, or a hair less so that a whole number of them fit.
//   Going by strides finds nearly every hole that the line rounds to.
// - Each stride has five *stops*, which are therefore 0.01 mm apart. Going by stops finds every
//   hole that this much of the line rounds to.
import ./curves { Curve, Position, Ruler }
import ./grid { cell_units }
import ./hoop { Hole, Hoop, squared_steps }

pub const strides_per_step = 2.0
pub const stops_per_stride = 5
pub const stops_per_step = strides_per_step * F64(stops_per_stride)

// A stitch of fewer steps breaks the thread.
pub const shortest_stitch = 5.0

// How far a stitch and its piece of the smooth line may be from each other, in the grid's units.
// Passes are more than twice this far apart, and each usable cell is entered more deeply than this.
// That's why the stitches keep the line's promises.
const max_stray = F64(cell_units) / 16.0

// A search tries stops that are this far `apart`, and refuses a stitch that comes within `margin`
// of straying too far. A thorough one passes every stitch that strays no more than 0.06 of a cell.
pub table Effort | apart: Int       | margin: F64 {
  quick          | stops_per_stride | max_stray / 10.0
  thorough       | 1                | max_stray / 26.0
}

// How short and how long one kind of stitch may be, and how hard to look for one.
pub data Limits { min_steps: F64 = shortest_stitch, max_steps: F64, effort: Effort = :quick }
  where min_steps >= shortest_stitch

// A smooth line with evenly spaced stops, any of which may become a hole. Stop 0 is its start, and
// so is stop `end`. `stride_length` is in the grid's units.
pub type Track { ruler: Ruler, hoop: Hoop, pub readonly end: Int, stride_length: F64 } where end > 0

pub fn whole(value: F64) -> Int { value.to_int() else panic("a line's length is finite") }

pub fn Track.new(curve: Curve, hoop: Hoop) -> Track {
  length = curve.length()
  strides = whole(length * hoop.steps_per_unit * strides_per_step) + 1
  Track {
    ruler: Ruler(curve),
    hoop,
    end: strides * stops_per_stride,
    stride_length: length / F64(strides),
  }
}

fn Track.distance(self, stop: Int) -> F64 { F64(stop) / F64(stops_per_stride) * @stride_length }

pub fn Track.hole(self, stop: Int) -> Hole {
  @hoop.nearest_hole(@ruler.point_at(@distance(stop % @end)))
}

fn distance_to_stitch(at: Position, from: Position, to: Position) -> F64 {
  way = to - from
  along = (at - from).dot(way)
  if along <= 0.0 { return (at - from).length() }
  if along >= way.length_squared() { return (at - to).length() }
  way.cross(at - from).abs() / way.length()
}

// Whether all of the line between two stops is near the stitch that joins their holes. The line
// goes from one end of the stitch to the other, so all of the stitch is then near the line too.
fn Track.stays_near(self, from: Int, to: Int, margin: F64) -> Bool {
  (first, last) = (@hoop.position(@hole(from)), @hoop.position(@hole(to)))
  var distance = @distance(from)
  while distance < @distance(to) {
    // The line has to travel at least `slack` to stray too far, so that much needs no look.
    slack = max_stray - distance_to_stitch(@ruler.point_at(distance), first, last)
    if slack < margin { return false }
    distance += slack
  }

  true
}

// How many steps too far the line is from a stitch, at this stop.
pub fn Track.excess_stray(self, from: Hole, to: Hole, stop: Int) -> F64 {
  at = @ruler.point_at(@distance(stop))
  stray = distance_to_stitch(at, @hoop.position(from), @hoop.position(to))
  (stray - max_stray) * @hoop.steps_per_unit
}

// Whether a stitch is short enough, and near enough to the line. It may still be too short.
pub fn Track.reaches(self, from: Int, to: Int, limits: Limits) -> Bool {
  F64(squared_steps(@hole(from), @hole(to))) <= limits.max_steps * limits.max_steps
    and @stays_near(min(from, to), max(from, to), limits.effort.margin)
}

// Whether a stitch is from 0.5 mm to `max_steps` long.
pub spec fn is_allowed(from: Hole, to: Hole, max_steps: F64) -> Bool {
  (dx, dy) = (to.x - from.x, to.y - from.y)
  25 <= dx * dx + dy * dy <= Int.max_value() and F64(dx * dx + dy * dy) <= max_steps * max_steps
}

pub fn Track.can_stitch(self, from: Int, to: Int, limits: Limits) -> Bool {
  claim if result { is_allowed(@hole(from), @hole(to), limits.max_steps) }

  prove limits.min_steps * limits.min_steps >= 24.5
  F64(squared_steps(@hole(from), @hole(to))) >= limits.min_steps * limits.min_steps
    and @reaches(from, to, limits)
}

// Whether the stops go from `first` to `last` with no stitch too long or too short.
pub spec fn Track.leads(self, stops: [Int], first: Int, last: Int, limits: Limits) -> Bool {
  stops.first() == first and stops.last() == last and every i in 1..stops.size {
    is_allowed(@hole(stops[i - 1]), @hole(stops[i]), limits.max_steps)
  }
}
