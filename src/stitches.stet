// Picks the needle holes along each smooth line.
import ./curves { Curve, Position, Ruler }
import ./grid { cell_units }
import ./hoop { Hole, Hoop, steps_per_mm }

// The longest stitch, in millimeters.
pub type StitchLength = F64 where 1.0 <= it <= 12.0, "must be from 1 to 12 millimeters"

// How many lock stitches there are at each end of a line.
pub type LockCount = Int where 1 <= it <= 10, "must be a whole number from 1 to 10"

// In millimeters. With a smaller cell, the shortest stitch may not get around a dark turn.
pub const min_cell_size = 5.0

// A stitch of fewer steps breaks the thread.
const shortest_stitch = 5.0

// How many steps a lock stitch may be from its aim. Rounding the holes takes most of this.
const lock_tolerance = 1.0

// How far a stitch and its piece of the smooth line may be from each other, in the grid's units.
// Passes are more than twice this far apart, and each usable cell is entered more deeply than this.
// That's why the stitches keep the line's promises.
const max_stray = F64(cell_units) / 16.0

// The holes of one line, in the order that they're sewn. The last is the first again.
pub data Run { holes: List<Hole> }

pub fn Run.stitch_count(self) -> Int { @holes.size - 1 }

fn squared_steps(from: Hole, to: Hole) -> Int {
  (to.x - from.x) * (to.x - from.x) + (to.y - from.y) * (to.y - from.y)
}

// In the grid's units.
pub fn Run.length(self, hoop: Hoop) -> F64 {
  var steps = 0.0
  for i in 1..@holes.size { steps += F64(squared_steps(@holes[i - 1], @holes[i])).sqrt() }
  steps / hoop.steps_per_unit
}

pub data Sewing { hoop: Hoop, runs: List<Run> }

// How many steps the holes reach from the origin, on each side.
pub data Reach { right: Int = 0, left: Int = 0, up: Int = 0, down: Int = 0 }

pub fn reach_of(runs: [Run]) -> Reach {
  var reach = Reach {}
  for run in runs {
    for hole in run.holes {
      reach = Reach {
        right: max(reach.right, hole.x),
        left: max(reach.left, -hole.x),
        up: max(reach.up, hole.y),
        down: max(reach.down, -hole.y),
      }
    }
  }

  reach
}

// Whether a stitch is from 0.5 mm to `max_steps` long.
spec fn is_allowed(from: Hole, to: Hole, max_steps: F64) -> Bool {
  (dx, dy) = (to.x - from.x, to.y - from.y)
  25 <= dx * dx + dy * dy <= Int.max_value() and F64(dx * dx + dy * dy) <= max_steps * max_steps
}

spec fn is_sound(run: Run, longest: F64) -> Bool {
  run.holes.size > 0
    and run.holes.first() == run.holes.last()
    and every i in 1..run.holes.size { is_allowed(run.holes[i - 1], run.holes[i], longest * 10.0) }
}

// In steps. This is 0.1 mm over a quarter of the longest stitch, or 0.7 mm if that's more.
spec fn longest_lock(max_steps: F64) -> F64 { max(max_steps / 4.0 + 1.0, 7.0) }

// Whether a run has stitches, and its first `count` and last `count` are short enough to hold.
spec fn is_locked(run: Run, count: Int, longest: F64) -> Bool {
  run.holes.size > 1 and every i in 1..run.holes.size {
    if i <= count or i >= run.holes.size - count {
      is_allowed(run.holes[i - 1], run.holes[i], longest_lock(longest * 10.0))
    }
  }
}

// A smooth line with evenly spaced stops, any of which may become a hole. Stop 0 is its start, and
// so is stop `end`. `spacing` is in the grid's units.
type Track { ruler: Ruler, hoop: Hoop, end: Int, spacing: F64 } where end > 0

// How short and how long one kind of stitch may be.
type Limits { min_steps: F64 = shortest_stitch, max_steps: F64 } where min_steps >= shortest_stitch

// Stops are half a step apart, so that nearly every hole that the line rounds to is on offer.
const stops_per_step = 2.0

fn whole(value: F64) -> Int { value.to_int() else panic("a line's length is finite") }

fn Track.new(curve: Curve, hoop: Hoop) -> Track {
  length = curve.length()
  end = whole(length * hoop.steps_per_unit * stops_per_step) + 1
  Track { ruler: Ruler(curve), hoop, end, spacing: length / F64(end) }
}

fn Track.hole(self, stop: Int) -> Hole {
  @hoop.nearest_hole(@ruler.point_at(F64(stop % @end) * @spacing))
}

fn distance_to_stitch(at: Position, from: Position, to: Position) -> F64 {
  way = to - from
  along = (at - from).dot(way)
  if along <= 0.0 { return (at - from).length() }
  if along >= way.length_squared() { return (at - to).length() }
  way.cross(at - from).abs() / way.length()
}

// Whether all of the line between two stops is near the stitch that joins their holes. The line
// goes from one end of the stitch to the other, so all of the stitch is then near the line too.
fn Track.stays_near(self, from: Int, to: Int) -> Bool {
  (first, last) = (@hoop.position(@hole(from)), @hoop.position(@hole(to)))
  var distance = F64(from) * @spacing
  while distance < F64(to) * @spacing {
    // The line has to travel at least `slack` to stray too far, so that much needs no look.
    slack = max_stray - distance_to_stitch(@ruler.point_at(distance), first, last)
    if slack < max_stray / 10.0 { return false }
    distance += slack
  }

  true
}

fn Track.reaches(self, from: Int, to: Int, max_steps: F64) -> Bool {
  F64(squared_steps(@hole(from), @hole(to))) <= max_steps * max_steps and @stays_near(from, to)
}

fn Track.can_stitch(self, from: Int, to: Int, limits: Limits) -> Bool {
  claim if result { is_allowed(@hole(from), @hole(to), limits.max_steps) }

  prove limits.min_steps * limits.min_steps >= 24.5
  F64(squared_steps(@hole(from), @hole(to))) >= limits.min_steps * limits.min_steps
    and @reaches(from, to, limits.max_steps)
}

// Returns a stop at the limit of a stitch's reach, and at most one full stitch along the line.
fn Track.farthest(self, from: Int, last: Int, max_steps: F64) -> Int {
  var near = from, far = min(from + whole(max_steps * stops_per_step), last)
  if @reaches(from, far, max_steps) { return far }
  while far - near > 1 {
    middle = (near + far) / 2
    if @reaches(from, middle, max_steps) { near = middle } else { far = middle }
  }

  near
}

// Whether the stops go from `first` to `last` with no stitch too long or too short.
spec fn Track.leads(self, stops: [Int], first: Int, last: Int, limits: Limits) -> Bool {
  stops.first() == first and stops.last() == last and every i in 1..stops.size {
    is_allowed(@hole(stops[i - 1]), @hole(stops[i]), limits.max_steps)
  }
}

// Makes each stitch as long as it can. That may leave too short a last one, so at a stop from which
// no stitch leads on, this unpicks the stitch before and tries a shorter one. Returns none if no
// stitches lead from `first` to `last`.
fn Track.stops(self, first: Int, last: Int, limits: Limits) -> List<Int>? {
  claim if result is some(stops) { @leads(stops, first, last, limits) }

  var stops: List<Int> = [first], dead_ends = Set<Int>()
  var next = @farthest(first, last, limits.max_steps)
  loop {
    invariant stops.is_empty() or stops[0] == first

    from = try stops.last()
    if from == last { return stops }
    if next == from {
      dead_ends.add(from)
      _ = stops.pop()
    } else if not dead_ends.has(next) and @can_stitch(from, next, limits) {
      stops.push(next)
      next = @farthest(next, last, limits.max_steps)
    } else {
      next -= 1
    }
  }
}

// Returns the two stops of the stitch that's nearest to `aim` steps long, of those that can be
// sewn.
fn Track.nearest_stitch(self, aim: F64, limits: Limits, choices: [(Int, Int)]) -> (Int, Int) {
  claim choices.has(result) and is_allowed(@hole(result.0), @hole(result.1), limits.max_steps)

  var best: (Int, Int)? = none, least_miss = F64.infinity()
  for (from, to) in choices {
    miss = (F64(squared_steps(@hole(from), @hole(to))).sqrt() - aim).abs()
    if miss < least_miss and @can_stitch(from, to, limits) {
      best = (from, to)
      least_miss = miss
    }
  }

  best else panic("a line on a large enough cell can be locked")
}

// The stops of a line's first stitches, and of as many last ones, in the order that they're sewn.
type Locks { opening: List<Int>, closing: List<Int> }

// Works inward from both ends, until each has `count` stitches or they would pass each other.
fn Track.locks(self, count: LockCount, aim: F64, limits: Limits) -> Locks {
  claim result.opening.size == result.closing.size > 0
  claim @leads(result.opening, 0, result.opening[result.opening.size - 1], limits)
  claim @leads(result.closing, result.closing[0], @end, limits)

  // A stitch cuts across a turn, so it may cover more of the line than its own length.
  span = whole(2.0 * aim * stops_per_step)
  var opening: List<Int> = [0], closing: List<Int> = [@end]
  for done in 0..count {
    (first, last) = (opening[done], closing[0])
    leaving = List.filled_by(span, i => (first, min(first + span - i, @end)))
    arriving = List.filled_by(span, i => (max(last - span + i, 0), last))
    (_, ahead) = @nearest_stitch(aim, limits, leaving)
    (behind, _) = @nearest_stitch(aim, limits, arriving)
    if ahead > behind { break }
    opening.push(ahead)
    closing.insert(0, behind)
  }

  Locks { opening, closing }
}

// Keeps the outer `kept` stitches of each lock, and sews the rest of the line between them.
fn Track.join(self, locks: Locks, kept: Int, limits: Limits) -> List<Int>? {
  closing = locks.closing.last_items(kept + 1)
  between = try @stops(locks.opening[kept], closing[0], limits)
  locks.opening[..kept] + between + closing[1..]
}

fn Track.locked_stops(self, count: LockCount, ordinary: Limits) -> List<Int>? {
  require 10.0 <= ordinary.max_steps <= 120.0

  claim if result is some(stops) { @leads(stops, 0, @end, ordinary) }
  claim if result is some(stops) {
    every i in 1..stops.size {
      if i <= count or i >= stops.size - count {
        is_allowed(@hole(stops[i - 1]), @hole(stops[i]), longest_lock(ordinary.max_steps))
      }
    }
  }

  aim = max(ordinary.max_steps / 4.0, shortest_stitch)
  locking = Limits { max_steps: aim + lock_tolerance }
  spec most = longest_lock(ordinary.max_steps)
  prove locking.max_steps * locking.max_steps <= most * most
  prove most * most <= ordinary.max_steps * ordinary.max_steps

  locks = @locks(count, aim, locking)
  if locks.opening.size > count and @join(locks, count, ordinary) is some(stops) { return stops }

  // The line has no room for ordinary stitches, so lock stitches go all the way around. The locks
  // are unpicked until the gap divides into stitches near the aim. Some lines don't, and need a
  // wider range. That adds shorter stitches, and longer ones if the aim is near the shortest.
  near = Limits { ..locking, min_steps: max(aim - lock_tolerance, shortest_stitch) }
  wide = Limits { max_steps: max(locking.max_steps, shortest_stitch + 2.0 * lock_tolerance) }
  prove wide.max_steps * wide.max_steps <= most * most
  for limits in [near, wide] {
    prove limits.max_steps * limits.max_steps <= most * most
    for kept in reverse 0..locks.opening.size {
      if @join(locks, kept, limits) is some(stops) { return stops }
    }
  }

  none
}

fn run_along(curve: Curve, hoop: Hoop, longest: StitchLength, lock: LockCount?) -> Run {
  claim is_sound(result, longest)
  claim if lock is some(count) { is_locked(result, count, longest) }

  track = Track(curve, hoop)
  ordinary = Limits { max_steps: longest * steps_per_mm }
  found = if lock is some(count) {
    track.locked_stops(count, ordinary)
  } else {
    track.stops(0, track.end, ordinary)
  }

  stops = found else panic("a line on a large enough cell can be stitched")
  Run { holes: stops.map(stop => track.hole(stop)) }
}

// `sew` makes at least this many stitches, since none covers more than `longest` of its line.
pub fn fewest(curves: [Curve], hoop: Hoop, longest: StitchLength) -> Int {
  whole(curves.sum(curve => curve.length()) * hoop.steps_per_unit / (longest * steps_per_mm))
}

// The hoop's cell has to be `min_cell_size` or more.
pub fn sew(curves: [Curve], hoop: Hoop, longest: StitchLength, lock: LockCount? = none) -> Sewing {
  // Each line gets one run, which ends in its first hole and has no stitch too long or too short.
  claim result.runs.size == curves.size
  claim every run in result.runs { is_sound(run, longest) }

  // If locks are asked for, every line has them at both ends.
  claim if lock is some(count) {
    every run in result.runs { is_locked(run, count, longest) }
  }

  Sewing { hoop, runs: curves.map(curve => run_along(curve, hoop, longest, lock)) }
}
