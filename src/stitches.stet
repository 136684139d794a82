// Picks the needle holes along each smooth line.
import ./curves { Curve }
import ./hoop { Hoop, steps_per_mm }
import ./runs { Run, Sewing }
import ./searches { aimed_stops, greedy_stops }
import ./tracks { Effort, Limits, Track, is_allowed, shortest_stitch, whole }

// The longest stitch, in millimeters.
pub type StitchLength = F64 where 1.0 <= it <= 12.0, "must be from 1 to 12 millimeters"

// How many lock stitches there are at each end of a line.
pub type LockCount = Int where 1 <= it <= 10, "must be a whole number from 1 to 10"

// In millimeters. With a smaller cell, the shortest stitch may not get around a dark turn.
pub const min_cell_size = 5.0

// How many steps a lock stitch may be from its aim. Rounding the holes takes most of this.
const lock_tolerance = 1.0

spec fn is_sound(run: Run, longest: F64) -> Bool {
  run.holes.size > 0
    and run.holes.first() == run.holes.last()
    and every i in 1..run.holes.size { is_allowed(run.holes[i - 1], run.holes[i], longest * 10.0) }
}

// In steps. This is 0.1 mm over a quarter of the longest stitch, or 0.7 mm if that's more.
spec fn longest_lock(max_steps: F64) -> F64 { max(max_steps / 4.0 + 1.0, 7.0) }

// Whether a run has stitches, and its first `count` and last `count` are short enough to hold.
spec fn is_locked(run: Run, count: Int, longest: F64) -> Bool {
  run.holes.size > 1 and every i in 1..run.holes.size {
    if i <= count or i >= run.holes.size - count {
      is_allowed(run.holes[i - 1], run.holes[i], longest_lock(longest * 10.0))
    }
  }
}

// Like `aimed_stops`, with only even stitches, which are those within 0.1 mm of the aim.
fn even_stops(track: Track, first: Int, last: Int, aim: F64, count: Int? = none) -> List<Int>? {
  for effort in Effort.all {
    min_steps = max(aim - lock_tolerance, shortest_stitch)
    even = Limits { min_steps, max_steps: aim + lock_tolerance, effort }
    if aimed_stops(track, first, last, aim, even, count) is some(stops) { return stops }
  }

  none
}

// The stops of a line's first stitches, and of as many last ones, in the order that they're sewn.
type Locks { opening: List<Int>, closing: List<Int> }

fn lock_limits(aim: F64) -> Limits {
  Limits { max_steps: aim + lock_tolerance, effort: :thorough }
}

// Returns the stops of one lock, from the line's end inward. It's even if it can be, and has
// under `count` stitches if the line runs out.
fn one_lock(track: Track, first: Int, last: Int, count: LockCount, aim: F64) -> List<Int> {
  claim result.size > 0 and track.leads(result, first, result[result.size - 1], lock_limits(aim))

  if even_stops(track, first, last, aim, count) is some(even) { return even }

  // Few stitches have to be shortened, and there are many more holes to try for one that does.
  var stops: List<Int> = [first]
  for done in 0..count {
    if stops[done] == last { break }
    stitch = even_stops(track, stops[done], last, aim, count: 1)
      else aimed_stops(track, stops[done], last, aim, lock_limits(aim), count: 1)
      else break
    stops.push(stitch[1])
  }

  stops
}

// Works inward from both ends, until each has `count` stitches or they would pass each other.
fn both_locks(track: Track, count: LockCount, aim: F64) -> Locks {
  claim result.opening.size == result.closing.size > 0
  claim track.leads(result.opening, 0, result.opening[result.opening.size - 1], lock_limits(aim))
  claim track.leads(result.closing, result.closing[0], track.end, lock_limits(aim))

  (ahead, behind) =
    (one_lock(track, 0, track.end, count, aim), one_lock(track, track.end, 0, count, aim))
  var size = 1
  while size < min(ahead.size, behind.size) and ahead[size] <= behind[size] { size += 1 }
  Locks { opening: ahead[..size], closing: behind[..size].reversed() }
}

// Keeps the outer `kept` stitches of each lock, and has `fill` sew the rest of the line between
// them.
fn Locks.join(self, kept: Int, fill: fn(Int, Int) -> List<Int>?) -> List<Int>? {
  closing = @closing.last_items(kept + 1)
  between = try fill(@opening[kept], closing[0])
  @opening[..kept] + between + closing[1..]
}

fn locked_stops(track: Track, count: LockCount, ordinary: Limits) -> List<Int>? {
  require 10.0 <= ordinary.max_steps <= 120.0

  claim if result is some(stops) { track.leads(stops, 0, track.end, ordinary) }
  claim if result is some(stops) {
    every i in 1..stops.size {
      if i <= count or i >= stops.size - count {
        is_allowed(track.hole(stops[i - 1]), track.hole(stops[i]), longest_lock(ordinary.max_steps))
      }
    }
  }

  aim = max(ordinary.max_steps / 4.0, shortest_stitch)
  locking = lock_limits(aim)
  spec most = longest_lock(ordinary.max_steps)
  prove locking.max_steps * locking.max_steps <= most * most
  prove most * most <= ordinary.max_steps * ordinary.max_steps

  locks = both_locks(track, count, aim)
  if locks.opening.size > count {
    if locks.join(count, (from, to) => greedy_stops(track, from, to, ordinary)) is some(stops) {
      return stops
    }
  }

  // The line has no room for ordinary stitches, so lock stitches go all the way around.
  if even_stops(track, 0, track.end, aim) is some(stops) { return stops }

  // They can't all be even. If a turn is to blame, the locks may unpick to a gap that divides
  // evenly.
  for kept in reverse 1..locks.opening.size {
    if locks.join(kept, (from, to) => even_stops(track, from, to, aim)) is some(stops) {
      return stops
    }
  }

  // Otherwise the gap needs shorter stitches, or longer ones if the aim is near the shortest.
  wide = Limits {
    ..locking,
    max_steps: max(locking.max_steps, shortest_stitch + 2.0 * lock_tolerance),
  }

  prove wide.max_steps * wide.max_steps <= most * most
  for kept in reverse 0..locks.opening.size {
    if locks.join(kept, (from, to) => aimed_stops(track, from, to, aim, wide)) is some(stops) {
      return stops
    }
  }

  none
}

fn run_along(curve: Curve, hoop: Hoop, longest: StitchLength, lock: LockCount?) -> Run {
  claim is_sound(result, longest)
  claim if lock is some(count) { is_locked(result, count, longest) }

  track = Track(curve, hoop)
  ordinary = Limits { max_steps: longest * steps_per_mm }
  found = if lock is some(count) {
    locked_stops(track, count, ordinary)
  } else {
    greedy_stops(track, 0, track.end, ordinary)
  }

  stops = found else panic("a line on a large enough cell can be stitched")
  Run { holes: stops.map(stop => track.hole(stop)) }
}

// `sew` makes at least this many stitches, since none covers more than `longest` of its line.
pub fn fewest(curves: [Curve], hoop: Hoop, longest: StitchLength) -> Int {
  whole(curves.sum(curve => curve.length()) * hoop.steps_per_unit / (longest * steps_per_mm))
}

// The hoop's cell has to be `min_cell_size` or more.
pub fn sew(curves: [Curve], hoop: Hoop, longest: StitchLength, lock: LockCount? = none) -> Sewing {
  // Each line gets one run, which ends in its first hole and has no stitch too long or too short.
  claim result.runs.size == curves.size
  claim every run in result.runs { is_sound(run, longest) }

  // If locks are asked for, every line has them at both ends.
  claim if lock is some(count) {
    every run in result.runs { is_locked(run, count, longest) }
  }

  Sewing { hoop, runs: curves.map(curve => run_along(curve, hoop, longest, lock)) }
}
