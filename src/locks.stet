// Begins and ends a line with tiny stitches, so that its cut ends don't work loose.
import ./searches { aimed_stops, greedy_stops }
import ./tracks { Effort, Limits, Track, is_allowed, shortest_stitch }

// How many lock stitches there are at each end of a line.
pub type LockCount = Int where 1 <= it <= 10, "must be a whole number from 1 to 10"

// The length in steps that lock stitches try for. It's at most a quarter of a 12 mm stitch.
type Aim = F64 where shortest_stitch <= it <= 30.0

// A lock stitch is *even* if it's within this many steps of its aim. Rounding the holes takes most
// of this.
const lock_tolerance = 1.0

// In steps, so this is the 0.7 mm that README.md allows where two locks meet. Some short lines
// can't be divided into stitches of 0.5 to 0.6 mm at all.
const meeting_allowance = 7.0

// Like `aimed_stops`, with only even stitches.
fn even_stops(track: Track, first: Int, last: Int, aim: Aim, count: Int? = none) -> List<Int>? {
  claim if result is some(stops) and count is none {
    track.leads(stops, first, last, turn_limits(aim))
  }

  for effort in Effort.all {
    min_steps = max(aim - lock_tolerance, shortest_stitch)
    even = Limits { min_steps, max_steps: aim + lock_tolerance, effort }
    if aimed_stops(track, first, last, aim, even, count) is some(stops) { return stops }
  }

  none
}

// A lock stitch may be shorter than an even one, if that's the only way around a turn.
fn turn_limits(aim: Aim) -> Limits {
  Limits { max_steps: aim + lock_tolerance, effort: :thorough }
}

// Where the locks meet, it may also be longer, if the aim is near the shortest stitch.
fn meeting_limits(aim: Aim) -> Limits {
  Limits { max_steps: max(aim + lock_tolerance, meeting_allowance), effort: :thorough }
}

// Returns the stops of one lock, from the line's end inward. It's even if it can be, and has
// under `count` stitches if the line runs out.
fn inward_stops(track: Track, first: Int, last: Int, count: LockCount, aim: Aim) -> List<Int> {
  claim result.size > 0 and track.leads(result, first, result[result.size - 1], turn_limits(aim))

  if even_stops(track, first, last, aim, count) is some(even) { return even }

  // Few stitches have to be shortened, and there are many more holes to try for one that does.
  var stops: List<Int> = [first]
  for done in 0..count {
    if stops[done] == last { break }
    stitch = even_stops(track, stops[done], last, aim, count: 1)
      else aimed_stops(track, stops[done], last, aim, turn_limits(aim), count: 1)
      else break
    stops.push(stitch[1])
  }

  stops
}

// The stops of a line's first stitches, and of as many last ones, in the order that they're sewn.
type Ends { opening: List<Int>, closing: List<Int> }

// Whether they begin and end the track with equally many lock stitches.
spec fn Ends.lie_on(self, track: Track, aim: Aim) -> Bool {
  @opening.size == @closing.size > 0
    and track.leads(@opening, 0, @opening[@opening.size - 1], turn_limits(aim))
    and track.leads(@closing, @closing[0], track.end, turn_limits(aim))
}

// Works inward from both ends, until each has `count` stitches or they would pass each other.
fn Ends.new(track: Track, count: LockCount, aim: Aim) -> Ends {
  claim result.lie_on(track, aim)

  ahead = inward_stops(track, 0, track.end, count, aim)
  behind = inward_stops(track, track.end, 0, count, aim)
  var size = 1
  while size < min(ahead.size, behind.size) and ahead[size] <= behind[size] { size += 1 }
  Ends { opening: ahead[..size], closing: behind[..size].reversed() }
}

// Keeps the outer `kept` stitches of each end, and has `fill` sew the rest of the line between
// them.
fn Ends.join(self, kept: Int, fill: fn(Int, Int) -> List<Int>?) -> List<Int>? {
  closing = @closing.last_items(kept + 1)
  between = try fill(@opening[kept], closing[0])
  @opening[..kept] + between + closing[1..]
}

// Puts ordinary stitches between the ends, if each has all `count` of its own.
fn Ends.join_ordinarily(self, track: Track, count: LockCount, ordinary: Limits) -> List<Int>? {
  if @opening.size <= count { return none }
  @join(count, (from, to) => greedy_stops(track, from, to, ordinary))
}

// Unpicks the ends until the gap divides evenly, so that only a turn leaves a short stitch.
fn Ends.join_evenly(self, track: Track, aim: Aim) -> List<Int>? {
  proved require @lie_on(track, aim)

  claim if result is some(stops) { track.leads(stops, 0, track.end, turn_limits(aim)) }

  for kept in reverse 1..@opening.size {
    if @join(kept, (from, to) => even_stops(track, from, to, aim)) is some(stops) { return stops }
  }

  none
}

// Unpicks the ends until lock stitches of any length that's allowed can fill the gap.
fn Ends.join_unevenly(self, track: Track, aim: Aim) -> List<Int>? {
  proved require @lie_on(track, aim)

  claim if result is some(stops) { track.leads(stops, 0, track.end, meeting_limits(aim)) }

  limits = meeting_limits(aim)
  spec at_turn = turn_limits(aim).max_steps
  prove at_turn * at_turn <= limits.max_steps * limits.max_steps
  for kept in reverse 0..@opening.size {
    if @join(kept, (from, to) => aimed_stops(track, from, to, aim, limits)) is some(stops) {
      return stops
    }
  }

  none
}

// In steps. This is 0.1 mm over a quarter of the longest stitch, or 0.7 mm if that's more.
pub spec fn longest_lock(max_steps: F64) -> F64 { max(max_steps / 4.0 + 1.0, 7.0) }

// Returns the stops of a whole line, with `count` lock stitches at each end.
pub fn locked_stops(track: Track, count: LockCount, ordinary: Limits) -> List<Int>? {
  require 10.0 <= ordinary.max_steps <= 120.0

  claim if result is some(stops) { track.leads(stops, 0, track.end, ordinary) }
  claim if result is some(stops) {
    every i in 1..stops.size {
      if i <= count or i >= stops.size - count {
        is_allowed(track.hole(stops[i - 1]), track.hole(stops[i]), longest_lock(ordinary.max_steps))
      }
    }
  }

  aim = max(ordinary.max_steps / 4.0, shortest_stitch)
  spec most = longest_lock(ordinary.max_steps)
  prove turn_limits(aim).max_steps * turn_limits(aim).max_steps <= most * most
  prove most * most <= ordinary.max_steps * ordinary.max_steps

  // A line with no room for ordinary stitches gets lock stitches all the way around, in the most
  // even of three ways that works.
  ends = Ends(track, count, aim)
  ends.join_ordinarily(track, count, ordinary)
    else even_stops(track, 0, track.end, aim)
    else ends.join_evenly(track, aim)
    else ends.join_unevenly(track, aim)
}
