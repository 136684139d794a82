// Two searches for stitches along a track. Both back out of dead ends, but neither can do the
// other's job.
// - `greedy_stops` finds ordinary stitches, which only have to be long. There may be millions, so
//   it goes straight to the farthest stop in reach, and seldom tries another. It passes over some
//   holes, and never lets a stitch cover more of the line than the longest stitch's length.
// - `aimed_stops` finds lock stitches, which have to be close to one length. Few holes will do, so
//   it lists all of them at each stitch, and tries the best first. That's too slow for a long line.
import ./hoop { squared_steps }
import ./tracks { Limits, Track, stops_per_step, stops_per_stride, strides_per_step, whole }

// Returns a stop at the limit of a stitch's reach, and at most one full stitch along the line.
fn farthest(track: Track, from: Int, last: Int, limits: Limits) -> Int {
  span = whole(limits.max_steps * strides_per_step) * stops_per_stride
  var near = from, far = min(from + span, last)
  if track.reaches(from, far, limits) { return far }
  while far - near > stops_per_stride {
    middle = near + (far - near).ceil_div(stops_per_stride) / 2 * stops_per_stride
    if track.reaches(from, middle, limits) { near = middle } else { far = middle }
  }

  near
}

// Makes each stitch as long as it can. That may leave too short a last one, so at a stop from which
// no stitch leads on, this unpicks the stitch before and tries a shorter one. Returns none if no
// stitches lead from `first` to `last`.
pub fn greedy_stops(track: Track, first: Int, last: Int, limits: Limits) -> List<Int>? {
  claim if result is some(stops) { track.leads(stops, first, last, limits) }

  var stops: List<Int> = [first], dead_ends = Set<Int>()
  var next = farthest(track, first, last, limits)
  loop {
    invariant stops.is_empty() or stops[0] == first

    from = try stops.last()
    if from == last { return stops }
    if next == from {
      dead_ends.add(from)
      _ = stops.pop()
    } else if not dead_ends.has(next) and track.can_stitch(from, next, limits) {
      stops.push(next)
      next = farthest(track, next, last, limits)
    } else {
      next = max(next - stops_per_stride, from)
    }
  }
}

// Returns a stop for each hole on the way to `last` that's the right distance from this one's, with
// those nearest to `aim` steps away first.
fn choices(track: Track, from: Int, last: Int, aim: F64, limits: Limits) -> List<Int> {
  (start, apart) = (track.hole(from), limits.effort.apart)
  var found = List<(Int, F64)>(), previous = start

  // A stitch cuts across a turn, so it may cover more of the line than its own length.
  var span =
    min(whole(2.0 * limits.max_steps * stops_per_step).round_up(apart), (last - from).abs())
  while span > 0 {
    stop = from + span * (last - from).sign()
    hole = track.hole(stop)
    steps = F64(squared_steps(start, hole)).sqrt()
    var outside = max(steps - limits.max_steps, limits.min_steps - steps)
    if hole != previous {
      // The stitch's end and the line's middle both move, so a stray shrinks up to 1.5 times as
      // fast.
      outside = max(outside, track.excess_stray(start, hole, (from + stop) / 2) / 1.5)
      if outside <= 0.0 { found.push((stop, (steps - aim).abs())) }
      previous = hole
    }

    // Rounding two holes accounts for under 1.5 steps, and the line has to travel the rest.
    span -= max(whole((outside - 1.5) * stops_per_step), 1).round_up(apart)
  }

  found.sorted_by(((_, miss)) => miss).map(((stop, _)) => stop)
}

// Sews from `first` toward `last`, which may be behind it, until it arrives or has made `count`
// stitches. Each is as near to `aim` steps long as the later ones allow. Returns none if no
// stitches within the limits get that far.
pub fn aimed_stops(
  track: Track,
  first: Int,
  last: Int,
  aim: F64,
  limits: Limits,
  count: Int? = none,
) -> List<Int>? {
  claim if result is some(stops) {
    stops.size > 0
      and track.leads(stops, first, stops[stops.size - 1], limits)
      and (stops.last() == last or stops.size - 1 == count)
  }

  var stops: List<Int> = [first]
  var untried: List<List<Int>> = [choices(track, first, last, aim, limits)]

  // A stop that's a dead end may not be one with fewer stitches left to make.
  var dead_ends = Set<(Int, Int?)>()
  loop {
    invariant stops.is_empty() or stops[0] == first

    from = try stops.last()
    made = stops.size - 1
    if from == last or made == count { return stops }
    if untried[made].is_empty() {
      dead_ends.add((from, count.map(all => all - made)))
      stops.truncate(made)
      untried.truncate(made)
      continue
    }

    next = untried[made].remove(0)
    if not dead_ends.has((next, count.map(all => all - made - 1)))
        and track.can_stitch(from, next, limits) {
      stops.push(next)
      untried.push(choices(track, next, last, aim, limits))
    }
  }
}
