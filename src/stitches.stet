// Picks the needle holes along each smooth line.
import ./curves { Curve }
import ./hoop { Hoop, steps_per_mm }
import ./locks { LockCount, locked_stops, longest_lock }
import ./runs { Run, Sewing }
import ./searches { greedy_stops }
import ./tracks { Limits, Track, is_allowed, whole }

// The longest stitch, in millimeters.
pub type StitchLength = F64 where 1.0 <= it <= 12.0, "must be from 1 to 12 millimeters"

// In millimeters. With a smaller cell, the shortest stitch may not get around a dark turn.
pub const min_cell_size = 5.0

// Whether a run ends in its first hole, and has no stitch too long or too short.
spec fn is_sound(run: Run, longest: F64) -> Bool {
  run.holes.size > 0
    and run.holes.first() == run.holes.last()
    and every i in 1..run.holes.size { is_allowed(run.holes[i - 1], run.holes[i], longest * 10.0) }
}

// Whether a run has stitches, and its first `count` and last `count` are short enough to hold.
spec fn is_locked(run: Run, count: Int, longest: F64) -> Bool {
  run.holes.size > 1 and every i in 1..run.holes.size {
    if i <= count or i >= run.holes.size - count {
      is_allowed(run.holes[i - 1], run.holes[i], longest_lock(longest * 10.0))
    }
  }
}

fn run_along(curve: Curve, hoop: Hoop, longest: StitchLength, lock: LockCount?) -> Run {
  claim is_sound(result, longest)
  claim if lock is some(count) { is_locked(result, count, longest) }

  track = Track(curve, hoop)
  ordinary = Limits { max_steps: longest * steps_per_mm }
  found = if lock is some(count) {
    locked_stops(track, count, ordinary)
  } else {
    greedy_stops(track, 0, track.end, ordinary)
  }

  stops = found else panic("a line on a large enough cell can be stitched")
  Run { holes: stops.map(stop => track.hole(stop)) }
}

// `sew` makes at least this many stitches, since none covers more than `longest` of its line.
pub fn fewest(curves: [Curve], hoop: Hoop, longest: StitchLength) -> Int {
  whole(curves.sum(curve => curve.length()) * hoop.steps_per_unit / (longest * steps_per_mm))
}

// The hoop's cell has to be `min_cell_size` or more.
pub fn sew(curves: [Curve], hoop: Hoop, longest: StitchLength, lock: LockCount? = none) -> Sewing {
  // Each line gets one run, which ends in its first hole and has no stitch too long or too short.
  claim result.runs.size == curves.size
  claim every run in result.runs { is_sound(run, longest) }

  // If locks are asked for, every line has them at both ends.
  claim if lock is some(count) {
    every run in result.runs { is_locked(run, count, longest) }
  }

  Sewing { hoop, runs: curves.map(curve => run_along(curve, hoop, longest, lock)) }
}
