// Finished stitches, as the picture and the stitch file get them.
import ./hoop { Hole, Hoop, squared_steps }

// The holes of one line, in the order that they're sewn. The last is the first again.
pub data Run { holes: List<Hole> }

pub fn Run.stitch_count(self) -> Int { @holes.size - 1 }

// In the grid's units.
pub fn Run.length(self, hoop: Hoop) -> F64 {
  var steps = 0.0
  for i in 1..@holes.size { steps += F64(squared_steps(@holes[i - 1], @holes[i])).sqrt() }
  steps / hoop.steps_per_unit
}

// There's one run for each of a design's curves, in the same order.
pub data Sewing { hoop: Hoop, runs: List<Run> }

// How many steps the holes reach from the origin, on each side.
pub data Reach { right: Int = 0, left: Int = 0, up: Int = 0, down: Int = 0 }

pub fn reach_of(runs: [Run]) -> Reach {
  var reach = Reach {}
  for run in runs {
    for hole in run.holes {
      reach = Reach {
        right: max(reach.right, hole.x),
        left: max(reach.left, -hole.x),
        up: max(reach.up, hole.y),
        down: max(reach.down, -hole.y),
      }
    }
  }

  reach
}
