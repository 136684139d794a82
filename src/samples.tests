// The setup that tests share. Unlike the judges, this runs the program's own code.
import random
import ./design { Design }
import ./grid { CellSize }
import ./hoop { Hoop }
import ./judges/sewn { Tenths }
import ./lines { Line }
import ./locks { LockCount }
import ./loops
import ./mask { Mask }
import ./picture
import ./pieces { SizeLimits }
import ./runs { Sewing }
import ./splices
import ./stitches
import ./styles { Style }

pub const examples: [(Str, [u8])] = embed "../examples/"

// A mask that's been filled, and is ready to be drawn or sewn.
pub data Sample { shape: Mask, filled: Design, cell_size: CellSize }

pub fn Sample.new(
  text: Str,
  style: Style = :wander,
  seed: Int = 1,
  cell_size: CellSize = 10.0,
) -> Sample {
  shape = mask.parse(text)
  Sample { shape, filled: design.fill(shape, style, seed), cell_size }
}

pub fn Sample.sew(self, longest: F64, lock: LockCount? = none) -> Sewing {
  stitches.sew(@filled.curves, Hoop(@shape, @cell_size), longest, lock)
}

pub fn Sample.smooth_svg(self) -> Text { picture.smooth(@shape, @filled, @cell_size).svg }

pub fn Sample.stitched_svg(self, sewing: Sewing, limits: SizeLimits = SizeLimits {}) -> Text {
  picture.stitched(@shape, @filled, @cell_size, sewing, limits).svg
}

pub fn drawn(text: Str, style: Style = :wander, seed: Int = 1, cell_size: CellSize = 10.0) -> Text {
  Sample(text, style, seed, cell_size).smooth_svg()
}

pub fn drawn_with_stitches(text: Str, cell_size: CellSize, seed: Int = 1) -> (Text, Sewing) {
  sample = Sample(text, :wander, seed, cell_size)
  sewing = sample.sew(12.0)
  (sample.stitched_svg(sewing), sewing)
}

// Returns each run's holes, in the form that the judges take.
pub fn tenths_of(sewing: Sewing) -> List<List<Tenths>> {
  sewing.runs.map(run => run.holes.map(hole => (hole.x, hole.y)))
}

// Joins the mask's loops along a random tree, which may be one that no style would pick.
pub fn random_lines(text: Str, seed: u32 = 0) -> List<Line> {
  placed = loops.place(mask.parse(text))
  choices = splices.possible(placed)
  var rng = random.new(seed)
  lines.follow(placed, splices.spanning_trees(choices, choices.map(_ => u32(rng.below(100)))))
}
