import random
import ./judges/inspect { Side }
import ./judges/readback
import ./judges/sewn
import ./samples { Sample, tenths_of }
import ./styles { Style }

pub fn check_stitches(
  text: Str,
  style: Style,
  seed: Int,
  cell_size: F64,
  longest: F64,
  lock: LockCount? = none,
) {
  sample = Sample(text, style, seed, cell_size)
  runs = tenths_of(sample.sew(longest, lock))
  smooth = readback.paths_in(sample.smooth_svg())
  sewn.check_runs(text, runs, smooth, cell_size, longest)
  if lock is some(count) { sewn.check_locks(runs, count, cell_size, longest) }
}

// The seed picks the options. Small cells and short stitches leave the least room, so they come
// most often.
pub fn check_seeded(text: Str, seed: Int, lock: LockCount? = none) {
  var rng = random.new(seed)
  cell_size = if rng.chance(0.3) { 5.0 } else { 5.0 + 30.0 * rng.float().powi(4) }
  longest = if rng.chance(0.3) { 1.0 } else { 1.0 + 11.0 * rng.float().powi(2) }
  check_stitches(text, Style.all[rng.below(Style.all.size)], seed, cell_size, longest, lock)
}

test "any mask's stitches keep the rules" (width: Side, height: Side, seed: u32) {
  check_seeded(inspect.random_mask(width, height, seed), seed)
}

test "every 3 by 3 mask's stitches keep the rules" {
  set_time_limit(120s)
  for code in 1..Int(3).pow(9) { check_seeded(inspect.numbered_mask(code, 3, 3, ".+#"), code) }
}

test "a lone loop closes, whatever is left for its last stitch" {
  (text, longest) = (each("++\n++", "##\n##"), each(1.0, 1.05, 2.5, 12.0))
  for hundredths in 500..1500 {
    check_stitches(text, :spirals, 1, F64(hundredths) / 100.0, longest)
  }
}

test "the largest cell is stitched by the same rules" {
  check_stitches("++\n++", :spirals, 1, 10_000.0, each(1.0, 12.0))
}
