import random
import ./judges/inspect { Side }
import ./judges/readback
import ./judges/sewn
import ./samples { Sample, tenths_of }
import ./styles { Style }

fn check_stitches(
  text: Str,
  style: Style,
  seed: Int,
  cell_size: F64,
  longest: F64,
  lock: LockCount? = none,
) {
  sample = Sample(text, style, seed, cell_size)
  runs = tenths_of(sample.sew(longest, lock))
  smooth = readback.paths_in(sample.smooth_svg())
  sewn.check_runs(text, runs, smooth, cell_size, longest)
  if lock is some(count) { sewn.check_locks(runs, count, cell_size, longest) }
}

// The seed picks the options. Small cells and short stitches leave the least room, so they come
// most often.
fn check_seeded(text: Str, seed: Int, lock: LockCount? = none) {
  var rng = random.new(seed)
  cell_size = if rng.chance(0.3) { 5.0 } else { 5.0 + 30.0 * rng.float().powi(4) }
  longest = if rng.chance(0.3) { 1.0 } else { 1.0 + 11.0 * rng.float().powi(2) }
  check_stitches(text, Style.all[rng.below(Style.all.size)], seed, cell_size, longest, lock)
}

test "any mask's stitches keep the rules" (width: Side, height: Side, seed: u32) {
  check_seeded(inspect.random_mask(width, height, seed), seed)
}

test "every 3 by 3 mask's stitches keep the rules" {
  set_time_limit(120s)
  for code in 1..Int(3).pow(9) { check_seeded(inspect.numbered_mask(code, 3, 3, ".+#"), code) }
}

test "a lone loop closes, whatever is left for its last stitch" {
  (text, longest) = (each("++\n++", "##\n##"), each(1.0, 1.05, 2.5, 12.0))
  for hundredths in 500..1500 {
    check_stitches(text, :spirals, 1, F64(hundredths) / 100.0, longest)
  }
}

test "the largest cell is stitched by the same rules" {
  check_stitches("++\n++", :spirals, 1, 10_000.0, each(1.0, 12.0), each(none, some(10)))
}

test "any mask's locks keep the rules" (width: Side, height: Side, seed: u32, lock: LockCount) {
  check_seeded(inspect.random_mask(width, height, seed), seed, lock)
}

test "every 3 by 3 mask's locks keep the rules" {
  set_time_limit(120s)
  for code in 1..Int(3).pow(9) {
    check_seeded(inspect.numbered_mask(code, 3, 3, ".+#"), code, code % 10 + 1)
  }
}

test "a lone loop is locked, whether its locks overlap, just meet or leave room" {
  (text, longest) = (each("++\n++", "##\n##"), each(1.0, 1.99, 2.5, 4.0, 12.0))
  lock = each(1, 2, 7, 10)
  for step in 0..400 {
    check_stitches(text, :spirals, 1, 5.0 + F64(step) * longest / 100.0, longest, lock)
  }
}

// The stitches of a mask's first line, in millimeters.
fn locked_lengths(text: Str, cell_size: F64, longest: F64, lock: LockCount) -> List<F64> {
  sewn.stitch_lengths(tenths_of(Sample(text, :spirals, 1, cell_size).sew(longest, lock))[0])
}

test "no holes are wasted between the locks" (lock: LockCount) {
  // No turn is tight on cells this large, so only the last two ordinary stitches may be short.
  longest = each(1.0, 2.5, 12.0)
  lengths = locked_lengths("+++\n+++\n++", 100.0, longest, lock)
  expect lengths[lock..lengths.size - lock - 2].all(length => length > longest - 0.2)
}

test "a line that's too short for its locks is sewn once around in lock stitches" {
  // These circles are 7.9 and 31.4 mm around.
  tiny = locked_lengths("++\n++", 5.0, 2.5, 10)
  expect 7.5 < tiny.sum() < 8.2 and tiny.all(length => 0.525 <= length <= 0.725)
  even = locked_lengths("++\n++", 20.0, 7.0, 10)
  expect 31.0 < even.sum() < 31.5 and even.all(length => 1.65 <= length <= 1.85)
}

test "a short line that divides into even lock stitches is sewn in them" {
  six = locked_lengths("++\n++", 10.0, 10.0, 3)
  expect six.size == 6 and six.all(length => 2.4 <= length <= 2.6)
  sixteen = locked_lengths("++\n++", 20.0, 8.0, each(8, 10))
  expect sixteen.size == 16 and sixteen.all(length => 1.9 <= length <= 2.1)
  expect locked_lengths("++\n++", 6.0, 2.0, 9).all(length => 0.5 <= length <= 0.6)
}

test "a lock stitch keeps its length at a turn that has room for it" {
  expect 2.4 <= locked_lengths("++++\n".repeat(4), 6.0, 10.0, 2)[1] <= 2.6
}
