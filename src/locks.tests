import random
import vectors { vec2 }
import server/scenarios { run_command }
import ./curves { Ruler }
import ./judges/inspect { Side }
import ./judges/sewn
import ./judges/slow_search { Course, spacing }
import ./main { check_refused, check_sewn, with_tool }
import ./samples { Sample, tenths_of }
import ./stitches { check_seeded, check_stitches }
import ./styles { Style }

// A locked line keeps every rule of stitches, and has its locks.

test "any mask's locks keep the rules" (width: Side, height: Side, seed: u32, lock: LockCount) {
  check_seeded(inspect.random_mask(width, height, seed), seed, lock)
}

test "every 3 by 3 mask's locks keep the rules" {
  set_time_limit(120s)
  for code in 1..Int(3).pow(9) {
    check_seeded(inspect.numbered_mask(code, 3, 3, ".+#"), code, code % 10 + 1)
  }
}

test "a lone loop is locked, whether its locks overlap, just meet or leave room" {
  (text, longest) = (each("++\n++", "##\n##"), each(1.0, 1.99, 2.5, 4.0, 12.0))
  lock = each(1, 2, 7, 10)
  for step in 0..400 {
    check_stitches(text, :spirals, 1, 5.0 + F64(step) * longest / 100.0, longest, lock)
  }
}

test "the largest cell is locked by the same rules" {
  check_stitches("++\n++", :spirals, 1, 10_000.0, each(1.0, 12.0), 10)
}

// The stitches between two locks are as long as they can be.

// The stitches of a mask's first line, in millimeters.
fn locked_lengths(text: Str, cell_size: F64, longest: F64, lock: LockCount) -> List<F64> {
  sewn.stitch_lengths(tenths_of(Sample(text, :spirals, 1, cell_size).sew(longest, lock))[0])
}

test "no holes are wasted between the locks" (lock: LockCount) {
  // No turn is tight on cells this large, so only the last two ordinary stitches may be short.
  longest = each(1.0, 2.5, 12.0)
  lengths = locked_lengths("+++\n+++\n++", 100.0, longest, lock)
  expect lengths[lock..lengths.size - lock - 2].all(length => length > longest - 0.2)
}

test "a locked circle has no more ordinary stitches than it needs" with scenarios {
  with_tool(() => {
    for (input, options, count) in [
      ("++\n++\n", "-c 20 --lock 2", 16),
      ("++\n++\n", "-c 100 --stitch-length 12 --lock 3", 18),
      ("++.++\n++.++\n", "-c 100 --stitch-length 8 --lock 4", 52),
    ] {
      ran = run_command("- -o m.svg --stitches m.dst {options}", input)
      expect ran.exit_code == 0 and ran.stdout == ""
      expect ran.stderr.contains(", {count} stitches, hoop ")
    }
  })
}

// Lock stitches are even, unless a turn forbids it.

// Has the slow search judge both locks of each line.
fn check_even(text: Str, style: Style, cell_size: F64, longest: F64, count: LockCount) {
  sample = Sample(text, style, 1, cell_size)
  sewing = sample.sew(longest, count)
  (lines, hoop) = (sample.filled.curves, sewing.hoop)
  for line, run in sewing.runs {
    (ruler, length) = (Ruler(lines[line]), lines[line].length())
    samples = (length * hoop.steps_per_unit / spacing).to_int() else panic("a line is finite")
    points = List.filled_by(samples + 1, i => {
      at = ruler.point_at(length * F64(i % samples) / F64(samples)) - hoop.origin
      vec2(at.x, -at.y) * hoop.steps_per_unit
    })

    holes = run.holes.map(hole => vec2(F64(hole.x), F64(hole.y)))
    (aim, cell) = (max(longest * 10.0 / 4.0, 5.0), cell_size * 10.0)
    Course(points, aim, cell).check(holes, count)
    Course(points.reversed(), aim, cell).check(holes.reversed(), count)
  }
}

test "a lock stitch is shortened at a turn only if it has to be" {
  set_time_limit(120s)
  seed = each(0..1000)
  var rng = random.new(seed)
  text = inspect.random_mask(Side { cells: 3 + rng.below(2) }, Side { cells: 3 }, u32(seed))
  (cell_size, longest) = (5.0 + 7.0 * rng.float(), 4.0 + 8.0 * rng.float())
  check_even(text, Style.all[seed % Style.all.size], cell_size, longest, 1 + rng.below(10))
}

test "a lock stitch keeps its length at a turn that has room for it" {
  expect 2.4 <= locked_lengths("++++\n".repeat(4), 6.0, 10.0, 2)[1] <= 2.6
}

// On a short line, the locks meet.

test "a short line's locks are uneven only if it doesn't divide evenly" {
  set_time_limit(120s)
  text = each("++\n++", "++\n+++", "+++\n+++", "##\n##")
  var rng = random.new(each(0..1000))
  (cell_size, longest) = (5.0 + 20.0 * rng.float().powi(2), 1.0 + 11.0 * rng.float())
  check_even(text, :spirals, cell_size, longest, 1 + rng.below(10))
}

test "a line that's too short for its locks is sewn once around in lock stitches" {
  // These circles are 7.9 and 31.4 mm around.
  tiny = locked_lengths("++\n++", 5.0, 2.5, 10)
  expect 7.5 < tiny.sum() < 8.2 and tiny.all(length => 0.525 <= length <= 0.725)
  even = locked_lengths("++\n++", 20.0, 7.0, 10)
  expect 31.0 < even.sum() < 31.5 and even.all(length => 1.65 <= length <= 1.85)
}

test "a short line that divides into even lock stitches is sewn in them" {
  six = locked_lengths("++\n++", 10.0, 10.0, 3)
  expect six.size == 6 and six.all(length => 2.4 <= length <= 2.6)
  sixteen = locked_lengths("++\n++", 20.0, 8.0, each(8, 10))
  expect sixteen.size == 16 and sixteen.all(length => 1.9 <= length <= 2.1)
  expect locked_lengths("++\n++", 6.0, 2.0, 9).all(length => 0.5 <= length <= 0.6)
}

test "a circle whose locks meet has as many stitches as divide it evenly" with scenarios {
  (options, count) = each(
    ("--stitch-length 10 --lock 3", 6),
    ("-c 15 --stitch-length 10 --lock 8", 9),
    ("-c 6.35 --stitch-length 6 --lock 7", 6),
  )
  with_tool(() => {
    ran = run_command("- -o old.svg --stitches old.dst {options}", input: "++\n++\n")
    expect ran.exit_code == 0 and ran.stdout == ""
    expect ran.stderr.contains(", {count} stitches, hoop ")
  })
}

// The command takes --lock.

test "locks are sewn, drawn and counted" (width: Side, height: Side, seed: u32, lock: LockCount)
    with scenarios {
  text = inspect.random_mask(width, height, seed)
  if inspect.regions_of(text).is_empty() { return }
  (cell_size, longest) = each((5.0, 1.0), (10.0, 2.5), (20.0, 12.0))
  with_tool(() => {
    _ = check_sewn(text, "--seed {seed} -c {cell_size}", cell_size, longest, lock)
  })
}

test "a locked ring needs no larger hoop" with scenarios {
  with_tool(() => {
    locked = run_command("ring -c 20 -o ring.svg --stitches ring.dst --lock 10")
    expect locked.exit_code == 0 and locked.stdout == ""
    expect locked.stderr.contains(" stitches, hoop 130.0 by 90.0 mm")
  })
}

test "--lock is refused without --stitches, or outside 1 to 10" with scenarios {
  with_tool(() => {
    check_refused(
      "kite --stitch-length 3 --lock 4",
      2,
      "--stitch-length and --lock need --stitches",
    )
    check_refused("kite --lock 4", 2, "--lock")
    check_refused("kite -o old.svg --lock 4 --stitch-length 3", 2, "--stitch-length and --lock")
    check_refused("kite --stitches new --lock 0", 2, "--lock")
    check_refused("kite --stitches new --lock 11", 2, "--lock")
    check_refused("kite --stitches new --lock -1", 2, "--lock")
    check_refused("kite -o old.svg --stitches old.dst --lock 2.5", 2, "--lock")
    check_refused("kite --stitches new --lock", 2, "--lock")
  })
}
