import random
import vectors { vec2 }
import ./curves { Ruler }
import ./judges/inspect { Side }
import ./judges/slow_search { Course, spacing }
import ./samples { Sample }
import ./styles { Style }

fn check_even(text: Str, style: Style, cell_size: F64, longest: F64, count: LockCount) {
  sample = Sample(text, style, 1, cell_size)
  sewing = sample.sew(longest, count)
  (lines, hoop) = (sample.filled.curves, sewing.hoop)
  for line, run in sewing.runs {
    (ruler, length) = (Ruler(lines[line]), lines[line].length())
    samples = (length * hoop.steps_per_unit / spacing).to_int() else panic("a line is finite")
    points = List.filled_by(samples + 1, i => {
      at = ruler.point_at(length * F64(i % samples) / F64(samples)) - hoop.origin
      vec2(at.x, -at.y) * hoop.steps_per_unit
    })

    holes = run.holes.map(hole => vec2(F64(hole.x), F64(hole.y)))
    (aim, cell) = (max(longest * 10.0 / 4.0, 5.0), cell_size * 10.0)
    Course(points, aim, cell).check(holes, count)
    Course(points.reversed(), aim, cell).check(holes.reversed(), count)
  }
}

test "a lock stitch is shortened at a turn only if it has to be" {
  set_time_limit(120s)
  seed = each(0..1000)
  var rng = random.new(seed)
  text = inspect.random_mask(Side { cells: 3 + rng.below(2) }, Side { cells: 3 }, u32(seed))
  (cell_size, longest) = (5.0 + 7.0 * rng.float(), 4.0 + 8.0 * rng.float())
  check_even(text, Style.all[seed % Style.all.size], cell_size, longest, 1 + rng.below(10))
}

test "a short line's locks are uneven only if it doesn't divide evenly" {
  set_time_limit(120s)
  text = each("++\n++", "++\n+++", "+++\n+++", "##\n##")
  var rng = random.new(each(0..1000))
  (cell_size, longest) = (5.0 + 20.0 * rng.float().powi(2), 1.0 + 11.0 * rng.float())
  check_even(text, :spirals, cell_size, longest, 1 + rng.below(10))
}
