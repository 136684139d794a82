// Judges stitches by the rules, with none of the program's code. A hole is in tenths of a
// millimeter from the origin, with y upward, and a spot is in cells.
import vectors { vec2 }
import ./inspect { Spot }

pub type Tenths = (Int, Int)

pub fn origin_of(text: Str) -> Spot {
  cells = inspect.cells_of(text).keys()
  (xs, ys) = (cells.map(cell => cell.0).sorted(), cells.map(cell => cell.1).sorted())
  vec2(F64(xs[0] + xs[xs.size - 1] + 1), F64(ys[0] + ys[ys.size - 1] + 1)) / 2.0
}

pub fn spots_of(run: [Tenths], origin: Spot, cell_size: F64) -> List<Spot> {
  run.map(((x, y)) => origin + vec2(F64(x), F64(-y)) / (10.0 * cell_size))
}

fn side(a: Tenths, b: Tenths, c: Tenths) -> Int {
  ((b.0 - a.0) * (c.1 - a.1) - (b.1 - a.1) * (c.0 - a.0)).sign()
}

fn is_on(a: Tenths, b: Tenths, c: Tenths) -> Bool {
  side(a, b, c) == 0 and (a.0 - c.0) * (b.0 - c.0) + (a.1 - c.1) * (b.1 - c.1) <= 0
}

// Whether no hole is used twice or lies on another stitch, and no stitches cross. This is exact.
fn keeps_apart(runs: [List<Tenths>]) -> Bool {
  var all = runs.flat_map(run => List.filled_by(run.size - 1, i => (run[i], run[i + 1])))
  all.sort_by(((a, b)) => min(a.0, b.0))
  for i, (a, b) in all {
    for (c, d) in all[i + 1..] {
      if min(c.0, d.0) > max(a.0, b.0) { break }
      if (c != b and is_on(a, b, c)) or (a != d and is_on(c, d, a)) { return false }
      if c == b and a == d { return false }
      if side(a, b, c) * side(a, b, d) < 0 and side(c, d, a) * side(c, d, b) < 0 { return false }
    }
  }

  true
}

pub fn distance_to(at: Spot, from: Spot, to: Spot) -> F64 {
  way = to - from
  (from + way * ((at - from).dot(way) / way.dot(way)).clamp(0.0, 1.0) - at).length()
}

// Whether the path comes within `reach` of each of the spots, in their order.
fn passes_by(path: [Spot], spots: [Spot], reach: F64) -> Bool {
  var i = 1
  for at in spots {
    while i < path.size and not (distance_to(at, path[i - 1], path[i]) <= reach) { i += 1 }
  }

  i < path.size
}

// `smooth` has the lines as they're drawn without stitches.
pub fn check_runs(
  text: Str,
  runs: [List<Tenths>],
  smooth: [List<Spot>],
  cell_size: F64,
  longest: F64,
) {
  expect runs.size == smooth.size and keeps_apart(runs)
  (cells, origin) = (inspect.cells_of(text), origin_of(text))
  half_step = 0.05 / cell_size
  var paths = List<List<Spot>>()
  for line, run in runs {
    expect run[0] == run[run.size - 1]
    for i in 1..run.size {
      stitch = vec2(F64(run[i].0 - run[i - 1].0), F64(run[i].1 - run[i - 1].1))
      expect 0.5 <= stitch.length() / 10.0 <= longest
    }

    // The smooth line is written to 0.0001 of a cell, and read back as chords within 0.0015 of it.
    holes = spots_of(run, origin, cell_size)
    expect (holes[0] - smooth[line][0]).max_abs_component() <= half_step + 0.0001
    expect passes_by(smooth[line], holes, half_step * 2.0.sqrt() + 0.0015)

    path = inspect.through(holes)
    expect passes_by(smooth[line], path, 1.0 / 16.0) and passes_by(path, smooth[line], 1.0 / 16.0)
    expect path.all(at => inspect.keeps_clear_of_edge(cells, at, 7.0 / 16.0))
    paths.push(path)
  }

  expect inspect.visits_each_region(text, paths)
}

// In millimeters.
pub fn stitch_lengths(run: [Tenths]) -> List<F64> {
  List.filled_by(
    run.size - 1,
    i => vec2(F64(run[i + 1].0 - run[i].0), F64(run[i + 1].1 - run[i].1)).length() / 10.0,
  )
}

pub fn check_locks(runs: [List<Tenths>], count: Int, cell_size: F64, longest: F64) {
  aim = max(longest / 4.0, 0.5)
  for run in runs {
    lengths = stitch_lengths(run)
    locks = lengths.first_items(count) + lengths.last_items(count)
    is_short = lengths.size <= 2 * count + 1

    // Some short lines can't be divided into stitches of 0.5 to 0.6 mm at all.
    expect locks.all(length => length <= aim + 0.1 + 1e-9 or (is_short and length <= 0.7))

    // Only a tight turn or a short line excuses a shorter one, and never at the default length.
    if longest <= 2.5 or (aim <= cell_size / 8.0 and not is_short) {
      expect locks.all(length => length >= aim - 0.1 - 1e-9)
    }
  }
}

test "the inspection notices stitches that cross, touch or double back" {
  square: List<Tenths> = [(0, 0), (8, 0), (8, 8), (0, 8), (0, 0)]
  expect keeps_apart([square, [(9, 4), (20, 0), (20, 8), (9, 4)]])
  expect not keeps_apart([square, [(8, 4), (20, 0), (20, 8), (8, 4)]])
  expect not keeps_apart([square, [(8, 8), (20, 8), (20, 20), (8, 8)]])
  expect not keeps_apart([[(0, 0), (8, 8), (8, 0), (0, 8), (0, 0)]])
  expect not keeps_apart([[(0, 0), (8, 0), (4, 0), (4, 8), (0, 0)]])
  expect not keeps_apart([[(0, 0), (8, 0), (0, 0)]])
}

test "the inspection notices spots that stray, or come in the wrong order" {
  path = inspect.through([vec2(0.0, 0.0), vec2(1.0, 0.0)])
  expect passes_by(path, [vec2(0.2, 0.05), vec2(0.8, 0.0)], 0.06)
  expect not passes_by(path, [vec2(0.2, 0.07), vec2(0.8, 0.0)], 0.06)
  expect not passes_by(path, [vec2(0.8, 0.0), vec2(0.2, 0.05)], 0.06)
}
