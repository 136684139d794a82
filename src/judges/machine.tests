// Reads a DST file as a machine would, with none of the program's code.
import ./sewn { Tenths }

// What each bit of a record does, from the first byte's high bit on.
const bits = """
  y+1 y-1 y+9 y-9 x-9 x+9 x-1 x+1
  y+3 y-3 y+27 y-27 x-27 x+27 x-3 x+3
  jump 0 y+81 y-81 x-81 x+81 1 1
  """

fn move_along(axis: Str, record: [u8]) -> Int {
  var steps = 0
  for i, meaning in bits.words().list() {
    amount = meaning.strip_prefix(axis) else continue
    if (record[i / 8] >> (7 - i % 8)) % 2 == 1 { steps += amount.to_int() else panic("no number") }
  }

  steps
}

fn five_wide(steps: Int) -> Text { "{steps.abs()}".pad_start(5) }

fn check_header(file: [u8], visited: [Tenths]) {
  (xs, ys) = (visited.map(at => at.0).sorted(), visited.map(at => at.1).sorted())
  (x, y) = visited[visited.size - 1]
  fields = """
    LA:oneline{" ".repeat(9)}
    ST:{"{(file.size - 512) / 3}".pad_start(7)}
    CO:  0
    +X:{five_wide(xs[xs.size - 1])}
    -X:{five_wide(xs[0])}
    +Y:{five_wide(ys[ys.size - 1])}
    -Y:{five_wide(ys[0])}
    AX:{if x >= 0 { "+" } else { "-" }}{five_wide(x)}
    AY:{if y >= 0 { "+" } else { "-" }}{five_wide(y)}
    MX:+    0
    MY:+    0
    PD:******

    """
  expect file[..fields.size].utf8_lossy() == fields.replace("\n", "\r")
  expect file[fields.size] == 0x1a and file[fields.size + 1..512].all(byte => byte == ' ')
}

// Checks the file's form, and returns the holes that are sewn between each cut and the next.
pub fn runs_in(file: [u8]) -> List<List<Tenths>> {
  expect (file.size - 512) % 3 == 0 and file.ends_with([0x00, 0x00, 0xf3])
  var runs = List<List<Tenths>>(), visited: List<Tenths> = [(0, 0)], jumps = 0
  for record in file[512..file.size - 3].chunks(3) {
    expect (record[2] & 0x43) == 0x03
    from = visited[visited.size - 1]
    to = (from.0 + move_along("x", record), from.1 + move_along("y", record))
    visited.push(to)
    if record[2] >= 0x80 {
      jumps += 1
    } else if jumps > 0 {
      expect jumps >= 3 and to == from
      runs.push([to])
      jumps = 0
    } else {
      runs[runs.size - 1].push(to)
    }
  }

  expect jumps == 0
  check_header(file, visited)
  runs
}
