// Writes stitches as a Tajima DST file.
part proofs/replay

import ./hoop { Hole }
import ./runs { Reach, Run, reach_of }

// The header has seven digits for the count of records, and five for a distance.
pub const max_records = 9_999_999
const max_reach = 99_999

const header_bytes = 512
const max_move = 121
const jumps_to_cut = 3

pub type TooLarge = records | reach

TooLarge is Shown {
  fn text(self) -> LogLine {
    match self {
      :records => "the design is too large: a stitch file holds under 10 million stitches and jumps"
      :reach => "the design is too large: a stitch file reaches under 10 m from its center"
    }
  }
}

type Record = [u8; 3]

const end_record: Record = [0x00, 0x00, 0xf3]

type Digit = Int where -1 <= it <= 1

// A move is a sum of 1, 3, 9, 27 and 81, each of which is added, subtracted or left out.
fn digits(steps: Int) -> [Digit; 5] {
  require -max_move <= steps <= max_move

  claim result[0] + 3 * result[1] + 9 * result[2] + 27 * result[3] + 81 * result[4] == steps

  n = steps + max_move
  [n % 3 - 1, n / 3 % 3 - 1, n / 9 % 3 - 1, n / 27 % 3 - 1, n / 81 - 1]
}

fn bit(digit: Digit, plus: u8, minus: u8) -> u8 {
  if digit > 0 { plus } else if digit < 0 { minus } else { 0 }
}

// Each of a record's first two bytes holds two digits of x and two of y.
fn packed(low_x: Digit, high_x: Digit, low_y: Digit, high_y: Digit) -> u8 {
  claim has(result, 1) - has(result, 2) == low_x, has(result, 4) - has(result, 8) == high_x
  claim has(result, 128) - has(result, 64) == low_y, has(result, 32) - has(result, 16) == high_y

  bit(low_y, 0x80, 0x40) + bit(high_y, 0x20, 0x10) + bit(high_x, 4, 8) + bit(low_x, 1, 2)
}

fn record(dx: Int, dy: Int, is_jump: Bool) -> Record {
  claim dx_of(result) == dx, dy_of(result) == dy, jumps(result) == is_jump

  kind: u8 = if is_jump { 0x83 } else { 0x03 }
  (x, y) = (digits(dx), digits(dy))
  [
    packed(x[0], x[2], y[0], y[2]),
    packed(x[1], x[3], y[1], y[3]),
    kind + bit(y[4], 0x20, 0x10) + bit(x[4], 4, 8),
  ]
}

// The jumps go straight there, so they stay within the reach of the holes.
fn add_jumps(edit records: List<Record>, from: Hole, to: Hole) {
  proved require replay(records).x == from.x,
    replay(records).y == from.y,
    replay(records).jumps == 0

  claim replay(records) == Machine { x: to.x, y: to.y, jumps: 3, drops: replay(old records).drops }

  var dx = to.x - from.x, dy = to.y - from.y
  count = max(max(dx.abs(), dy.abs()).ceil_div(max_move), jumps_to_cut)
  for done in 0..count {
    invariant replay(records) == Machine {
      x: to.x - dx,
      y: to.y - dy,
      jumps: min(done, 3),
      drops: replay(old records).drops,
    }

    invariant done < count or (dx == 0 and dy == 0)

    (x, y) = (dx / (count - done), dy / (count - done))
    records.push(record(x, y, is_jump: true))
    dx -= x
    dy -= y
  }
}

fn records_of(runs: [Run]) -> List<Record> {
  // A machine sews each run's holes in order and no others, and cuts the thread only between runs.
  claim replay(result).drops == drops_of(runs)

  var records = List<Record>(), at = Hole { x: 0, y: 0 }
  for line, run in runs {
    invariant replay(records)
      == Machine { x: at.x, y: at.y, jumps: 0, drops: drops_of(runs[..line]) }

    add_jumps(edit records, at, run.holes[0])
    at = run.holes[0]  // So the first record has no movement, and puts the needle down.
    for i, hole in run.holes {
      invariant replay(records) == Machine {
        x: at.x,
        y: at.y,
        jumps: if i == 0 { 3 } else { 0 },
        drops: drops_of(runs[..line]) + drops_in(run.holes[..i]),
      }

      records.push(record(hole.x - at.x, hole.y - at.y, is_jump: false))
      at = hole
    }
  }

  records
}

fn padded(number: Int, width: Size) -> Text { "{number}".pad_start(width) }

fn signed(steps: Int) -> Text {
  "{if steps < 0 { "-" } else { "+" }}{padded(steps.abs(), 5)}"
}

fn header(record_count: Int, reach: Reach, last: Hole) -> Text {
  if record_count > max_records { fail TooLarge.records }
  if [reach.right, reach.left, reach.up, reach.down].any(steps => steps > max_reach) {
    fail TooLarge.reach
  }

  fields: List<Text> = [
    "LA:{"oneline".pad_end(16)}",
    "ST:{padded(record_count, 7)}",
    "CO:{padded(0, 3)}",
    "+X:{padded(reach.right, 5)}",
    "-X:{padded(reach.left, 5)}",
    "+Y:{padded(reach.up, 5)}",
    "-Y:{padded(reach.down, 5)}",
    "AX:{signed(last.x)}",
    "AY:{signed(last.y)}",
    "MX:{signed(0)}",
    "MY:{signed(0)}",
    "PD:******",
  ]
  "{fields.join("\r")}\r\u{1a}".pad_end(header_bytes)
}

pub fn encode(runs: [Run]) -> List<u8> {
  require not runs.is_empty()

  records = records_of(runs) + [end_record]
  last = runs[runs.size - 1].holes.last() else panic("a run has holes")
  var file = header(records.size, reach_of(runs), last).into_bytes()
  for item in records { file.extend(item) }
  file
}
