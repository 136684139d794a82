// Writes stitches as a Tajima DST file.
import ./hoop { Hole }
import ./stitches { Reach, Run }

// The header has seven digits for the count of records, and five for a distance.
pub const max_records = 9_999_999
const max_reach = 99_999

const header_bytes = 512
const max_move = 121
const jumps_to_cut = 3

pub type TooLarge = records | reach

TooLarge is Shown {
  fn text(self) -> LogLine {
    match self {
      :records => "the design is too large: a stitch file holds under 10 million stitches and jumps"
      :reach => "the design is too large: a stitch file reaches under 10 m from its center"
    }
  }
}

type Record = [u8; 3]

const end_record: Record = [0x00, 0x00, 0xf3]

// A move is a sum of 1, 3, 9, 27 and 81, each of which is added, subtracted or left out. This
// returns the bit that says so for one weight.
fn bit(steps: Int, weight: Int, plus: u8, minus: u8) -> u8 {
  match (steps + max_move) / weight % 3 {
    0 => minus
    1 => 0
    else => plus
  }
}

fn record(dx: Int, dy: Int, is_jump: Bool) -> Record {
  require -max_move <= dx <= max_move, -max_move <= dy <= max_move

  kind: u8 = if is_jump { 0x83 } else { 0x03 }
  [
    bit(dy, 1, 0x80, 0x40) + bit(dy, 9, 0x20, 0x10) + bit(dx, 9, 4, 8) + bit(dx, 1, 1, 2),
    bit(dy, 3, 0x80, 0x40) + bit(dy, 27, 0x20, 0x10) + bit(dx, 27, 4, 8) + bit(dx, 3, 1, 2),
    kind + bit(dy, 81, 0x20, 0x10) + bit(dx, 81, 4, 8),
  ]
}

// The jumps go straight there, so they stay within the reach of the holes.
fn add_jumps(edit records: List<Record>, from: Hole, to: Hole) {
  var dx = to.x - from.x, dy = to.y - from.y
  count = max(max(dx.abs(), dy.abs()).ceil_div(max_move), jumps_to_cut)
  for done in 0..count {
    (x, y) = (dx / (count - done), dy / (count - done))
    records.push(record(x, y, is_jump: true))
    dx -= x
    dy -= y
  }
}

fn records_of(runs: [Run]) -> List<Record> {
  var records = List<Record>(), at = Hole { x: 0, y: 0 }
  for run in runs {
    add_jumps(edit records, at, run.holes[0])
    at = run.holes[0]  // So the first record has no movement, and puts the needle down.
    for hole in run.holes {
      records.push(record(hole.x - at.x, hole.y - at.y, is_jump: false))
      at = hole
    }
  }

  records
}

fn padded(number: Int, width: Size) -> Text { "{number}".pad_start(width) }

fn signed(steps: Int) -> Text {
  "{if steps < 0 { "-" } else { "+" }}{padded(steps.abs(), 5)}"
}

fn header(record_count: Int, reach: Reach, last: Hole) -> Text {
  if record_count > max_records { fail TooLarge.records }
  if [reach.right, reach.left, reach.up, reach.down].any(steps => steps > max_reach) {
    fail TooLarge.reach
  }

  fields: List<Text> = [
    "LA:{"oneline".pad_end(16)}",
    "ST:{padded(record_count, 7)}",
    "CO:{padded(0, 3)}",
    "+X:{padded(reach.right, 5)}",
    "-X:{padded(reach.left, 5)}",
    "+Y:{padded(reach.up, 5)}",
    "-Y:{padded(reach.down, 5)}",
    "AX:{signed(last.x)}",
    "AY:{signed(last.y)}",
    "MX:{signed(0)}",
    "MY:{signed(0)}",
    "PD:******",
  ]
  "{fields.join("\r")}\r\u{1a}".pad_end(header_bytes)
}

pub fn encode(runs: [Run]) -> List<u8> {
  require not runs.is_empty()

  records = records_of(runs) + [end_record]
  last = runs[runs.size - 1].holes.last() else panic("a run has holes")
  var file = header(records.size, stitches.reach_of(runs), last).into_bytes()
  for item in records { file.extend(item) }
  file
}
