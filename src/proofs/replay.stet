// What a machine does with a file's records, from the format's table of bits.
part of dst

// Whether the bit with this value is set in the byte, as 1 or 0.
spec fn has(byte: u8, value: Int) -> Int {
  if value > 0 { Int(byte) / value % 2 } else { 0 }
}

spec fn dx_of(item: Record) -> Int {
  (has(item[0], 1) - has(item[0], 2))
    + 9 * (has(item[0], 4) - has(item[0], 8))
    + 3 * (has(item[1], 1) - has(item[1], 2))
    + 27 * (has(item[1], 4) - has(item[1], 8))
    + 81 * (has(item[2], 4) - has(item[2], 8))
}

spec fn dy_of(item: Record) -> Int {
  (has(item[0], 128) - has(item[0], 64))
    + 9 * (has(item[0], 32) - has(item[0], 16))
    + 3 * (has(item[1], 128) - has(item[1], 64))
    + 27 * (has(item[1], 32) - has(item[1], 16))
    + 81 * (has(item[2], 32) - has(item[2], 16))
}

spec fn jumps(item: Record) -> Bool { item[2] >= 128 }

// The needle goes down at (x, y), after this many jumps in a row. Three stands for three or more.
spec data Drop { x: Int, y: Int, jumps: Int }

spec data Machine { x: Int, y: Int, jumps: Int, drops: List<Drop> }

spec fn replay(records: [Record]) -> Machine {
  last = records.last() else return Machine { x: 0, y: 0, jumps: 0, drops: [] }
  before = replay(records[..records.size - 1])
  (x, y) = (before.x + dx_of(last), before.y + dy_of(last))
  if jumps(last) {
    Machine { x, y, jumps: min(before.jumps + 1, 3), drops: before.drops }
  } else {
    Machine { x, y, jumps: 0, drops: before.drops + [Drop { x, y, jumps: before.jumps }] }
  }
}

// The thread is cut before a run's first hole, and there's no jump before any other.
spec fn drops_in(holes: [Hole]) -> [Drop] {
  last = holes.last() else return []
  drops_in(holes[..holes.size - 1])
    + [Drop { x: last.x, y: last.y, jumps: if holes.size == 1 { 3 } else { 0 } }]
}

spec fn drops_of(runs: [Run]) -> [Drop] {
  last = runs.last() else return []
  drops_of(runs[..runs.size - 1]) + drops_in(last.holes)
}
