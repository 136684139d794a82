import ./judges/machine
import ./judges/sewn { Tenths }

fn file_of(runs: [List<Tenths>]) -> List<u8> {
  encode(runs.map(run => Run { holes: run.map(((x, y)) => Hole { x, y }) }))
}

test "a small file is right to the byte" {
  file = file_of([[(3, -9), (12, -9), (3, 72), (3, -9)]])
  expect file.starts_with("LA:oneline         \rST:      8\rCO:  0\r+X:   12\r-X:    0\r+Y:   72\r")
  expect file[65..].starts_with(
    "-Y:    9\rAX:+    3\rAY:-    9\rMX:+    0\rMY:+    0\rPD:******\r\u{1a} "
  )
  expect file[512..521] == [0x01, 0x40, 0x83, 0x01, 0x40, 0x83, 0x01, 0x40, 0x83]
  expect file[521..] == [0, 0, 0x03, 0x04, 0, 0x03, 0x08, 0, 0x23, 0, 0, 0x13, 0, 0, 0xf3]
}

test "every move that fits in a record is read back" {
  for x in -121..=121 {
    runs = List.filled_by(243, i => copy [(0, 0), (x, i - 121)][..])
    expect machine.runs_in(file_of(runs)) == runs
  }
}

test "the thread is cut on the way to each line, however near or far that is" {
  x = each(0, 1, -2, 363, 364, -484, 485, 99_999)
  y = each(0, -1, 362, -364, -99_999)
  runs: List<List<Tenths>> = [[(x, y)], [(-x, -y)], [(-x, -y)], [(y, x)]]
  expect machine.runs_in(file_of(runs)) == runs
}

test "what overflows the header is too large" {
  far = each((100_000, 0), (-100_000, 0), (0, 100_000), (0, -100_000))
  expect file_of([[far], [(0, 0)]]) fails TooLarge.reach
  expect header(9_999_999, Reach {}, Hole { x: 0, y: 0 }).contains("\rST:9999999\r")
  expect header(10_000_000, Reach {}, Hole { x: 0, y: 0 }) fails TooLarge.records
}
