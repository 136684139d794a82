# Reviews

## 2027-01-07, at 580bcb5 (after `--lock`)
One small bug was found. It wasn't seen at the default stitch length.

### What I tried
- About 9,000 random masks with locks, and both examples in each style, read back by a separate DST
  reader. Every run closed, kept its lengths, stayed within 1/16 of a cell of the smooth line, and
  visited just the usable cells. None crossed or touched. Headers, pictures and summaries agreed.
- 37,000 runs on tiny shapes, whose locks overlap, meet or just leave room. None panicked, and at the
  default length every lock stitch was 0.525 to 0.725 mm.
- 2,000 masks without `--lock`, with and without `--stitches`. All matched the build from before
  locks, byte for byte.
- Odd and repeated option values, a byte-order mark, CR LF, a mask cut short, links, pipes, full and
  closed outputs, six runs at once, the program piped into itself, the 10 m limit, and masks of a
  million cells.

### Bug: a short line gets lock stitches of the wrong length, though it divides into right ones
    printf '++\n++\n' | tmp/main - -c 20 --stitch-length 8 --lock 8 -o m.svg --stitches m.dst

**Right answer:** every lock stitch is 1.9 to 2.1 mm. NOTES.md allows a shorter one "only where it has
to be", at a tight turn or "on a line that doesn't divide into such stitches", and README.md agrees.
This circle divides into exactly the 16 that were asked for, all 1.94 mm and well within 1/16 of a
cell. In tenths of a millimeter, the holes are (-35, 35), (-19, 46), (0, 50), (19, 46), (35, 35), and
the same in each other quarter.

**What it did:** it exited with 0, and the ninth of its 16 stitches, which begins the closing lock, is
1.22 mm. The last test in src/stitches.tests expects this short stitch, with `--lock 10`.

The same mask shows it with other options:

| Options | Right | What it did, in mm | Holes that would do |
|-|-|-|-|
| `--stitch-length 10 --lock 3` | 2.4 to 2.6 mm | 2.47, 2.48, 2.47, 2.15, **0.51**, 2.48, 2.47 | (-18, 18), (5, 25), (23, 9), (19, -16), (-5, -24), (-24, -7) |
| `-c 6 --stitch-length 2 --lock 9` | 0.5 to 0.6 mm | The seventh of 17 is **0.70**, and the ninth **0.64** | (-11, 11), (-6, 14), (-1, 15), (4, 15), (8, 12), (12, 8), (15, 3), (15, -3), (12, -8), (8, -12), (3, -15), (-3, -15), (-8, -13), (-12, -9), (-14, -4), (-15, 1), (-14, 6) |

Of 586 choices of cell size and stitch length for this circle, 87 had a lock stitch more than 0.1 mm
from its aim, and at least 20 of those didn't need to.

### For the owner to decide
README.md or NOTES.md allows each of these, and I saw each happen.
- **A lock can have fewer stitches than she asked for, with no warning.** The mask above with `-c 5
  --lock 10` gets 12 stitches in all, not 20. With `--stitch-length 12 --lock 10` it gets five, of
  about 3 mm each, so its ends have no tiny stitch to hold them.
- **A mask with one stray character can be overwritten.** If a row of it ends in a tab, `--stitches`
  replaces it and exits with 0. `tail -n +2 m | tmp/main - -o m` does so to a mask with a title line.
  The shell's `> m` and `>> m` damage one too.
- **Without `--out`, both outputs can go to one place, and the run exits with 0.** `--stitches a.dst >
  a.dst` loses the picture, and `--stitches /dev/stdout` prints a stitch file with an SVG after it.
- **A failed stitch file can leave a new picture,** as with `-o p.svg --stitches /dev/stdout >
  /dev/full`. The failure is reported.
- **12 mm stitches can take minutes on the largest masks.** 110,889 small circles with `-c 19.913
  --lock 10` took 279 s, against 5 s without locks, but that quilt is 20 m wide. A dark one of 5 m
  took 144 s. No quilt of 3 m that I tried took over 23 s.
