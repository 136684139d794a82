# Reviews

## 2027-01-07, at 580bcb5 (after `--lock`)
One small bug was found. It wasn't seen at the default stitch length.

### What I tried
- About 9,000 random masks with locks, and both examples in each style, read back by a separate DST
  reader. Every run closed, kept its lengths, stayed within 1/16 of a cell of the smooth line, and
  visited just the usable cells. None crossed or touched. Headers, pictures and summaries agreed.
- 37,000 runs on tiny shapes, whose locks overlap, meet or just leave room. None panicked, and at the
  default length every lock stitch was 0.525 to 0.725 mm.
- 2,000 masks without `--lock`, with and without `--stitches`. All matched the build from before
  locks, byte for byte.
- Odd and repeated option values, a byte-order mark, CR LF, a mask cut short, links, pipes, full and
  closed outputs, six runs at once, the program piped into itself, the 10 m limit, and masks of a
  million cells.

### Bug: a short line gets lock stitches of the wrong length, though it divides into right ones
    printf '++\n++\n' | tmp/main - -c 20 --stitch-length 8 --lock 8 -o m.svg --stitches m.dst

**Right answer:** every lock stitch is 1.9 to 2.1 mm. NOTES.md allows a shorter one "only where it has
to be", at a tight turn or "on a line that doesn't divide into such stitches", and README.md agrees.
This circle divides into exactly the 16 that were asked for, all 1.94 mm and well within 1/16 of a
cell. In tenths of a millimeter, the holes are (-35, 35), (-19, 46), (0, 50), (19, 46), (35, 35), and
the same in each other quarter.

**What it did:** it exited with 0, and the ninth of its 16 stitches, which begins the closing lock, is
1.22 mm. The last test in src/stitches.tests expects this short stitch, with `--lock 10`.

The same mask shows it with other options:

| Options | Right | What it did, in mm | Holes that would do |
|-|-|-|-|
| `--stitch-length 10 --lock 3` | 2.4 to 2.6 mm | 2.47, 2.48, 2.47, 2.15, **0.51**, 2.48, 2.47 | (-18, 18), (5, 25), (23, 9), (19, -16), (-5, -24), (-24, -7) |
| `-c 6 --stitch-length 2 --lock 9` | 0.5 to 0.6 mm | The seventh of 17 is **0.70**, and the ninth **0.64** | (-11, 11), (-6, 14), (-1, 15), (4, 15), (8, 12), (12, 8), (15, 3), (15, -3), (12, -8), (8, -12), (3, -15), (-3, -15), (-8, -13), (-12, -9), (-14, -4), (-15, 1), (-14, 6) |

Of 586 choices of cell size and stitch length for this circle, 87 had a lock stitch more than 0.1 mm
from its aim, and at least 20 of those didn't need to.

### For the owner to decide
README.md or NOTES.md allows each of these, and I saw each happen.
- **A lock can have fewer stitches than she asked for, with no warning.** The mask above with `-c 5
  --lock 10` gets 12 stitches in all, not 20. With `--stitch-length 12 --lock 10` it gets five, of
  about 3 mm each, so its ends have no tiny stitch to hold them.
- **A mask with one stray character can be overwritten.** If a row of it ends in a tab, `--stitches`
  replaces it and exits with 0. `tail -n +2 m | tmp/main - -o m` does so to a mask with a title line.
  The shell's `> m` and `>> m` damage one too.
- **Without `--out`, both outputs can go to one place, and the run exits with 0.** `--stitches a.dst >
  a.dst` loses the picture, and `--stitches /dev/stdout` prints a stitch file with an SVG after it.
- **A failed stitch file can leave a new picture,** as with `-o p.svg --stitches /dev/stdout >
  /dev/full`. The failure is reported.
- **12 mm stitches can take minutes on the largest masks.** 110,889 small circles with `-c 19.913
  --lock 10` took 279 s, against 5 s without locks, but that quilt is 20 m wide. A dark one of 5 m
  took 144 s. No quilt of 3 m that I tried took over 23 s.

## 2027-01-07, at 574046c (a second look at the same code)
One more bug was found. It's very small, and wasn't seen with a stitch length under 5 mm. The bug
above is still there.

### What I tried
- The smooth line, read back from 4,000 masks of up to 36 by 36 cells, many with slanting necks or
  scattered dark cells. Regions, starts, direction and lengths were right, and no dark turn was wider
  than a light one. Each line kept 0.17 of a cell from itself, and half a cell from the edge.
- Pictures in Chromium: each style, an island in a frame, a 3 m border, red marks, stitches, and a
  mask of a million cells.
- 30,000 small stitched masks, for panics, stitches that double back, and holes used twice or wasted.
  In 16 a hole needlessly split a straight stitch, which I don't count as a bug.
- 1,677 lines with room for both locks, asking of each shortened lock stitch whether it had to be.
- Names of 255 bytes or not in UTF-8, folders and devices as outputs, closed streams, UTF-16, lone CRs,
  the largest seeds, and very long thin masks. SIGINT, SIGTERM and SIGKILL during a save each kept
  the old stitch file.

### Bug: a lock stitch is shortened at a turn where it needn't be
    printf '++++\n++++\n++++\n++++\n' |
      tmp/main - -c 6 --stitch-length 10 --lock 2 -o m.svg --stitches m.dst

**Right answer:** the second stitch is 2.4 to 2.6 mm. The locks don't meet here, so NOTES.md allows a
shorter one "only where it has to be: to stay within 1/16 of a cell of a turn", which is 0.375 mm. In
tenths of a millimeter, a stitch from the same hole, (-52, 73), to the line's point (-45, 50) is
2.40 mm long and strays 0.356 mm.

**What it did:** it exited with 0, and that stitch ends at (-45, 52), so it's 2.21 mm.

Likewise, a dark 3 by 3 mask with `-s wander -c 6 --stitch-length 6 --lock 5` gets a fifth stitch of
1.30 mm, from (-38, 4) to (-31, -7). One to (-30, -8) is 1.44 mm, and strays only 0.306 mm. Of the
1,677 lines, 145 had such a stitch. It would hardly show on cloth, so the owner may prefer to loosen
the sentence in NOTES.md.

### For the owner to decide
- **Some viewers can't open the picture of a dense bed-size quilt.** A dark mask of 210 by 210 cells
  with `--stitches` and the defaults is a quilt of 2.1 m. The run exits with 0, but its line is one
  path of over 10 MB, which librsvg refuses with "XML parse error". It also refuses a dark 300 by 300
  with `-s wander` and no stitches. Chromium shows both, and librsvg loads the first at 200 by 200.
- **A mask that's saved during a run can be overwritten.** With a dark 100 by 100 mask `big` and any
  mask `m`, `tmp/main big --stitches x | { sleep 3; cp m x; cat > /dev/null; }` exits with 0 and leaves
  a stitch file in `x`. That's unlikely in use, but it isn't among the exceptions in NOTES.md. A mask
  in UTF-16 is overwritten too, like one with a stray character.
- **A stippled half tone is sewn fully dark.** Rows of `#+#+…` and `++++…` by turns are a quarter
  dark, but at 20 by 20 they give the same bytes as a mask of all `#`. This follows from NOTES.md's
  rule that tight turns reach half a cell beyond a dark cell. README.md doesn't warn of it.
- **A light border that's three cells wide gets no spirals.** With the default style it looks like
  `wander`, and nothing says so.
