# One Line Fills the Shape

Covers a silhouette with a single closed, winding line, so that a machine quilter can fill it
without cutting the thread. The line turns more tightly where the design should look darker.

    stet build
    tmp/main examples/butterfly.txt -o butterfly.svg
    tmp/main examples/heart.txt --style stripes --cell-size 12.7 -o heart.svg
    tmp/main examples/heart.txt -o heart.svg --stitches heart.dst --stitch-length 3 --lock 4
    printf '++++++\n++##++\n++++++\n' | tmp/main - --style wander --seed 7 > patch.svg

## The mask
A mask is a text file with a character for each square cell: `#` is dark, `+` is light, and `.` or a
space is outside the shape. Rows may differ in length.

The line's passes are half a cell apart in light zones, and a quarter of a cell apart in dark ones.
It keeps half a cell clear of the edge, so a part has to be two cells wide for it to enter and return.

| Option | Meaning |
|-|-|
| `-o`, `--out FILE` | Save the SVG instead of printing it. |
| `-s`, `--style NAME` | `spirals` (the default), `stripes` or `wander`. |
| `-c`, `--cell-size MM` | The side of a cell, from 0.1 to 10000 millimeters. The default is 10. |
| `--seed N` | Another number gives another design. Stripes hardly change. The default is 1. |
| `--stitches FILE` | Also save a Tajima DST file for the machine. Cells have to be 5 mm or more. |
| `--stitch-length MM` | With `--stitches`, the longest stitch, from 1 to 12 millimeters. The default is 2.5. |
| `--lock N` | With `--stitches`, begin and end each line with N lock stitches, from 1 to 10. |

An existing regular file is replaced only if it's empty, or begins `<svg` (for `--out`) or `LA:` (for
`--stitches`). Otherwise nothing is written, and the exit code is 2. Either may name a pipe or a device.

## The picture
The SVG is life size. Each region has one closed path, with a green dot where it starts. Cells that
are too narrow to fill have a red cross, and a red bar marks a gap that's too narrow to pass through.
The caption gives the total length, which is also printed on standard error. Only the group named
`lines` is meant to be sewn.

The exit code is 1 for a bad mask, 2 for a bad option or a mask that can't be read, and 3 if the
picture can't be written. A closed pipe ends the run quietly with 141. A dark mask of 1,000 by 1,000
cells takes up to 15 seconds and 750 MB.

## The stitch file
Each line becomes one closed run of straight stitches, and three or more jumps cut the thread on the
way to it. The holes are points of the smooth line, rounded to 0.1 mm from the origin, which is the
center of the rectangle around all `#` and `+` cells. No stitch is over your length or under 0.5 mm.
Stitches are shortened where they have to be, to stay within 1/16 of a cell of the smooth line, and
may come that much nearer to the edge.

The picture then draws the stitches, and a blue cross at the origin. Every length is the stitches'.
The caption adds their count and the hoop, which is the smallest rectangle that's centered on the
origin and holds every hole.

If that picture would be over 9.5 MB, its long lines are drawn in consecutive pieces of about 1 MB, with
blank rows between them, so that viewers built on librsvg can open it. It looks the same, and each
piece's title gives the length of its whole line.

Nothing is written if there's no line to sew (exit code 1), if `--stitches` names the place where the
picture goes, whether that's `--out` or standard output (2), or if the design is too large for the
format (2), which holds under 10 million stitches and jumps, less than 10 m from the origin. If either
output can't be written, the exit code is 3 and any old stitch file is kept. Without `--out`, that
includes a closed pipe. A file that's nearly full takes half a minute at the defaults, or up to three
with long stitches on small dark cells.

## Locks
With `--lock N`, the first N stitches of each line and its last N are tiny, so that the cut ends don't
work loose. They go forward along the line, and are drawn, counted and measured like the others.

Each is within 0.1 mm of a quarter of the stitch length, which is 0.525 to 0.725 mm by default, except
that:
- None is under 0.5 mm. With a stitch length under 2 mm, they aim for 0.5 mm.
- A long one is shortened at a tight turn, if the lock can't otherwise stay near the line.
- A line that's too short for both locks is sewn once around, wholly in lock stitches, so it may have
  fewer than you asked for. If it doesn't divide evenly, those where the locks meet are shorter, or
  up to 0.7 mm long.

Locks add little time unless there are very many lines. With `--lock 10`, 110,000 small circles take
10 seconds at the defaults, or over four minutes with 12 mm stitches that don't divide them.

## Limits
- Some viewers refuse a picture without stitches that's over about 10 MB.
- Nothing guards a file from the shell's `>` or `>>`, or one that's saved during the run.
- Dark spreads half a cell, so a stipple can come out solid.
- A light part three cells wide gets no spirals.

## How it works
`loops` puts a large loop on each crossing of the grid that has room, or four small ones next to a
dark cell. `splices` finds where neighbors can be joined, `styles` prices those places, and the
cheapest spanning tree picks among them. `lines` walks around each tree, `curves` rounds the
corners, and `picture` writes the SVG. For a stitch file, `hoop` places the grid under the machine,
`stitches` picks the holes, and `dst` encodes them.

## What's proved and what's tested
A cell is *usable* if it lies in a 2 by 2 block of the shape, and a *region* is a chain of such blocks
that overlap.

These four rules are proved for every mask, style and seed, but only of the lines *before their
corners are rounded* (`sharp_lines` in src/design.stet). For the rounded lines and the stitches,
they're only tested.
- Each region gets exactly one closed line, and there are no other lines.
- No line crosses, touches or retraces itself, and no two lines enter the same cell.
- A line stays inside its region, at least an eighth of a cell from the mask's edge.
- Every usable cell is visited.

Proved of the stitches:
- Each line gets one run of stitches, which ends in its first hole. That the run goes around its
  line, at the size that you asked for, is only tested.
- No stitch is under 0.5 mm or over your stitch length.
- With `--lock N`, every run has stitches, and none of its first N or last N is over a quarter of your
  stitch length plus 0.1 mm, or 0.7 mm if that's more. A short run may have fewer than N in all. The
  other limits under "Locks" are only tested.
- Runs are turned into machine moves that put the needle in exactly their holes, in order, with three
  or more jumps before each run and none inside one. That the saved file and the picture both hold
  those runs is only tested, and so is the file's header.

Also proved:
- The cells that are picked for a red cross are exactly those of the shape that aren't usable. The
  gaps that are picked for a red bar are exactly those between two usable cells that share a side but
  no 2 by 2 block.
- Before they're joined, the loops lie at least half a cell inside the shape, and no large loop lies
  on a dark cell. That dark zones end up with tighter turns is only tested.
- Your style and seed reach the design unchanged, and your cell size reaches the picture. What's done
  with them is only tested.
- A file that `--out` or `--stitches` names is saved only after it has passed a check of its kind. The
  check itself is only tested, and so is which kind each option asks for.

The proofs don't rule out a panic, running out of memory, or an endless loop, except that the walk
around each tree is proved to end. Each stitch's length, and its distance from the line, are checked
as it's chosen. The command panics if it can't find stitches that pass, and it's only tested that it
always can. No other rule of the design is checked at run time. The longer arguments are in
src/proofs/, and src/stretches.stet defines what it means to be on a line.

Reading the mask, rounding, measuring, the styles and writing the SVG are only tested. So the tests
read the finished SVG back, for every 3 by 3 mask, every light 4 by 4 mask, random masks and the
examples, and check that:
- The rounded lines still keep the first four rules, stay half a cell from the edge, and have no
  sharp corner.
- Each line starts at its dot, in the first cell of its region's top row, and runs clockwise.
- Every part of a dark zone holds more line than any part of a light one. No dark turn is wider
  than any light one, and each turn's radius is within the limits that NOTES.md gives.
- The crosses, the bars, the total length and each line's own length are right.
- The page is life size, and everything lies on it. The caption's width is estimated, since that
  depends on the viewer's font.

The stitches are tested on every 3 by 3 mask, random masks and the examples. They never cross or
touch, stay 7/16 of a cell from the edge, visit every usable cell, and follow the smooth line from
its start to within 1/16 of a cell. For random masks and the examples, a separate reader sews the
saved file, and compares it with its header, the summary and the picture at its printed size. No
real machine has tried one.

The same checks are run with locks, on every 3 by 3 mask, random masks, and lone loops whose locks
overlap, just meet or leave room. Other tests check that no holes are wasted between the locks, and
that one run without `--lock` gives the same bytes as it did before there were locks. On 5,000
small masks, a slow search of every possible stitch checks that no lock is needlessly uneven.

On random masks, lines are cut into small pieces, which have to join up into the picture that has them
whole. Stitched quilts of up to 300 by 300 cells are opened in librsvg, if it's installed.

Random masks are also painted, alone and side by side, to check that each line, dot and red mark can
be seen. Other tests run the command, and tell each style by its look on two square masks. They also
check that neither output replaces a file of another kind or goes where the other does, and that a
failed save leaves the old file.
