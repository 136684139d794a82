# One Line Fills the Shape

This program covers a shape with a single closed, winding line, so that a machine quilter can fill it
without cutting the thread. The line turns more tightly where the design should look darker. You
describe the shape in a text file, and get a life-size SVG picture and, if you want one, a Tajima DST
stitch file for your machine.

## A first quilt
The text file is called a *mask*, and has a character for each square cell. A `#` is dark, a `+` is
light, and a `.` or a space is outside the shape. Rows may differ in length. This is
examples/leaf.txt:

    ..++++..
    .++++++.
    +++##+++
    +++##+++
    .++++++.
    ..++++..
    ...+....

From this folder, build the program and draw the leaf:

    stet build
    tmp/main examples/leaf.txt -o leaf.svg

The program prints a summary on standard error:

    1 line, total length 604.5 mm, 1 cell unfilled

Open leaf.svg in a browser. The line starts and ends at the green dot. The stem has a red cross,
because it's too narrow for the line to enter and return.

Now make a stitch file, with four tiny lock stitches at each end of the line to hold the thread:

    tmp/main examples/leaf.txt -o leaf.svg --stitches leaf.dst --lock 4

This time the picture shows the stitches, and the summary says how large a hoop they need:

    1 line, total length 592.6 mm, 249 stitches, hoop 65.0 by 55.0 mm, 1 cell unfilled

Load leaf.dst into your machine, and center the hoop where the picture has a blue cross. There are two
larger masks to try in examples/.

## Options
To read the mask from standard input, give `-` as its name.

| Option | Meaning |
|-|-|
| `-o`, `--out FILE` | Save the SVG instead of printing it. |
| `-s`, `--style NAME` | Choose `spirals` (the default), `stripes` or `wander`. |
| `-c`, `--cell-size MM` | Set the side of a cell, from 0.1 to 10000 millimeters. The default is 10. |
| `--seed N` | Another number gives another design. Stripes hardly change. The default is 1. |
| `--stitches FILE` | Also save a stitch file. Cells have to be 5 mm or more. |
| `--stitch-length MM` | With `--stitches`, set the longest stitch, from 1 to 12 millimeters. The default is 2.5. |
| `--lock N` | With `--stitches`, begin and end each line with N lock stitches, from 1 to 10. |

An existing regular file is replaced only if it's empty, or begins `<svg` (for `--out`) or `LA:` (for
`--stitches`). Either option may name a pipe or a device.

## Exit codes
| Code | Meaning |
|-|-|
| 0 | The run succeeded. |
| 1 | The mask is bad, or you asked for stitches and there's no line to sew. |
| 2 | An option is bad, the mask can't be read, or the design is too large for a stitch file. You also get 2 if an output would replace another kind of file, or if `--stitches` names the place where the picture goes, whether that's `--out` or standard output. |
| 3 | The picture or the stitch file can't be written. With `--stitches` and no `--out`, that includes a closed pipe. |
| 141 | The picture was being printed to a pipe that closed, and the run ended quietly. |

After 1 or 2, nothing has been written. After 3, any old stitch file is kept, except in one rare case
that NOTES.md gives.

## The picture
A cell is *usable* if it lies in any 2 by 2 block of the shape, and a *region* is a chain of such
blocks that overlap. Each region gets one closed line, with a green dot where it starts. A cell that
isn't usable has a red cross, and a red bar marks a gap that's too narrow to pass through. The caption
repeats the summary. Only the SVG's group named `lines` is meant to be sewn.

The line's passes are half a cell apart in light zones, and a quarter of a cell apart in dark ones.
It keeps half a cell clear of the shape's edge.

## The stitch file
Each line becomes one closed run of straight stitches, and three or more jumps cut the thread on the
way to it. The holes are points of the smooth line, rounded to 0.1 mm from the origin, which is the
center of the rectangle around all `#` and `+` cells. No stitch is over your length or under 0.5 mm.
Stitches are shortened where they have to be, to stay within 1/16 of a cell of the smooth line, and
may come that much nearer to the edge.

The picture then draws the stitches, and a blue cross at the origin. Every length is that of the
stitches. The summary adds their count and the hoop, which is the smallest rectangle that's centered
on the origin and holds every hole.

If that picture would be over 9.5 MB, its long lines are drawn in consecutive pieces of about 1 MB, with
blank rows between them, so that viewers built on librsvg can open it. It looks the same, and each
piece's title gives the length of its whole line.

## Locks
With `--lock N`, the first N stitches of each line and its last N are tiny, so that the cut ends don't
work loose. They go forward along the line, and are drawn, counted and measured like the others.

Each is within 0.1 mm of a quarter of the stitch length, which is 0.525 to 0.725 mm by default. There
are three exceptions.
- None is under 0.5 mm. With a stitch length under 2 mm, they aim for 0.5 mm.
- A long one is shortened at a tight turn, but only if the lock can't otherwise stay within 1/16 of a
  cell of the line.
- A line that's too short for both locks is sewn once around, wholly in lock stitches, so it may have
  fewer than you asked for. If it doesn't divide evenly, those where the locks meet may be shorter. If
  they aim for under 0.6 mm, those may also be up to 0.7 mm long.

## Limits
- Tight turns reach half a cell beyond a dark cell. So a single dark cell shows, but a light stripe
  that's one cell wide between dark cells doesn't, and a stipple can come out solid.
- A light part three cells wide gets no spirals.
- Some viewers refuse a picture without stitches that's over about 10 MB.
- Nothing guards a file from the shell's `>` or `>>`, and one that's saved during the run may be
  replaced.
- A stitch file holds under 10 million stitches and jumps, less than 10 m from the origin. One that's
  nearly full takes half a minute at the defaults, or up to three with long stitches on small dark cells.
- Without stitches, a dark mask of 1,000 by 1,000 cells takes up to 15 seconds and 750 MB.
- Locks add little time unless there are very many lines. With `--lock 10`, 110,000 small circles take
  10 seconds at the defaults, or over four minutes with 12 mm stitches that don't divide them.

## What's proved and what's tested
These things are proved for every mask, style and seed.
- Before its corners are rounded, each region has exactly one closed line, and there are no others.
  It visits every cell of its region, never leaves that region, and never crosses or touches itself or
  another line.
- Exactly the cells and the gaps that are too narrow are picked for a red mark.
- Each line gets one run of stitches, which ends in its first hole, and has no stitch under 0.5 mm or
  over your length.
- With `--lock N`, none of a run's first N or last N stitches is over a quarter of your length plus
  0.1 mm, or 0.7 mm if that's more. A short run may have fewer than N in all.
- The machine moves that are made from the runs put the needle in exactly their holes, in order, with
  three or more jumps before each run and none inside one.
- Your style, seed, stitch length and locks reach the code that uses them, your cell size reaches the
  picture, and no file is saved before it has passed a check of its kind.

The proofs don't rule out a crash or an endless loop. Each stitch's length and its distance from the
line are checked as it's chosen, and the program panics if it can't find stitches that pass.

Everything else is only tested, mostly by reading the output back for random masks and for every
3 by 3 one.
- The rounded lines and the stitches keep the first rule above. Stitches can always be found, and
  follow their line at your cell size.
- Dark zones get tighter turns, each style has its look, and locks keep their other limits.
- The mask is read correctly, and the picture's size, marks, starts and lengths are right.
- The saved stitch file holds those moves, and agrees with its header and the picture. No real machine
  has tried one.
- The check of a file's kind gives the right answer for each output, and a failed save leaves the old
  file.

## For programmers
These modules in src/ do the work, in this order.
1. `mask` reads the mask. `loops` puts a large loop on each crossing of the grid that has room, or four
   small ones next to a dark cell.
2. `splices` finds where neighbors can be joined, `styles` prices those places, and the cheapest
   spanning tree picks among them. `lines` walks around each tree, and `curves` rounds the corners.
   `design` takes a mask through all of that, and has the main claims.
3. For a stitch file, `hoop` places the grid under the machine, and `stitches` turns each line into one
   of the `runs`. To do so, `tracks` marks the line out, and `searches` and `locks` pick the holes.
   `dst` encodes them.
4. `picture` draws the smooth lines or the stitches, with `captions`, `page`, `pieces` and `svg`.
   `outputs` saves both files.

The longer proofs are in src/proofs/, and src/stretches.stet defines what it means to be on a line.
Each module's tests are beside it, and share the setup in src/samples.tests. The readers and judges in
src/judges/ use none of the program's code or constants, so that they can't share its mistakes. The
scripts in test/ try the built program on real links and pipes, on the largest masks, and in librsvg
if that's installed. To check a change, run both of these:

    stet prove --thorough
    stet test --thorough --scripts
