# Notes

## Open questions about the spec
None.

## Rules that must always hold
1. I never cut the thread inside a region: each one gets exactly one line, which ends where it began.
2. The line never crosses or touches itself, or another line.
3. The line never leaves my mask.
4. Every usable cell is visited, and every other cell of the mask is marked as unfilled.
5. Dark zones get tighter turns than light ones.
6. The length that I'm told is the length that's drawn, and the starting point is where the line starts.
7. The stitches keep the line's promises: one closed run per region with no jump inside, never
   crossing or touching, never leaving my mask, visiting every usable cell.
8. No stitch is longer than I asked, or shorter than 0.5 mm.
9. The machine sews exactly what the picture shows, at that size and unmirrored.
10. When I ask for locks, every line is locked at both ends.
11. Without `--lock`, a run that succeeds gives the stitch file, summary and picture that it always
    has, except for a stitched picture over 9 MB.
12. Neither output replaces a file of another kind, or the other output.
13. A line that's drawn in pieces still shows exactly the stitches that the machine sews.

## Other rules
- A cell is *usable* if it's in some 2 by 2 block of the mask, wherever that block lies on the grid.
- A *region* is the cells of a chain of overlapping 2 by 2 blocks. So a narrow neck separates two
  regions, and is marked.
- No dark turn is wider than any light one, and dark turns are tighter on average, so dark spirals
  may be square. Turns are measured on the smooth line, which the stitches follow.
- An old file that can't be read isn't replaced.
- A name such as `/dev/stdout` is judged by the file that it leads to. So `-o /dev/stdout >> FILE` is
  refused if FILE is of another kind.
- Tight turns reach half a cell beyond a dark cell, so a single dark cell still shows, but a light
  stripe that's one cell wide between dark cells doesn't.
- No turn in a dark zone has a radius over 1/8 of a cell. None in a light zone has one under 1/4,
  except next to a dark zone or at a slanting neck, where there's no room for more.
- Cells that touch only at a corner aren't connected.
- A mask with no cells is refused. One whose cells are all too narrow is drawn with no line, and the
  run succeeds.
- A tab or any other unknown character in a mask is refused, with its line and column. CR LF and a
  byte-order mark are accepted.
- Each line starts at the left end of its region's top row, and runs clockwise.
- The page has a margin of one cell, or more on a very wide mask, so that a start's halo fits.
- The same mask, options and seed always give the same picture.
- The length is that of the line on the cloth, with no allowance for the bobbin or for thread ends.
- The count of stitches leaves out the jumps, and the record that puts the needle down. It's written
  without commas.
- A lock stitch is within 0.1 mm of its aim. It's shorter only where it has to be: to stay within
  1/16 of a cell of a turn, or where the two locks meet on a line that doesn't divide into such
  stitches. There it may also be up to 0.7 mm long, even if its aim is under 0.6 mm.
- If a lock can't avoid a short stitch at a turn, its stitches are chosen one at a time from the line's
  end inward, and a short one is as long as the turn allows.
- Locks may overlook a hole to which under 0.01 mm of the line rounds at a stretch, and a stitch that
  would stray over 0.06 of a cell.
- Two locks also meet if what's left between them can't be sewn in ordinary stitches, as when it's
  under 0.5 mm. The line may then have a lock stitch more than was asked for.
- A point halfway between two tenths of a millimeter is rounded away from the origin.
- The stitch file is put in place last. If its place is bad, no picture is written. If the disk fills
  up or fails at that last step, the new picture may stand beside the old stitch file. If only the
  folder's final sync fails, the run exits with 3 though both files are new.
- Both outputs can't go to one device either, even /dev/null.
