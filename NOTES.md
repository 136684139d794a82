# Notes

## Open questions about the spec
None.

## Rules that must always hold
The first four hold for the smooth line and for its stitches.
1. I never cut the thread inside a region: each one gets exactly one unbroken line, which ends where
   it began.
2. The line never crosses or touches itself, or another line.
3. The line never leaves my mask.
4. Every usable cell is visited, and every other cell of the mask is marked as unfilled.
5. Dark zones get tighter turns than light ones.
6. The length that I'm told is the length that's drawn, and the starting point is where the line starts.
7. No stitch is longer than I asked, or shorter than 0.5 mm.
8. The machine sews exactly what the picture shows, at that size and unmirrored, even if a line is
   drawn in pieces.
9. When I ask for locks, every line is locked at both ends.
10. Neither output replaces a file of another kind, or the other output.

## Other rules
### The mask
- A tab or any other unknown character in a mask is refused, with its line and column. CR LF and a
  byte-order mark are accepted.
- A mask with no cells is refused. Without `--stitches`, one whose cells are all too narrow is drawn
  with no line, and the run succeeds.
- Cells that touch only at a corner aren't connected.

### The line and the picture
- The same mask, options and seed always give the same picture.
- Each line starts at the left end of its region's top row, and runs clockwise.
- No dark turn is wider than any light one, and dark turns are tighter on average, so dark spirals
  may be square. Turns are measured on the smooth line, which the stitches follow.
- No turn in a dark zone has a radius over 1/8 of a cell. None in a light zone has one under 1/4,
  except next to a dark zone or at a slanting neck, where there's no room for more.
- The page has a margin of one cell, or more on a very wide mask, so that a start's halo fits.
- The length is that of the line on the cloth, with no allowance for the bobbin or for thread ends.

### Stitches and locks
- A point halfway between two tenths of a millimeter is rounded away from the origin.
- The count of stitches leaves out the jumps, and the record that puts the needle down. It's written
  without commas.
- If a lock can't avoid a short stitch at a turn, its stitches are chosen one at a time from the line's
  end inward, and a short one is as long as the turn allows.
- Locks may overlook a hole to which under 0.01 mm of the line rounds at a stretch, and a stitch that
  would stray over 0.06 of a cell.
- Two locks also meet if what's left between them can't be sewn in ordinary stitches, as when it's
  under 0.5 mm. The line may then have a lock stitch more than was asked for.

### Saving
- An old file that can't be read isn't replaced.
- A name such as `/dev/stdout` is judged by the file that it leads to. So `-o /dev/stdout >> FILE` is
  refused if FILE is of another kind.
- The two outputs can't go to one device, even /dev/null.
- The stitch file is put in place last. If its place is bad, no picture is written. If the disk fills
  up or fails at that last step, the new picture may stand beside the old stitch file. If only the
  folder's final sync fails, the run exits with 3 though both files are new.
