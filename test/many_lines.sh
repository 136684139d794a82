#!/bin/sh
# Locks as many lines as a million cells can hold. Each has 20 lock stitches and two ordinary ones.
set -eu

awk 'BEGIN {
  for (x = 0; x < 333; x++) row = row "++."
  for (y = 0; y < 333; y++) print row "\n" row "\n"
}' > dots
"$PROGRAM" dots -o picture.svg --stitches dots.dst --lock 10 2> summary
grep -q "^110,889 lines, .* m, $((110889 * 22)) stitches, " summary || { cat summary; exit 1; }
