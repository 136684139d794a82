#!/bin/sh
# Fills a mask of a million cells, which is a quilt 10 meters square, in each style.
set -eu

awk 'BEGIN {
  for (y = 0; y < 1000; y++) {
    row = ""
    for (x = 0; x < 1000; x++) row = row ((int(x / 50) + int(y / 50)) % 4 == 0 ? "#" : "+")
    print row
  }
}' > mask

for style in spirals stripes wander; do
  "$PROGRAM" mask --style "$style" -o picture.svg 2> summary
  # Straight passes would take 25 km: 20 mm in each light cell, and 40 mm in each dark one.
  grep -Eq '^1 line, total length 2[1-5][0-9]{3}\.[0-9]{3} m$' summary || { cat summary; exit 1; }
  [ "$(grep -c 'stroke-linecap' picture.svg)" = 0 ]
  [ "$(grep -c 'class="line"' picture.svg)" = 1 ]
  [ "$(tail -n 1 picture.svg)" = '</svg>' ]
done

# The last of those was one closed path, at a size where a stitched picture would be in pieces.
[ "$(wc -c < picture.svg)" -gt 10000000 ]

# Its 9.5 million stitches nearly fill a stitch file. Each line of the header ends with CR.
"$PROGRAM" mask -o picture.svg --stitches mask.dst 2> summary
grep -Eq ' m, 9[0-9]{6} stitches, hoop 9987\.6 by 9987\.6 mm$' summary || { cat summary; exit 1; }
head -c 512 mask.dst | tr '\r' '\n' | grep -qx "ST:$((($(wc -c < mask.dst) - 512) / 3))"
