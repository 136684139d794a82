#!/bin/sh
# Tests input, output and exit codes with real files and pipes.
. "$(dirname "$0")/helpers.sh"

begin 'the picture is the same from a file, a redirection or a pipe'
expect_exit 0 "$PROGRAM" mask -o picture.svg
expect_text picture.svg '<path class="line"'
expect_text err '1 cell unfilled'
expect_exit 0 "$PROGRAM" - < mask
cmp out picture.svg
expect_exit 0 "$PROGRAM" - -o redirected.svg < mask
cmp redirected.svg picture.svg
cat mask | expect_exit 0 "$PROGRAM" - -o piped.svg
cmp piped.svg picture.svg

begin 'a picture that has nowhere to go exits with 3'
expect_exit 3 "$PROGRAM" - -o nowhere/picture.svg < mask
ln -s circle circle
expect_exit 3 "$PROGRAM" mask -o circle
expect_text err "couldn't write the picture"

begin 'a closed pipe exits with 3, and leaves the old stitch file'
expect_exit 0 "$PROGRAM" mask -o picture.svg --stitches mask.dst
expect_text mask.dst 'LA:oneline'
cp mask.dst original.dst
tall_mask > tall
{
  code=0
  "$PROGRAM" tall --stitches mask.dst --stitch-length 1 2> err || code=$?
  echo "$code" > code
} | true
[ "$(cat code)" = 3 ]
expect_text err "couldn't write the picture"
cmp mask.dst original.dst

begin 'a missing mask exits with 2'
expect_exit 2 "$PROGRAM" missing
expect_text err 'no such file or folder'

begin '--help lists the options'
expect_exit 0 "$PROGRAM" --help
expect_text out usage
expect_text out '--lock N'
