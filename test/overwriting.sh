#!/bin/sh
# Tests that neither output replaces a mask, with real links and pipes.
. "$(dirname "$0")/helpers.sh"

begin 'a mask is kept under any of its names'
cp mask original
ln mask hard-link
ln -s mask soft-link
for name in mask hard-link soft-link; do
  expect_exit 2 "$PROGRAM" mask -o "$name"
  expect_text err 'overwrite'
  expect_exit 2 "$PROGRAM" - -o "$name" < mask
  expect_text err 'overwrite'
  expect_exit 2 "$PROGRAM" - --stitches "$name" < mask
  expect_text err '--stitches would overwrite'
  cmp mask original
done

begin 'a mask is kept however it reaches standard input'
cp mask original
cat mask | expect_exit 2 "$PROGRAM" - -o mask
cmp mask original
expect_exit 2 "$PROGRAM" - -o mask <> mask
cmp mask original
{ read -r _; expect_exit 2 "$PROGRAM" - -o mask; } < mask
cmp mask original

# Opening the pipe waits until the program has made its first check of --out.
begin "a mask that's saved at --out while the stitches wait for their reader is kept"
tall_mask > tall
mkfifo slow
{ cp mask late; cat > /dev/null; } < slow &
expect_exit 2 "$PROGRAM" tall -o late --stitches slow --stitch-length 1
wait
cmp late mask
