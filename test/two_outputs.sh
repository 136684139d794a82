#!/bin/sh
# Tests that the picture and the stitch file never go to one place, with real links and pipes.
. "$(dirname "$0")/helpers.sh"

expect_same_file() {
  expect_exit 2 "$PROGRAM" mask -o "$1" --stitches "$2"
  expect_text err 'same file'
  expect_exit 2 "$PROGRAM" mask -o "$2" --stitches "$1"
  expect_text err 'same file'
}

begin "a new file can't get both, under any two names"
mkdir folder
ln -s . here
ln -s ../both folder/link
ln -s folder/link chain
for name in both "$PWD/both" folder/../both here/both folder/link chain; do
  expect_same_file both "$name"
  [ ! -e both ]
done

begin "an old file can't get both through a hard link"
expect_exit 0 "$PROGRAM" mask -o picture.svg --stitches mask.dst
ln mask.dst twin.dst
expect_same_file mask.dst twin.dst

# Here standard output is the file out.
begin 'without --out, the picture needs standard output to itself'
for name in out /dev/stdout; do
  expect_exit 2 "$PROGRAM" mask --stitches "$name"
  expect_text err '--stitches names the place where standard output goes'
  [ ! -s out ]
done

begin "standard output can't get both, whatever it's called, as a file or as a pipe"
touch out
ln -s . here
ln out hard-out
ln -s out soft-out
ln -s /dev/stdout soft-stdout
mkfifo queue
for picture in '' '-o /dev/stdout'; do
  for name in ./out here/out hard-out soft-out /dev/fd/1 /dev/fd/3 soft-stdout; do
    code=0
    "$PROGRAM" mask $picture --stitches "$name" > out 3>&1 2> err || code=$?
    [ "$code" = 2 ] && [ ! -s out ] || { echo "$name shared a file, and gave $code"; exit 1; }
    expect_text err '--stitches'
  done

  for name in queue /dev/stdout /dev/fd/1 /dev/fd/3 soft-stdout; do
    code=0
    cat queue > out &
    "$PROGRAM" mask $picture --stitches "$name" > queue 3>&1 2> err || code=$?
    wait
    [ "$code" = 2 ] && [ ! -s out ] || { echo "$name shared a pipe, and gave $code"; exit 1; }
    expect_text err '--stitches'
  done
done

begin 'either output may be a pipe, which has no full path to compare'
expect_exit 0 "$PROGRAM" mask -o picture.svg --stitches mask.dst
"$PROGRAM" mask -o /dev/fd/3 --stitches piped.dst 3>&1 2> err | cmp - picture.svg
"$PROGRAM" mask -o piped.svg --stitches /dev/fd/3 3>&1 2> err | cmp - mask.dst

begin 'two places each get their own output, even if both are pipes'
expect_exit 0 "$PROGRAM" mask -o picture.svg --stitches mask.dst
"$PROGRAM" mask --stitches /dev/null 2> err | cmp - picture.svg
{ "$PROGRAM" mask --stitches /dev/fd/3 2> err | cat > out; } 3>&1 | cmp - mask.dst
cmp out picture.svg
