#!/bin/sh
# Tests the output and exit codes of the built program, $PROGRAM. It runs in an empty folder.
set -eu

# Runs a command, saves what it prints in the files out and err, and checks its exit code.
expect_exit() {
  expected_code=$1
  shift
  code=0
  "$@" > out 2> err || code=$?
  if [ "$code" != "$expected_code" ]; then
    echo "$*: expected exit code $expected_code, but got $code: $(cat err)"
    exit 1
  fi
}

expect_text() {
  grep -qF -- "$2" "$1" || { echo "expected '$2' in $1, but got: $(cat "$1")"; exit 1; }
}

printf '++##\n++###\n' > mask
expect_exit 0 "$PROGRAM" mask -o picture.svg
expect_text picture.svg '<path class="line"'
expect_text err '1 cell unfilled'

expect_exit 0 "$PROGRAM" - < mask
cmp out picture.svg

expect_exit 0 "$PROGRAM" - -o redirected.svg < mask
cmp redirected.svg picture.svg
cat mask | expect_exit 0 "$PROGRAM" - -o piped.svg
cmp piped.svg picture.svg
expect_exit 3 "$PROGRAM" - -o nowhere/picture.svg < mask

cp mask original
ln mask hard-link
ln -s mask soft-link
for name in mask hard-link soft-link; do
  expect_exit 2 "$PROGRAM" mask -o "$name"
  expect_text err 'overwrite'
  expect_exit 2 "$PROGRAM" - -o "$name" < mask
  expect_text err 'overwrite'
  cmp mask original
done

cat mask | expect_exit 2 "$PROGRAM" - -o mask
cmp mask original
expect_exit 2 "$PROGRAM" - -o mask <> mask
cmp mask original
{ read -r _; expect_exit 2 "$PROGRAM" - -o mask; } < mask
cmp mask original

ln -s circle circle
expect_exit 3 "$PROGRAM" mask -o circle
expect_text err "couldn't write the picture"

expect_exit 0 "$PROGRAM" mask -o picture.svg --stitches mask.dst
expect_text mask.dst 'LA:oneline'
cp mask.dst original.dst
for name in mask hard-link soft-link; do
  expect_exit 2 "$PROGRAM" - --stitches "$name" < mask
  expect_text err '--stitches would overwrite'
  cmp mask original
done

expect_same_file() {
  expect_exit 2 "$PROGRAM" mask -o "$1" --stitches "$2"
  expect_text err 'same file'
  expect_exit 2 "$PROGRAM" mask -o "$2" --stitches "$1"
  expect_text err 'same file'
}

mkdir folder
ln -s . here
ln -s ../both folder/link
ln -s folder/link chain
for name in both "$PWD/both" folder/../both here/both folder/link chain; do
  expect_same_file both "$name"
  [ ! -e both ]
done

ln mask.dst twin.dst
expect_same_file mask.dst twin.dst

# Either output may be a pipe, which has no full path to compare.
"$PROGRAM" mask -o /dev/fd/3 --stitches piped.dst 3>&1 2> err | cmp - picture.svg
"$PROGRAM" mask -o piped.svg --stitches /dev/fd/3 3>&1 2> err | cmp - mask.dst

# Without --out, the picture needs standard output to itself. Here that's the file out.
expect_shared_output() {
  expect_exit 2 "$PROGRAM" mask --stitches "$1"
  expect_text err '--stitches names the place where standard output goes'
  [ ! -s out ]
}

expect_shared_output out
expect_shared_output /dev/stdout

# Whatever it's called, and whether it's a file or a pipe, no place gets both outputs.
ln out hard-out
ln -s out soft-out
ln -s /dev/stdout soft-stdout
mkfifo queue
for picture in '' '-o /dev/stdout'; do
  for name in ./out here/out hard-out soft-out /dev/fd/1 /dev/fd/3 soft-stdout; do
    code=0
    "$PROGRAM" mask $picture --stitches "$name" > out 3>&1 2> err || code=$?
    [ "$code" = 2 ] && [ ! -s out ] || { echo "$name shared a file, and gave $code"; exit 1; }
    expect_text err '--stitches'
  done

  for name in queue /dev/stdout /dev/fd/1 /dev/fd/3 soft-stdout; do
    code=0
    cat queue > out &
    "$PROGRAM" mask $picture --stitches "$name" > queue 3>&1 2> err || code=$?
    wait
    [ "$code" = 2 ] && [ ! -s out ] || { echo "$name shared a pipe, and gave $code"; exit 1; }
    expect_text err '--stitches'
  done
done

# Two places each get their own, even if both are pipes.
"$PROGRAM" mask --stitches /dev/null 2> err | cmp - picture.svg
{ "$PROGRAM" mask --stitches /dev/fd/3 2> err | cat > out; } 3>&1 | cmp - mask.dst
cmp out picture.svg

# This picture is too large to wait in a pipe.
awk 'BEGIN { for (y = 0; y < 500; y++) print "##########" }' > tall
{
  code=0
  "$PROGRAM" tall --stitches mask.dst --stitch-length 1 2> err || code=$?
  echo "$code" > code
} | true
[ "$(cat code)" = 3 ]
expect_text err "couldn't write the picture"
cmp mask.dst original.dst

# A mask that's saved at --out while the stitches wait for their reader is kept. Opening the pipe
# waits for the program's first check, and its stitches are too many to be written without a read.
mkfifo slow
{ cp mask late; cat > /dev/null; } < slow &
expect_exit 2 "$PROGRAM" tall -o late --stitches slow --stitch-length 1
wait
cmp late mask

expect_exit 2 "$PROGRAM" missing
expect_text err 'no such file or folder'

expect_exit 0 "$PROGRAM" --help
expect_text out usage
expect_text out '--lock N'

# The checksum is that of what the program wrote before it had --lock.
printf '++##.++\n++##.++\n++++\n' > unlocked
expect_exit 0 "$PROGRAM" unlocked -o unlocked.svg --stitches unlocked.dst
[ "$(cat unlocked.svg unlocked.dst err | cksum)" = '468817359 3197' ]
