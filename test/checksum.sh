#!/bin/sh
# Notices any change in the bytes of one picture, its stitch file and its summary.
. "$(dirname "$0")/helpers.sh"

begin 'a run without --lock gives what it did before there were locks'
printf '++##.++\n++##.++\n++++\n' > unlocked
expect_exit 0 "$PROGRAM" unlocked -o unlocked.svg --stitches unlocked.dst
[ "$(cat unlocked.svg unlocked.dst err | cksum)" = '468817359 3197' ]
