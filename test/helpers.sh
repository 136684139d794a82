# What the scripts share. Each one starts in an empty folder, and tries the built $PROGRAM.
set -eu

top=$PWD

# Prints a check's title, and moves to a new folder that holds only a small mask.
begin() {
  echo "$1"
  cd "$(mktemp -d "$top/check.XXXXXX")"
  printf '++##\n++###\n' > mask
}

# Prints a mask whose picture, or whose file of 1 mm stitches, is too large to wait in a pipe.
tall_mask() {
  awk 'BEGIN { for (y = 0; y < 500; y++) print "##########" }'
}

# Runs a command, saves what it prints in the files out and err, and checks its exit code.
expect_exit() {
  expected_code=$1
  shift
  code=0
  "$@" > out 2> err || code=$?
  if [ "$code" != "$expected_code" ]; then
    echo "$*: expected exit code $expected_code, but got $code: $(cat err)"
    exit 1
  fi
}

expect_text() {
  grep -qF -- "$2" "$1" || { echo "expected '$2' in $1, but got: $(cat "$1")"; exit 1; }
}
