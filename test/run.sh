#!/bin/sh
# Tests the output and exit codes of the built program, $PROGRAM. It runs in an empty folder.
set -e
set -u

# Runs a command, saves what it prints in the files out and err, and checks its exit code.
expect_exit() {
  expected_code=$1
  shift
  code=0
  "$@" > out 2> err || code=$?
  if [ "$code" != "$expected_code" ]; then
    echo "$*: expected exit code $expected_code, but got $code: $(cat err)"
    exit 1
  fi
}

expect_text() {
  grep -qF -- "$2" "$1" || { echo "expected '$2' in $1, but got: $(cat "$1")"; exit 1; }
}

{ printf 'P6\n80 60\n255\n'; head -c 14400 /dev/zero; } > night.ppm
cp night.ppm original.ppm

expect_exit 0 "$PROGRAM" night.ppm Tea --color black -o banner.ppm
expect_text out 'pale outline at opacity 117/255'

# A link is another name for the photo.
ln -s night.ppm link.ppm
expect_exit 1 "$PROGRAM" night.ppm Tea -o link.ppm
expect_text err 'the photo itself'
cmp night.ppm original.ppm

ln night.ppm hard.ppm
expect_exit 1 "$PROGRAM" night.ppm Tea -o hard.ppm
expect_text err 'the photo itself'
expect_exit 1 "$PROGRAM" link.ppm Tea -o night.ppm
expect_text err 'the photo itself'
cmp night.ppm original.ppm

expect_exit 1 "$PROGRAM" missing.ppm Tea -o banner.ppm
expect_text err 'no such file or folder'

expect_exit 0 "$PROGRAM" --help
expect_text out usage
