#!/bin/sh
# Tests the output and exit codes of the built program, $PROGRAM. It runs in an empty folder.
set -eu

# Runs a command, saves what it prints in the files out and err, and checks its exit code.
expect_exit() {
  expected_code=$1
  shift
  code=0
  "$@" > out 2> err || code=$?
  if [ "$code" != "$expected_code" ]; then
    echo "$*: expected exit code $expected_code, but got $code: $(cat err)"
    exit 1
  fi
}

expect_text() {
  grep -qF -- "$2" "$1" || { echo "expected '$2' in $1, but got: $(cat "$1")"; exit 1; }
}

example="$(dirname "$0")/../examples/series_c.json"
expect_exit 0 "$PROGRAM" "$example"
expect_text out 'Share price: $0.6283'

sed 's/12000000/3000000/' "$example" > hopeless.json
expect_exit 1 "$PROGRAM" hopeless.json
expect_text err unworkable

expect_exit 2 "$PROGRAM" missing
expect_text err 'no such file or folder'

expect_exit 0 "$PROGRAM" --help
expect_text out usage

# Lost output is reported in the same way with no option, and with each one that the help lists.
options=$(grep -oE -- ' --?[a-z][a-z-]*' out)
if [ -w /dev/full ]; then
  for option in '' $options; do
    expect_exit 3 sh -c '"$PROGRAM" $1 "$2" > /dev/full' sh "$option" "$example"
    expect_text err 'the output is incomplete'
  done
fi
