#!/bin/sh
# Runs the built demo with its output in a file, on a full disk and in a pipe that's closed early.
set -eu

if [ ! -c /dev/full ]; then
  echo "there's no /dev/full to stand for a full disk" > "$SKIP_FILE"
  exit 0
fi

work=$(mktemp -d)
trap 'rm -rf "$work"' EXIT
stet build demo/main.stet -o "$work/demo"
stet build test_support/full_log.stet --dev -o "$work/full_log"
cd "$work"

expect() {
  if [ "$2" != "$3" ]; then
    echo "$1 is '$2', and should be '$3'" >&2
    exit 1
  fi
}

# Runs the demo, and leaves its exit code and its standard error in files.
demo() {
  code=0
  ./demo "$@" 2> errors || code=$?
  echo "$code" > code
}

check_printing() {
  lines=$1
  shift

  demo "$@" > output
  expect "the result of demo $*" "$(cat code errors)" 0
  expect "the number of lines of demo $*" "$(grep -c '' output)" "$lines"

  demo "$@" > /dev/full
  expect "the exit code of demo $* on a full disk" "$(cat code)" 1
  expect "its reason" "$(cat errors)" 'demo: "standard output": the disk is full'
}

./demo save ride.log
./full_log > full.log
check_printing 41
check_printing 41 show ride.log
check_printing 262146 show full.log

# The log is far more than a pipe holds, so the demo is sure to outlast its reader.
demo show full.log | head -n 1 > output
expect "the result after head" "$(cat code errors)" 141
expect "the first line" "$(cat output)" 'unknown record: "twelve bytes"'
