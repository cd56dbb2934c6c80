#!/bin/sh
# Runs the built program, $PROGRAM, in an empty folder.
set -eu

expect_text() {
  grep -qF -- "$1" out || { echo "expected '$1', but got: $(cat out)"; exit 1; }
}

printf '%s\n' 1 North 12 | "$PROGRAM" > out
expect_text 'Added North.'

printf '%s\n' 3 | "$PROGRAM" --file wasting.json > out
expect_text '1. North (target 12 days)'
