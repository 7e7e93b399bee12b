#!/bin/sh
# Plays the built program, $PROGRAM, in an empty folder.
set -eu

expect_text() {
  grep -qF -- "$1" out || { echo "expected '$1', but got: $(cut -c 1-200 out)"; exit 1; }
}

printf '500\r\n500\r\n' | "$PROGRAM" --seed 1 > out
expect_text 'shakes on it'

printf '\377\376\nwalk' | "$PROGRAM" --seed 1 > out
expect_text "She doesn't follow"
expect_text 'You walk off'
