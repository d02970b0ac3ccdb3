#!/usr/bin/env bash
# Gives the built program, $PROGRAM, its plan through pipes and file descriptors, which the
# simulated machine doesn't have. It starts in an empty folder.
set -eu

cp "$(dirname "$0")/../examples/courtyard.json" plan.json
options=(--seconds 10 --trials 9)

fail() {
  echo "$1"
  exit 1
}

"$PROGRAM" plan.json --out from-file "${options[@]}" > from-file.txt

# Checks that the plan at this path gives the same report and files as plan.json did.
check_same() {
  rm -rf piece
  "$PROGRAM" "$1" --out piece "${options[@]}" > piece.txt || fail "$1 was refused"
  diff from-file.txt piece.txt
  diff -r from-file piece
}

check_same <(cat plan.json)
cat plan.json | check_same /dev/fd/0
