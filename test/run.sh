#!/bin/sh
# Runs the built program, $PROGRAM, on the example plan. It starts in an empty folder.
set -eu

"$PROGRAM" "$(dirname "$0")/../examples/courtyard.json" > report
grep -q 'celadon 1' report
