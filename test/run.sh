#!/bin/sh
# Runs the built program, $PROGRAM, on the example plan. It starts in an empty folder.
set -eu

"$PROGRAM" "$(dirname "$0")/../examples/courtyard.json" --out piece > report
grep -q 'of your 32 bowls' report
