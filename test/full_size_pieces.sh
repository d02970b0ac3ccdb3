#!/bin/sh
# Makes pieces with the built program, $PROGRAM, from the example plan and from one with 400 bowls.
# It checks that each piece agrees with its report, that a set which was chosen by several takes can
# be heard again, and that a loop has its exact length and level. It starts in an empty folder.
set -eu

example="$(dirname "$0")/../examples/courtyard.json"

fail() {
  echo "$1"
  exit 1
}

# Checks the piece in a folder against the report that was printed for it.
check_piece() {
  awk '
    $1 ~ /^[0-9]+$/ && $6 > top { top = $6 }
    $7 == "best" { best = $6 }
    END { exit !(best == top && best > 50) }
  ' "$1.txt" || fail "$1: the chosen trial isn't the best, or is poor"

  rows=$(($(wc -l < "$1/contacts.csv") - 1))
  rung=$(awk '/ chimes?$/ { gsub(",", ""); total += $(NF - 1) } END { print total }' "$1.txt")
  [ "$rung" = $((2 * rows)) ] || fail "$1: the chosen bowls ring $rung times in $rows contacts"

  first=$(awk -F, 'NR == 2 { print $1 }' "$1/contacts.csv")
  heard=$(od -An -v -td2 -w4 -j44 "$1/chimes.wav" | awk '$1 != 0 || $2 != 0 { print NR - 1; exit }')
  [ "$heard" = "$first" ] || fail "$1: the first contact is at $first, but sound starts at $heard"

  declared=$(od -An -tu4 -j40 -N4 "$1/chimes.wav")
  [ $((declared + 44)) = $(($(wc -c < "$1/chimes.wav"))) ] || fail "$1: the WAV's size is wrong"
}

"$PROGRAM" "$example" --out piece > piece.txt
check_piece piece

# The trials and the sound are worked out on several cores, and still come out the same.
"$PROGRAM" "$example" --out again > again.txt
diff piece.txt again.txt
diff -r piece again

# Chooses a set by several takes, and hears its saved take again, as README.md shows.
check_hearing_again() {
  plan=$1 piece=$2
  shift 2
  "$PROGRAM" "$plan" --out "$piece" "$@" > "$piece.txt"
  check_piece "$piece"
  seed=$(awk '/, saved$/ { print $4 + 0 }' "$piece.txt")
  "$PROGRAM" "$piece/chosen.json" --out "$piece-again" --seed "$seed" > "$piece-again.txt"
  diff -r "$piece" "$piece-again"
}

check_hearing_again "$example" most-takes --takes 100 --trials 10

# A museum's pool, with 400 bowls to choose from.
awk 'BEGIN {
  print "{\"pool\": {\"diameter_m\": 10, \"pumps\": ["
  print "{\"x_m\": 0, \"y_m\": -4, \"heading_degrees\": 10, \"speed_cm_s\": 30}]},"
  print "\"wish\": {\"chimes_per_minute\": 200}, \"bowls\": ["
  for (i = 0; i < 400; i++) {
    printf "%s{\"name\": \"b%d\", \"diameter_cm\": %d, \"pitch\": \"%d Hz\"}\n",
      i ? "," : "", i, 10 + i % 21, 250 + 3 * i
  }
  print "]}"
}' > museum.json
"$PROGRAM" museum.json --out museum --trials 24 > museum.txt
check_piece museum
check_hearing_again museum.json museum-takes --takes 2 --trials 16

# Checks that a plan's loop has its exact length, and that the rest is as it is without --loop.
check_loop() {
  plan=$1 seconds=$2
  shift 2
  "$PROGRAM" "$plan" --out once --seconds "$seconds" "$@" > once.txt
  "$PROGRAM" "$plan" --out loop --seconds "$seconds" "$@" --loop > loop.txt
  diff -r -x chimes.wav once loop
  sed '$d' loop.txt | sed '$d' | diff once.txt -

  size=$(($(wc -c < loop/chimes.wav)))
  [ $size = $((44 + 192000 * seconds)) ] || fail "a loop of $seconds s has $size bytes"
  peak=$(od -An -v -td2 -w2 -j44 loop/chimes.wav | awk '
    $1 * $1 > top { top = $1 * $1 }
    END { print sqrt(top) }
  ')
  [ "$peak" = 29204 ] || fail "a loop of $seconds s peaks at $peak"
}

check_loop "$example" 120

# The shortest loop, with the longest rings.
sed 's/"pitch"/"ring_seconds": 60, "pitch"/' museum.json > cathedral.json
check_loop cathedral.json 1 --trials 8
