#!/usr/bin/env bash
# Gives the built program, $PROGRAM, its plan through pipes and file descriptors, which the
# simulated machine doesn't have. It starts in an empty folder.
set -eu

cp "$(dirname "$0")/../examples/courtyard.json" plan.json
options=(--seconds 10 --trials 9)

fail() {
  echo "$1"
  exit 1
}

"$PROGRAM" plan.json --out from-file "${options[@]}" > from-file.txt

# Checks that the plan at this path gives the same report and files as plan.json did, in a folder
# that holds a killed run's drafts if $has_drafts is yes.
check_same() {
  rm -rf piece
  if [ "$has_drafts" = yes ]; then
    mkdir -p piece/.bowls-drafts
    cp plan.json piece/.bowls-drafts/chosen.json
  fi

  "$PROGRAM" "$1" --out piece "${options[@]}" > piece.txt || fail "$1 was refused"
  diff from-file.txt piece.txt
  diff -r from-file piece
}

# The plan, and then more spaces than a pipe holds.
padded() {
  cat plan.json
  printf '%200000s' ''
}

mkfifo named-pipe
for has_drafts in no yes; do
  check_same <(cat plan.json)
  check_same <(padded)

  cat plan.json > named-pipe &
  check_same named-pipe
  wait

  for path in /dev/stdin /dev/fd/0; do
    cat plan.json | check_same $path
    check_same $path < plan.json
    check_same $path <<< "$(padded)"

    cp plan.json removed.json
    { rm removed.json && check_same $path; } < removed.json
  done
done

# A run that would replace its own plan is refused however the plan reaches it. These options are
# too much to search, so the refusal has to come first.
mkdir piece/.bowls-drafts
for own in chimes.wav contacts.csv pool.svg chosen.json .bowls-drafts/plan.json; do
  cp plan.json piece/$own
  ln -sf piece/$own link.json
  for path in piece/$own link.json /dev/stdin /dev/fd/0 /dev/fd/3; do
    for out in piece piece/.; do
      code=0
      timeout 20 "$PROGRAM" $path --out $out --seconds 21600 --takes 100 \
        < piece/$own 3< piece/$own 2> error.txt || code=$?
      [ $code = 2 ] && grep -q 'would replace' error.txt || fail "$own as $path gave $code"
      cmp plan.json piece/$own
    done
  done
done
