# Notes

## Open questions about the spec
None.

## Rules that must always hold
1. Each collision in the log rings exactly its two bowls, and both start on the logged sample.
   Nothing else makes a sound.
2. Bowls that rest together don't keep ringing. They have to part before they can chime again.
3. The chosen set has only bowls that I own, and none of them twice.
4. No trial that was run scored better, over all its takes, than the one that I'm given.
5. A bowl's ring dies away by itself, overtones first, and the recording neither clips nor cuts it off.
   In a loop, a ring that reaches the end carries on from the start, as many times as it takes to fade.
6. The same plan and options always give me the same piece, however the plan reaches the program and
   however the folder is written.
7. Every trial has all of my always bowls, and none of my never bowls.
8. Running chosen.json with the saved take's seed, one take and the same `--seconds` and `--loop`
   gives the same sound and log, byte for byte.
9. With `--loop`, the sound is exactly `--seconds` long, to the sample.
10. A run that would replace its own plan is refused before the search, even with that file as
    standard input.

## Other rules that a user would notice
- Two bowls have parted once there's 1 cm of water between them. Until then they don't chime against
  each other, even if their first touch was too soft to hear, or a third bowl knocks them together.
  In a crowded pool, a soft first touch silences under one knock in a hundred with a pump at
  25 cm/s, but about one in nine at 3 cm/s and one in four at 2 cm/s. The gap is measured 100 times
  a second, once the wall and the other bowls have pushed back.
- A touch at under 4 mm/s is too soft to hear, so it's neither logged nor rung. Nor is a touch of
  the pool's wall, which is taken to be soft.
- The pool is always round. A 4 cm bowl that's caught between a 100 cm one and the wall can slip
  under its rim for a moment.
- A pump may be on the wall. If it points across the pool or at the wall, its jet forms up to a
  quarter of the pool's radius out from the wall. A jet near the wall loses up to a third of its
  speed.
- The bowls drift for 10 s before each take's recording starts. Every trial uses the same seeds, and
  take k has `--seed` + k − 1. The last of those can't be over 9,223,372,036,854,775,807.
- A trial is scored as one long drift, on all its takes' chimes and all their seconds.
- The saved take is the best trial's take whose number of chimes is nearest the average of all its
  takes. Silent takes count in that average, but are never saved. The earliest take wins a tie.
- A take's longest wait includes the time before its first collision and after its last, up to the
  end of its seconds. A bowl that's still ringing doesn't shorten it.
- A loop's longest wait is the saved take's as it repeats, so the time after its last collision and
  the time before its first make one wait. With a single collision, that's all of its seconds.
- A loop sounds as the take would if it had always been repeating. So it has no fade and no seam, and
  the first time that it's played, it may begin partway through the last chimes' rings.
- `--loop` changes only the sound and the report's last line. It has no say in which trial or take is
  chosen, and chosen.json doesn't record it.
- Two names with the same words are the same bowl, however their spaces and accents were typed and
  whatever hidden characters they have, so the plan is refused. Capitals do tell names apart.
- The log has names as they are, so a spreadsheet may work out one that starts with = or +.
- A selection has at least two bowls, and covers at most half of the pool, counting its always
  bowls. An unmarked bowl that's too large for that is never chosen. If the always bowls alone cover
  more than half, there's no piece. `"float": null` is the same as no mark.
- No selection is tried twice, and the search stops after 2,000 guesses in a row that it has tried.
  So a few bowls give fewer trials than were asked for, and even unlimited trials can miss some
  selections: 1 of the 502 of nine bowls, and 31% of those that fit the example's bowls in a 0.55 m
  pool. The earliest trial wins a tie.
- Harmony is only judged between the two bowls of a collision. Pitches that merely overlap, because
  one chime is still ringing when another begins, aren't scored.
- An interval wider than an octave counts as what's left after whole octaves. It's in tune within
  20 cents, and counts for less from there, in whole percents, down to nothing at 50. The log, the
  picture and the list of intervals just go by the nearest one.
- Unisons aren't wanted unless the wish names them, or the best set would be all one note.
- If no take of any trial chimes, nothing is saved.
- The loudest sample is always 1 dB under full scale, so levels can't be compared between pieces.
- In chosen.json, only the marks and the layout differ from the plan. A field that the plan left out
  is still left out. By rule 10, chosen.json has to be run into another folder. But a plan that
  comes through a pipe can't be traced to its file, so it's run.
- A folder whose path has `..` after a folder that doesn't exist, such as `new/../piece`, is refused
  before the search.
- A run replaces the four files in its folder, once it has written all the new ones in
  .bowls-drafts/ there. Until then, a full disk or Ctrl-C leaves the last piece whole, and so does a
  file that's read-only. If it stops in the moment when they're moved into place, the log may be
  missing, but it's never left beside another piece's sound or set. The next run removes any drafts.
- A pool is 0.3 to 100 m wide, a bowl 4 to 100 cm, a pitch C0 to B9, a ring 0.1 to 60 s, a jet 0 to
  100 cm/s, and a wish 1 to 100,000 chimes a minute. Pumps that together drive the water at over
  200 cm/s are refused, and so is a field that the plan doesn't know.
- A wish is a JSON number, so one in quotes is refused, like any other number in the plan. The
  report gives it in its shortest form, such as 45 for 4.5e1, and chosen.json keeps it as it was
  written.
