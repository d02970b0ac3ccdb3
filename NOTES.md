# Notes

## Rules that must always hold
1. Each collision in the log rings exactly its two bowls, and both start on the logged sample.
   Nothing else makes a sound.
2. Bowls that rest together don't keep ringing. They have to part before they can chime again.
3. Every trial, and so the chosen set, has only bowls that I own, and none of them twice. It has all
   of my always bowls, and none of my never bowls.
4. No trial that was run scored better, over all its takes, than the one that I'm given.
5. A bowl's ring dies away by itself, overtones first, and the recording neither clips nor cuts it
   off.
6. A loop is exactly `--seconds` long, to the sample. A ring that reaches its end carries on from
   the start, as many times as it takes to fade.
7. The same plan and options always give me the same piece, however the plan reaches the program and
   however the folder is written.
8. Running chosen.json with the saved take's seed, one take and the same `--seconds` and `--loop`
   gives the same sound and log, byte for byte.
9. A run that would replace its own plan is refused before the search, even with that file as
   standard input. Only a plan that comes through a pipe is let off, since it can't be traced to its
   file.

## Other rules that a user would notice
These are the ones that neither SPEC.md nor README.md gives.

### The plan
- A pool is 0.3 to 100 m wide, a bowl 4 to 100 cm, a pitch C0 to B9, a ring 0.1 to 60 s, and a jet 0
  to 100 cm/s. Pumps that together drive the water at over 200 cm/s are refused. So are a number in
  quotes and a field that the plan doesn't know. `"float": null` is the same as no mark.
- Two names with the same words are the same bowl, however their spaces and accents were typed and
  whatever hidden characters they have, so the plan is refused. Capitals do tell names apart.
- A pump may be on the wall, but not beyond it. If it points across the pool or at the wall, its jet
  forms up to a quarter of the pool's radius out from the wall. A jet near the wall loses up to a
  third of its speed.

### The drift
- The bowls drift for 10 s before each take's recording starts.
- The last take's seed can't be over 9,223,372,036,854,775,807.
- A touch at under 4 mm/s is too soft to hear, so it's neither logged nor rung. Nor is a touch of
  the pool's wall, which is taken to be soft.
- Two bowls that haven't parted stay silent even if a third knocks them together. Their gap is
  measured 100 times a second, once the wall and the other bowls have pushed back.
- A 4 cm bowl that's caught between a 100 cm one and the wall can slip under its rim, for up to a
  second or so.

### The search
- A selection has at least two bowls, and covers at most half of the pool, counting its always
  bowls. An unmarked bowl that's too large for that is never chosen.
- No selection is tried twice, and the search stops after 2,000 guesses in a row that it has tried.
  So a few bowls give fewer trials than were asked for, and even unlimited trials can miss some
  selections: 1 of the 502 of nine bowls, and 31% of those that fit the courtyard's bowls in a
  0.55 m pool.
- The earliest trial wins a tie.
- Harmony is only judged between the two bowls of a collision. Pitches that merely overlap, because
  one chime is still ringing when another begins, aren't scored.
- An interval wider than an octave counts as what's left after whole octaves. It's in tune within
  20 cents, and counts for less from there, in whole percents, down to nothing at 50. The log, the
  picture and the list of intervals just go by the nearest one.

### The piece
- The loudest sample is always 1 dB under full scale, so levels can't be compared between pieces.
- A loop sounds as the take would if it had always been repeating. So it has no fade, and the first
  time that it's played, it may begin partway through the last chimes' rings.
- The log has names as they are, so a spreadsheet may work out one that starts with = or +.
- In chosen.json, only the marks and the layout differ from the plan. A field that the plan left out
  is still left out, and a wish of 4.5e1 stays that way, though the report gives it in its shortest
  form, 45.
- A folder whose path has `..` after a folder that doesn't exist, such as `new/../piece`, is refused
  before the search.
- A run replaces the four files in its folder, once it has written all the new ones in
  .bowls-drafts/ there. Until then, a full disk or Ctrl-C leaves the last piece whole, and so does a
  file that's read-only. If it stops in the moment when they're moved into place, the log may be
  missing, but it's never left beside another piece's sound or set. The next run removes any drafts.
