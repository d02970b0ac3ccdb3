# Reviews

## 2027-01-09, after `--loop` (957a68d)
I found one small bug, and no wrong piece, lost file or panic.

### Bugs
1. **A good plan that comes from `<(…)` is refused.**
   - Input: in bash, `bowls <(cat examples/courtyard.json) --out piece`, as when `jq` or `sed`
     varies a plan on its way in. `cat examples/courtyard.json | bowls /dev/fd/0 --out piece` fails
     in the same way.
   - Right answer: the piece. README.md keeps exit 2 for a mistake, or a file that can't be read or
     saved, and this plan is read: `<(echo '{}')` gets "pool: is needed". The same plan works
     through a named pipe, or piped to /dev/stdin.
   - What it did: printed `bowls: /dev/fd/63: access is denied`, exited with 2, and left piece/
     empty.

### For the owner to decide
- **Should a knock be silent because the two bowls had already touched too softly to hear?**
  NOTES.md says that this silences up to about one knock in a hundred. That's so with brisk pumps,
  but with gentle ones it's about one in ten. I counted them in a scratch copy, over 600 s with
  seed 1. With 34 bowls of 18 cm in a 1.5 m pool, and one pump at (0, −0.555) heading 10°, it was 65
  of 602 knocks at 3 cm/s, 30 of 2,069 at 8 cm/s, and 10 of 6,515 at 25 cm/s. With all of the
  example's bowls, and both of its pumps at 3 cm/s, it was 10 of 153. At 3 cm/s all the lost knocks
  were soft, at under 2 cm/s. Either the rule or the note's figure should change.
- **Is it all right for tiny bowls to slip under a huge one so often?** NOTES.md says "for a
  moment". With one 100 cm bowl and twenty of 4 cm in that pool at 25 cm/s, two rims overlapped by
  more than 1 cm for 3% of the time, and for up to 1.4 s on end.
- **Will you ever want more than about 25,000 trials?** From there, each one takes longer than the
  last. The example with `--seconds 1` took 4 s for 10,000 trials, 33 s for 50,000 and 399 s for
  200,000. I haven't counted it as a bug, since that's far more than the usual 96.

### What I tried
- 600 random plans, with pools of 0.3 to 6 m, marks, takes and drifts of 1 to 7 s, each with and
  without `--loop`. For the 386 that gave a piece, I checked the loop's length, level and longest
  wait, that it's the plain sound folded over, the first chime's sample, the marks, the cover, the
  score of single takes, and that chosen.json gives the same four files. The rest failed alike in
  both.
- About 90 odd plans: byte-order marks, escaped and repeated keys, long decimals, names with quotes,
  markup and other scripts, and pitches at and past their limits.
- Files: a plan that's cut short, piped, linked, replaced during the run or inside its own output;
  links and pipes in the output folder; six runs into one folder; and Ctrl-C, a kill and a limit on
  file size during a save, which each left the last piece whole.
- Sizes: a six-hour loop (65 s, 37 MB, and exact), 3,000 bowls (12 s), 60 s rings in a 1 s loop, the
  smallest and largest pools, and the smallest and largest seeds.

## 2027-01-09, a second look (48231e0)
I looked where the review above didn't, and found one more small bug, and no wrong piece, lost file
or panic. That review's bug with `<(…)` is still there.

### Bugs
1. **A good folder whose path ends in `/.` is refused, and only once all the trials have run.**
   - Input: `bowls examples/courtyard.json --out piece/. --takes 30`, whether or not piece/ exists.
     `--out ./.` and `--out "$PWD/."` fail too, as when a script joins a folder to a default of `.`.
   - Right answer: the piece, in piece/. README.md keeps exit 2 for a mistake, or a file that can't
     be read or saved, and this folder can be saved in: `piece`, `piece/`, `piece/./`, `.` and
     `piece/..` all work.
   - What it did: searched for 9 s, and then exited with 2, with no report and nothing saved. The
     message names no path: `bowls: (an invalid path, such as one with a name that's empty, . or
     .., or contains a slash): the path or the operation is invalid`. The last piece stayed whole.

### For the owner to decide
- **Should the bowls settle for longer when the pumps are gentle?** README.md offers takes as the
  way to judge a set over a whole day. But with gentle pumps, the two minutes that follow the 10 s
  of settling have fewer chimes than the hours after them, however many takes there are. So the
  chosen set would be somewhat busier than the report says. Each figure below is in chimes a minute,
  with every bowl marked `always`. The ranges are over four runs, and with gentle pumps they don't
  overlap.

  | Plan | `--takes 100` | `--seconds 21600` |
  |-|-|-|
  | The example | 133 to 137 | 134 to 137 |
  | The example, with both pumps at 5 cm/s | 28.0 to 28.4 | 30.3 to 30.8 |
  | The example, with both pumps at 2 cm/s | 7.4 to 7.9 | 8.7 to 8.9 |
  | 60 bowls of 10 to 30 cm in a 6 m pool, with one pump at 5 cm/s | 10.7 to 11.7 | 12.3 to 14.4 |

- **Will you want long pieces from bowls that ring for a long time?** Ten minutes at 200 chimes a
  minute, with rings of 20 s, took 22 s on four cores. Two minutes at 600 a minute took 38 s with
  rings of 60 s, and 3 s with the default rings. At the first of those rates, six hours would take
  about 13 minutes, with nothing printed meanwhile. I haven't counted it as a bug.

### What I tried
- The search against known answers. For 24 small plans with marks and takes, I ran every allowed
  selection by itself, and the search tried just that many and found the top score. It found a
  perfect set that was hidden among 20 or 100 mistuned bowls, six times out of six. With a wish for
  tritones alone, it scored 62 and 76 where the hidden set scored 72. I also tried wishes of 1 to
  3,000 chimes a minute in five pools, and 294 plans at exactly half cover or one bowl over.
- NOTES.md's gap on missed selections. With the example's bowls in a 0.55 m pool, unlimited trials
  reached 50,005 of 69,667, but the first 96 had already scored 100.
- About 45 drifts of ten minutes to two hours, in pools of 0.3 to 30 m, with jets of 2 to 100 cm/s,
  and pumps that face each other, cancel or ring the wall. No chime was outside the pool, and no
  pair chimed twice within 0.2 s with one pump at 25 cm/s. Over six hours, in pools of up to 50 m,
  the chimes didn't die out or run away.
- The sound, measured from the WAV of a single knock, for eight pitches from C0 to B9. Each was
  within about 2 cents, and 59 to 65 dB down after its `ring_seconds`. The knock was louder on its
  own side. I also looked at the example's picture in a browser.
- 4,610 plans with a field swapped for an odd value, or with the JSON damaged. None panicked, and
  each chosen.json was its plan but for the marks.
- About 60 ways to write the options and paths. `--out new/../other` gets "access is denied" if new/
  doesn't exist, which is a fair refusal in misleading words.
- One core against four, which gave the same bytes; a closed, full or slow standard output; a locked
  folder; a folder that's moved during the search; a save that's suspended for 70 s; and the old
  files' permissions, which were kept.
