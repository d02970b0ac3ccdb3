# Reviews

## 2027-01-09, after `--loop` (957a68d)
I found one small bug, and no wrong piece, lost file or panic.

### Bugs
1. **A good plan that comes from `<(…)` is refused.**
   - Input: in bash, `bowls <(cat examples/courtyard.json) --out piece`, as when `jq` or `sed`
     varies a plan on its way in. `cat examples/courtyard.json | bowls /dev/fd/0 --out piece` fails
     in the same way.
   - Right answer: the piece. README.md keeps exit 2 for a mistake, or a file that can't be read or
     saved, and this plan is read: `<(echo '{}')` gets "pool: is needed". The same plan works
     through a named pipe, or piped to /dev/stdin.
   - What it did: printed `bowls: /dev/fd/63: access is denied`, exited with 2, and left piece/
     empty.

### For the owner to decide
- **Should a knock be silent because the two bowls had already touched too softly to hear?**
  NOTES.md says that this silences up to about one knock in a hundred. That's so with brisk pumps,
  but with gentle ones it's about one in ten. I counted them in a scratch copy, over 600 s with
  seed 1. With 34 bowls of 18 cm in a 1.5 m pool, and one pump at (0, −0.555) heading 10°, it was 65
  of 602 knocks at 3 cm/s, 30 of 2,069 at 8 cm/s, and 10 of 6,515 at 25 cm/s. With all of the
  example's bowls, and both of its pumps at 3 cm/s, it was 10 of 153. At 3 cm/s all the lost knocks
  were soft, at under 2 cm/s. Either the rule or the note's figure should change.
- **Is it all right for tiny bowls to slip under a huge one so often?** NOTES.md says "for a
  moment". With one 100 cm bowl and twenty of 4 cm in that pool at 25 cm/s, two rims overlapped by
  more than 1 cm for 3% of the time, and for up to 1.4 s on end.
- **Will you ever want more than about 25,000 trials?** From there, each one takes longer than the
  last. The example with `--seconds 1` took 4 s for 10,000 trials, 33 s for 50,000 and 399 s for
  200,000. I haven't counted it as a bug, since that's far more than the usual 96.

### What I tried
- 600 random plans, with pools of 0.3 to 6 m, marks, takes and drifts of 1 to 7 s, each with and
  without `--loop`. For the 386 that gave a piece, I checked the loop's length, level and longest
  wait, that it's the plain sound folded over, the first chime's sample, the marks, the cover, the
  score of single takes, and that chosen.json gives the same four files. The rest failed alike in
  both.
- About 90 odd plans: byte-order marks, escaped and repeated keys, long decimals, names with quotes,
  markup and other scripts, and pitches at and past their limits.
- Files: a plan that's cut short, piped, linked, replaced during the run or inside its own output;
  links and pipes in the output folder; six runs into one folder; and Ctrl-C, a kill and a limit on
  file size during a save, which each left the last piece whole.
- Sizes: a six-hour loop (65 s, 37 MB, and exact), 3,000 bowls (12 s), 60 s rings in a 1 s loop, the
  smallest and largest pools, and the smallest and largest seeds.
