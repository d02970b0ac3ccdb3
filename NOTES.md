# Notes

## Open questions about the spec
- **What is "the desired harmony"?** Here it's a list of intervals that the artist wants to hear
  between the two bowls of a collision. Pitches that merely overlap, because one chime is still
  ringing when another begins, aren't scored.
- **What shape is the pool?** The bowls circle, so it's round.
- **Is a touch that's too soft to hear a contact?** Here it isn't, so it's neither logged nor rung.
  Nor is a touch of the pool's wall, which is taken to be soft.

## Rules that must always hold
1. Each collision in the log rings exactly its two bowls, and both start on the logged sample.
   Nothing else makes a sound.
2. Bowls that rest together don't keep ringing. They have to part before they can chime again.
3. The chosen set has only bowls that I own, and none of them twice.
4. No trial that was run scored better than the one that I'm given.
5. A bowl's ring dies away by itself, overtones first, and the recording neither clips nor cuts it off.
6. The same plan and options always give me the same piece.
