# Reviews

## 2027-01-09, at 942775d

### What was tried
- About 1,950 random command lines, both realistic and at the ends of each range, with labels and
  `--show`. Their listings, counts and energy tables were checked, and the bar, pole and body were
  measured in each SVG. About 950 more were searched for wrong captions. None crashed.
- A search for the worst energy error, which got to a third of the tolerance.
- Odd labels and numbers, the shortest and lightest label, and a labeled rack against its metric
  figures. `--out` to a link, a folder, a missing folder and a full disk. Pictures in a browser.

### Bug
**A pole that breaks because it's far too soft is called "Too stiff".**

    tmp/main -w 100 -s 3.7 -b 1.8 10ft/90lb 10ft/110lb

    Best: 10ft/90lb, grip 2.60 m, swing at 0.0 s, release at 1.4 s: stalled short of the bar.
    Too stiff: 10ft/110lb, with the same grip and timing: overbent.

The picture's third panel says "Too stiff: 10ft/110lb", above "overbent". That pole shouldn't be
called too stiff. It's rated for half her weight, it fails by bending too far, and she rises higher
on it than on the best (1.34 m against 1.24 m). Add `10ft/220lb`, which is twice as stiff, and that
becomes the best. The caption meets rule 5 in NOTES.md, but teaches the reverse of SPEC.md's lesson.
`-w 80 -s 3.5 -b 1.8 10ft/70lb 10ft/90lb` does the same, and `-w 94 -s 3.5 -b 1.3 10ft/70lb` does it
with an imagined pole. It was only seen with slow run-ups, under 4 m/s, on poles that are much too
soft.

### For the owner to decide
No rule in NOTES.md is broken by these, so they aren't counted as bugs.

1. **The bent pole can go through a bar that's cleared.** In `-w 67 -s 5.5 -b 1.87 3.25/59`, the best
   is "cleared". From 0.96 to 1.06 s the pole is bent and in her hands, and its center line is inside
   the 3 cm bar, which stays up. The pole's reach is judged by its center line against the bar's top,
   so neither one's thickness counts. The same attempt misses 1.86 m because "the bent pole reached
   the bar". The drawn pole overlapped the drawn bar in 5 of the 348 cleared panels with realistic
   input. Should thickness count?
2. **The summary's `highest` isn't always a pole's highest.** `-w 93 -s 7.2 -b 1.4 13ft/150lb` gives
   1.75 there and in the chart, while the listing has 2.35 for that pole, in an attempt that misses
   the low bar. README.md explains this, but the report doesn't. Should the column have another name?
3. **A pole can be "Too soft" though it clears the bar.** `-w 46 -s 5.5 -b 2 2.9/55 3/60` says "Too
   soft: 2.90/55, with the same grip and timing: missed, good for 2.48 m", at a 2.00 m bar. The
   summary above it has that pole clearing the bar five times. Is that the contrast that she wants?
4. **The vaulter often leaves the picture.** In `-w 83 -s 9.8 -b 5.07 4.76/68`, the view ends 2.6 m
   beyond the bar. The best peaks 2.71 m beyond it, and the too-soft attempt 3.74 m, so she's at or
   past the edge by then, and neither landing is seen. No document mentions this. Should the view be
   wider?
