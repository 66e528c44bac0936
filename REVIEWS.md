# Reviews

## 2027-01-09, at 942775d

### What was tried
- About 1,950 random command lines, both realistic and at the ends of each range, with labels and
  `--show`. Their listings, counts and energy tables were checked, and the bar, pole and body were
  measured in each SVG. About 950 more were searched for wrong captions. None crashed.
- A search for the worst energy error, which got to a third of the tolerance.
- Odd labels and numbers, the shortest and lightest label, and a labeled rack against its metric
  figures. `--out` to a link, a folder, a missing folder and a full disk. Pictures in a browser.

### Bug
**A pole that breaks because it's far too soft is called "Too stiff".**

    tmp/main -w 100 -s 3.7 -b 1.8 10ft/90lb 10ft/110lb

    Best: 10ft/90lb, grip 2.60 m, swing at 0.0 s, release at 1.4 s: stalled short of the bar.
    Too stiff: 10ft/110lb, with the same grip and timing: overbent.

The picture's third panel says "Too stiff: 10ft/110lb", above "overbent". That pole shouldn't be
called too stiff. It's rated for half her weight, it fails by bending too far, and she rises higher
on it than on the best (1.34 m against 1.24 m). Add `10ft/220lb`, which is twice as stiff, and that
becomes the best. The caption meets rule 5 in NOTES.md, but teaches the reverse of SPEC.md's lesson.
`-w 80 -s 3.5 -b 1.8 10ft/70lb 10ft/90lb` does the same, and `-w 94 -s 3.5 -b 1.3 10ft/70lb` does it
with an imagined pole. It was only seen with slow run-ups, under 4 m/s, on poles that are much too
soft.

### For the owner to decide
No rule in NOTES.md is broken by these, so they aren't counted as bugs.

1. **The bent pole can go through a bar that's cleared.** In `-w 67 -s 5.5 -b 1.87 3.25/59`, the best
   is "cleared". From 0.96 to 1.06 s the pole is bent and in her hands, and its center line is inside
   the 3 cm bar, which stays up. The pole's reach is judged by its center line against the bar's top,
   so neither one's thickness counts. The same attempt misses 1.86 m because "the bent pole reached
   the bar". The drawn pole overlapped the drawn bar in 5 of the 348 cleared panels with realistic
   input. Should thickness count?
2. **The summary's `highest` isn't always a pole's highest.** `-w 93 -s 7.2 -b 1.4 13ft/150lb` gives
   1.75 there and in the chart, while the listing has 2.35 for that pole, in an attempt that misses
   the low bar. README.md explains this, but the report doesn't. Should the column have another name?
3. **A pole can be "Too soft" though it clears the bar.** `-w 46 -s 5.5 -b 2 2.9/55 3/60` says "Too
   soft: 2.90/55, with the same grip and timing: missed, good for 2.48 m", at a 2.00 m bar. The
   summary above it has that pole clearing the bar five times. Is that the contrast that she wants?
4. **The vaulter often leaves the picture.** In `-w 83 -s 9.8 -b 5.07 4.76/68`, the view ends 2.6 m
   beyond the bar. The best peaks 2.71 m beyond it, and the too-soft attempt 3.74 m, so she's at or
   past the edge by then, and neither landing is seen. No document mentions this. Should the view be
   wider?

## 2027-01-09, second review, at 0064fbd

### What was tried
- About 6,800 random command lines, with each caption checked against the listing, or each panel
  against its drawing. 4,000 were slow run-ups on short poles at low bars. None crashed.
- The gaps that README.md and NOTES.md name: a straight or dropped pole, the part above the hand, the
  mat, the landing, and understated heights. None of 945 heights was found to be 25 cm too low.
- On 100 racks, changing one thing: the rack's order, the bar, an added `--show`, and doubling both
  the weight and the ratings. Nothing changed that shouldn't.
- A rack of 400 poles (22 s, 93 MB), one core against four, six runs saving one file at once, `--out`
  to a pipe, repeated options, and a full or closed standard output. All were fine.

### Bugs
**1. Poles that clear the bar are called "Too soft" and "Too stiff", beside a best that never does.**

    tmp/main -w 65 -s 5.2 -b 1.87 2.99/83

    Best: 2.99/83, grip 2.90 m, swing at 0.1 s, release at 1.0 s: missed, good for 2.54 m.
    Too soft: 2.99/58 (not in the rack), with the same grip and timing: missed, and would at any height.
    Too stiff: 2.99/124 (not in the rack), with the same grip and timing: missed, good for 0.88 m.

The listing has 2.99/58 clearing this bar four times and 2.99/124 twice, while 2.99/83 misses it in
all 112 attempts. Neither should be shown as the wrong pole: by the order in NOTES.md both are better
than the best, and either one becomes the best if it's added to the rack. Yet nothing after the
listing, or in the picture, says that any pole cleared. Rule 5 is met only at the best one's grip and
timing. Unlike point 3 above, the best here is the only pole that can't clear the bar.
`-w 46 -s 4.3 -b 1.48 2.86/50` does the same with 2.86/75. There were 23 such captions in the 4,000
slow runs, and none in 2,200 others.

**2. "No such pole that was tried did worse" is said when one did.**

    tmp/main -w 65 -s 5.2 -b 1.87 2.99/58 2.99/83

    Best: 2.99/58, grip 2.90 m, swing at 0.0 s, release at 1.0 s: cleared, good for 1.94 m.
    Too stiff: no such pole that was tried did worse.

The rack's stiffer pole misses the bar in all 112 attempts, so by the order in NOTES.md it did worse
at every grip and timing. The side is rightly empty, since that pole is good for 2.54 m, but the
report and the picture should give a true reason. A milder form is common, in 62 of 1,000 runs:
`-w 77 -s 7.4 -b 3.77 3.87/69` has the same sentence, though all four stiffer poles stall with the
best one's grip and timing. They only do better with others.

### For the owner to decide
1. **The best can clear by holding the pole through the bar.** In `-w 81 -s 9.4 -b 4.18 4.99/74`, the
   rack's only clearance has "release at 1.4 s". By then her hand is 1 m beyond the bar, so a pole
   that she still held would have swept it off. A straight pole doesn't count, and the picture shows
   her letting go at 0.7 s, under that caption. 39 of 593 cleared bests were like this. Should it be
   a miss, or should the caption give the time at which she's drawn letting go?
2. **A clean vault is a miss if a foot lands while a hand is still above the bar.** In
   `-w 55 -s 6.8 -b 1.87 4.02/57 3.87/73`, the too-stiff attempt goes over untouched and the bar stays
   up. As her foot meets the mat, her hand is 0.7 m above the bar and only 4 cm past it. That's
   "missed, and would at any height". It follows NOTES.md, but a class would see a clearance.
3. **"Too stiff" can have the very result of the best.** `-w 43 -s 5.4 -b 1.62 3.66/44 3.66/51` gives
   "cleared, good for 2.09 m" for both the best and "Too stiff: 3.66/384". Only the tie-break parts
   them. Should a tie count as doing worse?
4. **The picture can't be piped.** `--out /dev/stdout` exits with 0, but the report follows the SVG
   in the same stream, so it isn't valid XML. Should that be refused, or the report go elsewhere?
