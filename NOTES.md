# Notes

## Rules that must always hold
1. Energy never grows beyond the run-up plus the vaulter's stated muscle work, within a tolerance
   that the report gives.
2. A bar is cleared exactly when the whole body goes over it untouched, it's above the mat and the
   bent pole's reach, and the pole is neither overbent nor ridden into it.
3. Every tested combination is listed once, as cleared, missed, stalled or overbent.
4. If any attempt on the rack clears the bar, the best is the highest of those that do. Otherwise
   none on the rack goes higher than the best.
5. A pole is only called too soft or too stiff if it did worse than the best one, and cleared no
   higher a bar at any grip and timing. A pole that clears a bar which the best misses is never
   called either, and an overbent attempt is never too stiff.
6. The picture never knocks down a bar that it says was cleared, and always knocks down one that
   she's said to have touched.
7. Each shown attempt is a listed one that fits its `--show`, and no listed attempt that fits it did
   better. Its row, its account and its panel agree.
8. Each row of an energy table adds up to the run-up plus the stated muscle work, within the
   tolerance and rounding.
9. A pole that's given by its label gets exactly the results of its rounded metric figures.
10. From the take-off on, every panel shows all of the vaulter.

## Other rules
These are the ones that neither SPEC.md nor README.md gives.

### Judging an attempt
- The body is judged by small squares that cover it, so coming within 8 cm of the bar can count as
  touching it. A height is usually understated by 5 to 10 cm, and rarely by a meter or so, when the
  body slides up or down just beside the bar. It's never overstated, and is rounded down to the
  centimeter.
- An attempt ends when a falling body first touches the runway or the mat, though a rising one can
  pass through the mat. By then each part has to have gone right over the bar, and not be back over
  the top. One that drifts back above the bar, and then goes over again, has gone over.
- The pole is only judged while it's bent and held, up to and including the very instant of the
  release. It's ridden into the bar if the hand reaches the bar's plane in that time, at any height.
  That's a miss, even if the center of mass never gets as far as the bar. Its reach is the greatest
  height at which its center line, from the tip to the hand and shaped as it's drawn, is in that
  plane.
- Muscle work counts only what the muscles put in. What they absorb is lost, and isn't refunded.

### Picking attempts
- If two attempts have no height, one that doesn't overbend is the better. A tie goes to the one
  that rises higher, and then to the first that's listed. With the order in README.md, this makes
  every pick, and says what "did worse" means. Clearing some bar is higher than clearing none, and
  an equal bar isn't higher.
- Stiffness is a pole's rating times the square of its length. The rack is listed from the softest
  pole to the stiffest, and a pole that's in it twice is tested once.
- Of several fair examples on a side, one that fails is shown before one that clears the bar, and
  then the furthest in stiffness from the best one's pole. A pole that's exactly as stiff as that is
  on neither side. The pole that an empty side calls "good for a greater height" can be in the rack
  or not, and too short for the best one's grip.
- The imagined poles are listed after the rack's. First come those that `--show` names, in the order
  given. Then, on each side where no fair example fails yet, softer side first, come poles with 70%
  or 150% of the last one's rating, rounded down to a kilogram and starting from the best one's.

### The command line
- A label's numbers can have leading zeros, and its inches can be `0in`, but neither is written
  back. If a label is given anywhere on the command line, the pole goes by it everywhere, even where
  it was also given in metric, or would have been imagined.
- A number in `--show` is plain digits, so 3.850 is refused. A fourth `--show` is refused even if it
  repeats another. A repeated attempt is shown where it was first given.

### What's written
- A miss has the first of these reasons that holds: she rode the pole, her whole body went over
  untouched, she touched the bar, or not all of her got over. A touch is judged by the same squares
  as a clearance.
- The peak and the energy table only cover the attempt as far as it goes, so an overbent one's end
  where the pole gives way. If the pole never bends, its "deepest bend" is the take-off.
- Height energy counts from the take-off, so it goes below zero in a fall to the runway.
- Wherever whole joules are written, exactly half a joule goes to the even number.
- If any searched time needs two decimals, every swing and release is written with two.
- A straight pole that's bent again at the very instant of the release hasn't straightened for good.
  So she's drawn holding on to it, and there's no "Let go" line.

### What's drawn
- A bar that isn't cleared starts to fall when the drawn pole or the drawn body first touches it.
  That's all of the pole, 6 cm thick, against a bar that's drawn 10 cm thick, even in the run-up or
  after the landing. The verdict settles two cases. If her whole body went over, only the pole
  counts, and if that's never drawn touching, the bar falls at its last push. If she's said to have
  touched the bar, or her body missed it by 10 cm or less and she didn't ride the pole, her closest
  approach stands in for a touch that isn't drawn.
- The view is centered on the take-off and the bar. To keep her in, it first slides sideways, and
  only then grows, until she's 2 cm from its edge. The run-up and the pole can be out of view. The
  mat is 5 m long, unless it has to be longer to reach under her.
- Without `--show`, a side with no fair example has an empty panel, with the report's words for it.
  With it, the sentence above the panels names just what differs. The swing and the release together
  are the timing.
