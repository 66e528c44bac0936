# Notes

## Open questions
- Should exactly half a joule go to the even number? One of the owner's cases writes a run-up of
  684.5 J as 684 J, and others write 437.5 J as 438 J, though no ticket gives a rule. So every whole
  number of joules is rounded that way.

## Rules that must always hold
1. Energy never grows beyond the run-up plus the vaulter's stated muscle work, within a tolerance
   that the report gives.
2. A bar is cleared exactly when the whole body goes over it untouched, it's above the mat and the
   bent pole's reach, and the pole is neither overbent nor ridden into it.
3. Every tested combination is listed once, as cleared, missed, stalled or overbent.
4. If any attempt on the rack clears the bar, the best is the highest of those that do. Otherwise
   none on the rack goes higher than the best.
5. A pole is only called too soft or too stiff if it did worse than the best one, and cleared no
   higher a bar at any grip and timing. A pole that clears a bar which the best misses is never
   called either, and an overbent attempt is never too stiff.
6. The picture never knocks down a bar that it says was cleared.
7. Each shown attempt is a listed one that fits its `--show`, and no listed attempt that fits it did
   better. Its row, its account and its panel agree.
8. Each row of an energy table adds up to the run-up plus the stated muscle work, within the
   tolerance and rounding.
9. A bar that she's said to have touched always falls.
10. A pole that's given by its label gets exactly the results of its rounded metric figures.
11. From the take-off on, every panel shows all of the vaulter.

## Other rules
- The body is judged by small squares that cover it, so coming within 8 cm of the bar can count as
  touching it. A height is usually understated by 5 to 10 cm, and rarely by a meter or so, when the
  body slides up or down just beside the bar. It's never overstated, and is rounded down to the
  centimeter.
- Where the vaulter lands doesn't matter. By her first landing, each part has to have gone right
  over the bar, and not be back over the top. One that drifts back above the bar, and then goes over
  again, has gone over.
- The pole is ridden into the bar if the hand reaches the bar's plane, at any height, while the pole
  is still bent. The reason then reads "she rode the bent pole as far as the bar".
- The bent pole's reach is the greatest height at which its center line, from the tip to the hand
  and shaped as it's drawn, is in the bar's plane at any step up to and including the release. The
  part above the hand, a straight pole, and one that's been let go change no outcome.
- Riding the pole into the bar is "missed", even if the center of mass never gets as far as the bar.
- The very instant of the release counts, both for overbending and for riding the pole.
- Any bar that isn't cleared falls when the pole is drawn touching it, unless it's already falling.
  That's all of the pole, 6 cm thick, against the drawn bar, 10 cm thick, at any time in the
  picture, even in the run-up or after the landing.
- A bar that's missed only because of the pole, by its reach or by riding it, always falls. If the
  drawn pole never touches it, that's at the pole's last push.
- Any other bar that isn't cleared falls when the drawn body first touches it. If that never
  happens, it falls when the body is closest, so long as she's said to have touched it, or didn't
  ride the pole and missed it by 10 cm or less.
- A miss has the first of these reasons that holds: she rode the pole, her whole body went over
  untouched, she touched the bar, or not all of her got over. A touch is judged by the same squares
  as a clearance.
- The peak and the energy table only cover the attempt as far as it goes, so an overbent one's end
  where the pole gives way. If the pole never bends, its "deepest bend" is the take-off.
- An attempt ends when a falling body first touches the runway or the mat, which is 0.7 m high.
  A rising body can pass through the mat, but no bar of 0.70 m or less is ever cleared.
- An attempt that clears the given bar comes before any that doesn't, and then the one that's good
  for the greater height. If neither has a height, one that doesn't overbend comes first. A tie goes
  to the one that rises higher, and then to the first that's listed. This one order picks the best,
  each pole's own best, the shown attempts and the "Higher" and "Clears the bar" ones, and says what
  "did worse" means.
- A pole that's in the rack twice is tested once. Poles are listed from the softest to the stiffest,
  by their rating times the square of their length.
- A label and its rounded metric figures are one pole, so `--show 4.27/63.5` finds `14ft/140lb` in
  the rack. If the label is given anywhere on the command line, the pole goes by it everywhere, even
  where it was also given in metric, or would have been imagined.
- A label's numbers can have leading zeros, and its inches can be `0in`. Neither is written back.
- An imagined pole is never the best, even if it goes higher. Clearing some bar is higher than
  clearing none, and an equal bar isn't higher. Only an imagined pole gets the "Higher" line.
- Each imagined pole has 70% or 150% of the last one's rating, rounded down to a kilogram, starting
  from the best one's. They're listed last, as they were imagined, softer ones first.
- A pole that `--show` names outside the rack counts as imagined. It's listed right after the
  rack's, in the order given, and if it fails on one side, no more are imagined there.
- A grip, swing or release that `--show` names is searched in every combination, on every pole
  that's long enough. If a searched time needs two decimals, every swing and release is written with
  two.
- A number in `--show` is plain digits, with at most two after the point, so 3.850 is refused. A
  fourth `--show` is refused even if it repeats another. Choices that come to the same attempt are
  shown once, where first given.
- Without `--show`, a side with no fair example has an empty panel, with the report's words for it.
  With it, there are only the shown attempts' panels, and the sentence above them names just what
  differs. The swing and the release together are the timing.
- The pole that an empty side calls "good for a greater height" can be in the rack or not, and too
  short for the best one's grip. A pole that's exactly as stiff as the best's is on neither side.
- Muscle work counts only what the muscles put in. What they absorb is lost, and isn't refunded.
- The view is centered on the take-off and the bar. To keep her in, it first slides sideways, and
  only then grows, until she's 2 cm from its edge. The run-up and the pole can be out of view.
- The drawn mat is 5 m long, or as long as it takes to reach under her in every panel.
- Height energy counts from the take-off, so its bar goes below zero in a fall to the runway.
- If the pole has straightened for good before the release, the picture shows the hands leaving it
  then. One that's bent again at the very instant of the release hasn't, so she holds on to it, and
  there's no "Let go" line.
- The weight has to be 20 to 200 kg, the speed 1 to 13 m/s, the bar 1 to 10 m and the muscle work 0
  to 10,000 J. A pole has to be 2.60 to 6.50 m long, and rated 5 to 500 kg.
- An existing picture of the same name is replaced.
