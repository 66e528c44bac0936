# Bending Toward the Bar

This program shows a physics class why a stiffer vaulting pole isn't always better. You give it a
vaulter, a bar and a rack of poles. It simulates a range of grips and timings on each pole and
prints the results. It also saves an animated picture of the best attempt beside a too-soft and a
too-stiff one, with bars that show running energy turn into bend and then into height.

## Running it
Run `stet build` once, which makes the program as tmp/main. This example tries five poles for a 65
kg vaulter who runs at 8 m/s toward a 4.20 m bar. The report is long, so `tail` keeps just its
summary.

    $ tmp/main --weight 65 --speed 8 --bar 4.20 4.20/50 4.20/60 4.20/65 4.20/70 4.20/85 | tail -12
    pole     cleared  missed  stalled  overbent  highest  at grip
    4.20/50        0     359        0       117     2.52     3.60
    4.20/60        0     414        0        62     3.41     4.00
    4.20/65        5     435        1        35     4.37     4.10
    4.20/70        2     406       53        15     4.41     3.80
    4.20/85        0     323      153         0     4.11     3.50

    2,380 combinations tested. Weight 65 kg, speed 8 m/s, bar 4.20 m.
    Best: 4.20/70, grip 3.80 m, swing at 0.1 s, release at 0.8 s: cleared, good for 4.41 m.
    Too soft: 4.20/50, with the same grip and timing: overbent.
    Too stiff: 4.20/85, with the same grip and timing: stalled short of the bar.
    Energy: 2080 J from the run-up and up to 650 J from muscles. Tolerance 2.730 J, largest error 0.105 J.

Now open vault.svg in a browser. It plays at a third of real speed.

A pole such as `4.20/70` is 4.20 m long, and is rated for a vaulter of 70 kg. It has to be 2.60 to
6.50 m long, and rated 5 to 500 kg. The first three options are required.

| Option | Meaning |
|-|-|
| `-w`, `--weight` | The vaulter's weight, from 20 to 200 kg. |
| `-s`, `--speed` | Her speed at the end of the run-up, from 1 to 13 m/s. |
| `-b`, `--bar` | The bar's height, from 1 to 10 m. |
| `-m`, `--muscle-work` | The most work that she adds after the take-off, from 0 to 10,000 J. It's 10 J per kg if it's left out. |
| `-o`, `--out` | Where to save the picture, in place of vault.svg. An existing file is replaced. |
| `--show` | An attempt to show, as described below. |

The program exits with 2 for a bad command line, 3 if it can't write its output, and 1 if the
simulation breaks its energy tolerance. A missed bar isn't an error.

## Reading the report
Before the summary, the report has a line for each combination of pole, grip and timing.

    $ tmp/main -w 65 -s 8 -b 4.20 4.20/70 | grep -E 'outcome$|cleared$'
    pole       grip  swing  release  bend  clears  outcome
    4.20/70    3.80    0.1      0.8   28%    4.41  cleared
    4.20/70    3.70    0.1      0.8   24%    4.22  cleared

The usual grips are 2.60 m, 2.70 m and so on, as far as the pole goes, so a 4.27 m pole's highest is
4.20 m. The swing starts 0 to 0.3 s after the take-off, and the release comes at 0.8 to 1.4 s, in
steps of 0.1 s. `bend` is the most that the distance from the pole's tip to the hand shrank.
`clears` is the highest bar that the attempt would clear.

| Outcome | Meaning |
|-|-|
| overbent | The bend passed 35%, which ends the attempt. |
| cleared | The legs, trunk, head and arms all went over the bar untouched, and it's above the bent pole's reach. |
| stalled | The center of mass came down without getting as far as the bar. |
| missed | Anything else: hitting the bar, passing under it, or bending or riding the pole into it. |

It doesn't matter where the vaulter lands. No bar is cleared at or below the top of the mat, which
is 0.70 m, or the greatest height at which the bent pole reaches the bar's plane. `clears` is `-` if
no other is left.

The bow of the pole spoils low bars, and so does a limb that swings under a high one. So an attempt
can miss a bar that's lower than the one that it's good for. An attempt that clears the given bar
is always better than one that doesn't, and then the higher one is. The summary and the chart give
each pole's own best by that order, so a pole that misses the bar can show a greater height than the
best, and another bar can make another pole the best.

### Too soft and too stiff
These two attempts use the best one's grip and timing, so only the pole differs. If the rack has no
pole that fails on one side, the program imagines some, tries them at every grip and timing, and
lists them with `*`. It goes on until a fair example fails or the ratings run out.

A pole is no fair example if any of its attempts is good for a greater height than the best, or
clears a bar that the best misses. An overbent attempt is never the too-stiff one. A side with no
pole left to show says "no fair example was found." If any listed attempt on that side is good for a
greater height than the best, it adds "A stiffer pole was good for a greater height.", or "A softer
pole" for the soft side.

### When an imagined pole does better
The best always comes from the rack. If imagined attempts go higher, the report and the picture give
the best of those as well.

    $ tmp/main -w 61 -s 7.5 -b 3.74 3.80/53 | grep '^Higher'
    Higher, but not in the rack: 3.80/79, grip 3.50 m, swing at 0.1 s, release at 0.9 s: cleared, good for 3.89 m.

If the best misses a bar that imagined attempts clear, the best of those gets the next line, unless
"Higher" has already given that attempt.

    $ tmp/main -w 65 -s 5.2 -b 1.87 2.99/83 | grep '^Clears'
    Clears the bar, but not in the rack: 2.99/124, grip 2.80 m, swing at 0.0 s, release at 1.2 s: cleared, good for 2.25 m.

## Watching the picture
The panels share one view, which grows as far as it has to so that all of her stays in it, from the
take-off to the end of each attempt. The mat reaches under any landing on it.

A cleared bar never moves. One that she's said to have touched, or that's missed by 10 cm or less,
or only because of the pole, always falls. Any other bar falls if the vaulter or the pole is drawn
touching it, and otherwise stays up.

## Choosing what's shown
Give `--show` up to three times, and the picture has those attempts in place of the usual three.

| Option | Shows |
|-|-|
| `--show 4.20/70` | That pole's own best attempt. |
| `--show 4.20/70,3.85` | Its best at that grip, which is from 2.60 m to the pole's length. |
| `--show 4.20/70,3.85,0.1,0.85` | That grip, with the swing (0 to 0.3 s) and the release (0.8 to 1.4 s). |

Numbers have at most two decimals. Choices that come to the same attempt are shown once. A grip or a
time that isn't a usual one joins the search on every pole that's long enough, so it can give the
best. A pole that isn't in the rack counts as an imagined one.

The report then ends with an account of each shown attempt.

    $ tmp/main -w 65 -s 8 -b 4.20 4.20/70 --show 4.20/70,3.30 | tail -9
    Shown: 4.20/70, grip 3.30 m, swing at 0.0 s, release at 0.8 s: missed, good for 3.62 m.
    Why: she touched the bar.
    Let go: at 0.452 s, when the pole had straightened.
    Peak: center of mass 4.26 m high, 0.50 m beyond the bar.
    moment         time  speed  bend  height  muscle  lost
    run-up            -   2080     0       0     650     0
    take-off      0.000   1779     0       0     650   301
    deepest bend  0.302   1289   385     626       0   430
    highest       0.994    236     0    2014       0   480

Only a missed attempt has a "Why". "Let go" is when she's drawn leaving the pole, which is the first
2 ms step from which it stays straight. There's no such line if that's at the release or later, or
if the attempt ends with the pole bent.

The table has the five energy bars in joules, and the time in seconds from the take-off. `muscle` is
the work that's still unused. With or without `--show`, each panel of the picture gives the same
account of its own attempt.

## Poles in feet and pounds
In the rack or in `--show`, you can give a pole by its label, such as `14ft/140lb` or
`13ft6in/135lb`. A label has whole numbers and lower-case units, with 0 to 11 inches. A rack can
have both labeled and metric poles.

    $ tmp/main -w 48 -s 5.6 -b 2.50 10ft/80lb 10ft/120lb 10ft6in/150lb | grep '^Best'
    Best: 10ft/120lb, grip 3.00 m, swing at 0.0 s, release at 0.9 s: cleared, good for 2.74 m.

The length is rounded to the centimeter, a half going up, and the rating to the tenth of a kilogram.
So `14ft/140lb` is the same pole as `4.27/63.5`, and gets the same results. The limits apply to
those figures, which allows 8ft7in to 21ft4in, and 11 to 1,102 lb. The report and the picture name
the pole by its label. Grips, heights and the poles that the program imagines stay metric.

## The model
It's for teaching, and not for choosing a real pole or judging whether one is safe.

- The pole is a weightless buckling column. Gripped at the top, it buckles under 1.15 times its
  rated weight, and a lower grip stiffens it. It gives back all that it stores, unless it's let go
  while bent.
- The body is a trunk and legs, hinged at the hip, with weightless arms. It's always about 1.8 m
  tall. The shoulders, hips and arms follow one technique, until the muscle work runs out.
- The take-off keeps 95% of the speed, at 18 degrees. A pole that pushes with more than 1.5 times
  the body's weight also costs energy in a jolt. Those are assumptions, and aren't simulated.
- The bar stands 0.6 m beyond the back of the box.

## Limits
- The pole's thickness doesn't count, so the picture can show it going through a cleared bar.
- The summary's `highest` is the height of the pole's own best. An attempt on that pole that misses
  the bar can be good for more.
- A too-soft or too-stiff pole may clear the bar when the best does. It may also have the best one's
  outcome and height, and lose only on the tie-break.
- She's judged at her first landing, even with a hand still above the bar, so a vault that looks
  clean can be a miss.
- The picture can't share standard output with the report. With `--out /dev/stdout`, the report
  follows it, and the result isn't a valid SVG.

## What's proved
The proofs cover every run that finishes. They take the simulated postures as given, one every 2 ms,
and judge the body as a set of small squares.

- Each pole is tried once at every usual or named grip and timing that fits it, and at no others.
  The listing gets one row for each, with that attempt's own grip, timing, height and outcome.
- An attempt is cleared, stalled or overbent exactly when the rules say so, and its height is the
  highest bar that it would clear. No bar is cleared unless every square goes over it untouched.
- No attempt on the rack did better than the best. The attempts that are picked for "Higher",
  "Clears the bar" and `--show` are likewise the best of those that qualify.
- A too-soft or too-stiff attempt did worse than the best, and is a fair example. A side is only
  empty if no listed attempt would do.
- A label is rounded as described above, and the search gets only the rounded figures.
- A missed attempt, and no other, is given a reason, and it's the first one that holds.
- The program never decides to drop a cleared bar, and always decides to drop one that she's said to
  have touched.

The energy rule is checked at every step of every attempt. The energy of speed, bend and height
can't pass the run-up plus the stated muscle work by more than 0.1%, and with the losses and the
unused work it has to add up to that sum as closely. Otherwise the program stops with no results.

## What's only tested
- The physics is tested against the exact solution for a bent column, free flight, and energies that
  are measured again from the postures. That the energy check never stops a run is only tested too.
- The geometry that the proofs rely on is tested on examples and on random attempts. It finds the
  hand, the landing, her peak and the pole's reach, and covers the body with squares.
- Reading the command line, the order of the attempts, which poles are imagined, and which attempt
  is picked if several would do are tested on examples and on random command lines.
- The printed report and the picture are tested by reading them back. That covers their words and
  figures, that they give the attempts that were picked, when she lets go, when the bar falls, and
  that she stays in view. An attempt is simulated again for its account and its panel, and only
  tests show that it comes out the same.

## Working on it
Run `stet prove` for the proofs, and `stet test --scripts` for the tests. NOTES.md has the rules
that must always hold, and the finer ones that this page leaves out.

To follow a run, start at src/main.stet. lesson.stet runs the search and picks the attempts, and
vault.stet simulates and judges each one. report.stet and picture.stet then present them, with the
words that they share in words.stet. A module's own tests are beside it. src/end_to_end/ tests the
whole command, with a file for each rule, and src/helpers/ has what the tests share.
