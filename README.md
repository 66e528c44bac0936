# Bending Toward the Bar

Shows why a stiffer pole isn't always better. Give it a vaulter, a bar and a rack of poles. It
simulates every grip and timing on each pole, prints the results, and saves an animated SVG of the
best attempt beside a too-soft and a too-stiff one, with moving energy bars.

    stet build
    tmp/main --weight 65 --speed 8 --bar 4.20 4.20/50 4.20/60 4.20/65 4.20/70 4.20/85

Then open vault.svg in a browser. It plays at a third of real speed.

A pole is its length in meters and its weight rating in kilograms, or its label in feet and pounds.
The weight is in kg, the speed in m/s and the bar in m. `--muscle-work JOULES` limits the work that
the vaulter adds after the take-off, and is 10 J per kg if it's left out. `--out FILE` names the
picture.

## Poles in feet and pounds
In the rack or in `--show`, a pole can be `14ft/140lb` or `13ft6in/135lb`, in whole numbers and
lower case, with 0 to 11 inches. A rack can have both forms.

The length is rounded to the centimeter, a half going up, and the rating to the tenth of a kilogram.
So `14ft/140lb` is the same pole as `4.27/63.5`, and gets the same results. The limits apply to
those figures, which allows 8ft7in to 21ft4in, and 11 to 1,102 lb. The report and the picture name
the pole by its label. Grips, heights and the poles that the program imagines stay metric.

## Choosing what's shown
Give `--show` up to three times, and the picture has those attempts in place of the usual three.

| Option | Shows |
|-|-|
| `--show 4.20/70` | That pole's own best attempt. |
| `--show 4.20/70,3.85` | Its best at that grip, which is from 2.60 m to the pole's length. |
| `--show 4.20/70,3.85,0.1,0.85` | That grip, with the swing (0 to 0.3 s) and the release (0.8 to 1.4 s). |

Numbers have at most two decimals. Choices that come to the same attempt are shown once. A grip or a
time that isn't a usual one joins the search on every pole that's long enough, so it can give the
best. A pole that isn't in the rack counts as an imagined one.

The report then ends with an account of each shown attempt:

    Shown: 4.20/70, grip 3.30 m, swing at 0.0 s, release at 0.8 s: missed, good for 3.62 m.
    Why: she touched the bar.
    Let go: at 0.452 s, when the pole had straightened.
    Peak: center of mass 4.26 m high, 0.50 m beyond the bar.
    moment         time  speed  bend  height  muscle  lost
    run-up            -   2080     0       0     650     0
    take-off      0.000   1779     0       0     650   301
    deepest bend  0.302   1289   385     626       0   430
    highest       0.994    236     0    2014       0   480

Only a missed attempt has a "Why". "Let go" is when she's drawn leaving the pole, which is the first
2 ms step from which it stays straight. There's no such line if that's at the release or later, or
if the attempt ends with the pole bent.

The table has the five energy bars in joules, and the time in seconds from the take-off. `muscle` is
the work that's still unused. With or without `--show`, each panel of the picture gives the same
account of its own attempt.

## The report
There's a line for each combination, and then a summary, which `| tail -20` shows by itself. With
`--show`, use `| tail -50`.

    pole     grip  swing  release  bend  clears  outcome
    4.20/70  3.80    0.1      0.8   28%    4.41  cleared

The usual grips are 2.60 m, 2.70 m and so on, as far as the pole goes, so a 4.27 m pole's highest is
4.20 m. The swing starts 0 to 0.3 s after the take-off, and the release comes at 0.8 to 1.4 s, in
steps of 0.1 s. `bend` is the most that the distance from the pole's tip to the hand shrank.
`clears` is the highest bar that the attempt would clear.

| Outcome | Meaning |
|-|-|
| overbent | The bend passed 35%, which ends the attempt. |
| cleared | The legs, trunk, head and arms all went over the bar untouched, and it's above the bent pole's reach. |
| stalled | The center of mass came down without getting as far as the bar. |
| missed | Anything else: hitting the bar, passing under it, or bending or riding the pole into it. |

It doesn't matter where the vaulter lands. No bar is cleared at or below the top of the mat, which
is 0.70 m, or the greatest height at which the bent pole reaches the bar's plane. `clears` is `-` if
no other is left.

The bow of the pole spoils low bars, and so does a limb that swings under a high one. So an attempt
can miss a bar that's lower than the one that it's good for. An attempt that clears the given bar
is always better than one that doesn't, and then the higher one is. The summary and the chart give
each pole's own best by that order, so a pole that misses the bar can show a greater height than the
best, and another bar can make another pole the best.

The too-soft and too-stiff attempts use the best one's grip and timing, so only the pole differs.
If the rack has no pole that fails on one side, the program imagines some, tries them at every grip
and timing, and lists them with `*`. A pole with any attempt that's good for a greater height than
the best is never called too soft or too stiff. It's passed over, until another fails or the ratings
run out. The best always comes from the rack, so if imagined attempts go higher, the report and the
picture give the best of those as well:

    Higher, but not in the rack: 3.80/79, grip 3.50 m, swing at 0.1 s, release at 0.9 s: cleared, good for 3.89 m.

When the best doesn't clear the bar, a pole with any attempt that does is passed over too. The best
attempt that clears gets a line after any "Higher" line, unless that gives the same attempt:

    Clears the bar, but not in the rack: 2.99/124, grip 2.80 m, swing at 0.0 s, release at 1.2 s: cleared, good for 2.25 m.

An overbent attempt is never the too-stiff one. It's passed over, and stiffer poles are imagined
until one fails some other way or the ratings run out.

A side with no pole left to show says "no fair example was found." If any listed attempt on a pole
on that side is good for a greater height than the best, it adds "A stiffer pole was good for a
greater height.", or "A softer pole" for the soft side.

The panels share one view, which grows as far as it has to so that all of her stays in it, from the
take-off to the end of each attempt. The mat reaches under any landing on it.

In the picture, a cleared bar never moves. One that she's said to have touched, or that's missed by
10 cm or less, or only because of the pole, always falls. Any other bar falls if the vaulter or the
pole is drawn touching it, and otherwise stays up.

It exits with 2 for a bad command line, 3 if it can't write its output, and 1 if the simulation
breaks its energy tolerance. A missed bar isn't an error.

## The model
It's for teaching, and not for choosing a real pole or judging whether one is safe.

- The pole is a weightless buckling column. Gripped at the top, it buckles under 1.15 times its
  rated weight, and a lower grip stiffens it. It gives back all that it stores, unless it's let go
  while bent.
- The body is a trunk and legs, hinged at the hip, with weightless arms. It's always about 1.8 m
  tall. The shoulders, hips and arms follow one technique, until the muscle work runs out.
- The take-off keeps 95% of the speed, at 18 degrees. A pole that pushes with more than 1.5 times
  the body's weight also costs energy in a jolt. Those are assumptions, and aren't simulated.
- The bar stands 0.6 m beyond the back of the box.

## Limits
- The pole's thickness doesn't count, so the picture can show it going through a cleared bar.
- The summary's `highest` is the height of the pole's own best. An attempt on that pole that misses
  the bar can be good for more.
- A too-soft or too-stiff pole may clear the bar when the best does. It may also have the best one's
  outcome and height, and lose only on the tie-break.
- She's judged at her first landing, even with a hand still above the bar, so a vault that looks
  clean can be a miss.
- The picture can't share standard output with the report. With `--out /dev/stdout`, the report
  follows it, and the result isn't a valid SVG.

## What's proved, and what's tested
The proofs are about runs that finish. They take the simulated postures as given, and look at them
every 2 ms. Finding the hand from a posture, and deciding when she has landed, are only tested.

### Proved
The search:
- **What's searched.** The vaulter, the bar, the rack and the choices are those that were read from
  the command line. Every pole, in the rack or not, is tried once at each usual or named grip and
  timing that fits on it, and at no others. Each trial is judged on its own flight. Reading the
  command line, and the order of the trials, are only tested.
- **Labels.** A label comes to the nearest centimeter, a half going up, and the nearest tenth of a
  kilogram. It has such figures exactly when it's within the limits above, and no two labels have
  the same ones. The search gets only those figures, so a label can't change a result. Reading a
  label, and that the report and the picture name the pole by it, are only tested.
- **The listing** has a heading and one row for each trial. A row has its own trial's grip, timing,
  height and outcome, and a `*` exactly when the pole isn't in the rack. Its times have two decimals
  exactly when some trial's need them. The pole's name, the `bend` column, and laying out and
  printing the table are only tested.

How an attempt is judged:
- **Overbent.** An attempt is overbent exactly when the hand comes nearer to the box than 65% of the
  grip, up to and including the release.
- **Riding the pole.** Any other attempt rides the pole into the bar exactly when, in that same
  time, the hand reaches the bar's plane while the pole is bent.
- **The pole's reach** is the highest place at which the bent pole's center line crosses the bar's
  plane, in that same time. Finding each crossing, and that the picture draws it there, are only
  tested. Thickness doesn't count, and nor does a straight pole, one that's been let go, or the part
  above the hand. So the picture can show the pole going through a cleared bar.
- **Cleared.** An attempt is cleared exactly when the pole is neither overbent nor ridden, the bar
  is above the mat and the pole's reach, and the whole body goes over it. The body is judged as
  small squares. Each has to start before the bar, never touch it, and go over it once more than it
  comes back. The attempt's height is the highest bar, to the centimeter, that it would clear by
  that rule. That the squares cover the body, and how closely, is only tested.
- **Stalled.** An attempt is stalled exactly when the pole is neither overbent nor ridden, it would
  clear no bar, and the center of mass never gets to the bar.

Which attempts are picked, where "better" and "worse" go by the order in NOTES.md:
- **The best** is a trial on a pole of the rack, and none on the rack did better. So if any of them
  clears the bar, it's the highest of those that do, and otherwise none goes higher. No trial on a
  pole did better than that pole's own best.
- **Too soft and too stiff.** Each is a listed trial that did worse than the best with the same grip
  and timing, on a softer or a stiffer pole. That pole clears no higher a bar than the best at any
  grip and timing, and never clears the given bar if the best misses it. The too-stiff attempt is
  never overbent. A side is only empty if no listed trial fits. Which poles are imagined, and which
  is picked if several fit, are only tested.
- **An empty side** is found to have a pole that's good for a greater height exactly when a listed
  trial on a pole on that side is.
- **Higher.** An attempt is picked for this line exactly when some trial on an imagined pole is good
  for a greater height than the best. It's one of those trials, and none of them did better.
- **Clears the bar.** An attempt is picked for this line exactly when the best misses the bar and
  some trial clears it. It's a listed trial that clears, and no trial did better. Leaving the line
  out when "Higher" gives the same attempt is only tested.
- **Shown.** Each shown attempt is a listed trial that fits one of the choices, and no listed trial
  that fits that choice did better. Every choice has one, none is shown twice, and the picture gets
  one panel for each. That they're in the order given is only tested.

For all of these, the two tie-breaks are only partly proved: measuring how high she rose, and that a
full tie goes to the first that's listed, are only tested. These proofs also stop at the pick. That
the summary, the accounts and the captions give those picks and agree with the listing, and that the
chart fits every pole, is only tested, by reading back the output of random command lines.

What's said and drawn of an attempt:
- **Why.** An attempt has a reason exactly when it's missed. It's the first of these that holds: she
  rode the pole, she went over untouched, she touched the bar, or else not all of her got over. The
  words that are printed for each are only tested.
- **Letting go.** At any step before the release, she counts as having let go exactly when the pole
  stays straight from then on. The "Let go" line, when it's left out, and drawing her leaving the
  pole at that time are only tested.
- **The energy table.** Each row after the run-up has the five amounts of a single step, in the
  order speed, bend, height, muscle and lost. Which steps those are, the headings, the rounding, the
  run-up's figures and the peak are only tested.
- **The drawn bar.** The picture never decides to knock down a cleared bar. It always does if the
  attempt is missed and good for a height within 10 cm of the bar, if it's missed though the whole
  body went over, or if she's said to have touched the bar. A bar that isn't cleared is falling by
  the time that the pole is found to touch it. Finding that touch, whether and when a bar falls
  otherwise, and drawing the fall are only tested.

For these four, the attempt is simulated again. That this gives the flight that was judged, and
that it's set against the same bar, is only tested.

### Checked as it runs
At every step of every attempt, the energy of speed, bend and height is no more than the run-up plus
the stated muscle work, and with the losses and the unused work it adds up to just that. The
tolerance is 0.1%, and the report gives it in joules, beside the largest error. If the check fails,
the program stops and gives no results. That it never fails is only tested. So is that a row of an
energy table still adds up once it's rounded, which can move its sum by up to 2.5 J more.

### Only tested
- That check uses the model's own figures. Tests work out the speed, bend and height energy again
  from the postures alone, for attempts drawn from the whole of each range, and check both the
  figures and the rule against them.
- Drawn attempts' verdicts are checked against a second version of the hand's geometry, and their
  heights against the round limbs, a round bar and the pole as it's drawn. So are bars of all
  heights, for vaults that only just get across, and for ones that land partly before the bar.
- That all of her stays in view, with the mat under her, is checked by reading back the pictures of
  attempts drawn from the whole of each range. That the view grows no further than she needs is
  checked on examples.
- The rest of the physics is checked against the exact elastica, free flight, and the conservation
  of angular momentum.
- The rest of the report and the picture is checked on examples.
