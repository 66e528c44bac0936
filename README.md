# Bending Toward the Bar

Shows why a stiffer pole isn't always better. Give it a vaulter, a bar and a rack of poles. It
simulates every grip and timing on each pole, prints the results, and saves an animated SVG of the
best attempt beside a too-soft and a too-stiff one, with moving energy bars.

    stet build
    tmp/main --weight 65 --speed 8 --bar 4.20 4.20/50 4.20/60 4.20/65 4.20/70 4.20/85

Then open vault.svg in a browser. It plays at a third of real speed.

A pole is its length in meters and its weight rating in kilograms, or its label in feet and pounds.
The weight is in kg, the speed in m/s and the bar in m. `--muscle-work JOULES` limits the work that
the vaulter adds after the take-off, and is 10 J per kg if it's left out. `--out FILE` names the
picture.

## Poles in feet and pounds
In the rack or in `--show`, a pole can be `14ft/140lb` or `13ft6in/135lb`, in whole numbers and
lower case, with 0 to 11 inches. A rack can have both forms.

The length is rounded to the centimeter, a half going up, and the rating to the tenth of a kilogram.
So `14ft/140lb` is the same pole as `4.27/63.5`, and gets the same results. The limits apply to
those figures, which allows 8ft7in to 21ft4in, and 11 to 1,102 lb. The report and the picture name
the pole by its label. Grips, heights and the poles that the program imagines stay metric.

## Choosing what's shown
Give `--show` up to three times, and the picture has those attempts in place of the usual three.

| Option | Shows |
|-|-|
| `--show 4.20/70` | That pole's own best attempt. |
| `--show 4.20/70,3.85` | Its best at that grip, which is from 2.60 m to the pole's length. |
| `--show 4.20/70,3.85,0.1,0.85` | That grip, with the swing (0 to 0.3 s) and the release (0.8 to 1.4 s). |

Numbers have at most two decimals. Choices that come to the same attempt are shown once. A grip or a
time that isn't a usual one joins the search on every pole that's long enough, so it can give the
best. A pole that isn't in the rack counts as an imagined one.

The report then ends with an account of each shown attempt:

    Shown: 4.20/70, grip 3.30 m, swing at 0.0 s, release at 0.8 s: missed, good for 3.62 m.
    Why: she touched the bar.
    Peak: center of mass 4.26 m high, 0.50 m beyond the bar.
    moment         time  speed  bend  height  muscle  lost
    run-up            -   2080     0       0     650     0
    take-off      0.000   1779     0       0     650   301
    deepest bend  0.302   1289   385     626       0   430
    highest       0.994    236     0    2014       0   480

Only a missed attempt has a "Why". The table has the five energy bars in joules, and the time in
seconds from the take-off. `muscle` is the work that's still unused. With or without `--show`, each
panel of the picture gives the same account of its own attempt.

## The report
There's a line for each combination, and then a summary, which `| tail -20` shows by itself. With
`--show`, use `| tail -50`.

    pole     grip  swing  release  bend  clears  outcome
    4.20/70  3.80    0.1      0.8   28%    4.41  cleared

The usual grips are 2.60 m, 2.70 m and so on, as far as the pole goes, so a 4.27 m pole's highest is
4.20 m. The swing starts 0 to 0.3 s after the take-off, and the release comes at 0.8 to 1.4 s, in
steps of 0.1 s. `bend` is the most that the distance from the pole's tip to the hand shrank.
`clears` is the highest bar that the attempt would clear.

| Outcome | Meaning |
|-|-|
| overbent | The bend passed 35%, which ends the attempt. |
| cleared | The legs, trunk, head and arms all went over the bar untouched, and the pole stayed out of it. |
| stalled | The center of mass came down without getting as far as the bar. |
| missed | Anything else: hitting the bar, passing under it, or bending or riding the pole into it. |

It doesn't matter where the vaulter lands. No bar is cleared at or below the top of the mat, which
is 0.70 m, or the greatest height at which the bent pole reaches the bar's plane. `clears` is `-` if
no other is left.

The bow of the pole spoils low bars, and so does a limb that swings under a high one. So an attempt
can miss a bar that's lower than the one that it's good for. An attempt that clears the given bar
is always better than one that doesn't, and then the higher one is. The summary and the chart give
each pole's own best by that order, so a pole that misses the bar can show a greater height than the
best, and another bar can make another pole the best.

The too-soft and too-stiff attempts use the best one's grip and timing, so only the pole differs.
If the rack has no pole that fails on one side, the program imagines some, tries them at every grip
and timing, and lists them with `*`. A pole with any attempt that's good for a greater height than
the best is never called too soft or too stiff. It's passed over, until another fails or the ratings
run out. The best always comes from the rack, so if imagined attempts go higher, the report and the
picture give the best of those as well:

    Higher, but not in the rack: 3.80/79, grip 3.50 m, swing at 0.1 s, release at 0.9 s: cleared, good for 3.89 m.

In the picture, a cleared bar never moves. One that she's said to have touched, or that's missed by
10 cm or less, or only because of the pole, always falls. Any other bar falls if the vaulter or the
pole is drawn touching it, and otherwise stays up.

It exits with 2 for a bad command line, 3 if it can't write its output, and 1 if the simulation
breaks its energy tolerance. A missed bar isn't an error.

## The model
It's for teaching, and not for choosing a real pole or judging whether one is safe.

- The pole is a weightless buckling column. Gripped at the top, it buckles under 1.15 times its
  rated weight, and a lower grip stiffens it. It gives back all that it stores, unless it's let go
  while bent.
- The body is a trunk and legs, hinged at the hip, with weightless arms. It's always about 1.8 m
  tall. The shoulders, hips and arms follow one technique, until the muscle work runs out.
- The take-off keeps 95% of the speed, at 18 degrees. A pole that pushes with more than 1.5 times
  the body's weight also costs energy in a jolt. Those are assumptions, and aren't simulated.
- The bar stands 0.6 m beyond the back of the box.

## What's proved, and what's tested
The proofs are about runs that finish. They take the simulated postures as given, and look at them
every 2 ms.

### Proved
- **What's searched.** The vaulter, the bar, the rack and the choices are those on the command line.
  Every pole of the rack, and every named or imagined one, is tried once at each combination of the
  usual and the named grips and times that fits on it, and at no others. Each trial has the verdict
  on its own flight. Reading the command line's numbers, and the order of the trials, are only
  tested.
- **Labels.** A label's figures are the nearest centimeter, a half going up, and the nearest tenth
  of a kilogram. It has them exactly when it's within the limits above, and no two labels have the
  same ones. The search is given only those figures, and the report and the picture get its results
  unchanged. The listing names a pole by its label if the command line has one for it, and otherwise
  in metric. Reading and spelling a label, the names in the rest of the report and in the picture,
  and the chart's room for them, are only tested.
- **The listing** is a table with a heading and one row for each trial. A row has its own trial's
  pole, grip, timing, height and outcome, and a `*` exactly when the pole isn't in the rack. Its
  times have two decimals exactly when some trial's need them. Laying the table out as lines,
  printing it, and the `bend` column are only tested.
- **Overbent.** An attempt is overbent exactly when the hand comes nearer to the box than 65% of the
  grip, at a step before the release or at the release.
- **Riding the pole.** Any other attempt rides the pole into the bar exactly when, at one of those
  steps, the pole is bent and the hand has reached the bar's plane. For both of these faults,
  finding the hand from the posture is only tested.
- **Cleared.** An attempt is cleared exactly when it has neither fault, the bar is above the mat and
  the bent pole's reach, and every patch of the body's outline starts before the bar, goes over it
  once more than it comes back over, and never touches it. Its height is the highest bar, to the
  centimeter, that it would clear by that rule. That the outline covers the body, and how closely,
  is only tested.
- **The pole's reach** is the highest of its crossings of the bar's plane, over every step up to and
  including the release at which it's bent. Finding where a bent pole crosses the plane, and that
  this is where the picture draws it, are only tested.
- **Stalled.** An attempt is stalled exactly when it has neither fault, would clear no bar, and its
  center of mass never gets to the bar. When a flight counts as landed is only tested.
- **The best** is a trial on a pole of the rack. If any trial on the rack clears the bar, it's the
  highest of those that do, and otherwise none goes higher. None does better by the order in
  NOTES.md, and no trial on a pole does better than that pole's own best. Measuring how high it rose
  is only tested. That a full tie goes to the first trial is proved of the function that picks, but
  not of the list that it's given.
- **Too soft and too stiff.** Each is a listed trial on a softer or a stiffer pole than the best, as
  its name says, which did worse with the same grip and timing. No combination on its pole clears a
  higher bar than the best. A side is only empty if no listed trial fits. Which poles are imagined,
  and which is picked if several fit, are only tested.
- **Higher.** An attempt is picked for this line exactly when some trial on an imagined pole is good
  for a greater height than the best. It's one of those trials, and none of them does better by the
  same order.
- **Shown.** Each shown attempt is a listed trial that fits one of the choices, and no listed trial
  that fits that choice did better. Every choice has one, none is shown twice, and the picture gets
  one panel for each. That they're in the order given is only tested.
- **Why.** An attempt has a reason exactly when it's missed, and it's the first that holds of riding
  the pole, going over untouched, and touching the bar by the rule for a clearance. The last reason
  is given if none of those holds.
- **The energy table.** Each row after the run-up has the five amounts of a single step, each in its
  own column. Which steps those are, the rounding, the run-up's figures and the peak are only
  tested.
- **The drawn bar.** The picture never decides to knock down a cleared bar, and always does for one
  that's missed by 10 cm or less, missed though the whole body passed over, or said to be touched.
  Any bar that isn't cleared is falling by the time that the pole is found to touch it. Finding that
  touch, when else a bar falls, what other bars do, including a near miss by an attempt with no
  height, and drawing the fall are only tested.

The proofs about the best, too soft, too stiff, higher and shown stop at the choice. That the
report's summary, its accounts and the picture's captions give those choices and agree with the
listing, and that the chart fits every pole, is only tested, by reading back the output of drawn
command lines.

### Checked as it runs
At every step of every attempt, the energy of speed, bend and height is no more than the run-up plus
the stated muscle work, and with the losses and the unused work it adds up to just that. The
tolerance is 0.1%, and the report gives it in joules, beside the largest error. If the check fails,
the program stops and gives no results. That it never fails is only tested. So is that a row of an
energy table still adds up once it's rounded, which can move its sum by up to 2.5 J more.

### Only tested
- That check uses the model's own figures. Tests work out the speed, bend and height energy again
  from the postures alone, for attempts drawn from the whole of each range, and check both the
  figures and the rule against them.
- Drawn attempts' verdicts are checked against a second version of the hand's geometry, and their
  heights against the round limbs, a round bar and the pole as it's drawn. So are bars of all
  heights, for vaults that only just get across, and for ones that land partly before the bar.
- The rest of the physics is checked against the exact elastica, free flight, and the conservation
  of angular momentum.
- The rest of the report and the picture is checked on examples.
