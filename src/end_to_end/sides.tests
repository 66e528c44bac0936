// Which poles are called too soft and too stiff, which are passed over, and what an empty side
// says.
import server/scenarios
import ../helpers/runs { expect_report, output_of }
import ../main { with_tool }

test "no pole is imagined if the rack has one that fails on each side" with scenarios {
  expect_report(
    "-w 35 -s 5 -b 1.80 2.60/20 2.60/60 2.60/200",
    [("2.60/20", 28), ("2.60/60", 28), ("2.60/200", 28)],
    """
      pole      cleared  missed  stalled  overbent  highest  at grip
      2.60/20         0      14       14         0        -        -
      2.60/60         0      28        0         0     0.82     2.60
      2.60/200        0      28        0         0        -        -

      84 combinations tested. Weight 35 kg, speed 5 m/s, bar 1.80 m.
      Best: 2.60/60, grip 2.60 m, swing at 0.0 s, release at 0.8 s: missed, good for 0.82 m.
      Too soft: 2.60/20, with the same grip and timing: missed, and would at any height.
      Too stiff: 2.60/200, with the same grip and timing: missed, and would at any height.
      Energy: 438 J from the run-up and up to 350 J from muscles. Tolerance 0.787 J, largest error 0.008 J.
      """,
  )
}

test "a stiffer pole that's ridden into the bar at the release is too stiff" with scenarios {
  expect_report(
    "-w 35 -s 5 -b 1.80 2.60/100",
    [("2.60/100", 28), ("2.60/70*", 28), ("2.60/150*", 28)],
    """
      pole      cleared  missed  stalled  overbent  highest  at grip
      2.60/100        0      28        0         0     0.94     2.60

      84 combinations tested. Weight 35 kg, speed 5 m/s, bar 1.80 m.
      Best: 2.60/100, grip 2.60 m, swing at 0.0 s, release at 0.8 s: missed, good for 0.94 m.
      Too soft: 2.60/70 (not in the rack), with the same grip and timing: missed, good for 0.86 m.
      Too stiff: 2.60/150 (not in the rack), with the same grip and timing: missed, and would at any height.
      A pole that's listed with * isn't in the rack, and was only tried for comparison.
      Energy: 438 J from the run-up and up to 350 J from muscles. Tolerance 0.787 J, largest error 0.012 J.
      """,
  )
}

test "a stiffer pole that goes higher is reported, and the next one is too stiff" with scenarios {
  expect_report(
    "-w 35 -s 5 -b 1.80 2.60/70",
    [("2.60/70", 28), ("2.60/49*", 28), ("2.60/105*", 28), ("2.60/157*", 28)],
    """
      pole     cleared  missed  stalled  overbent  highest  at grip
      2.60/70        0      28        0         0     0.86     2.60

      112 combinations tested. Weight 35 kg, speed 5 m/s, bar 1.80 m.
      Best: 2.60/70, grip 2.60 m, swing at 0.0 s, release at 0.8 s: missed, good for 0.86 m.
      Too soft: 2.60/49 (not in the rack), with the same grip and timing: missed, good for 0.74 m.
      Too stiff: 2.60/157 (not in the rack), with the same grip and timing: missed, and would at any height.
      Higher, but not in the rack: 2.60/105, grip 2.60 m, swing at 0.0 s, release at 0.8 s: missed, good for 0.95 m.
      A pole that's listed with * isn't in the rack, and was only tried for comparison.
      Energy: 438 J from the run-up and up to 350 J from muscles. Tolerance 0.787 J, largest error 0.015 J.
      """,
  )
}

test "a softer pole that goes higher is reported, and the next one is too soft" with scenarios {
  expect_report(
    "-w 35 -s 4.8 -b 1.80 2.60/80",
    [("2.60/80", 28), ("2.60/56*", 28), ("2.60/39*", 28), ("2.60/120*", 28)],
    """
      pole     cleared  missed  stalled  overbent  highest  at grip
      2.60/80        0      28        0         0        -        -

      112 combinations tested. Weight 35 kg, speed 4.8 m/s, bar 1.80 m.
      Best: 2.60/80, grip 2.60 m, swing at 0.0 s, release at 0.8 s: missed, and would at any height.
      Too soft: 2.60/39 (not in the rack), with the same grip and timing: missed, and would at any height.
      Too stiff: 2.60/120 (not in the rack), with the same grip and timing: missed, and would at any height.
      Higher, but not in the rack: 2.60/56, grip 2.60 m, swing at 0.0 s, release at 0.8 s: missed, good for 0.82 m.
      A pole that's listed with * isn't in the rack, and was only tried for comparison.
      Energy: 403 J from the run-up and up to 350 J from muscles. Tolerance 0.753 J, largest error 0.016 J.
      """,
  )
}

test "poles that clear a bar which the best misses are passed over, and the best clearance is given"
    with scenarios {
  expect_report(
    "-w 65 -s 5.2 -b 1.87 2.99/83",
    [
      ("2.99/83", 112),
      ("2.99/58*", 112),
      ("2.99/40*", 112),
      ("2.99/124*", 112),
      ("2.99/186*", 112),
      ("2.99/279*", 112),
      ("2.99/418*", 112),
    ],
    """
      pole     cleared  missed  stalled  overbent  highest  at grip
      2.99/83        0     112        0         0     2.54     2.90

      784 combinations tested. Weight 65 kg, speed 5.2 m/s, bar 1.87 m.
      Best: 2.99/83, grip 2.90 m, swing at 0.1 s, release at 1.0 s: missed, good for 2.54 m.
      Too soft: 2.99/40 (not in the rack), with the same grip and timing: overbent.
      Too stiff: no fair example was found.
      Clears the bar, but not in the rack: 2.99/124, grip 2.80 m, swing at 0.0 s, release at 1.2 s: cleared, good for 2.25 m.
      A pole that's listed with * isn't in the rack, and was only tried for comparison.
      Energy: 879 J from the run-up and up to 650 J from muscles. Tolerance 1.529 J, largest error 0.046 J.
      """,
  )
}

test "a pole that clears a bar which the best misses is passed over, even with far less height"
    with scenarios {
  expect_report(
    "-w 46 -s 4.3 -b 1.48 2.86/50",
    [
      ("2.86/50", 84),
      ("2.86/35*", 84),
      ("2.86/75*", 84),
      ("2.86/112*", 84),
      ("2.86/168*", 84),
      ("2.86/252*", 84),
      ("2.86/378*", 84),
    ],
    """
      pole     cleared  missed  stalled  overbent  highest  at grip
      2.86/50        0      77        7         0     2.36     2.80

      588 combinations tested. Weight 46 kg, speed 4.3 m/s, bar 1.48 m.
      Best: 2.86/50, grip 2.80 m, swing at 0.1 s, release at 1.1 s: missed, good for 2.36 m.
      Too soft: 2.86/35 (not in the rack), with the same grip and timing: overbent.
      Too stiff: no fair example was found.
      Clears the bar, but not in the rack: 2.86/252, grip 2.70 m, swing at 0.0 s, release at 1.4 s: cleared, good for 1.71 m.
      A pole that's listed with * isn't in the rack, and was only tried for comparison.
      Energy: 425 J from the run-up and up to 460 J from muscles. Tolerance 0.885 J, largest error 0.033 J.
      """,
  )
}

test "a stiffer pole of the rack that overbends isn't too stiff" with scenarios {
  expect_report(
    "-w 100 -s 3.7 -b 1.8 10ft/90lb 10ft/110lb",
    [
      ("10ft/90lb", 140),
      ("10ft/110lb", 140),
      ("3.05/28*", 140),
      ("3.05/61*", 140),
      ("3.05/91*", 140),
      ("3.05/136*", 140),
      ("3.05/204*", 140),
      ("3.05/306*", 140),
      ("3.05/459*", 140),
    ],
    """
      pole        cleared  missed  stalled  overbent  highest  at grip
      10ft/90lb         0       0       87        53        -        -
      10ft/110lb        0       0       56        84        -        -

      1,260 combinations tested. Weight 100 kg, speed 3.7 m/s, bar 1.80 m.
      Best: 10ft/90lb, grip 2.60 m, swing at 0.0 s, release at 1.4 s: stalled short of the bar.
      Too soft: 3.05/28 (not in the rack), with the same grip and timing: stalled short of the bar.
      Too stiff: no fair example was found. A stiffer pole was good for a greater height.
      Higher, but not in the rack: 3.05/306, grip 2.60 m, swing at 0.0 s, release at 1.4 s: missed, good for 1.19 m.
      A pole that's listed with * isn't in the rack, and was only tried for comparison.
      Energy: 684 J from the run-up and up to 1000 J from muscles. Tolerance 1.685 J, largest error 0.083 J.
      """,
  )
}

test "an imagined stiffer pole that overbends isn't too stiff" with scenarios {
  expect_report(
    "-w 94 -s 3.5 -b 1.3 10ft/70lb",
    [
      ("10ft/70lb", 140),
      ("3.05/22*", 140),
      ("3.05/47*", 140),
      ("3.05/70*", 140),
      ("3.05/105*", 140),
      ("3.05/157*", 140),
      ("3.05/235*", 140),
      ("3.05/352*", 140),
    ],
    """
      pole       cleared  missed  stalled  overbent  highest  at grip
      10ft/70lb        0       0       97        43        -        -

      1,120 combinations tested. Weight 94 kg, speed 3.5 m/s, bar 1.30 m.
      Best: 10ft/70lb, grip 2.60 m, swing at 0.0 s, release at 0.8 s: stalled short of the bar.
      Too soft: 3.05/22 (not in the rack), with the same grip and timing: stalled short of the bar.
      Too stiff: no fair example was found. A stiffer pole was good for a greater height.
      Higher, but not in the rack: 3.05/70, grip 2.60 m, swing at 0.0 s, release at 0.8 s: missed, good for 0.95 m.
      A pole that's listed with * isn't in the rack, and was only tried for comparison.
      Energy: 576 J from the run-up and up to 940 J from muscles. Tolerance 1.516 J, largest error 0.092 J.
      """,
  )
}

test "a side stays empty if the ratings run out before a pole can be shown" with scenarios {
  expect_report(
    "-w 35 -s 4.2 -b 1.80 2.60/100",
    [("2.60/100", 28), ("2.60/70*", 28), ("2.60/150*", 28), ("2.60/225*", 28), ("2.60/337*", 28)],
    """
      pole      cleared  missed  stalled  overbent  highest  at grip
      2.60/100        0      28        0         0     1.12     2.60

      140 combinations tested. Weight 35 kg, speed 4.2 m/s, bar 1.80 m.
      Best: 2.60/100, grip 2.60 m, swing at 0.0 s, release at 0.9 s: missed, good for 1.12 m.
      Too soft: 2.60/70 (not in the rack), with the same grip and timing: missed, good for 1.03 m.
      Too stiff: no fair example was found. A stiffer pole was good for a greater height.
      Higher, but not in the rack: 2.60/337, grip 2.60 m, swing at 0.0 s, release at 0.9 s: missed, good for 1.17 m.
      A pole that's listed with * isn't in the rack, and was only tried for comparison.
      Energy: 309 J from the run-up and up to 350 J from muscles. Tolerance 0.659 J, largest error 0.014 J.
      """,
  )
}

test "an empty side says that a pole there went higher, though it misses the bar" with scenarios {
  expect_report(
    "-w 65 -s 5.2 -b 1.87 2.99/58 2.99/83",
    [
      ("2.99/58", 112),
      ("2.99/83", 112),
      ("2.99/40*", 112),
      ("2.99/87*", 112),
      ("2.99/130*", 112),
      ("2.99/195*", 112),
      ("2.99/292*", 112),
      ("2.99/438*", 112),
    ],
    """
      pole     cleared  missed  stalled  overbent  highest  at grip
      2.99/58        4     108        0         0     1.94     2.90
      2.99/83        0     112        0         0     2.54     2.90

      896 combinations tested. Weight 65 kg, speed 5.2 m/s, bar 1.87 m.
      Best: 2.99/58, grip 2.90 m, swing at 0.0 s, release at 1.0 s: cleared, good for 1.94 m.
      Too soft: 2.99/40 (not in the rack), with the same grip and timing: overbent.
      Too stiff: no fair example was found. A stiffer pole was good for a greater height.
      Higher, but not in the rack: 2.99/130, grip 2.80 m, swing at 0.0 s, release at 1.2 s: cleared, good for 2.22 m.
      A pole that's listed with * isn't in the rack, and was only tried for comparison.
      Energy: 879 J from the run-up and up to 650 J from muscles. Tolerance 1.529 J, largest error 0.052 J.
      """,
  )
}

test "the soft side can say that a softer pole went higher" with scenarios {
  with_tool(() => {
    expect output_of("-w 20 -s 5 -b 2 6.50/7 --show 3.00/22").after("Too soft")
      == "no fair example was found. A softer pole was good for a greater height."
  })
}

test "a too-stiff pole can clear the bar at the best one's height, and lose only on the tie-break"
    with scenarios {
  expect_report(
    "-w 36 -s 4.9 -b 1.50 2.74/149",
    [("2.74/149", 56), ("2.74/104*", 56), ("2.74/72*", 56), ("2.74/223*", 56), ("2.74/334*", 56)],
    """
      pole      cleared  missed  stalled  overbent  highest  at grip
      2.74/149        1      55        0         0     1.52     2.70

      280 combinations tested. Weight 36 kg, speed 4.9 m/s, bar 1.50 m.
      Best: 2.74/149, grip 2.70 m, swing at 0.0 s, release at 0.8 s: cleared, good for 1.52 m.
      Too soft: 2.74/72 (not in the rack), with the same grip and timing: missed, good for 1.36 m.
      Too stiff: 2.74/334 (not in the rack), with the same grip and timing: cleared, good for 1.52 m.
      Higher, but not in the rack: 2.74/223, grip 2.70 m, swing at 0.0 s, release at 0.8 s: cleared, good for 1.53 m.
      A pole that's listed with * isn't in the rack, and was only tried for comparison.
      Energy: 432 J from the run-up and up to 360 J from muscles. Tolerance 0.792 J, largest error 0.014 J.
      """,
  )
}

test "both sides can be empty, and only the one with a higher pole says so" with scenarios {
  expect_report(
    "-w 27 -s 6 -b 1.53 2.61/7 --show 2.61/7",
    [
      ("2.61/7", 28),
      ("2.61/10*", 28),
      ("2.61/15*", 28),
      ("2.61/22*", 28),
      ("2.61/33*", 28),
      ("2.61/49*", 28),
      ("2.61/73*", 28),
      ("2.61/109*", 28),
      ("2.61/163*", 28),
      ("2.61/244*", 28),
      ("2.61/366*", 28),
    ],
    """
      pole    cleared  missed  stalled  overbent  highest  at grip
      2.61/7        0       0       28         0        -        -

      308 combinations tested. Weight 27 kg, speed 6 m/s, bar 1.53 m.
      Best: 2.61/7, grip 2.60 m, swing at 0.0 s, release at 0.8 s: stalled short of the bar.
      Too soft: no fair example was found.
      Too stiff: no fair example was found. A stiffer pole was good for a greater height.
      Higher, but not in the rack: 2.61/366, grip 2.60 m, swing at 0.0 s, release at 0.8 s: missed, good for 0.84 m.
      A pole that's listed with * isn't in the rack, and was only tried for comparison.
      Energy: 486 J from the run-up and up to 270 J from muscles. Tolerance 0.756 J, largest error 0.008 J.

      Shown: 2.61/7, grip 2.60 m, swing at 0.0 s, release at 0.8 s: stalled short of the bar.
      Peak: center of mass 1.33 m high, 0.45 m before the bar.
      moment         time  speed  bend  height  muscle  lost
      run-up            -    486     0       0     270     0
      take-off      0.000    439     0       0     270    47
      deepest bend  0.260    440    45      59     164    47
      highest       0.260    440    45      59     164    47
      """,
  )
}

test "a softer pole that went higher is mentioned, though it's too short for the best one's grip"
    with scenarios {
  expect_report(
    "-w 20 -s 4.5 -b 2 5.00/7 --show 2.80/22",
    [("5.00/7", 700), ("2.80/22*", 84), ("5.00/10*", 700)],
    """
      pole    cleared  missed  stalled  overbent  highest  at grip
      5.00/7        4      97       64       535     2.24     2.90

      1,484 combinations tested. Weight 20 kg, speed 4.5 m/s, bar 2.00 m.
      Best: 5.00/7, grip 2.90 m, swing at 0.2 s, release at 0.9 s: cleared, good for 2.24 m.
      Too soft: no fair example was found. A softer pole was good for a greater height.
      Too stiff: 5.00/10 (not in the rack), with the same grip and timing: stalled short of the bar.
      Higher, but not in the rack: 2.80/22, grip 2.80 m, swing at 0.0 s, release at 1.1 s: cleared, good for 2.25 m.
      A pole that's listed with * isn't in the rack, and was only tried for comparison.
      Energy: 202 J from the run-up and up to 200 J from muscles. Tolerance 0.403 J, largest error 0.028 J.

      Shown: 2.80/22 (not in the rack), grip 2.80 m, swing at 0.0 s, release at 1.1 s: cleared, good for 2.25 m.
      Let go: at 0.698 s, when the pole had straightened.
      Peak: center of mass 2.71 m high, 0.22 m before the bar.
      moment         time  speed  bend  height  muscle  lost
      run-up            -    202     0       0     200     0
      take-off      0.000    183     0       0     200    20
      deepest bend  0.468     94   140     137       0    31
      highest       0.966     34     0     315       0    54
      """,
  )
}
