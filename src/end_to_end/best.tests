// Which attempt is the best.
import server/scenarios { run_command }
import ../helpers/runs { expect_report }
import ../main { with_tool }

test "an attempt that clears the bar is better than a higher one that misses it" with scenarios {
  expect_report(
    "-w 46 -s 5.5 -b 2.00 2.90/55",
    [("2.90/55", 112), ("2.90/38*", 112), ("2.90/82*", 112)],
    """
      pole     cleared  missed  stalled  overbent  highest  at grip
      2.90/55        5     107        0         0     2.42     2.90

      336 combinations tested. Weight 46 kg, speed 5.5 m/s, bar 2.00 m.
      Best: 2.90/55, grip 2.90 m, swing at 0.0 s, release at 0.9 s: cleared, good for 2.42 m.
      Too soft: 2.90/38 (not in the rack), with the same grip and timing: missed, and would at any height.
      Too stiff: 2.90/82 (not in the rack), with the same grip and timing: missed, and would at any height.
      A pole that's listed with * isn't in the rack, and was only tried for comparison.
      Energy: 696 J from the run-up and up to 460 J from muscles. Tolerance 1.156 J, largest error 0.038 J.
      """,
  )
}

test "the highest attempt is the best if it clears the bar" with scenarios {
  expect_report(
    "-w 46 -s 5.5 -b 2.45 2.90/55",
    [("2.90/55", 112), ("2.90/38*", 112), ("2.90/82*", 112)],
    """
      pole     cleared  missed  stalled  overbent  highest  at grip
      2.90/55        1     111        0         0     2.48     2.90

      336 combinations tested. Weight 46 kg, speed 5.5 m/s, bar 2.45 m.
      Best: 2.90/55, grip 2.90 m, swing at 0.0 s, release at 0.8 s: cleared, good for 2.48 m.
      Too soft: 2.90/38 (not in the rack), with the same grip and timing: missed, and would at any height.
      Too stiff: 2.90/82 (not in the rack), with the same grip and timing: missed, and would at any height.
      A pole that's listed with * isn't in the rack, and was only tried for comparison.
      Energy: 696 J from the run-up and up to 460 J from muscles. Tolerance 1.156 J, largest error 0.038 J.
      """,
  )
}

test "a pole of the rack that goes higher but misses isn't the best, too soft or higher"
    with scenarios {
  expect_report(
    "-w 50 -s 4.8 -b 2.00 2.80/59 2.80/65",
    [("2.80/59", 84), ("2.80/65", 84), ("2.80/45*", 84), ("2.80/97*", 84)],
    """
      pole     cleared  missed  stalled  overbent  highest  at grip
      2.80/59        0      84        0         0     2.51     2.80
      2.80/65        1      83        0         0     2.31     2.80

      336 combinations tested. Weight 50 kg, speed 4.8 m/s, bar 2.00 m.
      Best: 2.80/65, grip 2.80 m, swing at 0.0 s, release at 0.8 s: cleared, good for 2.31 m.
      Too soft: 2.80/45 (not in the rack), with the same grip and timing: missed, and would at any height.
      Too stiff: 2.80/97 (not in the rack), with the same grip and timing: stalled short of the bar.
      A pole that's listed with * isn't in the rack, and was only tried for comparison.
      Energy: 576 J from the run-up and up to 500 J from muscles. Tolerance 1.076 J, largest error 0.040 J.
      """,
  )
}

test "the best can be a vault in which a foot swings under the bar" with scenarios {
  with_tool(() => {
    printed = run_command("-w 43 -s 5.6 -b 2.35 3.30/36").stdout
    expect printed.contains("\n3.30/36   3.10    0.0      0.9   32%    2.38  cleared\n")
    expect printed.contains(
      "\nBest: 3.30/36, grip 3.10 m, swing at 0.0 s, release at 0.8 s: cleared, good for 2.41 m.\n"
    )
  })
}

test "the best can be a vault that lands partly before the bar" with scenarios {
  expect_report(
    "-w 66 -s 7.1 -b 3.70 3.80/64",
    [("3.80/64", 364), ("3.80/44*", 364), ("3.80/96*", 364)],
    """
      pole     cleared  missed  stalled  overbent  highest  at grip
      3.80/64        1     322       22        19     3.72     3.80

      1,092 combinations tested. Weight 66 kg, speed 7.1 m/s, bar 3.70 m.
      Best: 3.80/64, grip 3.80 m, swing at 0.1 s, release at 1.4 s: cleared, good for 3.72 m.
      Too soft: 3.80/44 (not in the rack), with the same grip and timing: overbent.
      Too stiff: 3.80/96 (not in the rack), with the same grip and timing: stalled short of the bar.
      A pole that's listed with * isn't in the rack, and was only tried for comparison.
      Energy: 1664 J from the run-up and up to 660 J from muscles. Tolerance 2.324 J, largest error 0.092 J.
      """,
  )
}

test "an attempt whose bent pole goes through the bar isn't the best" with scenarios {
  expect_report(
    "-w 44 -s 4.8 -b 2.05 3.20/34",
    [("3.20/34", 196), ("3.20/23*", 196), ("3.20/51*", 196)],
    """
      pole     cleared  missed  stalled  overbent  highest  at grip
      3.20/34        6     122        1        67     2.26     2.90

      588 combinations tested. Weight 44 kg, speed 4.8 m/s, bar 2.05 m.
      Best: 3.20/34, grip 2.90 m, swing at 0.0 s, release at 0.9 s: cleared, good for 2.26 m.
      Too soft: 3.20/23 (not in the rack), with the same grip and timing: overbent.
      Too stiff: 3.20/51 (not in the rack), with the same grip and timing: stalled short of the bar.
      A pole that's listed with * isn't in the rack, and was only tried for comparison.
      Energy: 507 J from the run-up and up to 440 J from muscles. Tolerance 0.947 J, largest error 0.034 J.
      """,
  )
}

test "an attempt that's ridden into the bar at the release isn't the best" with scenarios {
  expect_report(
    "-w 48 -s 6.2 -b 1.85 3.20/39",
    [
      ("3.20/39", 196),
      ("3.20/27*", 196),
      ("3.20/58*", 196),
      ("3.20/87*", 196),
      ("3.20/130*", 196),
      ("3.20/195*", 196),
      ("3.20/292*", 196),
      ("3.20/438*", 196),
    ],
    """
      pole     cleared  missed  stalled  overbent  highest  at grip
      3.20/39        0     180        7         9     0.76     2.70

      1,568 combinations tested. Weight 48 kg, speed 6.2 m/s, bar 1.85 m.
      Best: 3.20/39, grip 2.70 m, swing at 0.0 s, release at 0.8 s: missed, good for 0.76 m.
      Too soft: 3.20/27 (not in the rack), with the same grip and timing: missed, and would at any height.
      Too stiff: no fair example was found. A stiffer pole was good for a greater height.
      Higher, but not in the rack: 3.20/58, grip 3.20 m, swing at 0.0 s, release at 1.2 s: cleared, good for 3.07 m.
      A pole that's listed with * isn't in the rack, and was only tried for comparison.
      Energy: 923 J from the run-up and up to 480 J from muscles. Tolerance 1.403 J, largest error 0.065 J.
      """,
  )
}
