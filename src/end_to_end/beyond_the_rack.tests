// The "Higher" and "Clears the bar" lines, which give attempts on imagined poles.
import server/scenarios { read_file, run_command }
import ../helpers/runs { expect_report }
import ../main { with_tool }

test "an imagined pole can clear a bar that the rack misses" with scenarios {
  expect_report(
    "-w 39 -s 4.9 -b 2.40 3.05/53",
    [("3.05/53", 140), ("3.05/37*", 140), ("3.05/25*", 140), ("3.05/79*", 140)],
    """
      pole     cleared  missed  stalled  overbent  highest  at grip
      3.05/53        0     103       37         0     2.04     2.80

      560 combinations tested. Weight 39 kg, speed 4.9 m/s, bar 2.40 m.
      Best: 3.05/53, grip 2.80 m, swing at 0.0 s, release at 1.3 s: missed, good for 2.04 m.
      Too soft: 3.05/25 (not in the rack), with the same grip and timing: missed, and would at any height.
      Too stiff: 3.05/79 (not in the rack), with the same grip and timing: missed, and would at any height.
      Higher, but not in the rack: 3.05/37, grip 2.90 m, swing at 0.0 s, release at 1.1 s: cleared, good for 2.50 m.
      A pole that's listed with * isn't in the rack, and was only tried for comparison.
      Energy: 468 J from the run-up and up to 390 J from muscles. Tolerance 0.858 J, largest error 0.036 J.
      """,
  )
}

test "there's no line about a higher pole if no imagined one goes higher" with scenarios {
  expect_report(
    "-w 35 -s 5 -b 1.80 2.60/130",
    [("2.60/130", 28), ("2.60/91*", 28), ("2.60/195*", 28)],
    """
      pole      cleared  missed  stalled  overbent  highest  at grip
      2.60/130        0      28        0         0     0.96     2.60

      84 combinations tested. Weight 35 kg, speed 5 m/s, bar 1.80 m.
      Best: 2.60/130, grip 2.60 m, swing at 0.0 s, release at 0.8 s: missed, good for 0.96 m.
      Too soft: 2.60/91 (not in the rack), with the same grip and timing: missed, good for 0.93 m.
      Too stiff: 2.60/195 (not in the rack), with the same grip and timing: missed, and would at any height.
      A pole that's listed with * isn't in the rack, and was only tried for comparison.
      Energy: 438 J from the run-up and up to 350 J from muscles. Tolerance 0.787 J, largest error 0.008 J.
      """,
  )
}

test "a softer pole isn't higher if its bow spoils the bars that the body goes over"
    with scenarios {
  expect_report(
    "-w 55 -s 3.4 -b 1.80 2.70/60",
    [("2.70/60", 56), ("2.70/42*", 56), ("2.70/90*", 56)],
    """
      pole     cleared  missed  stalled  overbent  highest  at grip
      2.70/60        0      23       33         0     0.75     2.60

      168 combinations tested. Weight 55 kg, speed 3.4 m/s, bar 1.80 m.
      Best: 2.70/60, grip 2.60 m, swing at 0.1 s, release at 0.8 s: missed, good for 0.75 m.
      Too soft: 2.70/42 (not in the rack), with the same grip and timing: overbent.
      Too stiff: 2.70/90 (not in the rack), with the same grip and timing: stalled short of the bar.
      A pole that's listed with * isn't in the rack, and was only tried for comparison.
      Energy: 318 J from the run-up and up to 550 J from muscles. Tolerance 0.868 J, largest error 0.032 J.
      """,
  )
}

test "the Higher line gives an attempt that clears the bar before a higher one that misses it"
    with scenarios {
  expect_report(
    "-w 53 -s 5.2 -b 1.80 2.90/46 2.90/52",
    [("2.90/46", 112), ("2.90/52", 112), ("2.90/78*", 112), ("2.90/117*", 112), ("2.90/175*", 112)],
    """
      pole     cleared  missed  stalled  overbent  highest  at grip
      2.90/46        0     112        0         0        -        -
      2.90/52        7     105        0         0     2.06     2.90

      560 combinations tested. Weight 53 kg, speed 5.2 m/s, bar 1.80 m.
      Best: 2.90/52, grip 2.90 m, swing at 0.0 s, release at 0.9 s: cleared, good for 2.06 m.
      Too soft: 2.90/46, with the same grip and timing: missed, and would at any height.
      Too stiff: 2.90/175 (not in the rack), with the same grip and timing: stalled short of the bar.
      Higher, but not in the rack: 2.90/78, grip 2.90 m, swing at 0.1 s, release at 0.9 s: cleared, good for 2.70 m.
      A pole that's listed with * isn't in the rack, and was only tried for comparison.
      Energy: 717 J from the run-up and up to 530 J from muscles. Tolerance 1.247 J, largest error 0.052 J.
      """,
  )
}

test "the report and the picture give the same line about a higher pole" with scenarios {
  (arguments, count, higher) = each(
    (
      "-w 61 -s 7.5 -b 3.74 3.80/53",
      "2,548",
      "3.80/79, grip 3.50 m, swing at 0.1 s, release at 0.9 s: cleared, good for 3.89 m.",
    ),
    (
      "-w 65 -s 8 -b 4.20 4.20/100",
      "1,904",
      "4.20/70, grip 3.80 m, swing at 0.1 s, release at 0.8 s: cleared, good for 4.41 m.",
    ),
  )

  with_tool(() => {
    printed = run_command(arguments).stdout
    expect printed.contains("\n{count} combinations tested.")
    expect printed.contains("\nHigher, but not in the rack: {higher}\n")
    expect read_file("vault.svg") is some(svg)
      and svg.contains(">Higher, but not in the rack: {higher}<")
  })
}

test "a pole that --show names can have the Higher line, beside another that clears the bar"
    with scenarios {
  expect_report(
    "-w 65 -s 5.2 -b 1.87 2.99/83 --show 2.99/84",
    [
      ("2.99/83", 112),
      ("2.99/84*", 112),
      ("2.99/58*", 112),
      ("2.99/40*", 112),
      ("2.99/124*", 112),
      ("2.99/186*", 112),
      ("2.99/279*", 112),
      ("2.99/418*", 112),
    ],
    """
      pole     cleared  missed  stalled  overbent  highest  at grip
      2.99/83        0     112        0         0     2.54     2.90

      896 combinations tested. Weight 65 kg, speed 5.2 m/s, bar 1.87 m.
      Best: 2.99/83, grip 2.90 m, swing at 0.1 s, release at 1.0 s: missed, good for 2.54 m.
      Too soft: 2.99/40 (not in the rack), with the same grip and timing: overbent.
      Too stiff: no fair example was found. A stiffer pole was good for a greater height.
      Higher, but not in the rack: 2.99/84, grip 2.90 m, swing at 0.1 s, release at 1.0 s: missed, good for 2.58 m.
      Clears the bar, but not in the rack: 2.99/124, grip 2.80 m, swing at 0.0 s, release at 1.2 s: cleared, good for 2.25 m.
      A pole that's listed with * isn't in the rack, and was only tried for comparison.
      Energy: 879 J from the run-up and up to 650 J from muscles. Tolerance 1.529 J, largest error 0.046 J.

      Shown: 2.99/84 (not in the rack), grip 2.90 m, swing at 0.1 s, release at 1.0 s: missed, good for 2.58 m.
      Why: she touched the bar.
      Let go: at 0.614 s, when the pole had straightened.
      Peak: center of mass 3.08 m high, 0.13 m beyond the bar.
      moment         time  speed  bend  height  muscle  lost
      run-up            -    879     0       0     650     0
      take-off      0.000    789     0       0     650    90
      deepest bend  0.426    551   415     459       0   104
      highest       0.980    126     0    1263       0   140
      """,
  )
}

test "the best clearance isn't given twice if it's the higher attempt" with scenarios {
  expect_report(
    "-w 65 -s 5.2 -b 1.87 2.99/83 --show 2.99/90",
    [
      ("2.99/83", 112),
      ("2.99/90*", 112),
      ("2.99/58*", 112),
      ("2.99/40*", 112),
      ("2.99/124*", 112),
      ("2.99/186*", 112),
      ("2.99/279*", 112),
      ("2.99/418*", 112),
    ],
    """
      pole     cleared  missed  stalled  overbent  highest  at grip
      2.99/83        0     112        0         0     2.54     2.90

      896 combinations tested. Weight 65 kg, speed 5.2 m/s, bar 1.87 m.
      Best: 2.99/83, grip 2.90 m, swing at 0.1 s, release at 1.0 s: missed, good for 2.54 m.
      Too soft: 2.99/40 (not in the rack), with the same grip and timing: overbent.
      Too stiff: no fair example was found. A stiffer pole was good for a greater height.
      Higher, but not in the rack: 2.99/90, grip 2.90 m, swing at 0.1 s, release at 0.9 s: cleared, good for 2.70 m.
      A pole that's listed with * isn't in the rack, and was only tried for comparison.
      Energy: 879 J from the run-up and up to 650 J from muscles. Tolerance 1.529 J, largest error 0.046 J.

      Shown: 2.99/90 (not in the rack), grip 2.90 m, swing at 0.1 s, release at 0.9 s: cleared, good for 2.70 m.
      Let go: at 0.580 s, when the pole had straightened.
      Peak: center of mass 3.12 m high, 0.03 m before the bar.
      moment         time  speed  bend  height  muscle  lost
      run-up            -    879     0       0     650     0
      take-off      0.000    784     0       0     650    95
      deepest bend  0.412    567   390     463       0   108
      highest       0.964    105     0    1288       0   136
      """,
  )
}
