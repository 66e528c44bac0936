// What the report says of each shown attempt.
import server/scenarios
import ../helpers/runs { expect_report }

test "each way of failing has its own account" with scenarios {
  expect_report(
    "-w 44 -s 4.8 -b 2.05 3.20/34 --show 3.20/34,3.00,0.1,1.2 --show 3.20/34,3.2,0,1.4 --show 3.20/34,2.6,0.3,1.4",
    [("3.20/34", 196), ("3.20/23*", 196), ("3.20/51*", 196)],
    """
      pole     cleared  missed  stalled  overbent  highest  at grip
      3.20/34        6     122        1        67     2.26     2.90

      588 combinations tested. Weight 44 kg, speed 4.8 m/s, bar 2.05 m.
      Best: 3.20/34, grip 2.90 m, swing at 0.0 s, release at 0.9 s: cleared, good for 2.26 m.
      Too soft: 3.20/23 (not in the rack), with the same grip and timing: overbent.
      Too stiff: 3.20/51 (not in the rack), with the same grip and timing: stalled short of the bar.
      A pole that's listed with * isn't in the rack, and was only tried for comparison.
      Energy: 507 J from the run-up and up to 440 J from muscles. Tolerance 0.947 J, largest error 0.034 J.

      Shown: 3.20/34, grip 3.00 m, swing at 0.1 s, release at 1.2 s: missed, and would at any height.
      Why: she got over, but the bent pole reached the bar.
      Peak: center of mass 2.76 m high, 0.45 m beyond the bar.
      moment         time  speed  bend  height  muscle  lost
      run-up            -    507     0       0     440     0
      take-off      0.000    457     0       0     440    49
      deepest bend  0.620    107   478     253      37    72
      highest       1.384    105     0     718       0   124

      Shown: 3.20/34, grip 3.20 m, swing at 0.0 s, release at 1.4 s: overbent.
      Peak: center of mass 1.46 m high, 1.37 m before the bar.
      moment         time  speed  bend  height  muscle  lost
      run-up            -    507     0       0     440     0
      take-off      0.000    457     0       0     440    49
      deepest bend  0.490    151   465     155      44   133
      highest       0.490    151   465     155      44   133

      Shown: 3.20/34, grip 2.60 m, swing at 0.3 s, release at 1.4 s: missed, and would at any height.
      Why: she rode the bent pole as far as the bar.
      Let go: at 0.566 s, when the pole had straightened.
      Peak: center of mass 1.55 m high, 0.77 m beyond the bar.
      moment         time  speed  bend  height  muscle  lost
      run-up            -    507     0       0     440     0
      take-off      0.000    457     0       0     440    49
      deepest bend  0.430    356    51     132     355    52
      highest       0.642    439     0     195     255    58
      """,
  )
}

test "an account says when she let go, if that's before the release" with scenarios {
  expect_report(
    "-w 81 -s 9.4 -b 4.18 4.99/74 --show 4.99/74",
    [("4.99/74", 672), ("4.99/51*", 672), ("4.99/111*", 672), ("4.99/166*", 672)],
    """
      pole     cleared  missed  stalled  overbent  highest  at grip
      4.99/74        1     551        0       120     4.18     4.00

      2,688 combinations tested. Weight 81 kg, speed 9.4 m/s, bar 4.18 m.
      Best: 4.99/74, grip 4.00 m, swing at 0.0 s, release at 1.4 s: cleared, good for 4.18 m.
      Too soft: 4.99/51 (not in the rack), with the same grip and timing: missed, and would at any height.
      Too stiff: 4.99/166 (not in the rack), with the same grip and timing: stalled short of the bar.
      Higher, but not in the rack: 4.99/111, grip 3.80 m, swing at 0.1 s, release at 0.8 s: cleared, good for 4.71 m.
      A pole that's listed with * isn't in the rack, and was only tried for comparison.
      Energy: 3579 J from the run-up and up to 810 J from muscles. Tolerance 4.389 J, largest error 0.185 J.

      Shown: 4.99/74, grip 4.00 m, swing at 0.0 s, release at 1.4 s: cleared, good for 4.18 m.
      Let go: at 0.682 s, when the pole had straightened.
      Peak: center of mass 5.29 m high, 0.98 m beyond the bar.
      moment         time  speed  bend  height  muscle  lost
      run-up            -   3579     0       0     810     0
      take-off      0.000   3136     0       0     810   443
      deepest bend  0.382   1368  1230     927     208   655
      highest       1.254    330     0    3331       6   722
      """,
  )
}

test "she can ride the pole as far as the bar without letting go early, and peak before it"
    with scenarios {
  expect_report(
    "-w 52 -s 4.5 -b 1.8 3.02/66 --show 3.02/66,2.70,0,1.4",
    [
      ("3.02/66", 140),
      ("3.02/46*", 140),
      ("3.02/32*", 140),
      ("3.02/99*", 140),
      ("3.02/148*", 140),
      ("3.02/222*", 140),
      ("3.02/333*", 140),
      ("3.02/499*", 140),
    ],
    """
      pole     cleared  missed  stalled  overbent  highest  at grip
      3.02/66        0      77       63         0     1.34     2.70

      1,120 combinations tested. Weight 52 kg, speed 4.5 m/s, bar 1.80 m.
      Best: 3.02/66, grip 2.70 m, swing at 0.0 s, release at 1.1 s: missed, good for 1.34 m.
      Too soft: 3.02/32 (not in the rack), with the same grip and timing: missed, and would at any height.
      Too stiff: no fair example was found. A stiffer pole was good for a greater height.
      Higher, but not in the rack: 3.02/46, grip 2.80 m, swing at 0.0 s, release at 0.9 s: cleared, good for 2.37 m.
      A pole that's listed with * isn't in the rack, and was only tried for comparison.
      Energy: 526 J from the run-up and up to 520 J from muscles. Tolerance 1.046 J, largest error 0.040 J.

      Shown: 3.02/66, grip 2.70 m, swing at 0.0 s, release at 1.4 s: missed, and would at any height.
      Why: she rode the bent pole as far as the bar.
      Peak: center of mass 2.77 m high, 0.06 m before the bar.
      moment         time  speed  bend  height  muscle  lost
      run-up            -    526     0       0     520     0
      take-off      0.000    471     0       0     520    55
      deepest bend  0.332    514   152     296       5    79
      highest       0.834     85     0     852       0   109
      """,
  )
}
