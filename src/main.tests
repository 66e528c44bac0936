// These tests run the real main on a simulated machine.
import server/scenarios { read_file, run_command }
import ./helpers/drawing { captions, cards, pieces }
import ./helpers/draws { LowBar, Named, Novice, ShortPole }
import ./helpers/runs { Line, expect_report, output_of, saved_picture }
import ./helpers/search_model { first_best, searched_on }
import ./rack { Kilograms, Meters, Pole }
import ./vault { Attempt }

pub fn with_tool(scene: fn()) { scenarios.run(main, autostart: false, files: [], scene) }

test "a bad command line is refused, with the reason" with scenarios {
  (arguments, reason) = each(
    ("-w 65 -s 8 -b 4", "pole"),
    ("-w 65 -s 8 -b 4 14/140", "LENGTH/RATING"),
    ("-w 46 -s 5.5 -b 2.00 8ft6in/100lb", "POLE has to be"),
    ("-w 65 -s 8 -b 4.20 14ft/63.5", "POLE has to be"),
    ("-w 65 -s 8 -b 4.20 13ft12in/140lb", "POLE has to be"),
    ("-w 19 -s 8 -b 4 4/65", "20 to 200 kg"),
    ("-w nan -s 8 -b 4 4/65", "has to be a number"),
    ("-w 65 -s 0 -b 4 4/65", "1 to 13 m/s"),
    ("-w 65 -s 8 -b 11 4/65", "1 to 10 m"),
    ("-w 65 -s 8 -b 4 -m -1 4/65", "0 to 10,000 J"),
    ("-w 65 -s 8 4/65", "--bar is needed"),
    ("-w 46 -s 5.5 -b 2.00 2.90/55 3.20/55 --show 2.90/55,2.91", "--show has to be POLE"),
    ("-w 46 -s 5.5 -b 2.00 2.90/55 --show 2.90/55,2.90,0.1", "--show has to be POLE"),
    ("-w 48 -s 5.6 -b 2.50 10ft/120lb --show 10ft/120lb,3.06", "--show has to be POLE"),
    ("-w 46 -s 5.5 -b 2.00 2.90/55 --show", "--show needs a value"),
    (
      "-w 46 -s 5.5 -b 2.00 2.90/55 --show 2.90/55,2.60 --show 2.90/55,2.70 --show 2.90/55,2.80 --show 2.90/55,2.90",
      "--show: can be given at most three times",
    ),
  )

  with_tool(() => {
    run = run_command(arguments)
    expect run.exit_code == 2 and run.stdout == ""
    expect run.stderr.contains(reason)
  })
}

test "the picture is saved as vault.svg, or where --out says" with scenarios {
  (option, path) = each(("", "vault.svg"), ("--out lesson.svg", "lesson.svg"))
  with_tool(() => {
    expect run_command("-w 50 -s 6 -b 2 2.70/50 {option}").exit_code == 0
    expect read_file("{path}") is some(svg)
      and svg.starts_with("<svg")
      and svg.ends_with("</svg>\n")
  })
}

test "a picture that can't be saved is an error" with scenarios {
  with_tool(() => {
    run = run_command("-w 50 -s 6 -b 2 2.70/50 --out nowhere/vault.svg")
    expect run.exit_code == 3 and run.stderr.contains("the picture wasn't saved")
  })
}

test "a named time is searched on every pole, can be the best, and gives every time two decimals"
    with scenarios {
  with_tool(() => {
    printed = run_command("-w 44 -s 4.8 -b 2.05 3.20/34 --show 3.20/34,2.90,0,0.85").stdout
    expect printed.contains("\n3.20/34   3.20   0.00     0.80   35%       -  overbent\n")
    expect printed.contains("\n3.20/51*  2.60   0.30     0.85 ")
    expect printed.contains("\n672 combinations tested.")
    technique = "grip 2.90 m, swing at 0.00 s, release at 0.85 s"
    expect printed.contains("\nBest: 3.20/34, {technique}: cleared, good for 2.28 m.\n")
    expect read_file("vault.svg") is some(svg) and svg.contains(">{technique}<")
  })
}

test "three grips on one pole are shown in the order given" with scenarios {
  expect_report(
    "-w 65 -s 8 -b 4.20 4.20/70 --show 4.20/70,3.30 --show 4.20/70,3.80 --show 4.20/70,4.00",
    [("4.20/70", 476), ("4.20/49*", 476), ("4.20/105*", 476)],
    """
      pole     cleared  missed  stalled  overbent  highest  at grip
      4.20/70        2     406       53        15     4.41     3.80

      1,428 combinations tested. Weight 65 kg, speed 8 m/s, bar 4.20 m.
      Best: 4.20/70, grip 3.80 m, swing at 0.1 s, release at 0.8 s: cleared, good for 4.41 m.
      Too soft: 4.20/49 (not in the rack), with the same grip and timing: overbent.
      Too stiff: 4.20/105 (not in the rack), with the same grip and timing: stalled short of the bar.
      A pole that's listed with * isn't in the rack, and was only tried for comparison.
      Energy: 2080 J from the run-up and up to 650 J from muscles. Tolerance 2.730 J, largest error 0.119 J.

      Shown: 4.20/70, grip 3.30 m, swing at 0.0 s, release at 0.8 s: missed, good for 3.62 m.
      Why: she touched the bar.
      Let go: at 0.452 s, when the pole had straightened.
      Peak: center of mass 4.26 m high, 0.50 m beyond the bar.
      moment         time  speed  bend  height  muscle  lost
      run-up            -   2080     0       0     650     0
      take-off      0.000   1779     0       0     650   301
      deepest bend  0.302   1289   385     626       0   430
      highest       0.994    236     0    2014       0   480

      Shown: 4.20/70, grip 3.80 m, swing at 0.1 s, release at 0.8 s: cleared, good for 4.41 m.
      Let go: at 0.768 s, when the pole had straightened.
      Peak: center of mass 4.72 m high, 0.12 m before the bar.
      moment         time  speed  bend  height  muscle  lost
      run-up            -   2080     0       0     650     0
      take-off      0.000   1872     0       0     650   208
      deepest bend  0.444    668  1057     689      29   287
      highest       1.266    112     0    2308       0   311

      Shown: 4.20/70, grip 4.00 m, swing at 0.2 s, release at 1.1 s: missed, good for 2.24 m.
      Why: she touched the bar.
      Let go: at 0.964 s, when the pole had straightened.
      Peak: center of mass 4.76 m high, 0.46 m before the bar.
      moment         time  speed  bend  height  muscle  lost
      run-up            -   2080     0       0     650     0
      take-off      0.000   1877     0       0     650   203
      deepest bend  0.510    402   973     678     367   311
      highest       1.412     56     0    2331       0   343
      """,
  )
}

test "a named grip can give the best" with scenarios {
  expect_report(
    "-w 48 -s 5.6 -b 2.75 2.90/54 3.05/54 --show 3.05/54,3.05",
    [("2.90/54", 112), ("3.05/54", 168), ("3.05/37*", 168), ("3.05/81*", 168)],
    """
      pole     cleared  missed  stalled  overbent  highest  at grip
      2.90/54        0     112        0         0     1.63     2.90
      3.05/54        2     166        0         0     2.78     3.05

      616 combinations tested. Weight 48 kg, speed 5.6 m/s, bar 2.75 m.
      Best: 3.05/54, grip 3.05 m, swing at 0.0 s, release at 1.1 s: cleared, good for 2.78 m.
      Too soft: 3.05/37 (not in the rack), with the same grip and timing: overbent.
      Too stiff: 3.05/81 (not in the rack), with the same grip and timing: stalled short of the bar.
      A pole that's listed with * isn't in the rack, and was only tried for comparison.
      Energy: 753 J from the run-up and up to 480 J from muscles. Tolerance 1.233 J, largest error 0.046 J.

      Shown: 3.05/54, grip 3.05 m, swing at 0.0 s, release at 1.1 s: cleared, good for 2.78 m.
      Let go: at 0.702 s, when the pole had straightened.
      Peak: center of mass 3.05 m high, 0.14 m before the bar.
      moment         time  speed  bend  height  muscle  lost
      run-up            -    753     0       0     480     0
      take-off      0.000    679     0       0     480    73
      deepest bend  0.458    291   426     386       0   130
      highest       1.010    111     0     919       0   202
      """,
  )
}

test "a named release is shown with two decimals" with scenarios {
  expect_report(
    "-w 44 -s 4.8 -b 2.05 3.20/34 --show 3.20/34,2.90,0,0.85",
    [("3.20/34", 224), ("3.20/23*", 224), ("3.20/51*", 224)],
    """
      pole     cleared  missed  stalled  overbent  highest  at grip
      3.20/34        7     137        1        79     2.28     2.90

      672 combinations tested. Weight 44 kg, speed 4.8 m/s, bar 2.05 m.
      Best: 3.20/34, grip 2.90 m, swing at 0.00 s, release at 0.85 s: cleared, good for 2.28 m.
      Too soft: 3.20/23 (not in the rack), with the same grip and timing: overbent.
      Too stiff: 3.20/51 (not in the rack), with the same grip and timing: stalled short of the bar.
      A pole that's listed with * isn't in the rack, and was only tried for comparison.
      Energy: 507 J from the run-up and up to 440 J from muscles. Tolerance 0.947 J, largest error 0.034 J.

      Shown: 3.20/34, grip 2.90 m, swing at 0.00 s, release at 0.85 s: cleared, good for 2.28 m.
      Let go: at 0.832 s, when the pole had straightened.
      Peak: center of mass 2.59 m high, 0.04 m before the bar.
      moment         time  speed  bend  height  muscle  lost
      run-up            -    507     0       0     440     0
      take-off      0.000    457     0       0     440    49
      deepest bend  0.526    138   434     301       0    73
      highest       1.040    149     0     641       0   156
      """,
  )
}

test "each way of failing has its own account" with scenarios {
  expect_report(
    "-w 44 -s 4.8 -b 2.05 3.20/34 --show 3.20/34,3.00,0.1,1.2 --show 3.20/34,3.2,0,1.4 --show 3.20/34,2.6,0.3,1.4",
    [("3.20/34", 196), ("3.20/23*", 196), ("3.20/51*", 196)],
    """
      pole     cleared  missed  stalled  overbent  highest  at grip
      3.20/34        6     122        1        67     2.26     2.90

      588 combinations tested. Weight 44 kg, speed 4.8 m/s, bar 2.05 m.
      Best: 3.20/34, grip 2.90 m, swing at 0.0 s, release at 0.9 s: cleared, good for 2.26 m.
      Too soft: 3.20/23 (not in the rack), with the same grip and timing: overbent.
      Too stiff: 3.20/51 (not in the rack), with the same grip and timing: stalled short of the bar.
      A pole that's listed with * isn't in the rack, and was only tried for comparison.
      Energy: 507 J from the run-up and up to 440 J from muscles. Tolerance 0.947 J, largest error 0.034 J.

      Shown: 3.20/34, grip 3.00 m, swing at 0.1 s, release at 1.2 s: missed, and would at any height.
      Why: she got over, but the bent pole reached the bar.
      Peak: center of mass 2.76 m high, 0.45 m beyond the bar.
      moment         time  speed  bend  height  muscle  lost
      run-up            -    507     0       0     440     0
      take-off      0.000    457     0       0     440    49
      deepest bend  0.620    107   478     253      37    72
      highest       1.384    105     0     718       0   124

      Shown: 3.20/34, grip 3.20 m, swing at 0.0 s, release at 1.4 s: overbent.
      Peak: center of mass 1.46 m high, 1.37 m before the bar.
      moment         time  speed  bend  height  muscle  lost
      run-up            -    507     0       0     440     0
      take-off      0.000    457     0       0     440    49
      deepest bend  0.490    151   465     155      44   133
      highest       0.490    151   465     155      44   133

      Shown: 3.20/34, grip 2.60 m, swing at 0.3 s, release at 1.4 s: missed, and would at any height.
      Why: she rode the bent pole as far as the bar.
      Let go: at 0.566 s, when the pole had straightened.
      Peak: center of mass 1.55 m high, 0.77 m beyond the bar.
      moment         time  speed  bend  height  muscle  lost
      run-up            -    507     0       0     440     0
      take-off      0.000    457     0       0     440    49
      deepest bend  0.430    356    51     132     355    52
      highest       0.642    439     0     195     255    58
      """,
  )
}

test "a named pole is marked as not in the rack, and a repeated attempt is shown once"
    with scenarios {
  expect_report(
    "-w 46 -s 5.5 -b 3.20 2.90/55 --show 2.90/62 --show 2.90/55,2.70,0,0.8 --show 2.9/62,2.9",
    [("2.90/55", 112), ("2.90/62*", 112), ("2.90/38*", 112), ("2.90/82*", 112)],
    """
      pole     cleared  missed  stalled  overbent  highest  at grip
      2.90/55        0     112        0         0     2.48     2.90

      448 combinations tested. Weight 46 kg, speed 5.5 m/s, bar 3.20 m.
      Best: 2.90/55, grip 2.90 m, swing at 0.0 s, release at 0.8 s: missed, good for 2.48 m.
      Too soft: 2.90/38 (not in the rack), with the same grip and timing: missed, and would at any height.
      Too stiff: 2.90/82 (not in the rack), with the same grip and timing: missed, and would at any height.
      Higher, but not in the rack: 2.90/62, grip 2.90 m, swing at 0.0 s, release at 0.8 s: missed, good for 2.79 m.
      A pole that's listed with * isn't in the rack, and was only tried for comparison.
      Energy: 696 J from the run-up and up to 460 J from muscles. Tolerance 1.156 J, largest error 0.045 J.

      Shown: 2.90/62 (not in the rack), grip 2.90 m, swing at 0.0 s, release at 0.8 s: missed, good for 2.79 m.
      Why: she touched the bar.
      Let go: at 0.548 s, when the pole had straightened.
      Peak: center of mass 3.14 m high, 0.00 m beyond the bar.
      moment         time  speed  bend  height  muscle  lost
      run-up            -    696     0       0     460     0
      take-off      0.000    626     0       0     460    70
      deepest bend  0.382    416   251     362       0   126
      highest       0.920     92     0     921       0   143

      Shown: 2.90/55, grip 2.70 m, swing at 0.0 s, release at 0.8 s: missed, good for 0.93 m.
      Why: not all of her got over the bar.
      Let go: at 0.456 s, when the pole had straightened.
      Peak: center of mass 2.81 m high, 1.00 m beyond the bar.
      moment         time  speed  bend  height  muscle  lost
      run-up            -    696     0       0     460     0
      take-off      0.000    626     0       0     460    69
      deepest bend  0.246    710   135     210       9    92
      highest       0.806    277     0     771       0   108
      """,
  )
}

test "an account says when she let go, if that's before the release" with scenarios {
  expect_report(
    "-w 81 -s 9.4 -b 4.18 4.99/74 --show 4.99/74",
    [("4.99/74", 672), ("4.99/51*", 672), ("4.99/111*", 672), ("4.99/166*", 672)],
    """
      pole     cleared  missed  stalled  overbent  highest  at grip
      4.99/74        1     551        0       120     4.18     4.00

      2,688 combinations tested. Weight 81 kg, speed 9.4 m/s, bar 4.18 m.
      Best: 4.99/74, grip 4.00 m, swing at 0.0 s, release at 1.4 s: cleared, good for 4.18 m.
      Too soft: 4.99/51 (not in the rack), with the same grip and timing: missed, and would at any height.
      Too stiff: 4.99/166 (not in the rack), with the same grip and timing: stalled short of the bar.
      Higher, but not in the rack: 4.99/111, grip 3.80 m, swing at 0.1 s, release at 0.8 s: cleared, good for 4.71 m.
      A pole that's listed with * isn't in the rack, and was only tried for comparison.
      Energy: 3579 J from the run-up and up to 810 J from muscles. Tolerance 4.389 J, largest error 0.185 J.

      Shown: 4.99/74, grip 4.00 m, swing at 0.0 s, release at 1.4 s: cleared, good for 4.18 m.
      Let go: at 0.682 s, when the pole had straightened.
      Peak: center of mass 5.29 m high, 0.98 m beyond the bar.
      moment         time  speed  bend  height  muscle  lost
      run-up            -   3579     0       0     810     0
      take-off      0.000   3136     0       0     810   443
      deepest bend  0.382   1368  1230     927     208   655
      highest       1.254    330     0    3331       6   722
      """,
  )
}

test "labeled poles are sorted by their metric figures, and named by their labels" with scenarios {
  expect_report(
    "-w 48 -s 5.6 -b 2.50 10ft6in/150lb 10ft/80lb 10ft/120lb",
    [("10ft/80lb", 140), ("10ft/120lb", 140), ("10ft6in/150lb", 196)],
    """
      pole           cleared  missed  stalled  overbent  highest  at grip
      10ft/80lb            0     133        0         7        -        -
      10ft/120lb           7     133        0         0     2.74     3.00
      10ft6in/150lb        3     141       52         0     2.73     3.10

      476 combinations tested. Weight 48 kg, speed 5.6 m/s, bar 2.50 m.
      Best: 10ft/120lb, grip 3.00 m, swing at 0.0 s, release at 0.9 s: cleared, good for 2.74 m.
      Too soft: 10ft/80lb, with the same grip and timing: overbent.
      Too stiff: 10ft6in/150lb, with the same grip and timing: stalled short of the bar.
      Energy: 753 J from the run-up and up to 480 J from muscles. Tolerance 1.233 J, largest error 0.059 J.
      """,
  )
}

test "poles that are imagined from a labeled one are in metric" with scenarios {
  expect_report(
    "-w 46 -s 5.5 -b 2.00 9ft6in/120lb",
    [("9ft6in/120lb", 112), ("2.90/38*", 112), ("2.90/81*", 112)],
    """
      pole          cleared  missed  stalled  overbent  highest  at grip
      9ft6in/120lb        4     108        0         0     2.31     2.90

      336 combinations tested. Weight 46 kg, speed 5.5 m/s, bar 2.00 m.
      Best: 9ft6in/120lb, grip 2.90 m, swing at 0.0 s, release at 1.0 s: cleared, good for 2.31 m.
      Too soft: 2.90/38 (not in the rack), with the same grip and timing: missed, and would at any height.
      Too stiff: 2.90/81 (not in the rack), with the same grip and timing: missed, and would at any height.
      A pole that's listed with * isn't in the rack, and was only tried for comparison.
      Energy: 696 J from the run-up and up to 460 J from muscles. Tolerance 1.156 J, largest error 0.038 J.
      """,
  )
}

test "a labeled pole can be gripped at its rounded length, beside a metric one" with scenarios {
  expect_report(
    "-w 50 -s 5.8 -b 2.60 10ft0in/130lb 3.05/58 10ft5in/110lb --show 10ft5in/110lb,3.18",
    [("10ft5in/110lb", 196), ("3.05/58", 140), ("10ft/130lb", 140), ("3.05/88*", 140)],
    """
      pole           cleared  missed  stalled  overbent  highest  at grip
      10ft5in/110lb        4     185        7         0     2.64     3.18
      3.05/58              2     131        7         0     2.69     3.00
      10ft/130lb           3     130        7         0     2.73     3.00

      616 combinations tested. Weight 50 kg, speed 5.8 m/s, bar 2.60 m.
      Best: 10ft/130lb, grip 3.00 m, swing at 0.0 s, release at 0.9 s: cleared, good for 2.73 m.
      Too soft: 10ft5in/110lb, with the same grip and timing: missed, good for 2.40 m.
      Too stiff: 3.05/88 (not in the rack), with the same grip and timing: stalled short of the bar.
      A pole that's listed with * isn't in the rack, and was only tried for comparison.
      Energy: 841 J from the run-up and up to 500 J from muscles. Tolerance 1.341 J, largest error 0.063 J.

      Shown: 10ft5in/110lb, grip 3.18 m, swing at 0.0 s, release at 1.1 s: cleared, good for 2.64 m.
      Let go: at 0.830 s, when the pole had straightened.
      Peak: center of mass 2.96 m high, 0.12 m before the bar.
      moment         time  speed  bend  height  muscle  lost
      run-up            -    841     0       0     500     0
      take-off      0.000    759     0       0     500    82
      deepest bend  0.508    219   557     397       0   169
      highest       1.084    144     0     910       0   287
      """,
  )
}

test "a labeled pole outside the rack keeps its label" with scenarios {
  expect_report(
    "-w 46 -s 5.5 -b 2.60 8ft7in/120lb --show 10ft/115lb --show 8ft7in/120lb,2.62,0.1,0.9",
    [
      ("8ft7in/120lb", 56),
      ("10ft/115lb*", 168),
      ("2.62/38*", 56),
      ("2.62/81*", 56),
      ("2.62/121*", 56),
      ("2.62/181*", 56),
      ("2.62/271*", 56),
      ("2.62/406*", 56),
    ],
    """
      pole          cleared  missed  stalled  overbent  highest  at grip
      8ft7in/120lb        0      56        0         0        -        -

      560 combinations tested. Weight 46 kg, speed 5.5 m/s, bar 2.60 m.
      Best: 8ft7in/120lb, grip 2.62 m, swing at 0.0 s, release at 0.8 s: missed, and would at any height.
      Too soft: 2.62/38 (not in the rack), with the same grip and timing: missed, and would at any height.
      Too stiff: no fair example was found. A stiffer pole was good for a greater height.
      Higher, but not in the rack: 10ft/115lb, grip 3.00 m, swing at 0.0 s, release at 1.1 s: cleared, good for 2.80 m.
      A pole that's listed with * isn't in the rack, and was only tried for comparison.
      Energy: 696 J from the run-up and up to 460 J from muscles. Tolerance 1.156 J, largest error 0.039 J.

      Shown: 10ft/115lb (not in the rack), grip 3.00 m, swing at 0.0 s, release at 1.1 s: cleared, good for 2.80 m.
      Let go: at 0.664 s, when the pole had straightened.
      Peak: center of mass 3.06 m high, 0.13 m before the bar.
      moment         time  speed  bend  height  muscle  lost
      run-up            -    696     0       0     460     0
      take-off      0.000    628     0       0     460    68
      deepest bend  0.442    306   368     367       0   115
      highest       0.988     95     0     885       0   176

      Shown: 8ft7in/120lb, grip 2.62 m, swing at 0.1 s, release at 0.9 s: missed, and would at any height.
      Why: she rode the bent pole as far as the bar.
      Let go: at 0.492 s, when the pole had straightened.
      Peak: center of mass 2.08 m high, 1.53 m beyond the bar.
      moment         time  speed  bend  height  muscle  lost
      run-up            -    696     0       0     460     0
      take-off      0.000    628     0       0     460    68
      deepest bend  0.340    683   118     209      76    69
      highest       0.702    643     0     443       0    70
      """,
  )
}

test "the chart makes room if a pole of the rack has a label" with scenarios {
  (poles, left, width, bar_x) = each(
    ("9ft6in/120lb", "140", "570", "633.5"),
    ("2.90/54.4 --show 9ft6in/120lb", "140", "570", "633.5"),
    ("2.90/54.4 --show 9ft6in/75lb", "110", "600", "629.5"),
  )

  with_tool(() => {
    expect run_command("-w 46 -s 5.5 -b 2.00 2.60/5 {poles}").exit_code == 0
    svg = saved_picture()
    expect svg.contains(" x='{left}' y='14'>clears no bar<")

    // 2.31 m fills what's left, and the 2 m bar is drawn to that scale.
    expect svg.contains("<rect class='cleared' x='{left}' width='{width}' ")
    expect svg.contains("<path class='bar-level' d='M{bar_x} ")
    expect svg.contains(" x='720' y='14'>2.31 m, ")
  })
}

test "a pole that's given in both forms is tested once, and goes by its label" with scenarios {
  both = each(
    "9ft6in/120lb 2.90/54.4 --show 9ft6in/120lb",
    "2.90/54.4 09ft06in/120lb --show 2.90/54.4",
    "9ft6in/120lb --show 2.90/54.4",
    "2.90/54.4 --show 9ft6in/120lb",
    "2.90/54.4 --show 2.90/54.4 --show 9ft6in/120lb",
  )

  with_tool(() => {
    expected = run_command("-w 46 -s 5.5 -b 2.00 9ft6in/120lb --show 9ft6in/120lb").stdout
    expect expected.contains("\n336 combinations") and expected.contains("\nShown: 9ft6in/120lb, ")
    svg = read_file("vault.svg")
    expect run_command("-w 46 -s 5.5 -b 2.00 {both}").stdout == expected
    expect read_file("vault.svg") == svg
  })
}

test "a labeled pole that would have been imagined is listed once, by its label" with scenarios {
  with_tool(() => {
    expect run_command("-w 46 -s 5.5 -b 2.00 2.90/49").stdout.count("\n2.90/34* ") == 112
    printed = run_command("-w 46 -s 5.5 -b 2.00 2.90/49 --show 9ft6in/75lb").stdout
    expect printed.count("\n9ft6in/75lb* ") == 112 and not printed.contains("2.90/34")
  })
}

test "the help and a bad pole's message give both forms" with scenarios {
  arguments =
    each("--help", "-w 65 -s 8 -b 4 13.5ft/135lb", "-w 65 -s 8 -b 4 4/65 --show 14ft/63.5")
  with_tool(() => {
    run = run_command(arguments)
    said = run.stdout + run.stderr
    expect said.contains("kilograms") and said.contains("14ft/140lb or 13ft6in/135lb")
  })
}

test "the picture names a pole by its label" with scenarios {
  with_tool(() => {
    expect run_command("-w 48 -s 5.6 -b 2.50 10ft6in/150lb 3.05/36.3 10ft/120lb").exit_code == 0
    svg = saved_picture()
    for (title, pole) in [
      ("Too soft", "3.05/36.3"),
      ("Best", "10ft/120lb"),
      ("Too stiff", "10ft6in/150lb"),
    ] {
      expect svg.contains(">{title}: {pole}<") and svg.contains(">{pole}<")
    }
  })
}

// A --show, on a pole of the rack or another, that names more or less of an attempt.
type Detail = pole | grip | timing
data Show { other_pole: ShortPole?, named: Named, detail: Detail }
type Shows = List<Show> where 1 <= it.size <= 3

fn Show.attempt(self, rack_pole: Pole) -> Attempt { @named.on(@other_pole?.pole() else rack_pole) }

// Returns the pole, the grip, the swing and the release, as far as they're named.
fn named_parts(attempt: Attempt, detail: Detail) -> Text {
  (swing, release) =
    (F64(attempt.timing.swing_ms) / 1000.0, F64(attempt.timing.release_ms) / 1000.0)
  match detail {
    :pole => "{attempt.pole}"
    :grip => "{attempt.pole},{attempt.grip}"
    :timing => "{attempt.pole},{attempt.grip},{swing},{release}"
  }
}

// Checks that a listed line, its account and its panel all say the same.
fn expect_shown(line: Line, account: Str, panel: Str) {
  name = line.pole_name()
  (first, some(rest)) = account.cut('\n') else panic("there's more than a line")
  expect first == "Shown: {name}, {line.technique()}: {line.fate()}."
  titles = rest.cut_text("moment").0.lines().map(remark => remark.cut(':').0).join(", ")
  why = if line.outcome == "missed" { "Why, " } else { "" }
  expect titles == "{why}Peak" or titles == "{why}Let go, Peak"

  said = captions(panel).join(" ") + " "
  (remarks, some(rows)) = rest.cut_text("moment") else panic("there's a table")
  expect said.starts_with("{name} {line.fate()} {line.technique()} {remarks.replace("\n", " ")}")
  expect said.contains("moment {rows.words().list().join(" ")} ")
}

test "any choices are searched in their places, and each shows the best line that fits it" (
  novice: Novice,
  bar_height: LowBar,
  drawn: ShortPole,
  shows: Shows,
) with scenarios {
  set_time_limit(120s)
  vaulter = novice.vaulter()
  rack_pole = drawn.pole()
  asked = shows.map(show => (show.attempt(rack_pole), show.detail))
  var arguments = "{novice.arguments()} -b {bar_height} {rack_pole}"
  for (attempt, detail) in asked { arguments.add(" --show {named_parts(attempt, detail)}") }

  with_tool(() => {
    output = output_of(arguments)
    lines = output.lines

    grips = asked.filter(given => given.1 != :pole).map(given => given.0.grip)
    timings = asked.filter(given => given.1 == :timing).map(given => given.0.timing)
    var poles = Set.of([rack_pole])
    poles.extend(asked.map(given => given.0.pole))
    poles.extend(lines.map(line => line.attempt.pole))
    expect lines.map(line => line.attempt)
      == poles.keys().flat_map(pole => searched_on(pole, grips, timings))
    needs_two = lines.any(
      line => line.attempt.timing.swing_ms % 100 + line.attempt.timing.release_ms % 100 > 0
    )
    for line in lines {
      expect line.is_imagined == (line.attempt.pole != rack_pole)
      expect line.swing.size == line.release.size
        and line.swing.size == (if needs_two { 4 } else { 3 })
    }

    var expected = List<Line>()
    for (attempt, detail) in asked {
      fitting =
        lines.filter(line => named_parts(line.attempt, detail) == named_parts(attempt, detail))
      expected.push_unique(first_best(fitting, vaulter, bar_height))
    }

    // The last card is the chart.
    panels = cards(output.svg)
    expect output.accounts.size == expected.size and panels.size == expected.size + 1
    for i, line in expected { expect_shown(line, output.accounts[i], panels[i]) }
  })
}

// These are 8ft7in to 9ft8in, which have few grips.
type ShortInches = Int where 103 <= it <= 116
type SchoolPounds = Int where 30 <= it <= 290
data ShortLabel { inches: ShortInches, pounds: SchoolPounds }

fn ShortLabel.written(self) -> Text {
  "{@inches / 12}ft{@inches % 12}in/{@pounds}lb".replace("ft0in", "ft")
}

fn ShortLabel.in_metric(self) -> Text {
  length = Meters.units((@inches * 254 + 50) / 100)
  rating = Kilograms.units((@pounds * 45_359_237 + 5_000_000) / 10_000_000)
  "{Pole { length, rating }}"
}

// Returns the report and the picture as words, with each of the poles renamed. The chart's bars are
// left out, since they move to make room for labels.
fn output_words(arguments: Str, names: Map<Text, Text>) -> List<Text> {
  run = run_command(arguments)
  expect run.exit_code == 0 and run.stderr == ""
  svg = saved_picture()
  (panels, some(chart)) = svg.cut_text("softest first") else panic("there's a chart")
  chart_words = (captions(chart) + pieces(chart, "<title>", "<")).join(" ")

  var spaced = "{run.stdout} {panels} {chart_words}"
  for mark in ["<", ">", ",", "*"] { spaced = spaced.replace(mark, " {mark} ") }
  spaced.words().map(word => copy (names.get(word) else word))
}

test "any labels give the output of their metric figures, with only the names changed" (
  novice: Novice,
  bar_height: LowBar,
  first: ShortLabel,
  second: ShortLabel,
  shown: ShortLabel?,
) with scenarios {
  set_time_limit(120s)
  var labeled = "{novice.arguments()} -b {bar_height}", metric = copy labeled
  var names = Map<Text, Text>()
  for (option, drawn) in [("", some(first)), ("", some(second)), ("--show", shown)] {
    pole = drawn else continue
    labeled.add(" {option} {pole.written()}")
    metric.add(" {option} {pole.in_metric()}")
    names[pole.in_metric()] = pole.written()
  }

  with_tool(() => {
    expect output_words(labeled, Map()) == output_words(metric, names)
  })
}
