// Poles that are given in feet and pounds.
import server/scenarios { read_file, run_command }
import ../helpers/drawing { captions, pieces }
import ../helpers/draws { LowBar, Novice }
import ../helpers/runs { expect_report, saved_picture }
import ../main { with_tool }
import ../rack { Kilograms, Meters, Pole }

test "labeled poles are sorted by their metric figures, and named by their labels" with scenarios {
  expect_report(
    "-w 48 -s 5.6 -b 2.50 10ft6in/150lb 10ft/80lb 10ft/120lb",
    [("10ft/80lb", 140), ("10ft/120lb", 140), ("10ft6in/150lb", 196)],
    """
      pole           cleared  missed  stalled  overbent  highest  at grip
      10ft/80lb            0     133        0         7        -        -
      10ft/120lb           7     133        0         0     2.74     3.00
      10ft6in/150lb        3     141       52         0     2.73     3.10

      476 combinations tested. Weight 48 kg, speed 5.6 m/s, bar 2.50 m.
      Best: 10ft/120lb, grip 3.00 m, swing at 0.0 s, release at 0.9 s: cleared, good for 2.74 m.
      Too soft: 10ft/80lb, with the same grip and timing: overbent.
      Too stiff: 10ft6in/150lb, with the same grip and timing: stalled short of the bar.
      Energy: 753 J from the run-up and up to 480 J from muscles. Tolerance 1.233 J, largest error 0.059 J.
      """,
  )
}

test "poles that are imagined from a labeled one are in metric" with scenarios {
  expect_report(
    "-w 46 -s 5.5 -b 2.00 9ft6in/120lb",
    [("9ft6in/120lb", 112), ("2.90/38*", 112), ("2.90/81*", 112)],
    """
      pole          cleared  missed  stalled  overbent  highest  at grip
      9ft6in/120lb        4     108        0         0     2.31     2.90

      336 combinations tested. Weight 46 kg, speed 5.5 m/s, bar 2.00 m.
      Best: 9ft6in/120lb, grip 2.90 m, swing at 0.0 s, release at 1.0 s: cleared, good for 2.31 m.
      Too soft: 2.90/38 (not in the rack), with the same grip and timing: missed, and would at any height.
      Too stiff: 2.90/81 (not in the rack), with the same grip and timing: missed, and would at any height.
      A pole that's listed with * isn't in the rack, and was only tried for comparison.
      Energy: 696 J from the run-up and up to 460 J from muscles. Tolerance 1.156 J, largest error 0.038 J.
      """,
  )
}

test "a labeled pole can be gripped at its rounded length, beside a metric one" with scenarios {
  expect_report(
    "-w 50 -s 5.8 -b 2.60 10ft0in/130lb 3.05/58 10ft5in/110lb --show 10ft5in/110lb,3.18",
    [("10ft5in/110lb", 196), ("3.05/58", 140), ("10ft/130lb", 140), ("3.05/88*", 140)],
    """
      pole           cleared  missed  stalled  overbent  highest  at grip
      10ft5in/110lb        4     185        7         0     2.64     3.18
      3.05/58              2     131        7         0     2.69     3.00
      10ft/130lb           3     130        7         0     2.73     3.00

      616 combinations tested. Weight 50 kg, speed 5.8 m/s, bar 2.60 m.
      Best: 10ft/130lb, grip 3.00 m, swing at 0.0 s, release at 0.9 s: cleared, good for 2.73 m.
      Too soft: 10ft5in/110lb, with the same grip and timing: missed, good for 2.40 m.
      Too stiff: 3.05/88 (not in the rack), with the same grip and timing: stalled short of the bar.
      A pole that's listed with * isn't in the rack, and was only tried for comparison.
      Energy: 841 J from the run-up and up to 500 J from muscles. Tolerance 1.341 J, largest error 0.063 J.

      Shown: 10ft5in/110lb, grip 3.18 m, swing at 0.0 s, release at 1.1 s: cleared, good for 2.64 m.
      Let go: at 0.830 s, when the pole had straightened.
      Peak: center of mass 2.96 m high, 0.12 m before the bar.
      moment         time  speed  bend  height  muscle  lost
      run-up            -    841     0       0     500     0
      take-off      0.000    759     0       0     500    82
      deepest bend  0.508    219   557     397       0   169
      highest       1.084    144     0     910       0   287
      """,
  )
}

test "a labeled pole outside the rack keeps its label" with scenarios {
  expect_report(
    "-w 46 -s 5.5 -b 2.60 8ft7in/120lb --show 10ft/115lb --show 8ft7in/120lb,2.62,0.1,0.9",
    [
      ("8ft7in/120lb", 56),
      ("10ft/115lb*", 168),
      ("2.62/38*", 56),
      ("2.62/81*", 56),
      ("2.62/121*", 56),
      ("2.62/181*", 56),
      ("2.62/271*", 56),
      ("2.62/406*", 56),
    ],
    """
      pole          cleared  missed  stalled  overbent  highest  at grip
      8ft7in/120lb        0      56        0         0        -        -

      560 combinations tested. Weight 46 kg, speed 5.5 m/s, bar 2.60 m.
      Best: 8ft7in/120lb, grip 2.62 m, swing at 0.0 s, release at 0.8 s: missed, and would at any height.
      Too soft: 2.62/38 (not in the rack), with the same grip and timing: missed, and would at any height.
      Too stiff: no fair example was found. A stiffer pole was good for a greater height.
      Higher, but not in the rack: 10ft/115lb, grip 3.00 m, swing at 0.0 s, release at 1.1 s: cleared, good for 2.80 m.
      A pole that's listed with * isn't in the rack, and was only tried for comparison.
      Energy: 696 J from the run-up and up to 460 J from muscles. Tolerance 1.156 J, largest error 0.039 J.

      Shown: 10ft/115lb (not in the rack), grip 3.00 m, swing at 0.0 s, release at 1.1 s: cleared, good for 2.80 m.
      Let go: at 0.664 s, when the pole had straightened.
      Peak: center of mass 3.06 m high, 0.13 m before the bar.
      moment         time  speed  bend  height  muscle  lost
      run-up            -    696     0       0     460     0
      take-off      0.000    628     0       0     460    68
      deepest bend  0.442    306   368     367       0   115
      highest       0.988     95     0     885       0   176

      Shown: 8ft7in/120lb, grip 2.62 m, swing at 0.1 s, release at 0.9 s: missed, and would at any height.
      Why: she rode the bent pole as far as the bar.
      Let go: at 0.492 s, when the pole had straightened.
      Peak: center of mass 2.08 m high, 1.53 m beyond the bar.
      moment         time  speed  bend  height  muscle  lost
      run-up            -    696     0       0     460     0
      take-off      0.000    628     0       0     460    68
      deepest bend  0.340    683   118     209      76    69
      highest       0.702    643     0     443       0    70
      """,
  )
}

test "a pole that's given in both forms is tested once, and goes by its label" with scenarios {
  both = each(
    "9ft6in/120lb 2.90/54.4 --show 9ft6in/120lb",
    "2.90/54.4 09ft06in/120lb --show 2.90/54.4",
    "9ft6in/120lb --show 2.90/54.4",
    "2.90/54.4 --show 9ft6in/120lb",
    "2.90/54.4 --show 2.90/54.4 --show 9ft6in/120lb",
  )

  with_tool(() => {
    expected = run_command("-w 46 -s 5.5 -b 2.00 9ft6in/120lb --show 9ft6in/120lb").stdout
    expect expected.contains("\n336 combinations") and expected.contains("\nShown: 9ft6in/120lb, ")
    svg = read_file("vault.svg")
    expect run_command("-w 46 -s 5.5 -b 2.00 {both}").stdout == expected
    expect read_file("vault.svg") == svg
  })
}

test "a label that's only given in --show names the rack's pole, without its leading zeros"
    with scenarios {
  expect_report(
    "-w 46 -s 5.5 -b 2.00 2.90/54.4 --show 09ft06in/120lb --show 2.90/150,2.90",
    [("9ft6in/120lb", 112), ("2.90/150*", 112), ("2.90/38*", 112)],
    """
      pole          cleared  missed  stalled  overbent  highest  at grip
      9ft6in/120lb        4     108        0         0     2.31     2.90

      336 combinations tested. Weight 46 kg, speed 5.5 m/s, bar 2.00 m.
      Best: 9ft6in/120lb, grip 2.90 m, swing at 0.0 s, release at 1.0 s: cleared, good for 2.31 m.
      Too soft: 2.90/38 (not in the rack), with the same grip and timing: missed, and would at any height.
      Too stiff: 2.90/150 (not in the rack), with the same grip and timing: missed, and would at any height.
      A pole that's listed with * isn't in the rack, and was only tried for comparison.
      Energy: 696 J from the run-up and up to 460 J from muscles. Tolerance 1.156 J, largest error 0.038 J.

      Shown: 9ft6in/120lb, grip 2.90 m, swing at 0.0 s, release at 1.0 s: cleared, good for 2.31 m.
      Let go: at 0.616 s, when the pole had straightened.
      Peak: center of mass 3.01 m high, 0.40 m beyond the bar.
      moment         time  speed  bend  height  muscle  lost
      run-up            -    696     0       0     460     0
      take-off      0.000    628     0       0     460    68
      deepest bend  0.420    388   300     361       0   107
      highest       0.944    147     0     862       0   146

      Shown: 2.90/150 (not in the rack), grip 2.90 m, swing at 0.0 s, release at 1.4 s: cleared, good for 2.19 m.
      Peak: center of mass 3.17 m high, 0.22 m before the bar.
      moment         time  speed  bend  height  muscle  lost
      run-up            -    696     0       0     460     0
      take-off      0.000    590     0       0     460   106
      deepest bend  0.284    596   115     288      17   140
      highest       0.914     61     0     936       0   159
      """,
  )
}

test "a labeled pole that would have been imagined is listed once, by its label" with scenarios {
  with_tool(() => {
    expect run_command("-w 46 -s 5.5 -b 2.00 2.90/49").stdout.count("\n2.90/34* ") == 112
    printed = run_command("-w 46 -s 5.5 -b 2.00 2.90/49 --show 9ft6in/75lb").stdout
    expect printed.count("\n9ft6in/75lb* ") == 112 and not printed.contains("2.90/34")
  })
}

test "the picture names a pole by its label" with scenarios {
  with_tool(() => {
    expect run_command("-w 48 -s 5.6 -b 2.50 10ft6in/150lb 3.05/36.3 10ft/120lb").exit_code == 0
    svg = saved_picture()
    for (title, pole) in [
      ("Too soft", "3.05/36.3"),
      ("Best", "10ft/120lb"),
      ("Too stiff", "10ft6in/150lb"),
    ] {
      expect svg.contains(">{title}: {pole}<") and svg.contains(">{pole}<")
    }
  })
}

test "the chart makes room if a pole of the rack has a label" with scenarios {
  (poles, left, width, bar_x) = each(
    ("9ft6in/120lb", "140", "570", "633.5"),
    ("2.90/54.4 --show 9ft6in/120lb", "140", "570", "633.5"),
    ("2.90/54.4 --show 9ft6in/75lb", "110", "600", "629.5"),
  )

  with_tool(() => {
    expect run_command("-w 46 -s 5.5 -b 2.00 2.60/5 {poles}").exit_code == 0
    svg = saved_picture()
    expect svg.contains(" x='{left}' y='14'>clears no bar<")

    // 2.31 m fills what's left, and the 2 m bar is drawn to that scale.
    expect svg.contains("<rect class='cleared' x='{left}' width='{width}' ")
    expect svg.contains("<path class='bar-level' d='M{bar_x} ")
    expect svg.contains(" x='720' y='14'>2.31 m, ")
  })
}

// These are 8ft7in to 9ft8in, which have few grips.
type ShortInches = Int where 103 <= it <= 116
type SchoolPounds = Int where 30 <= it <= 290
data ShortLabel { inches: ShortInches, pounds: SchoolPounds }

fn ShortLabel.written(self) -> Text {
  "{@inches / 12}ft{@inches % 12}in/{@pounds}lb".replace("ft0in", "ft")
}

fn ShortLabel.in_metric(self) -> Text {
  length = Meters.units((@inches * 254 + 50) / 100)
  rating = Kilograms.units((@pounds * 45_359_237 + 5_000_000) / 10_000_000)
  "{Pole { length, rating }}"
}

// Returns the report and the picture as words, with each of the poles renamed. The chart's bars are
// left out, since they move to make room for labels.
fn output_words(arguments: Str, names: Map<Text, Text>) -> List<Text> {
  run = run_command(arguments)
  expect run.exit_code == 0 and run.stderr == ""
  svg = saved_picture()
  (panels, some(chart)) = svg.cut_text("softest first") else panic("there's a chart")
  chart_words = (captions(chart) + pieces(chart, "<title>", "<")).join(" ")

  var spaced = "{run.stdout} {panels} {chart_words}"
  for mark in ["<", ">", ",", "*"] { spaced = spaced.replace(mark, " {mark} ") }
  spaced.words().map(word => copy (names.get(word) else word))
}

test "any labels give the output of their metric figures, with only the names changed" (
  novice: Novice,
  bar_height: LowBar,
  first: ShortLabel,
  second: ShortLabel,
  shown: ShortLabel?,
) with scenarios {
  set_time_limit(120s)
  var labeled = "{novice.arguments()} -b {bar_height}", metric = copy labeled
  var names = Map<Text, Text>()
  for (option, drawn) in [("", some(first)), ("", some(second)), ("--show", shown)] {
    pole = drawn else continue
    labeled.add(" {option} {pole.written()}")
    metric.add(" {option} {pole.in_metric()}")
    names[pole.in_metric()] = pole.written()
  }

  with_tool(() => {
    expect output_words(labeled, Map()) == output_words(metric, names)
  })
}
