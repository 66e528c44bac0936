// What --show adds to the search, and which attempts it shows.
import server/scenarios { read_file, run_command }
import ../helpers/drawing { captions, cards }
import ../helpers/draws { LowBar, Named, Novice, ShortPole }
import ../helpers/runs { Line, expect_report, output_of }
import ../helpers/search_model { first_best, searched_on }
import ../main { with_tool }
import ../rack { Pole }
import ../vault { Attempt }

test "three grips on one pole are shown in the order given" with scenarios {
  expect_report(
    "-w 65 -s 8 -b 4.20 4.20/70 --show 4.20/70,3.30 --show 4.20/70,3.80 --show 4.20/70,4.00",
    [("4.20/70", 476), ("4.20/49*", 476), ("4.20/105*", 476)],
    """
      pole     cleared  missed  stalled  overbent  highest  at grip
      4.20/70        2     406       53        15     4.41     3.80

      1,428 combinations tested. Weight 65 kg, speed 8 m/s, bar 4.20 m.
      Best: 4.20/70, grip 3.80 m, swing at 0.1 s, release at 0.8 s: cleared, good for 4.41 m.
      Too soft: 4.20/49 (not in the rack), with the same grip and timing: overbent.
      Too stiff: 4.20/105 (not in the rack), with the same grip and timing: stalled short of the bar.
      A pole that's listed with * isn't in the rack, and was only tried for comparison.
      Energy: 2080 J from the run-up and up to 650 J from muscles. Tolerance 2.730 J, largest error 0.119 J.

      Shown: 4.20/70, grip 3.30 m, swing at 0.0 s, release at 0.8 s: missed, good for 3.62 m.
      Why: she touched the bar.
      Let go: at 0.452 s, when the pole had straightened.
      Peak: center of mass 4.26 m high, 0.50 m beyond the bar.
      moment         time  speed  bend  height  muscle  lost
      run-up            -   2080     0       0     650     0
      take-off      0.000   1779     0       0     650   301
      deepest bend  0.302   1289   385     626       0   430
      highest       0.994    236     0    2014       0   480

      Shown: 4.20/70, grip 3.80 m, swing at 0.1 s, release at 0.8 s: cleared, good for 4.41 m.
      Let go: at 0.768 s, when the pole had straightened.
      Peak: center of mass 4.72 m high, 0.12 m before the bar.
      moment         time  speed  bend  height  muscle  lost
      run-up            -   2080     0       0     650     0
      take-off      0.000   1872     0       0     650   208
      deepest bend  0.444    668  1057     689      29   287
      highest       1.266    112     0    2308       0   311

      Shown: 4.20/70, grip 4.00 m, swing at 0.2 s, release at 1.1 s: missed, good for 2.24 m.
      Why: she touched the bar.
      Let go: at 0.964 s, when the pole had straightened.
      Peak: center of mass 4.76 m high, 0.46 m before the bar.
      moment         time  speed  bend  height  muscle  lost
      run-up            -   2080     0       0     650     0
      take-off      0.000   1877     0       0     650   203
      deepest bend  0.510    402   973     678     367   311
      highest       1.412     56     0    2331       0   343
      """,
  )
}

test "a named grip can give the best" with scenarios {
  expect_report(
    "-w 48 -s 5.6 -b 2.75 2.90/54 3.05/54 --show 3.05/54,3.05",
    [("2.90/54", 112), ("3.05/54", 168), ("3.05/37*", 168), ("3.05/81*", 168)],
    """
      pole     cleared  missed  stalled  overbent  highest  at grip
      2.90/54        0     112        0         0     1.63     2.90
      3.05/54        2     166        0         0     2.78     3.05

      616 combinations tested. Weight 48 kg, speed 5.6 m/s, bar 2.75 m.
      Best: 3.05/54, grip 3.05 m, swing at 0.0 s, release at 1.1 s: cleared, good for 2.78 m.
      Too soft: 3.05/37 (not in the rack), with the same grip and timing: overbent.
      Too stiff: 3.05/81 (not in the rack), with the same grip and timing: stalled short of the bar.
      A pole that's listed with * isn't in the rack, and was only tried for comparison.
      Energy: 753 J from the run-up and up to 480 J from muscles. Tolerance 1.233 J, largest error 0.046 J.

      Shown: 3.05/54, grip 3.05 m, swing at 0.0 s, release at 1.1 s: cleared, good for 2.78 m.
      Let go: at 0.702 s, when the pole had straightened.
      Peak: center of mass 3.05 m high, 0.14 m before the bar.
      moment         time  speed  bend  height  muscle  lost
      run-up            -    753     0       0     480     0
      take-off      0.000    679     0       0     480    73
      deepest bend  0.458    291   426     386       0   130
      highest       1.010    111     0     919       0   202
      """,
  )
}

test "a named time is searched on every pole, can be the best, and gives every time two decimals"
    with scenarios {
  with_tool(() => {
    printed = run_command("-w 44 -s 4.8 -b 2.05 3.20/34 --show 3.20/34,2.90,0,0.85").stdout
    expect printed.contains("\n3.20/34   3.20   0.00     0.80   35%       -  overbent\n")
    expect printed.contains("\n3.20/51*  2.60   0.30     0.85 ")
    expect printed.contains("\n672 combinations tested.")
    technique = "grip 2.90 m, swing at 0.00 s, release at 0.85 s"
    expect printed.contains("\nBest: 3.20/34, {technique}: cleared, good for 2.28 m.\n")
    expect read_file("vault.svg") is some(svg) and svg.contains(">{technique}<")
  })
}

test "a named release is shown with two decimals" with scenarios {
  expect_report(
    "-w 44 -s 4.8 -b 2.05 3.20/34 --show 3.20/34,2.90,0,0.85",
    [("3.20/34", 224), ("3.20/23*", 224), ("3.20/51*", 224)],
    """
      pole     cleared  missed  stalled  overbent  highest  at grip
      3.20/34        7     137        1        79     2.28     2.90

      672 combinations tested. Weight 44 kg, speed 4.8 m/s, bar 2.05 m.
      Best: 3.20/34, grip 2.90 m, swing at 0.00 s, release at 0.85 s: cleared, good for 2.28 m.
      Too soft: 3.20/23 (not in the rack), with the same grip and timing: overbent.
      Too stiff: 3.20/51 (not in the rack), with the same grip and timing: stalled short of the bar.
      A pole that's listed with * isn't in the rack, and was only tried for comparison.
      Energy: 507 J from the run-up and up to 440 J from muscles. Tolerance 0.947 J, largest error 0.034 J.

      Shown: 3.20/34, grip 2.90 m, swing at 0.00 s, release at 0.85 s: cleared, good for 2.28 m.
      Let go: at 0.832 s, when the pole had straightened.
      Peak: center of mass 2.59 m high, 0.04 m before the bar.
      moment         time  speed  bend  height  muscle  lost
      run-up            -    507     0       0     440     0
      take-off      0.000    457     0       0     440    49
      deepest bend  0.526    138   434     301       0    73
      highest       1.040    149     0     641       0   156
      """,
  )
}

test "a named pole is marked as not in the rack, and a repeated attempt is shown once"
    with scenarios {
  expect_report(
    "-w 46 -s 5.5 -b 3.20 2.90/55 --show 2.90/62 --show 2.90/55,2.70,0,0.8 --show 2.9/62,2.9",
    [("2.90/55", 112), ("2.90/62*", 112), ("2.90/38*", 112), ("2.90/82*", 112)],
    """
      pole     cleared  missed  stalled  overbent  highest  at grip
      2.90/55        0     112        0         0     2.48     2.90

      448 combinations tested. Weight 46 kg, speed 5.5 m/s, bar 3.20 m.
      Best: 2.90/55, grip 2.90 m, swing at 0.0 s, release at 0.8 s: missed, good for 2.48 m.
      Too soft: 2.90/38 (not in the rack), with the same grip and timing: missed, and would at any height.
      Too stiff: 2.90/82 (not in the rack), with the same grip and timing: missed, and would at any height.
      Higher, but not in the rack: 2.90/62, grip 2.90 m, swing at 0.0 s, release at 0.8 s: missed, good for 2.79 m.
      A pole that's listed with * isn't in the rack, and was only tried for comparison.
      Energy: 696 J from the run-up and up to 460 J from muscles. Tolerance 1.156 J, largest error 0.045 J.

      Shown: 2.90/62 (not in the rack), grip 2.90 m, swing at 0.0 s, release at 0.8 s: missed, good for 2.79 m.
      Why: she touched the bar.
      Let go: at 0.548 s, when the pole had straightened.
      Peak: center of mass 3.14 m high, 0.00 m beyond the bar.
      moment         time  speed  bend  height  muscle  lost
      run-up            -    696     0       0     460     0
      take-off      0.000    626     0       0     460    70
      deepest bend  0.382    416   251     362       0   126
      highest       0.920     92     0     921       0   143

      Shown: 2.90/55, grip 2.70 m, swing at 0.0 s, release at 0.8 s: missed, good for 0.93 m.
      Why: not all of her got over the bar.
      Let go: at 0.456 s, when the pole had straightened.
      Peak: center of mass 2.81 m high, 1.00 m beyond the bar.
      moment         time  speed  bend  height  muscle  lost
      run-up            -    696     0       0     460     0
      take-off      0.000    626     0       0     460    69
      deepest bend  0.246    710   135     210       9    92
      highest       0.806    277     0     771       0   108
      """,
  )
}

// A --show, on a pole of the rack or another, that names more or less of an attempt.
type Detail = pole | grip | timing
data Show { other_pole: ShortPole?, named: Named, detail: Detail }
type Shows = List<Show> where 1 <= it.size <= 3

fn Show.attempt(self, rack_pole: Pole) -> Attempt { @named.on(@other_pole?.pole() else rack_pole) }

// Returns the pole, the grip, the swing and the release, as far as they're named.
fn named_parts(attempt: Attempt, detail: Detail) -> Text {
  (swing, release) =
    (F64(attempt.timing.swing_ms) / 1000.0, F64(attempt.timing.release_ms) / 1000.0)
  match detail {
    :pole => "{attempt.pole}"
    :grip => "{attempt.pole},{attempt.grip}"
    :timing => "{attempt.pole},{attempt.grip},{swing},{release}"
  }
}

// Checks that a listed line, its account and its panel all say the same.
fn expect_shown(line: Line, account: Str, panel: Str) {
  name = line.pole_name()
  (first, some(rest)) = account.cut('\n') else panic("there's more than a line")
  expect first == "Shown: {name}, {line.technique()}: {line.fate()}."
  titles = rest.cut_text("moment").0.lines().map(remark => remark.cut(':').0).join(", ")
  why = if line.outcome == "missed" { "Why, " } else { "" }
  expect titles == "{why}Peak" or titles == "{why}Let go, Peak"

  said = captions(panel).join(" ") + " "
  (remarks, some(rows)) = rest.cut_text("moment") else panic("there's a table")
  expect said.starts_with("{name} {line.fate()} {line.technique()} {remarks.replace("\n", " ")}")
  expect said.contains("moment {rows.words().list().join(" ")} ")
}

test "any choices are searched in their places, and each shows the best line that fits it" (
  novice: Novice,
  bar_height: LowBar,
  drawn: ShortPole,
  shows: Shows,
) with scenarios {
  set_time_limit(120s)
  vaulter = novice.vaulter()
  rack_pole = drawn.pole()
  asked = shows.map(show => (show.attempt(rack_pole), show.detail))
  var arguments = "{novice.arguments()} -b {bar_height} {rack_pole}"
  for (attempt, detail) in asked { arguments.add(" --show {named_parts(attempt, detail)}") }

  with_tool(() => {
    output = output_of(arguments)
    lines = output.lines

    grips = asked.filter(given => given.1 != :pole).map(given => given.0.grip)
    timings = asked.filter(given => given.1 == :timing).map(given => given.0.timing)
    var poles = Set.of([rack_pole])
    poles.extend(asked.map(given => given.0.pole))
    poles.extend(lines.map(line => line.attempt.pole))
    expect lines.map(line => line.attempt)
      == poles.keys().flat_map(pole => searched_on(pole, grips, timings))
    needs_two = lines.any(
      line => line.attempt.timing.swing_ms % 100 + line.attempt.timing.release_ms % 100 > 0
    )
    for line in lines {
      expect line.is_imagined == (line.attempt.pole != rack_pole)
      expect line.swing.size == line.release.size
        and line.swing.size == (if needs_two { 4 } else { 3 })
    }

    var expected = List<Line>()
    for (attempt, detail) in asked {
      fitting =
        lines.filter(line => named_parts(line.attempt, detail) == named_parts(attempt, detail))
      expected.push_unique(first_best(fitting, vaulter, bar_height))
    }

    // The last card is the chart.
    panels = cards(output.svg)
    expect output.accounts.size == expected.size and panels.size == expected.size + 1
    for i, line in expected { expect_shown(line, output.accounts[i], panels[i]) }
  })
}
