// Every combination that's tested is listed once, with its own outcome.
import server/scenarios { run_command }
import ../helpers/draws { LowBar, Novice, ShortRack }
import ../helpers/runs { output_of }
import ../helpers/search_model { searched_on, stiffness }
import ../main { with_tool }
import ../vault
import ./summary { expect_summary_agrees }

test "every combination is listed once, with one of the four outcomes" with scenarios {
  with_tool(() => {
    run = run_command("-w 55 -s 6 -b 2.4 3.05/55 2.80/20 3.05/55 2.90/120")
    expect run.exit_code == 0 and run.stderr == ""

    var expected = List<Text>()
    for (pole, top_grip) in [("2.80/20", 28), ("3.05/55", 30), ("2.90/120", 29)] {
      for grip in reverse 26..=top_grip {
        for swing in ["0.0", "0.1", "0.2", "0.3"] {
          for release in ["0.8", "0.9", "1.0", "1.1", "1.2", "1.3", "1.4"] {
            expected.push("{pole} {grip / 10}.{grip % 10}0 {swing} {release}")
          }
        }
      }
    }

    var listed = List<Text>(), outcomes = Set<Text>()
    for line in run.stdout.cut_text("\n\n").0.lines()[1..] {
      words = line.words().list()
      if not words[0].ends_with("*") { listed.push(words[..4].join(" ")) }
      outcomes.add(words[6])
      expect (words[6] == "cleared") == (words[5].to_float() is some(height) and height >= 2.4)
    }

    expect listed == expected
    expect outcomes.keys().sorted() == ["cleared", "missed", "overbent", "stalled"]
  })
}

type NoviceWork = Int where 0 <= it <= 900

test "any report gives each combination one line with its own outcome, and sums those up" (
  novice: Novice,
  bar_height: LowBar,
  work: NoviceWork?,
  drawn: ShortRack,
  repeats_a_pole: Bool,
) with scenarios {
  set_time_limit(120s)
  var vaulter = novice.vaulter()
  if work is some(joules) { vaulter.muscle_work = F64(joules) }

  var given = drawn.map(pole => pole.pole())
  if repeats_a_pole { given.push(given[0]) }
  var arguments = "{novice.arguments()} -b {bar_height}"
  if work is some(joules) { arguments.add(" -m {joules}") }
  for pole in given { arguments.add(" {pole}") }

  with_tool(() => {
    output = output_of(arguments)
    lines = output.lines
    expect lines.all(line => line.swing.size == 3 and line.release.size == 3)

    rack_poles = Set.of(given).keys().sorted_by(pole => (stiffness(pole), pole.length))
    imagined =
      Set.of(lines.map(line => line.attempt.pole)).keys().filter(pole => not given.has(pole))
    expect lines.map(line => line.attempt)
      == (rack_poles + imagined).flat_map(pole => searched_on(pole))
    for line in lines {
      verdict = vault.try_attempt(vaulter, line.attempt, bar_height).verdict
      expect line.outcome == verdict.outcome.name and line.height == verdict.height
      expect line.is_imagined == not given.has(line.attempt.pole)
    }

    expect_summary_agrees(output, rack_poles)
  })
}
