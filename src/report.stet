// The printed report: every trial, what they add up to, and an account of each shown one.
import unicode
import ./contrast { Side }
import ./film { Film }
import ./lesson { Lesson }
import ./technique { TimeDecimals }
import ./vault { Outcome, Trial }
import ./words

pub fn text(lesson: Lesson) -> Text {
  claim result.starts_with(listing(lesson))

  parts: List<Text> = [listing(lesson), pole_summary(lesson), conclusion(lesson)]
  (parts + lesson.shown.map(trial => full_account(lesson, trial))).join("\n")
}

fn listing(lesson: Lesson) -> Text {
  spec needs_two = any trial in lesson.trials {
    trial.attempt.timing.swing_ms % 100 != 0 or trial.attempt.timing.release_ms % 100 != 0
  }

  // The table has a heading, then one row for each trial, and nothing else.
  claim any unicode.format_table(rows, _) returned laid_out {
    result == laid_out and rows.size == lesson.trials.size + 1 and every i, trial in lesson.trials {
      is_row_of(rows[i + 1], trial, lesson, if needs_two { 2 } else { 1 })
    }
  }

  heading: List<Text> = ["pole", "grip", "swing", "release", "bend", "clears", "outcome"]
  decimals = lesson.time_decimals()
  rows = [heading] + lesson.trials.map(trial => listing_row(lesson, trial, decimals))
  unicode.format_table(rows, [:left, :right, :right, :right, :right, :right, :left])
}

// The row names the trial's own combination, height and outcome, and has a * if it's imagined.
spec fn is_row_of(row: [Text], trial: Trial, lesson: Lesson, decimals: TimeDecimals) -> Bool {
  attempt = trial.attempt
  name = lesson.name(attempt.pole)
  row.size == 7
    and row[0] == (if lesson.poles.has(attempt.pole) { name } else { "{name}*" })
    and row[1] == "{attempt.grip}"
    and row[2] == (F64(attempt.timing.swing_ms) / 1000.0).to_fixed(decimals)
    and row[3] == (F64(attempt.timing.release_ms) / 1000.0).to_fixed(decimals)
    and row[5] == (if trial.verdict.height is some(height) { "{height}" } else { "-" })
    and row[6] == match trial.verdict.outcome {
      :cleared => "cleared"
      :missed => "missed"
      :stalled => "stalled"
      :overbent => "overbent"
    }
}

fn listing_row(lesson: Lesson, trial: Trial, decimals: TimeDecimals) -> List<Text> {
  claim is_row_of(result, trial, lesson, decimals)

  attempt = trial.attempt
  name = lesson.name(attempt.pole)
  [
    if lesson.is_in_rack(attempt.pole) { name } else { "{name}*" },
    "{attempt.grip}",
    attempt.timing.swing_seconds().to_fixed(decimals),
    attempt.timing.release_seconds().to_fixed(decimals),
    "{(trial.deepest_bend * 100.0).to_fixed(0)}%",
    height_cell(trial),
    trial.verdict.outcome.name,
  ]
}

fn height_cell(trial: Trial) -> Text {
  if trial.verdict.height is some(height) { "{height}" } else { "-" }
}

fn pole_summary(lesson: Lesson) -> Text {
  var heading: List<Text> = ["pole"]
  for outcome in Outcome.all { heading.push(outcome.name) }
  var rows: List<List<Text>> = [heading + ["highest", "at grip"]]
  for pole in lesson.poles {
    trials = lesson.trials_on(pole)
    best = lesson.best_on(pole)
    var row: List<Text> = [lesson.name(pole)]
    for outcome in Outcome.all {
      row.push("{trials.count(trial => trial.verdict.outcome == outcome)}")
    }

    row.push(height_cell(best))
    row.push(if best.verdict.height is none { "-" } else { "{best.attempt.grip}" })
    rows.push(row)
  }

  unicode.format_table(rows, [:left, :right, :right, :right, :right, :right, :right])
}

fn conclusion(lesson: Lesson) -> Text {
  var lines: List<Text> = [
    "{lesson.trials.size.with_noun("combination", "combinations")} tested. {words.setup(lesson)}",
    "Best: {lesson.name(lesson.best.attempt.pole)}, {words.details(lesson, lesson.best)}",
  ]

  for side in Side.all {
    lines.push(
      if lesson.example(side) is some(trial) {
        "{side.title}: {words.pole_name(lesson, trial)}, with the same grip and timing: {words.fate(trial)}."
      } else {
        "{side.title}: {words.no_example(lesson, side).join(" ")}"
      }
    )
  }

  lines.append(words.beyond_the_rack(lesson))
  if lesson.trials.any(trial => not lesson.is_in_rack(trial.attempt.pole)) {
    lines.push("A pole that's listed with * isn't in the rack, and was only tried for comparison.")
  }

  lines.push(words.energy_check(lesson))
  lines.join("\n") + "\n"
}

fn full_account(lesson: Lesson, trial: Trial) -> Text {
  film = Film(lesson.vaulter, trial)
  var lines: List<Text> = [
    "Shown: {words.pole_name(lesson, trial)}, {words.details(lesson, trial)}",
  ]
  lines.append(words.remarks(film, lesson.bar_height))
  lines.push(unicode.format_table(words.energy_table(film), [
    :left,
    :right,
    :right,
    :right,
    :right,
    :right,
    :right,
  ]))
  lines.join("\n")
}
