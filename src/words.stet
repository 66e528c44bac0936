// The words and figures that the report and the picture share. Both take them from here, so that
// they can't disagree.
import ./contrast { Side }
import ./energy { Energy, Store, whole_joules }
import ./film { Film }
import ./lesson { Lesson }
import ./miss { Reason }
import ./rack { Meters }
import ./technique { TimeDecimals }
import ./vault { Attempt, BarHeight, Frame, Trial, bar_x }

pub fn setup(lesson: Lesson) -> Text {
  vaulter = lesson.vaulter
  "Weight {vaulter.mass} kg, speed {vaulter.speed} m/s, bar {lesson.bar_height} m."
}

pub fn pole_name(lesson: Lesson, trial: Trial) -> Text {
  name = lesson.name(trial.attempt.pole)
  if lesson.is_in_rack(trial.attempt.pole) { name } else { "{name} (not in the rack)" }
}

pub fn grip_and_timing(attempt: Attempt, decimals: TimeDecimals) -> Text {
  swing = attempt.timing.swing_seconds().to_fixed(decimals)
  release = attempt.timing.release_seconds().to_fixed(decimals)
  "grip {attempt.grip} m, swing at {swing} s, release at {release} s"
}

pub fn fate(trial: Trial) -> Text {
  match (trial.verdict.outcome, trial.verdict.height) {
    (:overbent, _) => "overbent"
    (:stalled, _) => "stalled short of the bar"
    (outcome, some(height)) => "{outcome.name}, good for {height} m"
    (outcome, none) => "{outcome.name}, and would at any height"
  }
}

pub fn details(lesson: Lesson, trial: Trial) -> Text {
  "{grip_and_timing(trial.attempt, lesson.time_decimals())}: {fate(trial)}."
}

// Returns a line for each way in which an imagined pole outdid the best, but no attempt twice.
pub fn beyond_the_rack(lesson: Lesson) -> List<Text> {
  var lines = List<Text>()
  if lesson.higher is some(trial) { lines.push(imagined_line(lesson, "Higher", trial)) }
  if lesson.clearing is some(trial) and lesson.higher?.attempt != trial.attempt {
    lines.push(imagined_line(lesson, "Clears the bar", trial))
  }

  lines
}

fn imagined_line(lesson: Lesson, title: Str, trial: Trial) -> Text {
  "{title}, but not in the rack: {lesson.name(trial.attempt.pole)}, {details(lesson, trial)}"
}

// Returns the sentences for a side that has no example.
pub fn no_example(lesson: Lesson, side: Side) -> List<Text> {
  var sentences: List<Text> = ["no fair example was found."]
  if lesson.goes_higher_on(side) {
    sentences.push("A {side.comparative} pole was good for a greater height.")
  }

  sentences
}

pub fn energy_check(lesson: Lesson) -> Text {
  vaulter = lesson.vaulter
  drift = lesson.trials.map(trial => trial.drift).max() else panic("there's a best trial")
  "Energy: {whole_joules(vaulter.run_up_energy())} J from the run-up"
    + " and up to {whole_joules(vaulter.muscle_work)} J from muscles."
    + " Tolerance {vaulter.budget().tolerance.to_fixed(3)} J, largest error {drift.to_fixed(3)} J."
}

table why(reason: Reason) -> Str {
  :rode_pole    => "she rode the bent pole as far as the bar"
  :pole_reached => "she got over, but the bent pole reached the bar"
  :touched      => "she touched the bar"
  :not_over     => "not all of her got over the bar"
}

// An attempt's account is these lines, and then its energy table.
pub fn remarks(film: Film, bar_height: BarHeight) -> List<Text> {
  var lines = List<Text>()
  if miss.reason(film, bar_height) is some(reason) { lines.push("Why: {why(reason)}.") }
  if film.lets_go_early() {
    lines.push("Let go: at {seconds(film.let_go_ms)} s, when the pole had straightened.")
  }

  lines.push("Peak: {peak(film)}.")
  lines
}

fn seconds(ms: Int) -> Text { (F64(ms) / 1000.0).to_fixed(3) }

fn peak(film: Film) -> Text {
  center = film.flight.frames[first_with_most(film, frame => frame.posture.center.y)].posture.center
  height = nearest_centimeter(center.y)
  beyond = nearest_centimeter(center.x - bar_x)
  side = if beyond < 0 { "before" } else { "beyond" }
  "center of mass {height} m high, {beyond.abs()} m {side} the bar"
}

fn nearest_centimeter(meters: F64) -> Meters {
  Meters.units((meters * 100.0).round_half_even().to_int() else panic("she's near the bar"))
}

fn first_with_most(film: Film, amount: fn(Frame) -> F64) -> Int {
  film.flight.frames.find_max_by(amount) else panic("there's a take-off")
}

// Returns the cells of a heading and four rows.
pub fn energy_table(film: Film) -> List<List<Text>> {
  // After the run-up, each row has the five amounts of one and the same step of the flight.
  claim result.size == 5 and gives(result[1], film.run_up()) and every i in 2..5 {
    any frame in film.flight.frames { gives(result[i], frame.energy) }
  }

  var heading: List<Text> = ["moment", "time"]
  for store in Store.all { heading.push(store.label.lower_ascii()) }
  [
    heading,
    energy_row("run-up", "-", film.run_up()),
    step_row("take-off", film, 0),
    step_row("deepest bend", film, first_with_most(film, frame => frame.energy.bend)),
    step_row("highest", film, first_with_most(film, frame => frame.energy.height)),
  ]
}

spec fn gives(row: [Text], energy: Energy) -> Bool {
  row.size == 7
    and row[2] == "{whole_joules(energy.motion)}"
    and row[3] == "{whole_joules(energy.bend)}"
    and row[4] == "{whole_joules(energy.height)}"
    and row[5] == "{whole_joules(energy.muscle_left)}"
    and row[6] == "{whole_joules(energy.lost)}"
}

fn step_row(moment: Str, film: Film, step: Int) -> List<Text> {
  energy_row(moment, seconds(step * vault.step_ms), film.flight.frames[step].energy)
}

fn energy_row(moment: Str, time: Str, energy: Energy) -> List<Text> {
  claim gives(result, energy)

  when: List<Text> = [moment, time]
  when + Store.all.map(store => "{whole_joules(store.amount(energy))}")
}
