// What's said about one attempt. The report and the picture both take their words from here.
import ./bar
import ./energy { Energy, Store }
import ./film { Film }
import ./rack { Meters }
import ./vault { BarHeight, Frame, bar_x, bar_x_mm }

pub table Reason | wording: Str {
  rode_pole      | "she rode the bent pole as far as the bar"
  pole_reached   | "she got over, but the bent pole reached the bar"
  touched        | "she touched the bar"
  not_over       | "not all of her got over the bar"
}

// Returns why the attempt missed, or none if it had another outcome.
pub fn reason(film: Film, bar_height: BarHeight) -> Reason? {
  claim (result is not none) == (film.trial.verdict.outcome == :missed)

  // It's the first of the reasons that holds.
  claim if result is some(given) {
    rode = film.flight.rides_pole_into_bar()
    got_over = bar.passes_over(film.flight.path(), 600, bar_height.units * 10)
    touched = bar.is_touched(film.flight.path(), 600, bar_height.units * 10)
    match given {
      :rode_pole => rode
      :pole_reached => not rode and got_over and not touched
      :touched => not rode and not got_over and touched
      :not_over => not rode and not got_over and not touched
    }
  }

  if film.trial.verdict.outcome != :missed { return none }
  if film.flight.rides_pole_into_bar() { return :rode_pole }

  (path, bar_mm) = (film.flight.path(), bar_height.units * 10)
  if bar.clears(path, bar_x_mm, bar_mm) { return :pole_reached }
  if bar.touches(path, bar_x_mm, bar_mm) { :touched } else { :not_over }
}

pub fn remarks(film: Film, bar_height: BarHeight) -> List<Text> {
  var lines = List<Text>()
  if reason(film, bar_height) is some(given) { lines.push("Why: {given.wording}.") }
  if film.lets_go_early() {
    lines.push("Let go: at {seconds(film.let_go_ms)} s, when the pole had straightened.")
  }

  lines.push("Peak: {peak(film)}.")
  lines
}

fn seconds(ms: Int) -> Text { (F64(ms) / 1000.0).to_fixed(3) }

fn peak(film: Film) -> Text {
  center = film.flight.frames[first_with_most(film, frame => frame.posture.center.y)].posture.center
  height = Meters.units(nearest(center.y * 100.0))
  beyond = Meters.units(nearest((center.x - bar_x) * 100.0))
  side = if beyond < 0 { "before" } else { "beyond" }
  "center of mass {height} m high, {beyond.abs()} m {side} the bar"
}

fn first_with_most(film: Film, amount: fn(Frame) -> F64) -> Int {
  film.flight.frames.find_max_by(amount) else panic("there's a take-off")
}

// An exact half goes to the even number. An Int has no -0.
pub fn nearest(amount: F64) -> Int {
  amount.round_half_even().to_int() else panic("the energy budget limits it")
}

// Returns the cells of a heading and four rows.
pub fn energy_table(film: Film) -> List<List<Text>> {
  // After the run-up, each row has the five amounts of one and the same step of the flight.
  claim result.size == 5 and gives(result[1], film.run_up()) and every i in 2..5 {
    any frame in film.flight.frames { gives(result[i], frame.energy) }
  }

  var heading: List<Text> = ["moment", "time"]
  for store in Store.all { heading.push(store.label.lower_ascii()) }
  [
    heading,
    energy_row("run-up", "-", film.run_up()),
    step_row("take-off", film, 0),
    step_row("deepest bend", film, first_with_most(film, frame => frame.energy.bend)),
    step_row("highest", film, first_with_most(film, frame => frame.energy.height)),
  ]
}

spec fn gives(row: [Text], energy: Energy) -> Bool {
  row.size == 7
    and row[2] == "{nearest(energy.motion)}"
    and row[3] == "{nearest(energy.bend)}"
    and row[4] == "{nearest(energy.height)}"
    and row[5] == "{nearest(energy.muscle_left)}"
    and row[6] == "{nearest(energy.lost)}"
}

fn step_row(moment: Str, film: Film, step: Int) -> List<Text> {
  energy_row(moment, seconds(step * vault.step_ms), film.flight.frames[step].energy)
}

fn energy_row(moment: Str, time: Str, energy: Energy) -> List<Text> {
  claim gives(result, energy)

  when: List<Text> = [moment, time]
  when + Store.all.map(store => "{nearest(store.amount(energy))}")
}
