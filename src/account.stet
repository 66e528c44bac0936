// What's said about one attempt. The report and the picture both take their words from here.
import ./bar
import ./film { Film }
import ./vault { BarHeight, bar_x_mm }

pub table Reason | wording: Str {
  rode_pole      | "she rode the pole into the bar"
  pole_reached   | "she got over, but the bent pole reached the bar"
  touched        | "she touched the bar"
  not_over       | "not all of her got over the bar"
}

// Returns why the attempt missed, or none if it had another outcome.
pub fn reason(shown: Film, bar_height: BarHeight) -> Reason? {
  claim (result is not none) == (shown.trial.verdict.outcome == :missed)

  // It's the first of the reasons that holds.
  claim if result is some(given) {
    rode = shown.flight.rides_pole_into_bar()
    got_over = bar.passes_over(shown.flight.path(), 600, bar_height.units * 10)
    touched = bar.is_touched(shown.flight.path(), 600, bar_height.units * 10)
    match given {
      :rode_pole => rode
      :pole_reached => not rode and got_over and not touched
      :touched => not rode and not got_over and touched
      :not_over => not rode and not got_over and not touched
    }
  }

  if shown.trial.verdict.outcome != :missed { return none }
  if shown.flight.rides_pole_into_bar() { return :rode_pole }

  (path, bar_mm) = (shown.flight.path(), bar_height.units * 10)
  if bar.clears(path, bar_x_mm, bar_mm) { return :pole_reached }
  if bar.touches(path, bar_x_mm, bar_mm) { :touched } else { :not_over }
}

pub fn remarks(shown: Film, bar_height: BarHeight) -> List<Text> {
  var lines = List<Text>()
  if reason(shown, bar_height) is some(given) { lines.push("Why: {given.wording}.") }
  lines
}
