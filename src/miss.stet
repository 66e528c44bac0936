// Why an attempt missed the bar.
import ./bar
import ./film { Film }
import ./vault { BarHeight }

pub type Reason = rode_pole | pole_reached | touched | not_over

// Returns why the attempt missed, or none if it had another outcome.
pub fn reason(film: Film, bar_height: BarHeight) -> Reason? {
  claim (result is not none) == (film.trial.verdict.outcome == :missed)

  // It's the first of the reasons that holds.
  claim if result is some(given) {
    rode = film.flight.rides_pole_into_bar()
    got_over = bar.passes_over(film.flight.path(), 600, bar_height.units * 10)
    touched = bar.is_touched(film.flight.path(), 600, bar_height.units * 10)
    match given {
      :rode_pole => rode
      :pole_reached => not rode and got_over and not touched
      :touched => not rode and not got_over and touched
      :not_over => not rode and not got_over and not touched
    }
  }

  if film.trial.verdict.outcome != :missed { return none }
  if film.flight.rides_pole_into_bar() { return :rode_pole }

  path = film.flight.path()
  if vault.goes_over_bar(path, bar_height) { return :pole_reached }
  if vault.touches_bar(path, bar_height) { :touched } else { :not_over }
}
