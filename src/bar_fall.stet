// When the drawn bar falls. It goes at the first touch of the drawn pole or the drawn body. But
// those aren't quite the shapes that were judged, so the verdict has the last word on whether it
// does.
import vectors { vec2 }
import ./animation { Timeline }
import ./bar
import ./body { Limb, Point }
import ./film { Film, Shot }
import ./miss
import ./rack { Meters }
import ./vault { BarHeight, Verdict, bar_x }

pub const bar_radius = 0.05  // This is larger than life, so it hangs from the bar's true top.
const pole_radius = 0.03     // As style.html draws it.
const near_miss: Meters = 0.10

pub fn bar_center(bar_height: BarHeight) -> Point {
  vec2(bar_x, rack.to_float(bar_height) - bar_radius)
}

// What the verdict asks of the drawn bar.
type Ruling =
  | stays_up       // It's cleared.
  | falls_by_pole  // Her whole body went over, so only the pole can have missed.
  | falls_by_body  // She's said to have touched it, or only just missed it.
  | as_drawn       // It only falls if something is drawn touching it.

fn ruling(film: Film, bar_height: BarHeight) -> Ruling {
  if film.trial.verdict.outcome == :cleared { return :stays_up }
  if vault.goes_over_bar(film.flight.path(), bar_height) { return :falls_by_pole }
  if is_near_miss(film, bar_height) or miss.reason(film, bar_height) == :touched {
    :falls_by_body
  } else {
    :as_drawn
  }
}

// Returns when the bar starts to fall, or none if it stays up.
pub fn start_ms(film: Film, bar_height: BarHeight, timeline: Timeline) -> Int? {
  claim if film.trial.verdict.outcome == :cleared { result is none }
  claim if film.trial.verdict is Verdict { outcome: :missed, height: some(reached) } {
    if bar_height - reached <= 0.10 { result is not none }
  }

  // Nobody is seen to pass over a bar that stays up, and then told that they missed it.
  claim if film.trial.verdict.outcome == :missed
      and bar.passes_over(film.flight.path(), vault.bar_x_mm, bar_height.units * 10) {
    result is not none
  }

  // A bar that she's said to have touched always falls.
  claim if miss.reason(film, bar_height) == :touched { result is not none }

  // The pole never goes through a bar that isn't cleared, and leaves it standing.
  claim if film.trial.verdict.outcome != :cleared
      and pole_contact_ms(film, bar_center(bar_height), timeline) is some(touch_ms) {
    result is some(ms) and ms <= touch_ms
  }

  center = bar_center(bar_height)
  match ruling(film, bar_height) {
    :stays_up => none
    :falls_by_pole => pole_contact_ms(film, center, timeline) else film.let_go_ms
    :falls_by_body => earlier(
      pole_contact_ms(film, center, timeline),
      body_contact_ms(film, center) else closest_ms(film, center),
    )
    :as_drawn => earlier(pole_contact_ms(film, center, timeline), body_contact_ms(film, center))
  }
}

fn earlier(first_ms: Int?, second_ms: Int?) -> Int? {
  if first_ms is some(ms) { min(ms, second_ms else ms) } else { second_ms }
}

// This takes in a bar below the body's height, which it only misses if a limb swings into it.
fn is_near_miss(film: Film, bar_height: BarHeight) -> Bool {
  body_height(film) is some(reached) and bar_height - reached <= near_miss
}

// Returns the attempt's height, or the one that it would have but for the bow of the pole.
fn body_height(film: Film) -> Meters? {
  if film.trial.verdict.height is some(reached) { return reached }
  if film.flight.rides_pole_into_bar() { return none }
  Meters.units(try bar.highest_bar_cm(film.flight.path(), vault.bar_x_mm))
}

// The pole is on show for the whole of the timeline, and goes on toppling after the landing.
fn pole_contact_ms(film: Film, center: Point, timeline: Timeline) -> Int? {
  steps = (timeline.end_ms - timeline.start_ms) / vault.step_ms
  times = List.filled_by(steps + 1, step => timeline.start_ms + step * vault.step_ms)
  times.first_where(ms => pole_touches_bar(film.shot(ms), center))
}

fn pole_touches_bar(shot: Shot, center: Point) -> Bool {
  for i in 1..shot.pole.size {
    piece = Limb { from: shot.pole[i - 1], to: shot.pole[i], radius: pole_radius }
    if piece.gap_to(center) < bar_radius { return true }
  }

  false
}

fn body_contact_ms(film: Film, center: Point) -> Int? {
  (try body_gaps(film, center).find_where(gap => gap < bar_radius)) * vault.step_ms
}

fn closest_ms(film: Film, center: Point) -> Int {
  (body_gaps(film, center).find_min_by(gap => gap) else panic("there's a take-off")) * vault.step_ms
}

// Returns how far the body is from a point, at each step.
fn body_gaps(film: Film, point: Point) -> List<F64> {
  film.flight.frames.map(frame => {
    limbs = frame.posture.joints().limbs()
    limbs.map(limb => limb.gap_to(point)).min() else panic("a body has limbs")
  })
}
