// One attempt, from the take-off to the landing, and its outcome.
import ./bar
import ./body { Point, Posture }
import ./energy { Energy }
import ./motion { Model, State, Vaulter }
import ./rack { Meters, Pole }
import ./spring { Spring }
import ./technique { Timing }

pub const step_ms = 2

// The bar stands this far beyond the back of the box, in the middle of what the rules allow.
pub const bar_x_mm: i16 = 600
pub const bar_x = F64(bar_x_mm) / 1000.0

// The landing mat's near edge and its top.
const mat_top_mm = 700
pub const mat = Point { x: 0.25, y: F64(mat_top_mm) / 1000.0 }

pub type BarHeight = Meters where 1 <= it <= 10, "has to be from 1 to 10 m"

pub data Attempt { pole: Pole, grip: Meters, timing: Timing }

// The two bends only differ at the release. `held_bend` is the pole's as the hands leave it, and
// `bend` is 0, since its energy is lost by then.
pub data Frame { posture: Posture, held_bend: F64, bend: F64, energy: Energy }

// There's a frame for every step. The last is the landing, or the one in which the pole overbends.
pub data Flight { frames: List<Frame>, is_overbent: Bool }

// The simulation broke its energy budget, so its results can't be trusted.
pub data Unbalanced { attempt: Attempt }

pub fn simulate_flight(vaulter: Vaulter, attempt: Attempt) -> Flight {
  // The supply and the tolerance are spelled out, so that a slip in the budget can't pass.
  spec supply = 0.5 * vaulter.mass * vaulter.speed * vaulter.speed + vaulter.muscle_work
  claim if succeeds {
    every frame in result.frames {
      frame.energy.motion + frame.energy.bend + frame.energy.height <= supply + supply * 0.001
    }
  }

  // With the unused work and the losses, that's all of the supply.
  claim if succeeds {
    every frame in result.frames { adds_up(frame.energy, supply) }
  }

  // A pole is overbent exactly when its bend passes 35% at a step before the release, or at it.
  claim if succeeds {
    result.is_overbent == any step, frame in result.frames {
      is_on_pole(step, attempt) and shortening(frame.posture, attempt.grip) > 0.35
    }
  }

  // The pole is judged by its true bend at each of those steps, and not at all afterward.
  claim if succeeds {
    every step, frame in result.frames { has_true_bend(frame, step, attempt) }
  }

  // A pole that holds is ridden into the bar exactly when, at one of those same steps, it's still
  // bent and the hand has reached the bar's plane.
  claim if succeeds and not result.is_overbent {
    result.rides_pole_into_bar() == any step, frame in result.frames {
      is_on_pole(step, attempt)
        and shortening(frame.posture, attempt.grip) > 0.0
        and frame.posture.joints().hand.x >= 0.6
    }
  }

  budget = vaulter.budget()
  model = Model {
    vaulter,
    spring: Spring(attempt.pole, attempt.grip, vaulter.mass),
    timing: attempt.timing,
  }

  var state = model.takeoff(), frames = List<Frame>(), is_holding = true
  loop {
    invariant is_holding == is_on_pole(frames.size, attempt)
    invariant every step, frame in frames {
      if is_on_pole(step, attempt) { not (shortening(frame.posture, attempt.grip) > 0.35) }
    }

    // Each frame is checked as it's added. Without these, the prover needs a long search.
    invariant every step, frame in frames { has_true_bend(frame, step, attempt) }
    invariant every frame in frames { adds_up(frame.energy, supply) }

    now_ms = frames.size * step_ms
    held_bend = if is_holding { model.bend(state) } else { 0.0 }
    is_overbent = held_bend > spring.max_bend

    // Stating this once saves the prover a long search.
    prove if is_holding {
      identical(held_bend, max(shortening(state.posture(), attempt.grip), 0.0))
    }

    // It's too late to let go of a pole that overbent during the last step.
    if is_holding and now_ms >= attempt.timing.release_ms and not is_overbent {
      state.lost += model.spring.energy(held_bend)
      is_holding = false
    }

    bend = if is_holding { held_bend } else { 0.0 }
    frame = Frame { posture: state.posture(), held_bend, bend, energy: model.energy(state, bend) }
    if not budget.allows(frame.energy) { fail Unbalanced { attempt } }
    prove adds_up(frame.energy, supply)
    frames.push(frame)

    if is_overbent or has_landed(state) { return Flight { frames, is_overbent } }
    state = model.step(state, F64(now_ms) / 1000.0, F64(step_ms) / 1000.0, is_holding)
  }
}

spec fn adds_up(energy: Energy, supply: F64) -> Bool {
  opaque
  total = energy.motion + energy.bend + energy.height + energy.muscle_left + energy.lost
  (total - supply).abs() <= supply * 0.001
}

// The step comes before the release, or is the release itself.
spec fn is_on_pole(step: Int, attempt: Attempt) -> Bool {
  (step - 1) * 2 < attempt.timing.release_ms
}

spec fn has_true_bend(frame: Frame, step: Int, attempt: Attempt) -> Bool {
  identical(
    frame.held_bend,
    if is_on_pole(step, attempt) { max(shortening(frame.posture, attempt.grip), 0.0) } else { 0.0 },
  )
}

// The share of the grip by which the hand has closed in on the box.
spec fn shortening(posture: Posture, grip: Meters) -> F64 {
  opaque
  1.0 - (posture.joints().hand - motion.box).length() / (F64(grip.units) / 100.0)
}

fn has_landed(state: State) -> Bool {
  state.velocity.y < 0.0
    and state.posture()
      .joints()
      .limbs()
      .any(limb => [limb.from, limb.to].any(end => end.y - limb.radius <= ground_height(end.x)))
}

fn ground_height(x: F64) -> F64 {
  if x >= mat.x { mat.y } else { 0.0 }
}

pub fn Flight.path(self) -> List<bar.Outline> {
  @frames.map(frame => bar.outline(frame.posture.joints()))
}

// These two ask about the body alone, whatever the pole did. They take a flight's path, since
// that's slow to work out.
pub fn goes_over_bar(path: [bar.Outline], bar_height: BarHeight) -> Bool {
  bar.clears(path, bar_x_mm, rack.to_millimeters(bar_height))
}

pub fn touches_bar(path: [bar.Outline], bar_height: BarHeight) -> Bool {
  bar.touches(path, bar_x_mm, rack.to_millimeters(bar_height))
}

// A vaulter who is still on the pole above the bar brings the pole through it.
pub fn Flight.rides_pole_into_bar(self) -> Bool {
  @frames.any(frame => frame.held_bend > 0.0 and frame.posture.joints().hand.x >= bar_x)
}

// Returns the heights, rounded down, at which the pole's center line passes through the bar's plane
// on its way from the box to the hand.
fn Frame.pole_crossings_mm(self) -> List<Int> {
  points = spring.curve(motion.box, @posture.joints().hand, @held_bend, spring.pole_segments)
  var heights = List<Int>()
  for i in 1..points.size {
    (from, to) = (points[i - 1], points[i])
    if (from.x < bar_x) != (to.x < bar_x) {
      crossing = from.mix(to, (bar_x - from.x) / (to.x - from.x))
      heights.push((crossing.y * 1000.0).floor().to_int() else panic("it's on the pole"))
    }
  }

  heights
}

// Returns the greatest height at which the bent pole is ever in the bar's plane.
fn Flight.pole_reach_mm(self) -> Int? {
  claim every height_mm: Int {
    is_above_pole(self, height_mm) == if result is some(reach_mm) { height_mm > reach_mm }
  }

  @frames.filter(frame => frame.held_bend > 0.0).flat_map(frame => frame.pole_crossings_mm()).max()
}

spec fn is_above_pole(flight: Flight, height_mm: Int) -> Bool {
  every frame in flight.frames {
    if frame.held_bend > 0.0 {
      every crossing_mm in frame.pole_crossings_mm() { crossing_mm < height_mm }
    }
  }
}

pub type Outcome = cleared | missed | stalled | overbent

// `height` is that of the highest bar that the flight would clear, if there is one.
pub data Verdict { outcome: Outcome, height: Meters? }

// The rule for clearing a bar of any height. `path` is the flight's own.
spec fn is_clearance(flight: Flight, path: [bar.Outline], centimeters: Int) -> Bool {
  not flight.is_overbent
    and not flight.rides_pole_into_bar()
    and centimeters > 70
    and is_above_pole(flight, centimeters * 10)
    and bar.passes_over(path, 600, centimeters * 10)
}

pub fn judge(flight: Flight, bar_height: BarHeight) -> Verdict {
  claim (result.outcome == :cleared) == is_clearance(flight, flight.path(), bar_height.units)
  claim if result.outcome == :cleared { result.height is some(height) and height >= bar_height }
  claim (result.outcome == :overbent) == flight.is_overbent

  // The height is that of the highest bar, to the centimeter, that would count as cleared.
  claim if result.height is some(height) { is_clearance(flight, flight.path(), height.units) }
  claim every centimeters: i32 {
    if is_clearance(flight, flight.path(), centimeters) {
      result.height is some(height) and centimeters <= height.units
    }
  }

  // An attempt that has no other outcome is stalled if the center of mass never gets to the bar.
  claim (result.outcome == :stalled)
    == (not flight.is_overbent
      and not flight.rides_pole_into_bar()
      and result.height is none
      and not flight.frames.any(frame => frame.posture.center.x >= 0.6))

  if flight.is_overbent { return Verdict { outcome: :overbent, height: none } }
  if flight.rides_pole_into_bar() { return Verdict { outcome: :missed, height: none } }

  path = flight.path()
  if bar.highest_bar_cm(path, bar_x_mm) is some(centimeters) {
    // No bar this low counts, however the body goes over it.
    floor_mm = max(mat_top_mm, flight.pole_reach_mm() else mat_top_mm)
    if centimeters * 10 > floor_mm {
      height = Meters.units(centimeters)
      is_cleared = height >= bar_height
        and rack.to_millimeters(bar_height) > floor_mm
        and goes_over_bar(path, bar_height)
      return Verdict { outcome: if is_cleared { :cleared } else { :missed }, height }
    }
  }

  reaches_bar = flight.frames.any(frame => frame.posture.center.x >= bar_x)
  Verdict { outcome: if reaches_bar { :missed } else { :stalled }, height: none }
}

// What's kept of an attempt.
pub data Trial {
  attempt: Attempt,
  verdict: Verdict,
  deepest_bend: F64,
  peak_mm: Int,  // The greatest height of the center of mass.
  drift: F64,    // The most that the energy ever strayed from the supply.
}

// The trial has the verdict on its own attempt, by this vaulter and at this bar.
pub spec fn has_own_verdict(trial: Trial, vaulter: Vaulter, bar_height: BarHeight) -> Bool {
  opaque
  simulate_flight(vaulter, trial.attempt) returns flight
    and trial.verdict == judge(flight, bar_height)
}

pub fn try_attempt(vaulter: Vaulter, attempt: Attempt, bar_height: BarHeight) -> Trial {
  claim if succeeds {
    result.attempt == attempt and has_own_verdict(result, vaulter, bar_height)
  }

  flight = simulate_flight(vaulter, attempt)
  budget = vaulter.budget()
  var deepest_bend = 0.0, peak = 0.0, drift = 0.0
  for frame in flight.frames {
    deepest_bend = max(deepest_bend, frame.bend)
    peak = max(peak, frame.posture.center.y)
    drift = max(drift, budget.drift(frame.energy))
  }

  peak_mm = (peak * 1000.0).to_int() else panic("the energy budget limits the height")
  Trial { attempt, verdict: judge(flight, bar_height), deepest_bend, peak_mm, drift }
}
