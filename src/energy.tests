import vectors { vec2 }
import ./body { Point, Posture }
import ./helpers/draws { AnyJump, school_jump }
import ./helpers/jumps { Jump }
import ./rack { Pole }

const fair = Energy { motion: 900.0, bend: 500.0, height: 300.0, muscle_left: 200.0, lost: 100.0 }

test "a budget allows a thousandth of drift" {
  expect Budget(2000.0).allows(Energy { ..fair, motion: each(898.1, 900.0, 901.9) })
}

test "a budget refuses energy that appears, vanishes or is borrowed" {
  expect not Budget(2000.0).allows(
    each(
      Energy { ..fair, motion: 902.1 },
      Energy { ..fair, bend: 497.9 },
      Energy { ..fair, height: 510.0, muscle_left: -10.0 },
      Energy { ..fair, height: 410.0, lost: -10.0 },
      Energy { ..fair, height: F64.nan() },
    )
  )
}

// The tests below measure a vault as if from a film of it. They use only the postures, and none of
// the model's speeds, forces or formulas.

const step_seconds = 0.002

// Each row gives the slope at one of five evenly spaced samples, in twelfths.
const slope_weights = [
  [-25.0, 48.0, -36.0, 16.0, -3.0],
  [-3.0, -10.0, 18.0, -6.0, 1.0],
  [1.0, -8.0, 0.0, 8.0, -1.0],
  [-1.0, 6.0, -18.0, 10.0, 3.0],
  [3.0, -16.0, 36.0, -48.0, 25.0],
]

// Returns how fast a smooth quantity is changing at each step.
fn rates(samples: [F64]) -> List<F64> {
  List.filled_by(samples.size, step => {
    first = (step - 2).clamp(0, samples.size - 5)
    var slope = 0.0
    for i, weight in slope_weights[step - first] { slope += weight * samples[first + i] }
    slope / (12.0 * step_seconds)
  })
}

fn velocities(points: [Point]) -> List<Point> {
  across = rates(points.map(point => point.x))
  up = rates(points.map(point => point.y))
  List.filled_by(points.size, step => vec2(across[step], up[step]))
}

fn kinetic_energies(postures: [Posture], mass: F64) -> List<F64> {
  trunk = velocities(postures.map(posture => jumps.places(posture).trunk))
  legs = velocities(postures.map(posture => jumps.places(posture).legs))
  trunk_spin = rates(postures.map(posture => posture.trunk_angle))
  leg_spin = rates(postures.map(posture => posture.leg_angle))
  List.filled_by(postures.size, step => {
    of_trunk = trunk[step].length_squared() + (0.25 * trunk_spin[step]).powi(2)
    of_legs = legs[step].length_squared() + (0.27 * leg_spin[step]).powi(2)
    0.5 * mass * (0.65 * of_trunk + 0.35 * of_legs)
  })
}

// The pole holds the work that's been done against its push. That push is all that keeps the body
// from falling freely along the chord, so Newton's second law gives it.
fn stored_energies(held: [Posture], mass: F64) -> List<F64> {
  speeds = velocities(held.map(posture => posture.center))
  var stored: List<F64> = [0.0]
  for step in 1..held.size {
    (from, to) = (jumps.chord(held[step - 1]), jumps.chord(held[step]))
    force = ((speeds[step] - speeds[step - 1]) / step_seconds + vec2(0.0, 9.81)) * mass
    push = force.dot(from + to) / (from + to).length()
    stored.push(stored[step - 1] + push * (from.length() - to.length()))
  }

  stored
}

// `blur` is how far out `motion` and `bend` may be where a speed is measured from only one side. It
// matters if the push changes sharply there, in a fall that has far more energy than the supply.
data Measured { motion: F64, bend: F64, height: F64, blur: F64 }

// The push stops at the release, so each side of it is measured alone. That leaves out a fall
// that lands within three steps of it.
fn measure(jump: Jump, postures: [Posture]) -> List<Measured> {
  mass = jump.vaulter.mass
  release_step = jump.attempt.timing.release_ms / 2
  held = postures.first_items(release_step + 1)
  var motion = kinetic_energies(held, mass), bend = stored_energies(held, mass)
  if postures.size >= release_step + 5 {
    motion.truncate(release_step)
    motion.append(kinetic_energies(postures[release_step..], mass))
  }

  // Only a pole that has just overbent is still held at the release.
  is_let_go = postures.get(release_step) is some(last)
    and jumps.chord(last).length() >= 0.65 * F64(jump.attempt.grip.units) / 100.0
  if is_let_go { bend.truncate(release_step) }
  bend.grow_to(motion.size, 0.0)

  ends = [0, release_step, motion.size - 1]
  List.filled_by(motion.size, step => Measured {
    motion: motion[step],
    bend: bend[step],
    height: mass * 9.81 * (postures[step].center.y - postures[0].center.y),
    blur: if ends.any(end => (step - end).abs() < 2) { 0.0005 * motion[step] } else { 0.0 },
  })
}

fn expect_honest_energy(jump: Jump) {
  vaulter = jump.vaulter
  run_up = 0.5 * vaulter.mass * vaulter.speed * vaulter.speed
  supply = run_up + vaulter.muscle_work
  tolerance = 0.001 * supply
  frames = jump.flight().frames
  var lowest = run_up
  for step, measured in measure(jump, frames.map(frame => frame.posture)) {
    // Energy is never more than the run-up plus the muscle work. Nor does what's lost come back,
    // so it never rises by more than that work from its lowest so far.
    total = measured.motion + measured.bend + measured.height
    expect total - measured.blur <= lowest + vaulter.muscle_work + tolerance
    lowest = min(lowest, total + measured.blur)

    // The figures that the program checks and draws are the true ones.
    figures = frames[step].energy
    expect figures.motion.is_near(measured.motion, tolerance / 2.0 + measured.blur)
    expect figures.bend.is_near(measured.bend, tolerance / 2.0 + measured.blur)
    expect figures.height.is_near(measured.height, 1e-6)
  }

  // Muscle work that has been done isn't refunded.
  expect frames[0].energy.muscle_left == vaulter.muscle_work
  for step in 1..frames.size {
    expect frames[step].energy.muscle_left <= frames[step - 1].energy.muscle_left
    expect frames[step].energy.lost >= frames[step - 1].energy.lost
  }

  errors = frames.map(frame => {
    Energy { motion, bend, height, muscle_left, lost } = frame.energy
    (motion + bend + height + muscle_left + lost - supply).abs()
  })

  largest = errors.max() else panic("there's a take-off")
  expect jump.trial(1).drift.is_near(largest, 1e-6)
}

test "energy that's measured from any attempt's motion keeps to the budget" (drawn: AnyJump) {
  expect_honest_energy(drawn.jump())
}

test "energy that's measured from a school attempt's motion keeps to the budget" (seed: u64) {
  expect_honest_energy(school_jump(seed))
}

test "measured energy keeps to the budget at the ends of every range" {
  drawn = AnyJump {
    weight: each(20, 200),
    speed: each(1, 13),
    work: each(0, 10_000),
    pole: Pole { length: each(2.60, 6.50), rating: each(5, 500) },
    usual: each(0, 27),
  }

  expect_honest_energy(drawn.jump())
}

test "energy can be measured when the pole straightens in the step before the landing" {
  pole = Pole { length: 2.62, rating: 38.1 }
  expect_honest_energy(AnyJump { weight: 44, speed: 1.5, work: 2, pole, usual: 1 }.jump())
}
