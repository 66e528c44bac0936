import ./helpers/jumps { Jump, student_jump }
import ./rack { Rating }

fn model(rating: Rating, muscle_work: Work) -> Model {
  Jump { vaulter, attempt } = student_jump(rating).with_work(muscle_work)
  Model {
    vaulter,
    spring: Spring(attempt.pole, attempt.grip, vaulter.mass),
    timing: attempt.timing,
  }
}

fn Model.run(self, start: State, from_ms: Int, to_ms: Int, is_holding: Bool) -> State {
  var state = start
  for ms in from_ms..to_ms { state = @step(state, F64(ms) / 1000.0, 0.001, is_holding) }
  state
}

// Returns the kinetic energy and the angular momentum about the center, from each part's own
// motion. It shares none of the model's algebra.
fn measure_parts(state: State) -> (F64, F64) {
  instant = 1e-7
  now = state.posture().joints()
  soon = Posture {
    center: state.center + state.velocity * instant,
    trunk_angle: state.trunk_angle + state.trunk_spin * instant,
    leg_angle: state.leg_angle + state.leg_spin * instant,
    arm: state.arm,
  }.joints()

  var kinetic = 0.0, momentum = 0.0
  for (mass, gyration, spin, from, to) in [
    (42.25, 0.25, state.trunk_spin, now.hip.mix(now.head, 0.5), soon.hip.mix(soon.head, 0.5)),
    (
      22.75,
      0.27,
      state.leg_spin,
      now.hip.mix(now.foot, 0.38 / 0.92),
      soon.hip.mix(soon.foot, 0.38 / 0.92),
    ),
  ] {
    velocity = (to - from) / instant
    kinetic += 0.5 * mass * (velocity.length_squared() + (gyration * spin).powi(2))
    momentum += mass * ((from - state.center).cross(velocity) + gyration * gyration * spin)
  }

  (kinetic, momentum)
}

test "the take-off has a straight pole in the box, and accounts for the whole run-up" {
  vault = model(each(30, 65, 200), 650.0)
  state = vault.takeoff()
  expect (state.posture().joints().hand - box).length().is_near(4.0, 1e-9)
  expect vault.energy(state, 0.0).total().is_near(2080.0 + 650.0, 1e-9)
}

test "only a stiff pole jolts the vaulter" {
  expect model(65, 650.0).takeoff().lost.is_near(2080.0 * (1.0 - 0.95 * 0.95), 1e-9)
  expect model(100, 650.0).takeoff().lost > 300.0
}

test "running energy turns into bend, and then into height" {
  vault = model(65, 650.0)
  sunk = vault.run(vault.takeoff(), 0, 500, true)
  risen = vault.run(sunk, 500, 1200, true)
  early = vault.energy(sunk, vault.bend(sunk))
  late = vault.energy(risen, vault.bend(risen))
  expect early.bend > 800.0 and early.bend > early.height and early.motion < 800.0
  expect late.height > 1800.0 and late.bend < 100.0
  expect early.motion.is_near(measure_parts(sunk).0, 0.01)
}

test "energy is conserved, and muscles do no more work than stated" {
  work = each(0.0, 100.0, 650.0, 5000.0)
  vault = model(each(65, 100), work)
  state = vault.run(vault.takeoff(), 0, 1200, true)
  expect vault.energy(state, vault.bend(state)).total().is_near(2080.0 + work, 0.1)
  expect state.work_done <= work
}

test "in flight the center follows a parabola, and piking keeps the angular momentum" {
  vault = model(65, 5000.0)
  start = vault.run(vault.takeoff(), 0, 1200, true)
  end = vault.run(start, 1200, 1700, false)
  expect (end.center - start.center - start.velocity * 0.5 + vec2(0.0, 9.81 / 8.0)).length() < 1e-9
  expect measure_parts(end).1.is_near(measure_parts(start).1, 0.01)
}
