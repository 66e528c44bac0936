// The equations of motion of a vaulter on a pole, in SI units.
import vectors { vec2 }
import ./body { Point, Posture, legs, trunk }
import ./energy { Budget, Energy }
import ./spring { Spring, gravity }
import ./technique { Timing }

// The pole's tip rests at the bottom of the box.
pub const box: Point = vec2(0.0, -0.2)

// The jump keeps this share of the run-up's speed, at this angle (18 degrees) above the runway.
const takeoff_speed_share = 0.95
const takeoff_angle = 0.314

// The body stays firm against a pole that pushes with up to this many times its weight.
const firm_load = 1.5

const torque_per_kg = 3.0  // The most that the shoulders or the hips can give, in N m.
const top_hand_speed = 2.5
const hand_response = 15.0  // The hand's speed for each meter that it is from its aim.

// Muscles fade over this much of their last work, in J/kg, so that they never do more than stated.
const fading_work_per_kg = 0.5

pub type Mass = F64 where 20.0 <= it <= 200.0, "has to be from 20 to 200 kg"
pub type Speed = F64 where 1.0 <= it <= 13.0, "has to be from 1 to 13 m/s"
pub type Work = F64 where 0.0 <= it <= 10_000.0, "has to be from 0 to 10,000 J"

pub data Vaulter { mass: Mass, speed: Speed, muscle_work: Work }

pub fn Vaulter.run_up_energy(self) -> F64 { 0.5 * @mass * @speed * @speed }

pub fn Vaulter.budget(self) -> Budget { Budget(@run_up_energy() + @muscle_work) }

// The same type holds the rate at which each field changes.
pub data State {
  center: Point,
  velocity: Point,
  trunk_angle: F64,
  trunk_spin: F64,
  leg_angle: F64,
  leg_spin: F64,
  arm: Point,
  work_done: F64,
  lost: F64,
}

State is vector

pub fn State.posture(self) -> Posture {
  Posture { center: @center, trunk_angle: @trunk_angle, leg_angle: @leg_angle, arm: @arm }
}

pub data Model { vaulter: Vaulter, spring: Spring, timing: Timing }

// The body's inertia about its center of mass, for each kilogram.
const reduced_mass = trunk.mass_share * legs.mass_share
const trunk_inertia = inertia(trunk)
const leg_inertia = inertia(legs)
const coupling = reduced_mass * trunk.reach * legs.reach

fn inertia(part: body.Part) -> F64 {
  part.mass_share * part.gyration * part.gyration + reduced_mass * part.reach * part.reach
}

const standing = body.upright(0.0, technique.plant.arm)

// Returns the state as the vaulter leaves the ground, with the straight pole just in the box.
pub fn Model.takeoff(self) -> State {
  hand = standing.joints().hand
  rise = hand.y - box.y
  to_box = vec2((@spring.grip * @spring.grip - rise * rise).sqrt(), -rise)
  jump = vec2(takeoff_angle.cos(), takeoff_angle.sin()) * (takeoff_speed_share * @vaulter.speed)

  // A pole that's stiffer than the body is firm jolts it. Of the energy that's headed into the box,
  // the body then soaks up the share by which the pole's load is too high.
  kept = min(firm_load * @vaulter.mass * gravity / @spring.buckling_load, 1.0)
  along_pole = to_box / @spring.grip
  velocity = jump - along_pole * (max(jump.dot(along_pole), 0.0) * (1.0 - kept.sqrt()))
  State {
    center: standing.center + (box - to_box - hand),
    velocity,
    trunk_angle: 0.0,
    trunk_spin: 0.0,
    leg_angle: 0.0,
    leg_spin: 0.0,
    arm: standing.arm,
    work_done: 0.0,
    lost: @vaulter.run_up_energy() - 0.5 * @vaulter.mass * velocity.length_squared(),
  }
}

// Returns how far the pole is bent, if it's still held.
pub fn Model.bend(self, state: State) -> F64 {
  @spring.bend((state.posture().joints().hand - box).length())
}

pub fn Model.energy(self, state: State, bend: F64) -> Energy {
  turning = trunk_inertia * state.trunk_spin * state.trunk_spin
    + leg_inertia * state.leg_spin * state.leg_spin
    + 2.0 * coupling * (state.trunk_angle - state.leg_angle).cos() * state.trunk_spin
      * state.leg_spin
  Energy {
    motion: 0.5 * @vaulter.mass * (state.velocity.length_squared() + turning),
    bend: @spring.energy(bend),
    height: @vaulter.mass * gravity * (state.center.y - standing.center.y),
    muscle_left: @vaulter.muscle_work - state.work_done,
    lost: state.lost,
  }
}

// Returns the state `duration` seconds later, by one step of the Runge-Kutta method.
pub fn Model.step(self, state: State, time: F64, duration: F64, is_holding: Bool) -> State {
  half = duration / 2.0
  first = @rates(state, time, is_holding)
  second = @rates(state + first * half, time + half, is_holding)
  third = @rates(state + second * half, time + half, is_holding)
  fourth = @rates(state + third * duration, time + duration, is_holding)
  state + (first + (second + third) * 2.0 + fourth) * (duration / 6.0)
}

// Returns the torque that a joint gives for an effort from -1 to 1. Tired muscles can still brake,
// but can't drive the joint the way that it's turning. The change from one to the other is gradual,
// since a sudden one would make a spent joint chatter.
fn Model.torque(self, effort: F64, spin: F64, freshness: F64) -> F64 {
  driving = (1.0 + 2.0 * spin * effort.sign()).clamp(0.0, 1.0)
  torque_per_kg * @vaulter.mass * effort * (1.0 - (1.0 - freshness) * driving)
}

// Returns the effort that turns a joint toward its aim, and eases off as it gets there.
fn steer(error: F64, spin: F64, urgency: F64, damping: F64) -> F64 {
  (urgency * error - damping * spin).clamp(-1.0, 1.0)
}

fn Model.rates(self, state: State, time: F64, is_holding: Bool) -> State {
  mass = @vaulter.mass
  aim = @timing.aim(time)
  muscle_left = @vaulter.muscle_work - state.work_done
  freshness = (muscle_left / (fading_work_per_kg * mass)).clamp(0.0, 1.0)

  // Spent arms lock. Once they've let go, it takes no work to move them.
  wanted = (aim.arm - state.arm) * hand_response
  arm_strength = if is_holding { freshness } else { 1.0 }
  arm_rate = wanted * (arm_strength / max(wanted.length() / top_hand_speed, 1.0))

  // The hand is at the center plus two levers, one of which turns with each part.
  trunk_axis = body.axis(state.trunk_angle)
  leg_axis = body.axis(state.leg_angle)
  leg_lever = leg_axis * (legs.mass_share * legs.reach)
  trunk_lever = trunk_axis * (body.hip_to_shoulder - trunk.mass_share * trunk.reach)
    + body.from_trunk(state.arm, trunk_axis)
  arm_velocity = body.from_trunk(arm_rate, trunk_axis)
  hand_velocity = state.velocity
    + trunk_lever.perpendicular() * state.trunk_spin
    + leg_lever.perpendicular() * state.leg_spin
    + arm_velocity

  chord = state.center + trunk_lever + leg_lever - box
  push = if is_holding { @spring.push(@spring.bend(chord.length())) } else { 0.0 }

  // The shoulders turn the trunk against the pole. They hang loose until the swing, and have
  // nothing to work against unless the pole is pressed into the box.
  engagement = ((time - @timing.swing_seconds()) / 0.05).clamp(0.0, 1.0)
    * min(push / (0.5 * mass * gravity), 1.0)
  shoulder_spin = state.trunk_spin - chord.cross(hand_velocity) / chord.length_squared()
  shoulder_effort = steer(aim.trunk_angle - state.trunk_angle, state.trunk_spin, 1.97, 0.32)
  shoulder_torque = @torque(engagement * shoulder_effort, shoulder_spin, freshness)

  hip_spin = state.leg_spin - state.trunk_spin
  hip_effort = steer(aim.hip_bend - (state.leg_angle - state.trunk_angle), hip_spin, 1.58, 0.24)
  hip_torque = @torque(hip_effort, hip_spin, freshness)

  force = chord * (push / chord.length())
    - chord.perpendicular() * (shoulder_torque / chord.length_squared())

  // These are Lagrange's equations for the two angles, for each kilogram.
  shared_inertia = coupling * leg_axis.dot(trunk_axis)
  whip = coupling * leg_axis.cross(trunk_axis)
  on_trunk = (trunk_lever.cross(force) + shoulder_torque - hip_torque) / mass
    - whip * state.leg_spin * state.leg_spin
  on_legs =
    (leg_lever.cross(force) + hip_torque) / mass + whip * state.trunk_spin * state.trunk_spin
  determinant = trunk_inertia * leg_inertia - shared_inertia * shared_inertia

  // Muscles don't get back the energy that they absorb.
  powers = [shoulder_torque * shoulder_spin, hip_torque * hip_spin, -force.dot(arm_velocity)]
  State {
    center: state.velocity,
    velocity: force / mass - vec2(0.0, gravity),
    trunk_angle: state.trunk_spin,
    trunk_spin: (leg_inertia * on_trunk - shared_inertia * on_legs) / determinant,
    leg_angle: state.leg_spin,
    leg_spin: (trunk_inertia * on_legs - shared_inertia * on_trunk) / determinant,
    arm: arm_rate,
    work_done: powers.sum(power => max(power, 0.0)),
    lost: powers.sum(power => max(-power, 0.0)),
  }
}
