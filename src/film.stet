// What's on show at each moment of an attempt. The flight comes from the simulation. The last
// strides of the run-up, and the pole's fall after the release, are only for looks.
import math { pi }
import vectors { vec2 }
import ./body { Joints, Point, Posture }
import ./energy { Energy }
import ./motion { Vaulter, box }
import ./rack
import ./spring { pole_segments }
import ./vault { Attempt, Flight, Frame, Trial }

pub const run_up_ms = 400

// The hands leave the pole at `let_go_ms`. That's before the release if the pole has already
// straightened for good, since holding on to it would make no difference.
pub data Film { vaulter: Vaulter, trial: Trial, flight: Flight, let_go_ms: Int }

// `legs` runs from one foot through the knees and the hip to the other foot. `pole` starts at its
// tip. Each list has the same number of points in every shot, so that shots can be blended.
pub data Shot { joints: Joints, legs: List<Point>, pole: List<Point>, energy: Energy }

pub fn Film.new(vaulter: Vaulter, trial: Trial) -> Film {
  // Before the release, she's off the pole at just those steps from which it stays straight.
  claim every step in 0..result.flight.frames.size {
    if step * 2 < trial.attempt.timing.release_ms {
      (result.let_go_ms <= step * 2) == every later in step..result.flight.frames.size {
        not (result.flight.frames[later].held_bend > 0.0)
      }
    }
  }

  flight = vault.simulate_flight(vaulter, trial.attempt) catch _ {
    panic("the search has already simulated this attempt")
  }

  last_bent = flight.frames.find_last_where(frame => frame.held_bend > 0.0) else -1
  straight_ms = (last_bent + 1) * vault.step_ms

  // She never lets go of a pole that overbends, even at the release.
  release_ms = trial.attempt.timing.release_ms
  let_go_ms = if flight.is_overbent { straight_ms } else { min(straight_ms, release_ms) }
  Film { vaulter, trial, flight, let_go_ms }
}

pub fn Film.lets_go_early(self) -> Bool {
  @let_go_ms < @trial.attempt.timing.release_ms and @let_go_ms <= @end_ms()
}

pub fn Film.end_ms(self) -> Int { (@flight.frames.size - 1) * vault.step_ms }

pub fn Film.deepest_bend_ms(self) -> Int {
  (@flight.frames.find_max_by(frame => frame.bend) else panic("there's a take-off")) * vault.step_ms
}

// The film freezes on its last frame.
pub fn Film.frame(self, ms: Size) -> Frame { @flight.frames[min(ms, @end_ms()) / vault.step_ms] }

// `ms` counts from the take-off, and is negative during the run-up.
pub fn Film.shot(self, ms: Int) -> Shot {
  if ms < 0 { return @running_shot(F64(ms) / 1000.0) }

  frame = @frame(ms)
  joints = frame.posture.joints()
  knee = joints.hip.mix(joints.foot, 0.5)
  legs: List<Point> = [joints.foot, knee, joints.hip, knee, joints.foot]
  pole = if min(ms, @end_ms()) < @let_go_ms {
    pole_points(@trial.attempt, held_tip(@trial.attempt, joints.hand), joints.hand)
  } else {
    @dropped_pole(F64(ms - @let_go_ms) / 1000.0)
  }

  Shot { joints, legs, pole, energy: frame.energy }
}

pub fn Film.run_up(self) -> Energy {
  Energy {
    motion: @vaulter.run_up_energy(),
    bend: 0.0,
    height: 0.0,
    muscle_left: @vaulter.muscle_work,
    lost: 0.0,
  }
}

fn Film.running_shot(self, time: F64) -> Shot {
  takeoff = @frame(0).posture
  joints = Posture { ..takeoff, center: takeoff.center + vec2(@vaulter.speed * time, 0.0) }.joints()

  // The legs pass each other, and are straight, at the take-off.
  stride = (time * 4.0 * pi).sin()
  fold = min(-time * 12.0, 1.0)
  (front_knee, front_foot) =
    running_leg(joints, 0.7 * stride + 0.2 * fold, fold * (0.8 - 0.5 * stride))
  (back_knee, back_foot) =
    running_leg(joints, -0.7 * stride + 0.2 * fold, fold * (0.8 + 0.5 * stride))

  lift = -time * 1.6
  tip = joints.hand + (box - takeoff.joints().hand).rotate(vec2(lift.cos(), lift.sin()))
  Shot {
    joints,
    legs: [front_foot, front_knee, joints.hip, back_knee, back_foot],
    pole: pole_points(@trial.attempt, tip, joints.hand),
    energy: @run_up(),
  }
}

// Returns the knee and the foot.
fn running_leg(joints: Joints, thigh_angle: F64, knee_bend: F64) -> (Point, Point) {
  bone = (joints.hip - joints.foot).length() / 2.0
  knee = joints.hip - body.axis(thigh_angle) * bone
  (knee, knee - body.axis(thigh_angle - knee_bend) * bone)
}

// The tip lifts out of the box if the hand is further away than the grip.
fn held_tip(attempt: Attempt, hand: Point) -> Point {
  hand.mix(box, min(rack.to_float(attempt.grip) / (hand - box).length(), 1.0))
}

// The pole springs straight and topples. It only falls toward the pit if it was
// already well past upright.
fn Film.dropped_pole(self, since_release: F64) -> List<Point> {
  attempt = @trial.attempt
  hand = @frame(@let_go_ms).posture.joints().hand
  chord = hand - box
  lean = (-chord.x).atan2(chord.y)
  fall = 0.3 * since_release + 0.7 * since_release * since_release
  angle = if lean > -0.3 {
    min(lean + fall, max(lean, 1.5))
  } else {
    max(lean - fall, min(lean, -1.3))
  }

  straightness = min(since_release / 0.1, 1.0)
  length = chord.length() + (rack.to_float(attempt.grip) - chord.length()) * straightness
  pole_points(attempt, box, box + body.axis(angle) * length)
}

// The part of the pole above the grip stays straight.
fn pole_points(attempt: Attempt, tip: Point, hand: Point) -> List<Point> {
  grip = rack.to_float(attempt.grip)
  bend = max(1.0 - (hand - tip).length() / grip, 0.0)
  points = spring.curve(tip, hand, bend, pole_segments)
  last_segment = hand - points[pole_segments - 1]
  overhang = rack.to_float(attempt.pole.length) - grip
  points + [hand + last_segment * (overhang / last_segment.length())]
}
