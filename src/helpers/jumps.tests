// Attempts that tests name, and a second version of the body's geometry to measure them with.
import vectors { vec2 }
import ../body { Point, Posture }
import ../choice { Choice, GivenChoice }
import ../film { Film }
import ../motion { Mass, Speed, Vaulter, Work }
import ../rack { Meters, Pole, Rating }
import ../technique { Timing }
import ../vault { Attempt, BarHeight, Flight, Frame, Trial }

// Returns a vaulter with the default muscle work.
pub fn vaulter(weight: Mass, speed: Speed) -> Vaulter {
  Vaulter { mass: weight, speed, muscle_work: 10.0 * weight }
}

pub const student = vaulter(65.0, 8.0)

// These two read words as the command line gives them.
pub fn poles(words: Str) -> List<Pole> {
  words.words().map(word => Pole.read(word) else panic("it's a pole"))
}

pub fn choices(words: Str) -> List<Choice> {
  words.words().map(word => GivenChoice.read(word)?.metric() else panic("it's a choice"))
}

pub data Jump { vaulter: Vaulter, attempt: Attempt }

// Returns the attempt on one line of a report, by a vaulter with the default muscle work.
pub fn listed(weight: Mass, speed: Speed, pole: Str, grip: Meters, timing_ms: (Int, Int)) -> Jump {
  timing = Timing { swing_ms: timing_ms.0, release_ms: timing_ms.1 }
  Jump { vaulter: vaulter(weight, speed), attempt: Attempt { pole: poles(pole)[0], grip, timing } }
}

// Returns the student's usual vault, which suits a pole that's rated at her weight.
pub fn student_jump(rating: Rating, release_ms: Int = 1200) -> Jump {
  listed(student.mass, student.speed, "4.20/{rating}", 4.00, (100, release_ms))
}

pub fn Jump.with_work(self, muscle_work: Work) -> Jump {
  Jump { ..self, vaulter: Vaulter { ..@vaulter, muscle_work } }
}

pub fn Jump.trial(self, bar_height: BarHeight) -> Trial {
  vault.try_attempt(@vaulter, @attempt, bar_height)
}

pub fn Jump.flight(self) -> Flight { vault.simulate_flight(@vaulter, @attempt) }

pub fn Jump.film(self, bar_height: BarHeight) -> Film { Film(@vaulter, @trial(bar_height)) }

// Returns the greatest height at which the picture has the bent pole, below the hand, in the bar's
// plane. It's 0 if the pole never gets there.
pub fn Jump.drawn_reach(self) -> F64 {
  film = @film(1)
  var reach = 0.0
  for ms in 0..=min(@attempt.timing.release_ms, film.end_ms()) by 2 {
    if chord(film.frame(ms).posture).length() >= F64(@attempt.grip.units) / 100.0 { continue }

    pole = film.shot(ms).pole
    for i in 1..pole.size - 1 {
      share = (0.6 - pole[i - 1].x) / (pole[i].x - pole[i - 1].x)
      if 0.0 <= share <= 1.0 { reach = max(reach, pole[i - 1].mix(pole[i], share).y) }
    }
  }

  reach
}

// `trunk` and `legs` are the two parts' own centers of mass.
pub data Places { trunk: Point, legs: Point, hand: Point }

// This shares no code and no constants with body.stet.
pub fn places(posture: Posture) -> Places {
  toward_head = vec2(-posture.trunk_angle.sin(), posture.trunk_angle.cos())
  out_of_chest = vec2(posture.trunk_angle.cos(), posture.trunk_angle.sin())
  toward_feet = vec2(posture.leg_angle.sin(), -posture.leg_angle.cos())
  apart = toward_head * 0.36 - toward_feet * 0.38
  trunk = posture.center + apart * 0.35
  Places {
    trunk,
    legs: posture.center - apart * 0.65,
    hand: trunk + toward_head * (0.19 + posture.arm.y) + out_of_chest * posture.arm.x,
  }
}

// Returns the line from the bottom of the box to the hand.
pub fn chord(posture: Posture) -> Point { places(posture).hand - vec2(0.0, -0.2) }

// Returns how far the round limbs are from the real bar, which is 3 cm thick and has its top at
// `height`. It's negative if they overlap.
pub fn gap_to_bar(posture: Posture, height: F64) -> F64 {
  var gap = F64.infinity()
  for limb in posture.joints().limbs() { gap = min(gap, limb.gap_to(vec2(0.6, height - 0.015))) }
  gap - 0.015
}

pub fn closest_gap(frames: [Frame], bar_height: BarHeight) -> F64 {
  gaps = frames.map(frame => gap_to_bar(frame.posture, F64(bar_height.units) / 100.0))
  gaps.min() else panic("there's a frame")
}
