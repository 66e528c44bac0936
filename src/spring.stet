// The pole as a spring. It's a weightless column that buckles between the box and the top hand, and
// pushes along the straight line between them, which is called the chord.
import math { pi }
import vectors { Vec2, vec2 }
import ./rack { Meters, Pole }

pub const gravity = 9.81

// A pole that's gripped at the top buckles under this many times its rated weight.
const buckling_per_rated_weight = 1.15

// The vaulter's shoulders give a little before the pole does, by this many N/m for each kilogram.
const shoulder_stiffness_per_kg = 300.0

// A pole is overbent once its chord has shortened by more than this share of the grip.
pub const max_bend = 0.35

// A bent pole is drawn, and judged, as this many straight pieces.
pub const pole_segments = 12

pub type Spring {
  pub readonly grip: F64,
  pub readonly buckling_load: F64,
  give: F64,  // The push builds up to the buckling load over about this distance.
}

pub fn Spring.new(pole: Pole, grip: Meters, vaulter_mass: F64) -> Spring {
  // By Euler's formula, a lower grip makes the same pole stiffer.
  leverage = rack.to_float(pole.length) / rack.to_float(grip)
  buckling_load = buckling_per_rated_weight * pole.rating_kg() * gravity * leverage * leverage
  give = buckling_load / (shoulder_stiffness_per_kg * vaulter_mass)
  Spring { grip: rack.to_float(grip), buckling_load, give }
}

// Returns the share of the grip by which the chord has shortened. A pole can't pull, since its tip
// just lifts out of the box.
pub fn Spring.bend(self, chord: F64) -> F64 { max(1.0 - chord / @grip, 0.0) }

// A buckled column pushes only a little harder as it bends further. The last two terms are a fit to
// the exact solution, which is known as the elastica.
pub fn Spring.push(self, bend: F64) -> F64 {
  squeeze = bend * @grip
  onset = squeeze / (squeeze * squeeze + @give * @give).sqrt()
  @buckling_load * (onset + 0.5 * bend + 0.36 * bend * bend)
}

// This has to stay the integral of `push`, or the pole would make or lose energy.
pub fn Spring.energy(self, bend: F64) -> F64 {
  squeeze = bend * @grip
  onset = (squeeze * squeeze + @give * @give).sqrt() - @give
  @buckling_load * (onset + squeeze * (0.25 * bend + 0.12 * bend * bend))
}

// Returns points along a bent pole, from its tip to the hand. It bows toward the pit.
pub fn curve(tip: Vec2<F64>, hand: Vec2<F64>, bend: F64, segments: Int) -> List<Vec2<F64>> {
  // The pole's angle to its chord is close to a cosine wave, and this is the angle at its ends.
  end_angle = 2.0 * bend.sqrt() * (1.0 + bend / 8.0 + bend * bend / 20.0)
  var point = vec2(0.0, 0.0), points: List<Vec2<F64>> = [point]
  for segment in 0..segments {
    angle = -end_angle * (pi * (F64(segment) + 0.5) / F64(segments)).cos()
    point += vec2(angle.cos(), angle.sin())
    points.push(point)
  }

  chord = (hand - tip) / point.x
  points.map(each_point => tip + each_point.rotate(chord))
}
