const pole = Pole { length: 4.00, rating: 60 }

type Percent = Int where 0 <= it <= 35

test "a lower grip stiffens a pole by Euler's formula" {
  expect Spring(pole, 4.00, 60.0).buckling_load.is_near(676.89, 0.01)
  expect Spring(pole, 3.20, 60.0).buckling_load.is_near(676.89 * 1.5625, 0.01)
}

test "a pole never pulls" {
  spring = Spring(pole, 4.00, 60.0)
  expect spring.push(spring.bend(4.2)) == 0.0 and spring.energy(spring.bend(4.2)) == 0.0
}

test "the stored energy is the work done in bending" (any_pole: Pole, percent: Percent) {
  spring = Spring(any_pole, any_pole.length, 60.0)
  step = F64(percent) / 100.0 / 2000.0
  var work = 0.0
  for i in 0..2000 {
    work += spring.push((F64(i) + 0.5) * step) * step * spring.grip
  }

  expect (work - spring.energy(F64(percent) / 100.0)).abs() <= 1e-4 * work
}

// The rows are from the table of the elastica in Timoshenko and Gere's Theory of Elastic Stability:
// the chord over the length, the load over Euler's, and the sideways bow over the length.
test "the push and the shape match the exact elastica" {
  (chord, load, bow) = each((0.881, 1.063, 0.211), (0.741, 1.152, 0.297), (0.560, 1.293, 0.360))
  spring = Spring(pole, 4.00, 1e6)  // So heavy a vaulter's shoulders don't give.
  expect (spring.push(1.0 - chord) / spring.buckling_load).is_near(load, 0.005)

  points = curve(vec2(0.0, 0.0), vec2(0.0, chord), 1.0 - chord, 40)
  expect points[20].x.is_near(bow, 0.005)
  expect (points[40] - vec2(0.0, chord)).length() < 1e-9
  expect ((points[1] - points[0]).length() * 40.0).is_near(1.0, 0.005)
}
