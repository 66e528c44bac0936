import ./rack { Rating }

const student = Vaulter { mass: 65.0, speed: 8.0, muscle_work: 650.0 }

fn on_pole(rating: Rating, release_ms: Int = 1200) -> Attempt {
  Attempt {
    pole: Pole { length: 4.20, rating },
    grip: 4.00,
    timing: Timing { swing_ms: 100, release_ms },
  }
}

fn outcome(attempt: Attempt, bar_height: BarHeight) -> Outcome {
  try_attempt(student, attempt, bar_height).verdict.outcome
}

test "the same vault overbends a soft pole, clears on a matched one and stalls on a stiff one" {
  expect outcome(on_pole(45), 4.00) == :overbent
  expect outcome(on_pole(65), 4.00) == :cleared
  expect outcome(on_pole(90), 4.00) == :stalled
}

test "a student who runs at 8 m/s vaults about as high as real ones do" {
  expect try_attempt(student, on_pole(65), 4.00).verdict.height is some(h) and 4.10 <= h <= 4.50
}

test "a bar is cleared up to the reported height, and missed a centimeter above it" {
  height = try_attempt(student, on_pole(65), 4.00).verdict.height else panic("it gets across")
  expect outcome(on_pole(65), height) == :cleared
  expect outcome(on_pole(65), height + 0.01) == :missed
}

test "getting the center of mass over the bar isn't enough" {
  flight = simulate_flight(student, on_pole(65))
  crossing = flight.frames.first_where(frame => frame.posture.center.x >= bar_x) else panic("no")
  expect crossing.posture.center.y > 4.55
  expect judge(flight, 4.50).outcome == :missed
}

test "a pole that's let go while it's bent keeps its energy" {
  frames = simulate_flight(student, on_pole(65, release_ms: 900)).frames
  expect frames[449].energy.bend > 250.0 and frames[450].energy.bend == 0.0
  expect frames[450].energy.lost - frames[449].energy.lost > 250.0
}

type Pounds = Int where 45 <= it <= 440
type Tenths = Int where 10 <= it <= 130
type Joules = Int where 0 <= it <= 10_000

test "any vault ends, and never has more energy than the run-up and the muscles gave it" (
  pounds: Pounds,
  tenths: Tenths,
  joules: Joules,
  pole: Pole,
  grip_choice: u8,
  swing_choice: u8,
  release_choice: u8,
) {
  mass = F64(pounds) * 0.4536
  speed = F64(tenths) / 10.0
  grips = pole.grips()
  attempt = Attempt {
    pole,
    grip: grips[Int(grip_choice) % grips.size],
    timing: Timing {
      swing_ms: Int(swing_choice % 4) * 100,
      release_ms: 800 + Int(release_choice % 7) * 100,
    },
  }

  supply = 0.5 * mass * speed * speed + F64(joules)
  for frame in simulate_flight(Vaulter { mass, speed, muscle_work: F64(joules) }, attempt).frames {
    expect frame.energy.mechanical() <= supply * 1.001
  }
}

test "a vaulter who rides the pole into the bar misses, though the body passes over" {
  novice = Vaulter { mass: 52.0, speed: 6.3, muscle_work: 520.0 }
  attempt = Attempt {
    pole: Pole { length: 3.35, rating: 45 },
    grip: 3.20,
    timing: Timing { swing_ms: 100, release_ms: 1000 },
  }

  flight = simulate_flight(novice, attempt)
  expect bar.highest_bar(flight.path(), bar_x_mm) is some(millimeters) and millimeters > 1500
  expect judge(flight, 1.50) == Verdict { outcome: :missed, height: none }
}

test "a pole that overbends in the last step before the release is overbent" {
  attempt = Attempt {
    pole: Pole { length: 3.30, rating: 25 },
    grip: 3.20,
    timing: Timing { swing_ms: 300, release_ms: 800 },
  }

  vaulter = Vaulter { mass: 40.6, speed: 4.8, muscle_work: 0.0 }
  frames = simulate_flight(vaulter, attempt).frames
  chords = frames.map(frame => (frame.posture.joints().hand - motion.box).length())
  expect chords[400] < 0.65 * 3.20 < chords[399]

  trial = try_attempt(vaulter, attempt, 2)
  expect trial.verdict.outcome == :overbent and trial.deepest_bend > 0.35
}
