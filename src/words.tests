import vectors { vec2 }
import ./helpers/draws { AnyJump, school_jump }
import ./helpers/jumps { Jump }
import ./spring

fn table_lines(film: Film) -> List<Text> { energy_table(film).map(row => row.join(" ")) }

test "an account gives the reason, the peak, and the energy at four moments" {
  film = jumps.listed(65.0, 8.0, "4.20/70", 4.00, (200, 1100)).film(4.20)
  expect remarks(film, 4.20) == [
    "Why: she touched the bar.",
    "Let go: at 0.964 s, when the pole had straightened.",
    "Peak: center of mass 4.76 m high, 0.46 m before the bar.",
  ]
  expect table_lines(film) == [
    "moment time speed bend height muscle lost",
    "run-up - 2080 0 0 650 0",
    "take-off 0.000 1877 0 0 650 203",
    "deepest bend 0.510 402 973 678 367 311",
    "highest 1.412 56 0 2331 0 343",
  ]
}

test "a peak that rounds to the bar's plane is beyond it, from either side" {
  var film = jumps.listed(46.0, 5.5, "2.90/62", 2.90, (0, 800)).film(3.20)
  (x, place) = each((0.594, "0.01 m before"), (0.596, "0.00 m beyond"), (0.604, "0.00 m beyond"))
  film.flight.frames[100].posture.center = vec2(x, 4.996)
  expect peak(film) == "center of mass 5.00 m high, {place} the bar"
}

test "a small negative amount is written as 0" {
  energy = Energy { motion: 437.5, bend: 0.49, height: -0.51, muscle_left: -0.2, lost: -0.0 }
  expect energy_row("highest", "-", energy)[2..].join(" ") == "438 0 -1 0 0"
}

test "of several steps with the most bend energy, the first is given" {
  var film = jumps.listed(65.0, 8.0, "4.20/70", 4.00, (200, 1100)).film(4.20)
  for edit frame in film.flight.frames { frame.energy.bend = 0.0 }
  expect table_lines(film)[3] == "deepest bend 0.000 1877 0 0 650 203"
}

// Reads the table and the peak back, and checks them against the vaulter and the flight.
fn expect_true_figures(jump: Jump) {
  film = jump.film(3)
  frames = film.flight.frames
  supply = 0.5 * jump.vaulter.mass * jump.vaulter.speed.powi(2) + jump.vaulter.muscle_work
  rows = energy_table(film)[1..].map(row => row[1..].map(cell => cell.to_float() else 0.0))
  for row in rows {
    expect (row[1..].sum() - supply).abs() <= supply * 0.001 + 2.5
  }

  expect frames.all(frame => frame.energy.bend <= rows[2][2] + 0.5)
  expect frames.all(frame => frame.energy.height <= rows[3][3] + 0.5)

  top = frames[(rows[3][0] * 500.0).round().to_int() else panic("it's a step")].posture.center
  words = peak(film).words().list()
  expect frames.all(frame => frame.posture.center.y <= top.y + 1e-9)
  expect words[3].to_float() is some(height) and (height - top.y).abs() <= 0.00501
  distance = words[6].to_float() else panic("it's a distance")
  expect (0.6 + (if words[8] == "beyond" { distance } else { -distance }) - top.x).abs() <= 0.00501
}

test "any attempt's table adds up, and its peak is where its highest row is" (drawn: AnyJump) {
  expect_true_figures(drawn.jump())
}

test "a school attempt's table adds up, and its peak is where its highest row is" (seed: u64) {
  expect_true_figures(school_jump(seed))
}

// Finds when the pole is straight for good by the second version of the geometry. Both the account
// and the drawing have to agree with that.
fn expect_true_let_go(jump: Jump) {
  film = jump.film(3)
  release_ms = jump.attempt.timing.release_ms
  var straight_ms = 0
  for ms in 0..=min(release_ms, film.end_ms()) by 2 {
    if jumps.chord(film.frame(ms).posture).length() < rack.to_float(jump.attempt.grip) {
      straight_ms = ms + 2
    }
  }

  for ms in 0..=film.end_ms() by 2 {
    shot = film.shot(ms)
    is_in_hand = (shot.pole[spring.pole_segments] - shot.joints.hand).length() < 1e-9
    if ms != straight_ms { expect is_in_hand == (ms < straight_ms) }
  }

  said = remarks(film, 3).filter(line => not line.starts_with("Why: "))
  if straight_ms < release_ms and straight_ms <= film.end_ms() {
    time = "{straight_ms / 1000}.{(straight_ms % 1000).zero_pad(3)}"
    expect said.size == 2 and said[0] == "Let go: at {time} s, when the pole had straightened."
  } else {
    expect said.size == 1
  }
}

test "any attempt's account says when she's drawn letting go early, and only then" (
  drawn: AnyJump,
) {
  expect_true_let_go(drawn.jump())
}

test "a school attempt's account says when she's drawn letting go early, and only then" (
  seed: u64,
) {
  expect_true_let_go(school_jump(seed))
}

test "she holds on to a straight pole that bends again at the very instant of the release" {
  jump = each(
    jumps.listed(81.0, 5.574415231677747, "4.57/106.9", 3.30, (0, 900)).with_work(486.0),
    jumps.listed(82.0, 8.903830854359267, "4.52/96.7", 4.00, (0, 1300)).with_work(246.0),
    jumps.listed(78.0, 5.980788012984773, "4.15/58.5", 3.60, (0, 1200)).with_work(546.0),
  )

  frames = jump.flight().frames
  step = jump.attempt.timing.release_ms / 2
  expect frames[step - 1].held_bend == 0.0 and frames[step].held_bend > 0.0
  expect_true_let_go(jump)
}
