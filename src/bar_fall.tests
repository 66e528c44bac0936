import ./helpers/jumps { Jump }
import ./motion { Vaulter }
import ./rack { Kilograms, Meters, Pole }
import ./scene { first_move_ms }
import ./technique { Timing }
import ./vault { Attempt }

type Weight = Int where 40 <= it <= 85
type Tenths = Int where 55 <= it <= 95
type Percent = Int where 80 <= it <= 160
type Grip = Meters where 2.60 <= it <= 4.20
type Swing = Int where 0 <= it <= 3
type Release = Int where 8 <= it <= 14

// A school vault, on a pole that's rated at some percent of the vaulter's weight.
data Vault {
  weight: Weight,
  speed: Tenths,
  rating: Percent,
  grip: Grip,
  swing: Swing,
  release: Release,
}

fn Vault.jump(self) -> Jump {
  vaulter = Vaulter {
    mass: F64(@weight),
    speed: F64(@speed) / 10.0,
    muscle_work: F64(@weight * 10),
  }

  attempt = Attempt {
    pole: Pole { length: @grip + 0.20, rating: Kilograms.units(@weight * @rating / 10) },
    grip: @grip,
    timing: Timing { swing_ms: @swing * 100, release_ms: @release * 100 },
  }

  Jump { vaulter, attempt }
}

fn Vault.film(self, bar_height: BarHeight) -> Film { @jump().film(bar_height) }

fn is_only_missed_by_pole(film: Film, bar_height: BarHeight, reach: F64) -> Bool {
  rack.to_float(bar_height) <= reach and bar.clears(film.flight.path(), 600, bar_height.units * 10)
}

fn swings_under(film: Film, height: Meters) -> Bool {
  film.flight.path().any(
    outline => outline.any(
      patch => patch.left <= 615 and patch.right >= 585 and patch.top < height.units * 10
    )
  )
}

fn expect_close_calls_agree(jump: Vault) {
  reached = jump.film(1).trial.verdict.height else return
  reach = jump.jump().drawn_reach()
  for centimeters in -10..=10 {
    bar_height = BarHeight.of(reached + Meters.units(centimeters)) else continue
    film = jump.film(bar_height)
    moved_ms = first_move_ms(film, bar_height)
    is_cleared = film.trial.verdict.outcome == :cleared
    expect (moved_ms is none) == is_cleared
    if is_only_missed_by_pole(film, bar_height, reach) {
      expect not is_cleared
      continue
    }

    // Below the reported height, the body only misses a bar if a limb swings under that height.
    if centimeters >= 0 or not swings_under(film, reached) {
      expect is_cleared == (centimeters <= 0)
    }

    if moved_ms is some(ms) {
      if pole_touch_ms(film, bar_height) is some(due_ms) and due_ms < ms <= due_ms + 20 { continue }

      // The fall began at some time since the sample before this one.
      expect jumps.closest_gap(List.filled_by(21, i => film.frame(ms - i)), bar_height) < 0.135
    }
  }
}

test "a cleared bar never moves, and one that's missed by up to 10 cm falls as the body passes" (
  jump: Vault,
) {
  set_time_limit(120s)
  expect_close_calls_agree(jump)
}

test "a bar falls on time when a fast foot clips it between two samples" {
  expect_close_calls_agree(Vault {
    weight: 40,
    speed: 93,
    rating: 146,
    grip: 3.36,
    swing: 1,
    release: 8,
  })
}

test "a bar stays up if a foot swings under it, and falls if the foot hits it" {
  jump = Vault { weight: 52, speed: 86, rating: 123, grip: 4.00, swing: 1, release: 8 }
  expect first_move_ms(jump.film(4.50), 4.50) is none
  expect jump.film(2.00).trial.verdict is Verdict { outcome: :missed, height: some(top) }
    and top > 4.50
  expect first_move_ms(jump.film(2.00), 2.00) is some(ms) and ms > 1800

  // The bow of the pole gets to a lower bar long before the foot does.
  expect first_move_ms(jump.film(1.80), 1.80) == 540
}

test "a bar falls if the body hits it, and stays up if nothing comes near it" (jump: Vault) {
  set_time_limit(120s)
  reach = jump.jump().drawn_reach()
  for centimeters in 100..=550 by 50 {
    bar_height: BarHeight = Meters.units(centimeters)
    film = jump.film(bar_height)
    gap = jumps.closest_gap(film.flight.frames, bar_height)
    falls = first_move_ms(film, bar_height) is not none
    if gap < 0.0 { expect falls }
    if gap > 0.235 and not film.flight.rides_pole_into_bar() {
      is_knocked_by_pole =
        film.trial.verdict.outcome != :cleared and pole_touch_ms(film, bar_height) is not none
      expect falls == (is_knocked_by_pole or is_only_missed_by_pole(film, bar_height, reach))
    }
  }
}

test "a bar that's only missed by the pole falls when that touches it, or else at its last push" {
  through = jumps.listed(44.0, 4.8, "3.20/34", 3.00, (100, 1200)).film(2.05)
  expect first_move_ms(through, 2.05) is some(ms) and ms < through.let_go_ms

  under_the_bow = jumps.listed(60.0, 9.0, "4.50/40", 3.40, (300, 900)).film(1.00)
  expect pole_touch_ms(under_the_bow, 1.00) is none and under_the_bow.let_go_ms == 520
  expect first_move_ms(under_the_bow, 1.00) == 540
}

test "a bar that the body only just misses still falls if the pole leaves it no height" {
  bar_height: BarHeight = Meters.units(each(208..=217))
  film = jumps.listed(44.0, 4.8, "3.20/34", 3.00, (100, 1200)).film(bar_height)
  expect film.trial.verdict == Verdict { outcome: :missed, height: none }
  expect first_move_ms(film, bar_height) is not none
}

// Returns when the drawn pole, which is 6 cm thick, first touches the drawn bar, which is 10 cm.
fn pole_touch_ms(film: Film, bar_height: BarHeight) -> Int? {
  middle = vec2(0.6, rack.to_float(bar_height) - 0.05)
  for ms in -400..=film.end_ms() + 500 by 2 {
    pole = film.shot(ms).pole
    for i in 1..pole.size {
      if Limb { from: pole[i - 1], to: pole[i], radius: 0.08 }.gap_to(middle) < 0.0 { return ms }
    }
  }

  none
}

// Tries bars that the body goes over, on each side of the pole's reach. Returns those that it
// spoils.
fn expect_pole_spoils_low_bars(jump: Jump) -> List<Meters> {
  flight = jump.flight()
  if flight.is_overbent or flight.rides_pole_into_bar() { return [] }

  path = flight.path()
  if bar.highest_bar_cm(path, 600) is none { return [] }

  reach = (jump.drawn_reach() * 100.0).floor().to_int() else panic("it's a height")
  var spoiled = List<Meters>()
  for centimeters in [100, reach - 30, reach, reach + 1] {
    bar_height = BarHeight.of(Meters.units(centimeters)) else continue
    if not bar.clears(path, 600, centimeters * 10) { continue }

    film = jump.film(bar_height)
    if centimeters > reach {
      expect film.trial.verdict.outcome == :cleared and first_move_ms(film, bar_height) is none
    } else {
      expect film.trial.verdict.outcome == :missed
      due_ms = pole_touch_ms(film, bar_height) else film.let_go_ms
      expect first_move_ms(film, bar_height) is some(ms) and due_ms < ms <= due_ms + 20
      spoiled.push(bar_height)
    }
  }

  spoiled
}

test "no bar is cleared, or stays up, within the reach of the drawn pole" (seed: u64) {
  _ = expect_pole_spoils_low_bars(jumps.school_jump(seed))
}

test "the drawn pole spoils bars in many vaults, and only up to its reach" {
  set_time_limit(120s)
  spoiled = List.filled_by(600, seed => expect_pole_spoils_low_bars(jumps.school_jump(u64(seed))))
  expect spoiled.count(bars => not bars.is_empty()) >= 10
}

test "any bar that isn't cleared is falling once the pole is drawn touching it" (seed: u64) {
  set_time_limit(120s)
  jump = jumps.school_jump(seed)
  for centimeters in 100..=300 by 50 {
    bar_height: BarHeight = Meters.units(centimeters)
    film = jump.film(bar_height)
    due_ms = pole_touch_ms(film, bar_height) else continue
    moved_ms = first_move_ms(film, bar_height)
    expect (moved_ms is none) == (film.trial.verdict.outcome == :cleared)
    if moved_ms is some(ms) { expect ms <= due_ms + 20 }
  }
}

test "the pole knocks down a bar that the body never touches, whatever the outcome" {
  (jump, bar_height, outcome, moved_ms) = each(
    (jumps.listed(50.0, 4.0, "4.00/25", 2.60, (100, 1400)), Meters.units(300), "missed", 680),
    (jumps.listed(50.0, 4.0, "4.00/25", 2.90, (300, 1400)), Meters.units(105), "stalled", 700),
    (jumps.listed(50.0, 4.0, "4.00/25", 2.90, (300, 800)), Meters.units(105), "overbent", 640),
    // At a walk, the tip that she's carrying is in the bar before the take-off.
    (jumps.listed(50.0, 1.0, "2.60/50", 2.60, (300, 1400)), Meters.units(105), "stalled", -380),
  )

  film = jump.film(bar_height)
  expect film.trial.verdict.outcome.name == outcome
  expect ruling(film, bar_height) == :as_drawn
  expect body_contact_ms(film, bar_center(bar_height)) is none
  expect first_move_ms(film, bar_height) == moved_ms
}

test "a bar that the body has knocked down doesn't wait for the pole" {
  film = jumps.listed(50.0, 4.0, "4.00/25", 2.60, (100, 1400)).film(1.50)
  expect pole_touch_ms(film, 1.50) == 546 and first_move_ms(film, 1.50) == 420
}

test "a bar that she's said to have touched always falls" (seed: u64, bar_height: BarHeight) {
  film = jumps.school_jump(seed).film(bar_height)
  if miss.reason(film, bar_height) == :touched {
    expect first_move_ms(film, bar_height) is not none
  }
}

test "a touch that's too slight to be drawn drops the bar, though she has no height" {
  (seed, centimeters, moved_ms) = each((146, 109, 1400), (351, 164, 1680), (567, 218, 1700))
  bar_height: BarHeight = Meters.units(centimeters)
  film = jumps.school_jump(u64(seed)).film(bar_height)
  expect miss.reason(film, bar_height) == :touched and body_height(film) is none
  expect body_gaps(film, bar_center(bar_height)).all(gap => gap > bar_radius)
  expect first_move_ms(film, bar_height) == moved_ms
}
