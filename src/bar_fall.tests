import ./helpers/draws { school_jump }
import ./helpers/jumps { Jump }
import ./scene { first_move_ms }

fn is_only_missed_by_pole(film: Film, bar_height: BarHeight, reach: F64) -> Bool {
  rack.to_float(bar_height) <= reach and bar.clears(film.flight.path(), 600, bar_height.units * 10)
}

fn swings_under(film: Film, height: Meters) -> Bool {
  film.flight.path().any(
    outline => outline.any(
      patch => patch.left <= 615 and patch.right >= 585 and patch.top < height.units * 10
    )
  )
}

fn expect_close_calls_agree(jump: Jump) {
  reached = jump.trial(1).verdict.height else return
  reach = jump.drawn_reach()
  for centimeters in -10..=10 {
    bar_height = BarHeight.of(reached + Meters.units(centimeters)) else continue
    film = jump.film(bar_height)
    moved_ms = first_move_ms(film, bar_height)
    is_cleared = film.trial.verdict.outcome == :cleared
    expect (moved_ms is none) == is_cleared
    if is_only_missed_by_pole(film, bar_height, reach) {
      expect not is_cleared
      continue
    }

    // Below the reported height, the body only misses a bar if a limb swings under that height.
    if centimeters >= 0 or not swings_under(film, reached) {
      expect is_cleared == (centimeters <= 0)
    }

    if moved_ms is some(ms) {
      if pole_touch_ms(film, bar_height) is some(due_ms) and due_ms < ms <= due_ms + 20 { continue }

      // The fall began at some time since the sample before this one.
      expect jumps.closest_gap(List.filled_by(21, i => film.frame(ms - i)), bar_height) < 0.135
    }
  }
}

test "a cleared bar never moves, and one that's missed by up to 10 cm falls as the body passes" (
  seed: u64,
) {
  set_time_limit(120s)
  expect_close_calls_agree(school_jump(seed))
}

test "a bar falls on time when a fast foot clips it between two samples" {
  expect_close_calls_agree(jumps.listed(40.0, 9.3, "3.56/58.4", 3.36, (100, 800)))
}

test "a bar stays up if a foot swings under it, and falls if the foot hits it" {
  jump = jumps.listed(52.0, 8.6, "4.20/63.9", 4.00, (100, 800))
  expect first_move_ms(jump.film(4.50), 4.50) is none
  expect jump.film(2.00).trial.verdict is Verdict { outcome: :missed, height: some(top) }
    and top > 4.50
  expect first_move_ms(jump.film(2.00), 2.00) is some(ms) and ms > 1800

  // The bow of the pole gets to a lower bar long before the foot does.
  expect first_move_ms(jump.film(1.80), 1.80) == 540
}

test "a bar falls if the body hits it, and stays up if nothing comes near it" (seed: u64) {
  set_time_limit(120s)
  jump = school_jump(seed)
  reach = jump.drawn_reach()
  for centimeters in 100..=550 by 50 {
    bar_height: BarHeight = Meters.units(centimeters)
    film = jump.film(bar_height)
    gap = jumps.closest_gap(film.flight.frames, bar_height)
    falls = first_move_ms(film, bar_height) is not none
    if gap < 0.0 { expect falls }
    if gap > 0.235 and not film.flight.rides_pole_into_bar() {
      is_knocked_by_pole =
        film.trial.verdict.outcome != :cleared and pole_touch_ms(film, bar_height) is not none
      expect falls == (is_knocked_by_pole or is_only_missed_by_pole(film, bar_height, reach))
    }
  }
}

test "a bar that's only missed by the pole falls when that touches it, or else at its last push" {
  through = jumps.listed(44.0, 4.8, "3.20/34", 3.00, (100, 1200)).film(2.05)
  expect first_move_ms(through, 2.05) is some(ms) and ms < through.let_go_ms

  under_the_bow = jumps.listed(60.0, 9.0, "4.50/40", 3.40, (300, 900)).film(1.00)
  expect pole_touch_ms(under_the_bow, 1.00) is none and under_the_bow.let_go_ms == 520
  expect first_move_ms(under_the_bow, 1.00) == 540
}

test "a bar that the body only just misses still falls if the pole leaves it no height" {
  bar_height: BarHeight = Meters.units(each(208..=217))
  film = jumps.listed(44.0, 4.8, "3.20/34", 3.00, (100, 1200)).film(bar_height)
  expect film.trial.verdict == Verdict { outcome: :missed, height: none }
  expect first_move_ms(film, bar_height) is not none
}

// Returns when the drawn pole, which is 6 cm thick, first touches the drawn bar, which is 10 cm.
fn pole_touch_ms(film: Film, bar_height: BarHeight) -> Int? {
  middle = vec2(0.6, rack.to_float(bar_height) - 0.05)
  for ms in -400..=film.end_ms() + 500 by 2 {
    pole = film.shot(ms).pole
    for i in 1..pole.size {
      if Limb { from: pole[i - 1], to: pole[i], radius: 0.08 }.gap_to(middle) < 0.0 { return ms }
    }
  }

  none
}

// Tries bars that the body goes over, on each side of the pole's reach. Returns those that it
// spoils.
fn expect_pole_spoils_low_bars(jump: Jump) -> List<Meters> {
  flight = jump.flight()
  if flight.is_overbent or flight.rides_pole_into_bar() { return [] }

  path = flight.path()
  if bar.highest_bar_cm(path, 600) is none { return [] }

  reach = (jump.drawn_reach() * 100.0).floor().to_int() else panic("it's a height")
  var spoiled = List<Meters>()
  for centimeters in [100, reach - 30, reach, reach + 1] {
    bar_height = BarHeight.of(Meters.units(centimeters)) else continue
    if not bar.clears(path, 600, centimeters * 10) { continue }

    film = jump.film(bar_height)
    if centimeters > reach {
      expect film.trial.verdict.outcome == :cleared and first_move_ms(film, bar_height) is none
    } else {
      expect film.trial.verdict.outcome == :missed
      due_ms = pole_touch_ms(film, bar_height) else film.let_go_ms
      expect first_move_ms(film, bar_height) is some(ms) and due_ms < ms <= due_ms + 20
      spoiled.push(bar_height)
    }
  }

  spoiled
}

test "no bar is cleared, or stays up, within the reach of the drawn pole" (seed: u64) {
  _ = expect_pole_spoils_low_bars(school_jump(seed))
}

test "the drawn pole spoils bars in many vaults, and only up to its reach" {
  set_time_limit(120s)
  spoiled = List.filled_by(600, seed => expect_pole_spoils_low_bars(school_jump(u64(seed))))
  expect spoiled.count(bars => not bars.is_empty()) >= 10
}

test "any bar that isn't cleared is falling once the pole is drawn touching it" (seed: u64) {
  set_time_limit(120s)
  jump = school_jump(seed)
  for centimeters in 100..=300 by 50 {
    bar_height: BarHeight = Meters.units(centimeters)
    film = jump.film(bar_height)
    due_ms = pole_touch_ms(film, bar_height) else continue
    moved_ms = first_move_ms(film, bar_height)
    expect (moved_ms is none) == (film.trial.verdict.outcome == :cleared)
    if moved_ms is some(ms) { expect ms <= due_ms + 20 }
  }
}

test "the pole knocks down a bar that the body never touches, whatever the outcome" {
  (jump, bar_height, outcome, moved_ms) = each(
    (jumps.listed(50.0, 4.0, "4.00/25", 2.60, (100, 1400)), Meters.units(300), "missed", 680),
    (jumps.listed(50.0, 4.0, "4.00/25", 2.90, (300, 1400)), Meters.units(105), "stalled", 700),
    (jumps.listed(50.0, 4.0, "4.00/25", 2.90, (300, 800)), Meters.units(105), "overbent", 640),
    // At a walk, the tip that she's carrying is in the bar before the take-off.
    (jumps.listed(50.0, 1.0, "2.60/50", 2.60, (300, 1400)), Meters.units(105), "stalled", -380),
  )

  film = jump.film(bar_height)
  expect film.trial.verdict.outcome.name == outcome
  expect ruling(film, bar_height) == :as_drawn
  expect body_contact_ms(film, bar_center(bar_height)) is none
  expect first_move_ms(film, bar_height) == moved_ms
}

test "a bar that the body has knocked down doesn't wait for the pole" {
  film = jumps.listed(50.0, 4.0, "4.00/25", 2.60, (100, 1400)).film(1.50)
  expect pole_touch_ms(film, 1.50) == 546 and first_move_ms(film, 1.50) == 420
}

test "a bar that she's said to have touched always falls" (seed: u64, bar_height: BarHeight) {
  film = school_jump(seed).film(bar_height)
  if miss.reason(film, bar_height) == :touched {
    expect first_move_ms(film, bar_height) is not none
  }
}

test "a touch that's too slight to be drawn drops the bar, though she has no height" {
  (jump, work, centimeters, moved_ms) = each(
    (jumps.listed(43.0, 6.9524063996754375, "4.52/53.7", 3.30, (0, 1000)), 129.0, 109, 1400),
    (jumps.listed(79.0, 8.09097980559893, "4.19/79.7", 3.90, (0, 800)), 316.0, 164, 1680),
    (jumps.listed(57.0, 6.993467314821048, "4.42/64.9", 3.40, (200, 1400)), 570.0, 218, 1700),
  )

  bar_height: BarHeight = Meters.units(centimeters)
  film = jump.with_work(work).film(bar_height)
  expect miss.reason(film, bar_height) == :touched and body_height(film) is none
  expect body_gaps(film, bar_center(bar_height)).all(gap => gap > bar_radius)
  expect first_move_ms(film, bar_height) == moved_ms
}
