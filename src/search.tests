import ./helpers/jumps { student }
import ./rack { Meters, Rating }
import ./vault { Verdict }

test "each grip and timing is tested once, even if the rack has a pole twice" {
  short = Pole { length: 2.75, rating: 50 }
  other = Pole { length: 2.60, rating: 50 }
  trials = search_rack(student, [short, other, short], 2).trials
  expect trials.size == (2 + 1) * 4 * 7
  expect Set.of(trials.map(trial => trial.attempt)).size == trials.size
}

test "a named grip, swing or release takes its place on every pole that's long enough" {
  choices = jumps.choices("3.00/50,2.75,0.15,0.85 2.80/70,2.75,0.1,0.85 2.80/70,2.70")
  expect grips(Pole { length: 2.80, rating: 40 }, choices) == [2.80, 2.75, 2.70, 2.60]
  expect grips(Pole { length: 2.75, rating: 40 }, choices) == [2.75, 2.70, 2.60]
  expect grips(Pole { length: 2.74, rating: 40 }, choices) == [2.70, 2.60]

  times = timings(choices).map(timing => (timing.swing_ms, timing.release_ms))
  expect times == [0, 100, 150, 200, 300].flat_map(
    swing => [800, 850, 900, 1000, 1100, 1200, 1300, 1400].map(release => (swing, release))
  )
}

fn highest_on(rating: Rating) -> Meters {
  trials = search_rack(student, [Pole { length: 4.20, rating }], 4).trials
  best(trials)?.verdict.height else panic("some attempt gets across")
}

test "a stiffer pole isn't always better" {
  set_time_limit(120s)
  matched = highest_on(65)
  expect highest_on(50) < matched - 0.5
  expect highest_on(100) < matched - 0.3
}

fn trial(verdict: Verdict, peak_mm: Int) -> Trial {
  attempt = combinations(Pole { length: 3, rating: 50 }, [])[0]
  Trial { attempt, verdict, deepest_bend: 0.0, peak_mm, drift: 0.0 }
}

test "the best attempt clears the bar, then crosses highest, then rises furthest on a whole pole" {
  worst_first = [
    trial(Verdict { outcome: :overbent, height: none }, 6000),
    trial(Verdict { outcome: :missed, height: none }, 2000),
    trial(Verdict { outcome: :stalled, height: none }, 5000),
    trial(Verdict { outcome: :missed, height: 2.00 }, 4900),
    trial(Verdict { outcome: :missed, height: 4.00 }, 4500),
    trial(Verdict { outcome: :cleared, height: 2.90 }, 3500),
    trial(Verdict { outcome: :cleared, height: 3.00 }, 3400),
  ]

  count = each(1..8)
  expect best(worst_first[..count]) == worst_first[count - 1]
  expect best(worst_first[..count].reversed()) == worst_first[count - 1]
}

expect best([]) is none

fn good_for(height: Meters?, peak_mm: Int = 3000) -> Trial {
  trial(Verdict { outcome: :missed, height }, peak_mm)
}

test "some bar is higher than none, and an equal one isn't, however far the body rises" {
  expect goes_higher(good_for(2.01), good_for(2.00, peak_mm: 4000))
  expect goes_higher(good_for(0.00), good_for(none))
  expect not goes_higher(good_for(1.99), good_for(2.00))
  expect not goes_higher(good_for(2.00, peak_mm: 4000), good_for(2.00))
  expect not goes_higher(good_for(none, peak_mm: 4000), good_for(none))
}
