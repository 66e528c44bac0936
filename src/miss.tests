import ./helpers/draws { school_jump }
import ./helpers/jumps
import ./rack { Meters }

test "a miss has the first reason that holds, and no other outcome has one" {
  (weight, speed, centimeters, pole, grip, timing_ms, expected) = each(
    (44.0, 4.8, 205, "3.20/34", 260, (300, 1400), some(Reason.rode_pole)),
    (44.0, 4.8, 205, "3.20/34", 300, (100, 1200), some(Reason.pole_reached)),
    (65.0, 8.0, 420, "4.20/70", 330, (0, 800), some(Reason.touched)),
    (46.0, 5.5, 320, "2.90/55", 270, (0, 800), some(Reason.not_over)),
    // The body goes over this bar, but riding the pole comes first.
    (52.0, 6.3, 150, "3.35/45", 320, (100, 1000), some(Reason.rode_pole)),
    // These are cleared, stalled and overbent.
    (65.0, 8.0, 420, "4.20/70", 380, (100, 800), none),
    (65.0, 8.0, 420, "4.20/105", 380, (100, 800), none),
    (44.0, 4.8, 205, "3.20/34", 320, (0, 1400), none),
  )

  bar_height: BarHeight = Meters.units(centimeters)
  film = jumps.listed(weight, speed, pole, Meters.units(grip), timing_ms).film(bar_height)
  expect reason(film, bar_height) == expected
}

test "a reason agrees with where the round limbs and the drawn pole were" (seed: u64) {
  set_time_limit(120s)
  jump = school_jump(seed)
  for centimeters in 100..=500 by 50 {
    bar_height: BarHeight = Meters.units(centimeters)
    film = jump.film(bar_height)
    gap = jumps.closest_gap(film.flight.frames, bar_height)
    match reason(film, bar_height) else continue {
      :rode_pole => expect film.flight.frames.any(
        frame => frame.held_bend > 0.0 and jumps.chord(frame.posture).x >= 0.6
      )
      :pole_reached => expect gap > 0.0 and jump.drawn_reach() >= rack.to_float(bar_height)
      :touched => expect gap <= 0.08
      :not_over => expect gap > 0.0
    }
  }
}
