import ./rack { Pole, Rating }
import ./technique { Timing }

fn film(rating: Rating) -> Film {
  vaulter = Vaulter { mass: 65.0, speed: 8.0, muscle_work: 650.0 }
  attempt = Attempt {
    pole: Pole { length: 4.20, rating },
    grip: 4.00,
    timing: Timing { swing_ms: 100, release_ms: 1200 },
  }

  Film(vaulter, vault.try_attempt(vaulter, attempt, 4))
}

test "the pole keeps its length, and nothing jumps between shots" {
  shown = film(each(45, 65, 90))
  for ms in -run_up_ms..3000 by 10 {
    now = shown.shot(ms)
    next = shown.shot(ms + 10)
    var length = 0.0
    for i in 1..now.pole.size { length += (now.pole[i] - now.pole[i - 1]).length() }
    expect length.is_near(4.20, 0.02)
    for i, point in now.pole { expect (next.pole[i] - point).length() < 0.3 }
    for i, point in now.legs { expect (next.legs[i] - point).length() < 0.3 }
  }
}

test "a bent pole runs from the box to the hand" {
  shown = film(65)
  shot = shown.shot(shown.deepest_bend_ms())
  expect (shot.pole[0] - box).length() < 1e-9
  expect (shot.pole[pole_segments] - shot.joints.hand).length() < 1e-9
}

test "the energy adds up to the supply in every shot" {
  shown = film(65)
  for ms in -run_up_ms..3000 by 50 { expect shown.shot(ms).energy.total().is_near(2730.0, 2.73) }
}

test "the pole stays in the box once it has given its last push" {
  shown = film(65)
  expect 900 < shown.let_go_ms < 1200
  for ms in shown.let_go_ms..3000 by 50 { expect shown.shot(ms).pole[0] == box }
}
