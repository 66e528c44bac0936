import ./helpers/jumps { student_jump }

test "the pole keeps its length, and nothing jumps between shots" {
  film = student_jump(each(45, 65, 90)).film(4)
  for ms in -run_up_ms..3000 by 10 {
    now = film.shot(ms)
    next = film.shot(ms + 10)
    var length = 0.0
    for i in 1..now.pole.size { length += (now.pole[i] - now.pole[i - 1]).length() }
    expect length.is_near(4.20, 0.02)
    for i, point in now.pole { expect (next.pole[i] - point).length() < 0.3 }
    for i, point in now.legs { expect (next.legs[i] - point).length() < 0.3 }
  }
}

test "a bent pole runs from the box to the hand" {
  film = student_jump(65).film(4)
  shot = film.shot(film.deepest_bend_ms())
  expect (shot.pole[0] - box).length() < 1e-9
  expect (shot.pole[pole_segments] - shot.joints.hand).length() < 1e-9
}

test "the energy adds up to the supply in every shot" {
  film = student_jump(65).film(4)
  for ms in -run_up_ms..3000 by 50 { expect film.shot(ms).energy.total().is_near(2730.0, 2.73) }
}

test "the pole stays in the box once it has given its last push" {
  film = student_jump(65).film(4)
  expect 900 < film.let_go_ms < 1200
  for ms in film.let_go_ms..3000 by 50 { expect film.shot(ms).pole[0] == box }
}
