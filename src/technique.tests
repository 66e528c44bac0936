test "the shapes follow the timing" {
  timing = Timing { swing_ms: 250, release_ms: 1250 }
  expect timing.aim(0.0) == plant
  expect timing.aim(0.25) == long_swing
  expect timing.aim(0.5) == rock_back
  expect timing.aim(1.25) == push_off
  expect timing.aim(5.0) == fly_away
}

test "a swing can start at the take-off" {
  expect Timing { swing_ms: 0, release_ms: 1000 }.aim(0.0) == long_swing
}

test "the hand stays within reach of the shoulder, and off it" (timing: Timing, ms: u16) {
  expect 0.05 < timing.aim(F64(ms) / 1000.0).arm.length() < 0.62
}
