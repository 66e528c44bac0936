test "an upright vaulter stands on the runway" {
  joints = upright(-3.0, vec2(0.1, 0.5)).joints()
  expect (joints.foot - vec2(-3.0, 0.08)).length() < 1e-12
  expect (joints.hand - vec2(-2.9, 2.05)).length() < 1e-12
}

test "the two parts balance at the center, and the arm's bones keep their length" (
  trunk_turn: i8,
  leg_turn: i8,
) {
  posture = Posture {
    center: vec2(1.0, 2.0),
    trunk_angle: F64(trunk_turn) / 20.0,
    leg_angle: F64(leg_turn) / 20.0,
    arm: vec2(0.2, 0.3),
  }

  joints = posture.joints()
  trunk_center = joints.hip.mix(joints.shoulder, 0.36 / 0.55)
  leg_center = joints.hip.mix(joints.foot, 0.38 / 0.92)
  expect (trunk_center * 0.65 + leg_center * 0.35 - posture.center).length() < 1e-12
  expect (joints.elbow() - joints.shoulder).length().is_near(0.31, 1e-12)
  expect (joints.elbow() - joints.hand).length().is_near(0.31, 1e-12)
}
