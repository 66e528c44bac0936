const fair = Energy { motion: 900.0, bend: 500.0, height: 300.0, muscle_left: 200.0, lost: 100.0 }

test "a budget allows a thousandth of drift" {
  expect Budget(2000.0).allows(Energy { ..fair, motion: each(898.1, 900.0, 901.9) })
}

test "a budget refuses energy that appears, vanishes or is borrowed" {
  expect not Budget(2000.0).allows(
    each(
      Energy { ..fair, motion: 902.1 },
      Energy { ..fair, bend: 497.9 },
      Energy { ..fair, height: 510.0, muscle_left: -10.0 },
      Energy { ..fair, height: 410.0, lost: -10.0 },
      Energy { ..fair, height: F64.nan() },
    )
  )
}
