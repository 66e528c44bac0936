// The energy budget, and how joules are written.
import server/scenarios { read_file, run_command }
import ../helpers/runs { expect_report }
import ../main { with_tool }

test "the stated muscle work sets the budget" with scenarios {
  with_tool(() => {
    expect run_command("-w 50 -s 6 -b 2 -m 0 2.70/50").stdout
      .contains("900 J from the run-up and up to 0 J from muscles. Tolerance 0.900 J")
  })
}

test "half a joule is rounded to the even one, wherever it's written" with scenarios {
  with_tool(() => {
    printed = run_command("-w 100 -s 3.7 -b 1.8 2.60/100 --show 2.60/100").stdout
    expect printed.contains("\nEnergy: 684 J from the run-up")
    expect printed.contains("\nrun-up            -    684 ")
    expect read_file("vault.svg") is some(svg) and svg.contains(" add up to 1684 J")
  })
}

test "with no muscle work, an account's energy all comes from the run-up" with scenarios {
  expect_report(
    "--weight 46 --speed 5.5 --bar 2 --muscle-work 0 --out lesson.svg 2.90/55 --show 2.90/55",
    [("2.90/55", 112), ("2.90/38*", 112), ("2.90/82*", 112)],
    """
      pole     cleared  missed  stalled  overbent  highest  at grip
      2.90/55        0      84       28         0     0.99     2.90

      336 combinations tested. Weight 46 kg, speed 5.5 m/s, bar 2.00 m.
      Best: 2.90/55, grip 2.90 m, swing at 0.0 s, release at 1.4 s: missed, good for 0.99 m.
      Too soft: 2.90/38 (not in the rack), with the same grip and timing: missed, good for 0.82 m.
      Too stiff: 2.90/82 (not in the rack), with the same grip and timing: missed, and would at any height.
      A pole that's listed with * isn't in the rack, and was only tried for comparison.
      Energy: 696 J from the run-up and up to 0 J from muscles. Tolerance 0.696 J, largest error 0.010 J.

      Shown: 2.90/55, grip 2.90 m, swing at 0.0 s, release at 1.4 s: missed, good for 0.99 m.
      Why: she touched the bar.
      Let go: at 0.530 s, when the pole had straightened.
      Peak: center of mass 2.01 m high, 0.03 m beyond the bar.
      moment         time  speed  bend  height  muscle  lost
      run-up            -    696     0       0       0     0
      take-off      0.000    628     0       0       0    68
      deepest bend  0.360    310    98     216       0    72
      highest       0.706    180     0     412       0   104
      """,
  )
}
