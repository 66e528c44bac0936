// The energy budget, and how joules are written.
import server/scenarios { read_file, run_command }
import ../main { with_tool }

test "the stated muscle work sets the budget" with scenarios {
  with_tool(() => {
    expect run_command("-w 50 -s 6 -b 2 -m 0 2.70/50").stdout
      .contains("900 J from the run-up and up to 0 J from muscles. Tolerance 0.900 J")
  })
}

test "half a joule is rounded to the even one, wherever it's written" with scenarios {
  with_tool(() => {
    printed = run_command("-w 100 -s 3.7 -b 1.8 2.60/100 --show 2.60/100").stdout
    expect printed.contains("\nEnergy: 684 J from the run-up")
    expect printed.contains("\nrun-up            -    684 ")
    expect read_file("vault.svg") is some(svg) and svg.contains(" add up to 1684 J")
  })
}
