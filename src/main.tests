// The command line, the exit codes and the saved file. What the command says and draws is tested in
// end_to_end/, with a file for each rule.
import server/scenarios { read_file, run_command }

// Lets `scene` run the real main on a simulated machine.
pub fn with_tool(scene: fn()) { scenarios.run(main, autostart: false, files: [], scene) }

test "a bad command line is refused, with the reason" with scenarios {
  (arguments, reason) = each(
    ("-w 65 -s 8 -b 4", "pole"),
    ("-w 65 -s 8 -b 4 14/140", "LENGTH/RATING"),
    ("-w 46 -s 5.5 -b 2.00 8ft6in/100lb", "POLE has to be"),
    ("-w 65 -s 8 -b 4.20 14ft/63.5", "POLE has to be"),
    ("-w 65 -s 8 -b 4.20 13ft12in/140lb", "POLE has to be"),
    ("-w 19 -s 8 -b 4 4/65", "20 to 200 kg"),
    ("-w 19 -s 8 -b 4 4.20/65", "weight"),
    ("-w nan -s 8 -b 4 4/65", "has to be a number"),
    ("-w 65 -s 0 -b 4 4/65", "1 to 13 m/s"),
    ("-w 65 -s 8 -b 11 4/65", "1 to 10 m"),
    ("-w 65 -s 8 -b 4 -m -1 4/65", "0 to 10,000 J"),
    ("-w 65 -s 8 4/65", "--bar is needed"),
    ("-w 46 -s 5.5 -b 2.00 2.90/55 3.20/55 --show 2.90/55,2.91", "--show has to be POLE"),
    ("-w 46 -s 5.5 -b 2.00 2.90/55 --show 2.90/55,2.90,0.1", "--show has to be POLE"),
    ("-w 48 -s 5.6 -b 2.50 10ft/120lb --show 10ft/120lb,3.06", "--show has to be POLE"),
    ("-w 46 -s 5.5 -b 2.00 2.90/55 --show", "--show needs a value"),
    (
      "-w 46 -s 5.5 -b 2.00 2.90/55 --show 2.90/55,2.60 --show 2.90/55,2.70 --show 2.90/55,2.80 --show 2.90/55,2.90",
      "--show: can be given at most three times",
    ),
  )

  with_tool(() => {
    run = run_command(arguments)
    expect run.exit_code == 2 and run.stdout == ""
    expect run.stderr.contains(reason)
  })
}

test "the picture is saved as vault.svg, or where --out says" with scenarios {
  (option, path) = each(("", "vault.svg"), ("--out lesson.svg", "lesson.svg"))
  with_tool(() => {
    expect run_command("-w 50 -s 6 -b 2 2.70/50 {option}").exit_code == 0
    expect read_file("{path}") is some(svg)
      and svg.starts_with("<svg")
      and svg.ends_with("</svg>\n")
  })
}

test "a picture that can't be saved is an error" with scenarios {
  with_tool(() => {
    run = run_command("-w 50 -s 6 -b 2 2.70/50 --out nowhere/vault.svg")
    expect run.exit_code == 3 and run.stdout == ""
    expect run.stderr.contains("the picture wasn't saved")
  })
}

test "the help and a bad pole's message give both the metric form and the label" with scenarios {
  arguments =
    each("--help", "-w 65 -s 8 -b 4 13.5ft/135lb", "-w 65 -s 8 -b 4 4/65 --show 14ft/63.5")
  with_tool(() => {
    run = run_command(arguments)
    said = run.stdout + run.stderr
    expect said.contains("kilograms") and said.contains("14ft/140lb or 13ft6in/135lb")
  })
}
