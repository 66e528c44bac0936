// These tests run the real main on a simulated machine.
import server/scenarios { read_file, run_command }

fn with_tool(scene: fn()) { scenarios.run(main, autostart: false, files: [], scene) }

test "every combination is listed once, with one of the four outcomes" with scenarios {
  with_tool(() => {
    run = run_command("-w 55 -s 6 -b 2.4 3.05/55 2.80/20 3.05/55 2.90/120")
    expect run.exit_code == 0 and run.stderr == ""

    var expected = List<Text>()
    for (pole, top_grip) in [("2.80/20", 28), ("3.05/55", 30), ("2.90/120", 29)] {
      for grip in reverse 26..=top_grip {
        for swing in ["0.0", "0.1", "0.2", "0.3"] {
          for release in ["0.8", "0.9", "1.0", "1.1", "1.2", "1.3", "1.4"] {
            expected.push("{pole} {grip / 10}.{grip % 10}0 {swing} {release}")
          }
        }
      }
    }

    var listed = List<Text>(), outcomes = Set<Text>()
    for line in run.stdout.cut_text("\n\n").0.lines()[1..] {
      words = line.words().list()
      if not words[0].ends_with("*") { listed.push(words[..4].join(" ")) }
      outcomes.add(words[6])
      expect (words[6] == "cleared") == (words[5].to_float() is some(height) and height >= 2.4)
    }

    expect listed == expected
    expect outcomes.keys().sorted() == ["cleared", "missed", "overbent", "stalled"]
  })
}

test "the report ends with the best attempt, its contrasts and the tolerance" with scenarios {
  with_tool(() => {
    ending = run_command("-w 65 -s 8 -b 4 4.20/65 4.20/80").stdout.lines().last_items(10).join("\n")
    expect ending == """
      pole     cleared  missed  stalled  overbent  highest  at grip
      4.20/65       12     428        1        35     4.37     4.10
      4.20/80        3     328      145         0     4.06     3.50

      1,428 combinations tested. Weight 65 kg, speed 8 m/s, bar 4.00 m.
      Best: 4.20/65, grip 4.10 m, swing at 0.1 s, release at 1.4 s: cleared, good for 4.37 m.
      Too soft: 4.20/45 (not in the rack), with the same grip and timing: overbent.
      Too stiff: 4.20/80, with the same grip and timing: stalled short of the bar.
      A pole that's listed with * isn't in the rack, and was only tried for comparison.
      Energy: 2080 J from the run-up and up to 650 J from muscles. Tolerance 2.730 J, largest error 0.122 J.
      """
  })
}

test "the stated muscle work sets the budget" with scenarios {
  with_tool(() => {
    expect run_command("-w 50 -s 6 -b 2 -m 0 2.70/50").stdout
      .contains("900 J from the run-up and up to 0 J from muscles. Tolerance 0.900 J")
  })
}

test "a bad command line is refused, with the reason" with scenarios {
  (arguments, reason) = each(
    ("-w 65 -s 8 -b 4", "pole"),
    ("-w 65 -s 8 -b 4 14/140", "LENGTH/RATING"),
    ("-w 19 -s 8 -b 4 4/65", "20 to 200 kg"),
    ("-w nan -s 8 -b 4 4/65", "has to be a number"),
    ("-w 65 -s 0 -b 4 4/65", "1 to 13 m/s"),
    ("-w 65 -s 8 -b 11 4/65", "1 to 10 m"),
    ("-w 65 -s 8 -b 4 -m -1 4/65", "0 to 10,000 J"),
    ("-w 65 -s 8 4/65", "--bar is needed"),
  )

  with_tool(() => {
    run = run_command(arguments)
    expect run.exit_code == 2 and run.stdout == ""
    expect run.stderr.contains(reason)
  })
}

test "the picture is saved as vault.svg, or where --out says" with scenarios {
  (option, path) = each(("", "vault.svg"), ("--out lesson.svg", "lesson.svg"))
  with_tool(() => {
    expect run_command("-w 50 -s 6 -b 2 2.70/50 {option}").exit_code == 0
    expect read_file("{path}") is some(svg)
      and svg.starts_with("<svg")
      and svg.ends_with("</svg>\n")
  })
}

test "a picture that can't be saved is an error" with scenarios {
  with_tool(() => {
    run = run_command("-w 50 -s 6 -b 2 2.70/50 --out nowhere/vault.svg")
    expect run.exit_code == 3 and run.stderr.contains("the picture wasn't saved")
  })
}
