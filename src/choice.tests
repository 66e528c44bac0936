const pole = Pole { length: 4.20, rating: 70 }

fn read(text: Str) -> Choice? { GivenChoice.read(text)?.metric() }

expect read("4.2/70") == Choice { pole }
expect read("4.20/70,3.85") == Choice { pole, grip: 3.85 }

expect read("4.20/70,3.85,0.1,0.85")
  == Choice { pole, grip: 3.85, timing: Timing { swing_ms: 100, release_ms: 850 } }

expect read("14ft7in/150lb,4.45,0.1,0.85") is some(choice)
  and choice == read("4.45/68,4.45,0.1,0.85")

test "a choice can be at the ends of each range, and reads back from what it prints" {
  text = each(
    "4.20/70",
    "4.20/63.5,2.60",
    "4.27/70,4.27,0.00,0.80",
    "2.60/5,2.60,0.30,1.40",
    "14ft/140lb",
    "10ft5in/110lb,3.18",
    "8ft7in/11lb,2.60,0.30,1.40",
  )
  expect GivenChoice.read(text) is some(given) and "{given}" == text
}

test "a choice that's out of range or badly written is refused" {
  text = each(
    "",
    "4.20",
    "7/70",
    "4.200/70",
    ",3.85",
    "4.20/70,",
    "4.20/70,high",
    "4.20/70, 3.85",
    "4.20/70,2.59",
    "4.20/70,4.21",
    "4.20/70,3.855",
    "4.20/70,3.850",
    "4.20/70,385e-2",
    "4.20/70,3.85,0.1",
    "4.20/70,,0.1,0.9",
    "4.20/70,3.85,,0.9",
    "4.20/70,3.85,0.1,0.9,",
    "4.20/70,3.85,-0.01,0.9",
    "4.20/70,3.85,0.31,0.9",
    "4.20/70,3.85,0.105,0.9",
    "4.20/70,3.85,0.1,0.79",
    "4.20/70,3.85,0.1,1.41",
    "4.20/70,3.85,0.9,0.1",
    "4.20/70,3.85,0.1,99999999999999999",
    "4.20/70,3.85,.,1",
    "8ft6in/100lb",
    "14ft/63.5",
    "14ft/140lb,",
    "14ft/140lb,13ft",
    "14ft/140lb,3.850",
    "14ft/140lb,3.85,+0.1,0.9",
    "10ft5in/110lb,3.19",
  )
  expect GivenChoice.read(text) is none
}

test "an attempt fits a choice if it has all that's named" {
  timing = Timing { swing_ms: 100, release_ms: 850 }
  attempt = Attempt { pole, grip: 3.85, timing }
  attempts = [
    attempt,
    Attempt { ..attempt, timing: Timing { ..timing, swing_ms: 0 } },
    Attempt { ..attempt, timing: Timing { ..timing, release_ms: 900 } },
    Attempt { ..attempt, grip: 3.80 },
    Attempt { ..attempt, pole: Pole { ..pole, rating: 71 } },
  ]
  expect attempts.filter(other => Choice { pole }.fits(other)) == attempts[..4]
  expect attempts.filter(other => Choice { pole, grip: 3.85 }.fits(other)) == attempts[..3]
  expect attempts.filter(other => Choice { pole, grip: 3.85, timing }.fits(other)) == [attempt]
}
