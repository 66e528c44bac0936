test "a label is rounded to the centimeter and the tenth of a kilogram" {
  (text, metric) = each(
    ("14ft/140lb", "4.27/63.5"),
    ("13ft6in/135lb", "4.11/61.2"),
    ("14ft7in/150lb", "4.45/68"),  // 444.5 cm, so the half goes up.
    ("10ft5in/110lb", "3.18/49.9"),
    ("18ft9in/200lb", "5.72/90.7"),
    ("8ft7in/11lb", "2.62/5"),  // 4.99 kg and 6.502 m are only within the limits once rounded.
    ("21ft4in/1102lb", "6.50/499.9"),
  )

  expect GivenPole.read(text) is some(given) and "{given.metric}" == metric and "{given}" == text
}

test "a pole is written with no leading zeros and no 0in" {
  (text, written) = each(
    ("10ft0in/130lb", "10ft/130lb"),
    ("010ft00in/0130lb", "10ft/130lb"),
    ("09ft06in/00000000000000000000000080lb", "9ft6in/80lb"),
    ("4.3/63.5", "4.30/63.5"),
  )

  expect GivenPole.read(text) is some(given) and "{given}" == written
}

test "a pole in metric has no label" (pole: Pole) {
  expect GivenPole.read("{pole}") == GivenPole { metric: pole, label: none }
}

test "a label is taken exactly when it's within the limits, and no two come to the same pole" {
  var poles = Set<Pole>()
  for feet in 0..=23 {
    for inches in 0..=13 {
      given = GivenPole.read("{feet}ft{inches}in/100lb")
      expect (given is not none)
        == (inches < 12 and 8 * 12 + 7 <= feet * 12 + inches <= 21 * 12 + 4)
      if given is some(pole) { poles.add(pole.metric) }
    }
  }

  for pounds in 0..=1200 {
    given = GivenPole.read("14ft/{pounds}lb")
    expect (given is not none) == (11 <= pounds <= 1102)
    if given is some(pole) { poles.add(pole.metric) }
  }

  // There are 154 lengths and 1,092 ratings, and both loops have 14ft/100lb.
  expect poles.size == 154 + 1092 - 1
}

test "a pole that's neither metric figures nor a well-formed label is refused" {
  text = each(
    "",
    "14ft",
    "14ft/",
    "14/140",
    "14ft/63.5",
    "14ft/140",
    "4.27/140lb",
    "13.5ft/135lb",
    "14.0ft/140lb",
    "13ft6.0in/135lb",
    "14ft/140.0lb",
    "13ft6/135lb",
    "13ftin/135lb",
    "ft6in/135lb",
    "14ft/lb",
    "162in/135lb",
    "0ft162in/135lb",
    "6in13ft/135lb",
    "13ft6in6in/135lb",
    "14ftft/140lb",
    "14FT/140lb",
    "13ft6IN/135lb",
    "14ft/140LB",
    "14ft/140lbs",
    "14ft/140lb/",
    "140lb/14ft",
    "+14ft/140lb",
    "14ft-0in/140lb",
    "14ft/+140lb",
    "14ft/1e2lb",
    "14ft/1_40lb",
    "13ft 6in/135lb",
    " 14ft/140lb",
    "１４ft/140lb",
    "4294967295ft11in/4294967295lb",
    "4294967310ft/140lb",
    "14ft/9223372036854775807lb",
    "99999999999999999999ft/140lb",
  )
  expect GivenPole.read(text) is none
}
