import ./helpers/drawing { captions, cards, numbers_in, pieces, shapes }
import ./helpers/jumps { Jump, student }
import ./rack { Meters, Pole, Rating }
import ./vault { BarHeight }

pub fn picture_of(rating: Rating, bar_height: BarHeight) -> Text {
  draw(lesson.prepare(student, [Pole { length: 4.20, rating }], bar_height))
}

// Returns how many places the bar is seen in, in one panel.
fn bar_places(svg: Str, panel: Int) -> Int { Set.of(shapes(cards(svg)[panel], "crossbar")).size }

fn headings(svg: Str) -> List<Text> { pieces(svg, "<text class='heading' x='14' y='25'>", "<") }

test "the best attempt is between a too-soft and a too-stiff one" {
  svg = picture_of(65, 4)
  expect headings(svg)[..3] == [
    "Too soft: 4.20/45 (not in the rack)",
    "Best: 4.20/65",
    "Too stiff: 4.20/97 (not in the rack)",
  ]

  expect svg.count("class='crack'") == 1
}

test "the bar stays up when it's cleared, and falls when it's hit" {
  expect bar_places(picture_of(65, 4.37), 1) == 1
  expect bar_places(picture_of(65, 4.55), 1) > 10
}

test "a bar that's only just cleared stays up" {
  set_time_limit(120s)
  vaulter = jumps.vaulter(55.0, 7.2)
  poles = jumps.poles("3.65/45 3.65/60")
  svg = draw(lesson.prepare(vaulter, poles, Meters.units(each(352..=357))))
  expect svg.contains(">cleared, good for 3.57 m<")
  expect bar_places(svg, 1) == 1
}

test "a bar that's only just missed falls" {
  set_time_limit(120s)
  svg = picture_of(70, Meters.units(each(442..=451)))
  expect svg.contains(">missed, good for 4.41 m<")
  expect bar_places(svg, 1) > 10

  // The other two attempts are overbent and stalled, so they have no reason.
  expect svg.contains(">Why: she touched the bar.<") and svg.count("Why:") == 1
}

test "a bar falls if the body goes over it but rides the pole into it" {
  vaulter = jumps.vaulter(55.0, 5.5)
  prepared = lesson.prepare(vaulter, jumps.poles("4.20/65"), 1.51)
  expect prepared.too_stiff?.attempt.pole == Pole { length: 4.20, rating: 97 }
  expect prepared.too_stiff?.verdict.outcome == :missed
  expect bar_places(draw(prepared), 2) > 10
}

test "each panel has its own peak and energy table" {
  said = cards(picture_of(70, 4.20))[..3].map(panel => captions(panel).join(" ") + " ")
  expect said.all(panel => panel.contains("Peak: ") and panel.contains(" run-up - 2080 0 0 650 0 "))
  expect said.count(panel => panel.contains("4.72 m high")) == 1
  expect said[1].contains(" Peak: center of mass 4.72 m high, 0.12 m before the bar. ")
  expect said[1].contains(
    " moment time speed bend height muscle lost run-up - 2080 0 0 650 0"
      + " take-off 0.000 1872 0 0 650 208 deepest bend 0.444 668 1057 689 29 287"
      + " highest 1.266 112 0 2308 0 311 "
  )
}

test "a panel has room for all three remarks above its scene" {
  svg = picture_of_jumps([jumps.listed(65.0, 8.0, "4.20/70", 3.30, (0, 800))], 4.20)
  expect svg.contains("""
    <text class='small' x='14' y='75'>Why: she touched the bar.</text>
    <text class='small' x='14' y='90'>Let go: at 0.452 s, when the pole had straightened.</text>
    <text class='small' x='14' y='105'>Peak: center of mass 4.26 m high, 0.50 m beyond the bar.</text>
    <g transform='translate(0 110)'>
    """)
}

test "a side with no example says so" {
  expect picture_of(500, 4).contains(">no fair example was found.<")
}

test "the chart shows only the rack, and a higher pole is only named if there is one" {
  expect not picture_of(65, 4).contains("Higher")
  chart = cards(picture_of(100, 4))[3]
  expect chart.contains(">4.20/100<") and chart.count("4.20/") == 1
}

test "a higher attempt and one that clears the bar each have a row above the chart" {
  vaulter = jumps.vaulter(65.0, 5.2)
  svg = draw(lesson.prepare(vaulter, jumps.poles("2.99/83"), 1.87, jumps.choices("2.99/84")))
  expect svg.contains(" y='841'>Higher, but not in the rack: 2.99/84, ")
  expect svg.contains(" y='869'>Clears the bar, but not in the rack: 2.99/124, ")
  expect svg.contains("<g transform='translate(20 888)'>")
}

// Returns the height of an energy bar in the best attempt's panel, at each sample.
fn bar_heights(svg: Str, store: Str) -> List<F64> {
  shapes(cards(svg)[1], "energy-bar {store}").map(shape => {
    numbers = numbers_in(shape)
    numbers[1] - numbers[3]
  })
}

test "the bars peak in turn at speed, bend and height, and always add up to the same" {
  svg = picture_of(65, 4)
  bars = ["motion", "bend", "height", "muscle", "lost"].map(store => bar_heights(svg, store))
  peaks = bars.map(heights => heights.find_max_by(height => height) else panic("it has samples"))
  expect peaks[0] < peaks[1] < peaks[2]

  total = bars.sum(heights => heights[0])
  expect total > 90.0
  for sample in 0..bars[0].size {
    // Each bar is rounded to a tenth, and the simulation may be out by a thousandth.
    expect bars.sum(heights => heights[sample]).is_near(total, 0.6)
  }
}

test "the rack's chart has each pole's highest bar, and counts its trials" {
  svg = picture_of(65, 4)
  expect svg.contains(">4.37 m, grip 4.10 m<")
  for count in ["17 cleared", "423 missed", "1 stalled", "35 overbent"] {
    expect svg.contains("<title>{count}</title>")
  }
}

test "the chart fits a pole that goes higher than the best" {
  vaulter = jumps.vaulter(50.0, 4.8)
  poles = jumps.poles("2.80/59 2.80/65")
  svg = draw(lesson.prepare(vaulter, poles, 2.00))
  expect svg.contains(">Best: 2.80/65<")

  // 2.51 m fills the chart, so 2.31 m and the 2 m bar are drawn to that scale.
  expect svg.contains("<rect class='missed' x='110' width='600' ")
  expect svg.contains("<rect class='cleared' x='110' width='552.2' ")
  expect svg.contains("<path class='bar-level' d='M588.1 ")
}

fn picture_showing(choices: Str) -> Text {
  draw(
    lesson.prepare(jumps.vaulter(46.0, 5.5), jumps.poles("2.90/55"), 2.40, jumps.choices(choices))
  )
}

test "the panels are the shown attempts, in order, on one scale and clock" {
  svg = picture_showing("2.90/62 2.90/55,2.60 4.50/20")
  expect headings(svg) == [
    "2.90/62 (not in the rack)",
    "2.90/55",
    "4.50/20 (not in the rack)",
    "Each pole at its own best grip and timing",
  ]

  for (start, end) in [("transform='scale(", "'"), (" dur='", "'"), ("class='axis' d='", "'")] {
    expect Set.of(pieces(svg, start, end)).size == 1
  }

  expect svg.contains(">Higher, but not in the rack: ") and svg.contains(">Energy: 696 J ")
}

test "fewer attempts leave no empty panel" {
  (choices, places) = each(("2.90/55 2.90/55,2.90", "460"), ("2.90/55 2.90/55,2.60", "240 680"))
  svg = picture_showing(choices)
  lefts = pieces(svg, "<g transform='translate(", ")")
    .filter_map(place => place.strip_suffix(" 88").map(x => copy x))
  expect lefts.join(" ") == places and svg.count("class='crossbar'") == lefts.size
}

test "the sentence above the panels says what differs, if there are several" {
  (choices, sentence) = each(
    ("", " The grip and the timing are the same in each attempt below. Only the pole differs."),
    ("2.90/55", ""),
    ("2.90/55 2.90/55,2.90", ""),
    ("2.90/55,2.8,0,1 2.90/50,2.8,0,1", " Only the pole differs."),
    ("2.90/55,2.8,0,1 2.90/55,2.7,0,1", " Only the grip differs."),
    ("2.90/55,2.8,0,1 2.90/55,2.8,0.1,1", " Only the timing differs."),
    ("2.90/55,2.8,0,1 2.90/55,2.8,0,0.9 2.90/55,2.7,0,1", " Only the grip and the timing differ."),
    ("2.90/55,2.8,0,1 2.90/50,2.7,0,0.9", " The pole, the grip and the timing all differ."),
  )

  expect picture_showing(choices).contains(">Weight 46 kg, speed 5.5 m/s, bar 2.40 m.{sentence}<")
}

// Draws just these attempts, all by the first one's vaulter, without a search.
pub fn picture_of_jumps(given: [Jump], bar_height: BarHeight) -> Text {
  vaulter = given[0].vaulter
  trials = given.map(jump => vault.try_attempt(vaulter, jump.attempt, bar_height))
  draw(Lesson {
    vaulter,
    bar_height,
    poles: [],
    trials,
    best: trials[0],
    too_soft: none,
    too_stiff: none,
    higher: none,
    clearing: none,
    shown: trials,
  })
}
