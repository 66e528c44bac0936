import ./helpers/drawing { captions, cards, numbers_in, pieces, shapes }
import ./helpers/draws { AnyJump, school_jump }
import ./helpers/jumps { Jump, student }
import ./rack { Meters, Pole, Rating }
import ./vault { BarHeight }

fn picture_of(rating: Rating, bar_height: BarHeight) -> Text {
  draw(lesson.prepare(student, [Pole { length: 4.20, rating }], bar_height))
}

// Returns how many places the bar is seen in, in one panel.
fn bar_places(svg: Str, panel: Int) -> Int { Set.of(shapes(cards(svg)[panel], "crossbar")).size }

fn headings(svg: Str) -> List<Text> { pieces(svg, "<text class='heading' x='14' y='25'>", "<") }

test "the best attempt is between a too-soft and a too-stiff one" {
  svg = picture_of(65, 4)
  expect headings(svg)[..3] == [
    "Too soft: 4.20/45 (not in the rack)",
    "Best: 4.20/65",
    "Too stiff: 4.20/97 (not in the rack)",
  ]

  expect svg.count("class='crack'") == 1
}

test "the bar stays up when it's cleared, and falls when it's hit" {
  expect bar_places(picture_of(65, 4.37), 1) == 1
  expect bar_places(picture_of(65, 4.55), 1) > 10
}

test "a bar that's only just cleared stays up" {
  set_time_limit(120s)
  vaulter = jumps.vaulter(55.0, 7.2)
  poles = jumps.poles("3.65/45 3.65/60")
  svg = draw(lesson.prepare(vaulter, poles, Meters.units(each(352..=357))))
  expect svg.contains(">cleared, good for 3.57 m<")
  expect bar_places(svg, 1) == 1
}

test "a bar that's only just missed falls" {
  set_time_limit(120s)
  svg = picture_of(70, Meters.units(each(442..=451)))
  expect svg.contains(">missed, good for 4.41 m<")
  expect bar_places(svg, 1) > 10

  // The other two attempts are overbent and stalled, so they have no reason.
  expect svg.contains(">Why: she touched the bar.<") and svg.count("Why:") == 1
}

test "a bar falls if the body goes over it but rides the pole into it" {
  vaulter = jumps.vaulter(55.0, 5.5)
  prepared = lesson.prepare(vaulter, jumps.poles("4.20/65"), 1.51)
  expect prepared.too_stiff?.attempt.pole == Pole { length: 4.20, rating: 97 }
  expect prepared.too_stiff?.verdict.outcome == :missed
  expect bar_places(draw(prepared), 2) > 10
}

test "each panel has its own peak and energy table" {
  said = cards(picture_of(70, 4.20))[..3].map(panel => captions(panel).join(" ") + " ")
  expect said.all(panel => panel.contains("Peak: ") and panel.contains(" run-up - 2080 0 0 650 0 "))
  expect said.count(panel => panel.contains("4.72 m high")) == 1
  expect said[1].contains(" Peak: center of mass 4.72 m high, 0.12 m before the bar. ")
  expect said[1].contains(
    " moment time speed bend height muscle lost run-up - 2080 0 0 650 0"
      + " take-off 0.000 1872 0 0 650 208 deepest bend 0.444 668 1057 689 29 287"
      + " highest 1.266 112 0 2308 0 311 "
  )
}

test "a panel has room for all three remarks above its scene" {
  svg = picture_of_jumps([jumps.listed(65.0, 8.0, "4.20/70", 3.30, (0, 800))], 4.20)
  expect svg.contains("""
    <text class='small' x='14' y='75'>Why: she touched the bar.</text>
    <text class='small' x='14' y='90'>Let go: at 0.452 s, when the pole had straightened.</text>
    <text class='small' x='14' y='105'>Peak: center of mass 4.26 m high, 0.50 m beyond the bar.</text>
    <g transform='translate(0 110)'>
    """)
}

test "a side with no example says so" {
  expect picture_of(500, 4).contains(">no fair example was found.<")
}

test "the chart shows only the rack, and a higher pole is only named if there is one" {
  expect not picture_of(65, 4).contains("Higher")
  chart = cards(picture_of(100, 4))[3]
  expect chart.contains(">4.20/100<") and chart.count("4.20/") == 1
}

test "a higher attempt and one that clears the bar each have a row above the chart" {
  vaulter = jumps.vaulter(65.0, 5.2)
  svg = draw(lesson.prepare(vaulter, jumps.poles("2.99/83"), 1.87, jumps.choices("2.99/84")))
  expect svg.contains(" y='841'>Higher, but not in the rack: 2.99/84, ")
  expect svg.contains(" y='869'>Clears the bar, but not in the rack: 2.99/124, ")
  expect svg.contains("<g transform='translate(20 888)'>")
}

// Returns the height of an energy bar in the best attempt's panel, at each sample.
fn bar_heights(svg: Str, store: Str) -> List<F64> {
  shapes(cards(svg)[1], "energy-bar {store}").map(shape => {
    numbers = numbers_in(shape)
    numbers[1] - numbers[3]
  })
}

test "the bars peak in turn at speed, bend and height, and always add up to the same" {
  svg = picture_of(65, 4)
  bars = ["motion", "bend", "height", "muscle", "lost"].map(store => bar_heights(svg, store))
  peaks = bars.map(heights => heights.find_max_by(height => height) else panic("it has samples"))
  expect peaks[0] < peaks[1] < peaks[2]

  total = bars.sum(heights => heights[0])
  expect total > 90.0
  for sample in 0..bars[0].size {
    // Each bar is rounded to a tenth, and the simulation may be out by a thousandth.
    expect bars.sum(heights => heights[sample]).is_near(total, 0.6)
  }
}

test "the rack's chart has each pole's highest bar, and counts its trials" {
  svg = picture_of(65, 4)
  expect svg.contains(">4.37 m, grip 4.10 m<")
  for count in ["17 cleared", "423 missed", "1 stalled", "35 overbent"] {
    expect svg.contains("<title>{count}</title>")
  }
}

test "the chart fits a pole that goes higher than the best" {
  vaulter = jumps.vaulter(50.0, 4.8)
  poles = jumps.poles("2.80/59 2.80/65")
  svg = draw(lesson.prepare(vaulter, poles, 2.00))
  expect svg.contains(">Best: 2.80/65<")

  // 2.51 m fills the chart, so 2.31 m and the 2 m bar are drawn to that scale.
  expect svg.contains("<rect class='missed' x='110' width='600' ")
  expect svg.contains("<rect class='cleared' x='110' width='552.2' ")
  expect svg.contains("<path class='bar-level' d='M588.1 ")
}

fn picture_showing(choices: Str) -> Text {
  draw(
    lesson.prepare(jumps.vaulter(46.0, 5.5), jumps.poles("2.90/55"), 2.40, jumps.choices(choices))
  )
}

test "the panels are the shown attempts, in order, on one scale and clock" {
  svg = picture_showing("2.90/62 2.90/55,2.60 4.50/20")
  expect headings(svg) == [
    "2.90/62 (not in the rack)",
    "2.90/55",
    "4.50/20 (not in the rack)",
    "Each pole at its own best grip and timing",
  ]

  for (start, end) in [("transform='scale(", "'"), (" dur='", "'"), ("class='axis' d='", "'")] {
    expect Set.of(pieces(svg, start, end)).size == 1
  }

  expect svg.contains(">Higher, but not in the rack: ") and svg.contains(">Energy: 696 J ")
}

test "fewer attempts leave no empty panel" {
  (choices, places) = each(("2.90/55 2.90/55,2.90", "460"), ("2.90/55 2.90/55,2.60", "240 680"))
  svg = picture_showing(choices)
  lefts = pieces(svg, "<g transform='translate(", ")")
    .filter_map(place => place.strip_suffix(" 88").map(x => copy x))
  expect lefts.join(" ") == places and svg.count("class='crossbar'") == lefts.size
}

test "the sentence above the panels says what differs, if there are several" {
  (choices, sentence) = each(
    ("", " The grip and the timing are the same in each attempt below. Only the pole differs."),
    ("2.90/55", ""),
    ("2.90/55 2.90/55,2.90", ""),
    ("2.90/55,2.8,0,1 2.90/50,2.8,0,1", " Only the pole differs."),
    ("2.90/55,2.8,0,1 2.90/55,2.7,0,1", " Only the grip differs."),
    ("2.90/55,2.8,0,1 2.90/55,2.8,0.1,1", " Only the timing differs."),
    ("2.90/55,2.8,0,1 2.90/55,2.8,0,0.9 2.90/55,2.7,0,1", " Only the grip and the timing differ."),
    ("2.90/55,2.8,0,1 2.90/50,2.7,0,0.9", " The pole, the grip and the timing all differ."),
  )

  expect picture_showing(choices).contains(">Weight 46 kg, speed 5.5 m/s, bar 2.40 m.{sentence}<")
}

fn mat_end(panel: Str) -> F64 {
  numbers_in(pieces(panel, "<path class='mat' d='", "'")[0])[2]
}

// Reads each panel back. From the take-off on, all of her has to be inside it, and if she lands on
// the mat, that has to reach as far as she does.
fn expect_all_in_view(svg: Str) {
  placements = pieces(svg, "transform='scale(", "'")
  expect Set.of(placements).size == 1
    and svg.contains("<rect width='420' height='340'/></clipPath>")
  [scale, shift_x, shift_y] = numbers_in(placements[0]) else panic("it's scaled and moved")
  panels = cards(svg).filter(card => card.contains("class='mat'"))
  expect panels.size == placements.size
  for panel in panels {
    for part in ["legs", "trunk", "head", "arms"] {
      radius = numbers_in(pieces(svg, ".{part} \{", "}")[0])[0] / 2.0

      // The first 20 samples are the run-up, and the last is after the landing.
      samples = shapes(panel, part)[20..].map(shape => numbers_in(shape))
      for point in samples.join([]).chunks(2) {
        expect radius <= point[0] + shift_x <= 420.0 / scale - radius
        expect radius <= point[1] + shift_y <= 340.0 / scale - radius
      }

      for point in samples[samples.size - 1].chunks(2) {
        expect point[0] + radius <= mat_end(panel)
      }
    }
  }
}

test "a soft pole throws her a long way, but not out of the picture" {
  vaulter = jumps.vaulter(62.0, 6.7)
  expect_all_in_view(draw(lesson.prepare(vaulter, jumps.poles("3.50/78"), 2.84)))
}

// Draws just these attempts, all by the first one's vaulter, without a search.
fn picture_of_jumps(given: [Jump], bar_height: BarHeight) -> Text {
  vaulter = given[0].vaulter
  trials = given.map(jump => vault.try_attempt(vaulter, jump.attempt, bar_height))
  draw(Lesson {
    vaulter,
    bar_height,
    poles: [],
    trials,
    best: trials[0],
    too_soft: none,
    too_stiff: none,
    higher: none,
    clearing: none,
    shown: trials,
  })
}

type AnyJumps = List<AnyJump> where 1 <= it.size <= 3

test "any attempts are wholly in view" (drawn: AnyJumps, bar_height: BarHeight) {
  set_time_limit(120s)
  expect_all_in_view(picture_of_jumps(drawn.map(any_jump => any_jump.jump()), bar_height))
}

test "so are school attempts" (first: u64, second: u64, bar_height: BarHeight) {
  set_time_limit(120s)
  expect_all_in_view(picture_of_jumps([school_jump(first), school_jump(second)], bar_height))
}

test "so is the fastest vaulter, who lands far beyond the usual mat" {
  svg = picture_of_jumps([jumps.listed(200.0, 13.0, "2.60/100", 2.60, (300, 1400))], 1)
  expect_all_in_view(svg)
  expect mat_end(svg) > 800.0
}

test "the view is only as large as she needs" {
  // She's well inside this one, which is just high enough for her peak.
  expect picture_of(65, 4).contains("'scale(0.56198) translate(467.4 560)'")

  // This one starts 1 m before the take-off, and ends where she lands.
  svg = picture_of_jumps([jumps.listed(62.0, 6.7, "3.50/54", 3.30, (100, 900))], 2.84)
  [scale, shift_x, _] =
    numbers_in(pieces(svg, "transform='scale(", "'")[0]) else panic("it's placed")
  takeoff_x = numbers_in(pieces(svg, "<path class='track' d='", "'")[0])[0]
  foot_x = numbers_in(shapes(cards(svg)[0], "legs").last() else panic("it has samples"))[0]
  expect (takeoff_x + shift_x).is_near(100.0, 0.2)
    and (foot_x + shift_x).is_near(420.0 / scale, 11.0)
}
