import ./helpers/drawing { cards, numbers_in, pieces, shapes }
import ./helpers/draws { AnyJump, school_jump }
import ./helpers/jumps
import ./lesson
import ./picture { draw, picture_of, picture_of_jumps }

fn mat_end(panel: Str) -> F64 {
  numbers_in(pieces(panel, "<path class='mat' d='", "'")[0])[2]
}

// Reads each panel back. From the take-off on, all of her has to be inside it, and if she lands on
// the mat, that has to reach as far as she does.
fn expect_all_in_view(svg: Str) {
  placements = pieces(svg, "transform='scale(", "'")
  expect Set.of(placements).size == 1
    and svg.contains("<rect width='420' height='340'/></clipPath>")
  [scale, shift_x, shift_y] = numbers_in(placements[0]) else panic("it's scaled and moved")
  panels = cards(svg).filter(card => card.contains("class='mat'"))
  expect panels.size == placements.size
  for panel in panels {
    for part in ["legs", "trunk", "head", "arms"] {
      radius = numbers_in(pieces(svg, ".{part} \{", "}")[0])[0] / 2.0

      // The first 20 samples are the run-up, and the last is after the landing.
      samples = shapes(panel, part)[20..].map(shape => numbers_in(shape))
      for point in samples.join([]).chunks(2) {
        expect radius <= point[0] + shift_x <= 420.0 / scale - radius
        expect radius <= point[1] + shift_y <= 340.0 / scale - radius
      }

      for point in samples[samples.size - 1].chunks(2) {
        expect point[0] + radius <= mat_end(panel)
      }
    }
  }
}

test "a soft pole throws her a long way, but not out of the picture" {
  vaulter = jumps.vaulter(62.0, 6.7)
  expect_all_in_view(draw(lesson.prepare(vaulter, jumps.poles("3.50/78"), 2.84)))
}

type AnyJumps = List<AnyJump> where 1 <= it.size <= 3

test "any attempts are wholly in view" (drawn: AnyJumps, bar_height: BarHeight) {
  set_time_limit(120s)
  expect_all_in_view(picture_of_jumps(drawn.map(any_jump => any_jump.jump()), bar_height))
}

test "school attempts are wholly in view" (first: u64, second: u64, bar_height: BarHeight) {
  set_time_limit(120s)
  expect_all_in_view(picture_of_jumps([school_jump(first), school_jump(second)], bar_height))
}

test "the fastest vaulter is wholly in view, though she lands far beyond the usual mat" {
  svg = picture_of_jumps([jumps.listed(200.0, 13.0, "2.60/100", 2.60, (300, 1400))], 1)
  expect_all_in_view(svg)
  expect mat_end(svg) > 800.0
}

test "the view is only as large as she needs" {
  // She's well inside this one, which is just high enough for her peak.
  expect picture_of(65, 4).contains("'scale(0.56198) translate(467.4 560)'")

  // This one starts 1 m before the take-off, and ends where she lands.
  svg = picture_of_jumps([jumps.listed(62.0, 6.7, "3.50/54", 3.30, (100, 900))], 2.84)
  [scale, shift_x, _] =
    numbers_in(pieces(svg, "transform='scale(", "'")[0]) else panic("it's placed")
  takeoff_x = numbers_in(pieces(svg, "<path class='track' d='", "'")[0])[0]
  foot_x = numbers_in(shapes(cards(svg)[0], "legs").last() else panic("it has samples"))[0]
  expect (takeoff_x + shift_x).is_near(100.0, 0.2)
    and (foot_x + shift_x).is_near(420.0 / scale, 11.0)
}
