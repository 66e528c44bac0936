// The summary, the chart and the panels all have to follow from the listing.
import server/scenarios { run_command }
import ../helpers/drawing { captions, cards, pieces }
import ../helpers/jumps
import ../helpers/runs { Line, Output, output_of }
import ../helpers/search_model { best_height, highest, is_best_of, stiffness }
import ../main { with_tool }
import ../rack { Meters, Pole }
import ../vault { Attempt }

test "the report ends with the best attempt, its contrasts and the tolerance" with scenarios {
  with_tool(() => {
    ending = run_command("-w 65 -s 8 -b 4 4.20/65 4.20/80").stdout.lines().last_items(10).join("\n")
    expect ending == """
      pole     cleared  missed  stalled  overbent  highest  at grip
      4.20/65       17     423        1        35     4.37     4.10
      4.20/80        3     328      145         0     4.06     3.50

      1,428 combinations tested. Weight 65 kg, speed 8 m/s, bar 4.00 m.
      Best: 4.20/65, grip 4.10 m, swing at 0.1 s, release at 1.4 s: cleared, good for 4.37 m.
      Too soft: 4.20/45 (not in the rack), with the same grip and timing: overbent.
      Too stiff: 4.20/80, with the same grip and timing: stalled short of the bar.
      A pole that's listed with * isn't in the rack, and was only tried for comparison.
      Energy: 2080 J from the run-up and up to 650 J from muscles. Tolerance 2.730 J, largest error 0.122 J.
      """
  })
}

// `rack_poles` runs from the softest to the stiffest.
pub fn expect_summary_agrees(output: Output, rack_poles: [Pole]) {
  expect output.conclusion.starts_with("{output.lines.size.with_commas()} combinations tested.")
  expect_pole_table_agrees(output, rack_poles)
  expect_chart_fits(output.svg)

  best = output.lines.first_where(line => line.account() == output.after("Best"))
    else panic("the best is listed")
  expect_best_agrees(output, best)
  expect_higher_agrees(output, best)
  expect_clearing_agrees(output, best)
  expect_extra_lines_are_drawn(output)
  for side in Side.all { expect_side_agrees(output, best, side) }
}

fn expect_pole_table_agrees(output: Output, rack_poles: [Pole]) {
  rows = output.pole_table.lines()[1..].map(row => row.words().list())
  expect rows.size == rack_poles.size
  for index, pole in rack_poles {
    own = output.lines_on(pole)
    counts = ["cleared", "missed", "stalled", "overbent"].map(
      outcome => "{own.count(line => line.outcome == outcome)}"
    )
    top = if best_height(own) < 0 { "-" } else { "{Meters.units(best_height(own))}" }
    expect rows[index][..6].join(" ") == "{pole} {counts.join(" ")} {top}"
  }
}

// No pole's height runs over the chart's width.
fn expect_chart_fits(svg: Str) {
  for written in pieces(svg, "' x='110' width='", "'") {
    expect written.to_float() is some(width) and width <= 600.0
  }
}

fn expect_best_agrees(output: Output, best: Line) {
  expect is_best_of(best, output.lines.filter(line => not line.is_imagined))
  expect_panel(output.svg, "Best", best)
}

fn expect_higher_agrees(output: Output, best: Line) {
  higher = output.after("Higher, but not in the rack")
  above = output.lines.filter(line => line.is_imagined and line.centimeters() > best.centimeters())
  expect (higher is none) == above.is_empty()
  if higher is some(account) {
    expect above.any(line => line.account() == account and is_best_of(line, above))
  }
}

// If the best misses a bar that was cleared, exactly one line gives the best of those clearances.
fn expect_clearing_agrees(output: Output, best: Line) {
  higher = output.after("Higher, but not in the rack")
  clearing = output.after("Clears the bar, but not in the rack")
  cleared = output.lines.filter(line => line.outcome == "cleared")
  if best.outcome == "cleared" or cleared.is_empty() {
    expect clearing is none
  } else {
    expect clearing != higher
    expect cleared.any(
      line => line.account() == (clearing else higher) and is_best_of(line, output.lines)
    )
  }
}

fn expect_extra_lines_are_drawn(output: Output) {
  mark = ", but not in the rack: "
  expect captions(output.svg).filter(caption => caption.contains(mark)).join("\n")
    == output.conclusion.lines().filter(line => line.contains(mark)).join("\n")
}

table Side | title: Str  | comparative: Str | direction: Int {
  soft     | "Too soft"  | "softer"         | -1
  stiff    | "Too stiff" | "stiffer"        | 1
}

fn Side.has(self, line: Line, best: Line) -> Bool {
  (stiffness(line.attempt.pole) - stiffness(best.attempt.pole)).sign() == @direction
}

fn expect_side_agrees(output: Output, best: Line, side: Side) {
  said = output.after(side.title) else panic("each side has a line")
  if said.starts_with("no ") {
    expect_empty_side_is_true(output, best, side, said)
  } else {
    expect_example_is_fair(output, best, side, said)
  }
}

fn expect_empty_side_is_true(output: Output, best: Line, side: Side, said: Str) {
  var reason = "no fair example was found."
  if highest(output.lines.filter(line => side.has(line, best))) > best.centimeters() {
    reason.add(" A {side.comparative} pole was good for a greater height.")
  }

  expect said == reason
  expect captions_under(output.svg, side.title).join(" ") == reason
}

fn expect_example_is_fair(output: Output, best: Line, side: Side, said: Str) {
  pole = Pole.read(said.cut(',').0.cut(' ').0) else panic("it names a pole")
  own = output.lines_on(pole)
  example = own.first_where(line => line.attempt == Attempt { ..best.attempt, pole })
    else panic("it's listed")
  expect said == "{example.pole_name()}, with the same grip and timing: {example.fate()}."
  expect side.has(example, best)
  expect highest(own) <= best.centimeters()
  expect best.outcome == "cleared" or own.all(line => line.outcome != "cleared")
  expect side == :soft or example.outcome != "overbent"
  expect_panel(output.svg, side.title, example)
}

fn expect_panel(svg: Str, title: Str, line: Line) {
  expect captions_under(svg, "{title}: {line.pole_name()}")[..2] == [line.fate(), line.technique()]
}

// Returns the captions that follow a panel's heading.
fn captions_under(svg: Str, heading: Str) -> List<Text> {
  panel = cards(svg).map(card => captions(card)).first_where(said => said[0] == heading)
    else panic("the picture has that panel")
  copy panel[1..]
}

fn expect_rack_agrees(setup: Str, poles: Str) {
  with_tool(() => expect_summary_agrees(output_of("{setup} {poles}"), jumps.poles(poles)))
}

// listing.tests checks drawn command lines, but few of those have an attempt that misses a bar
// below its height.
test "the summary agrees with the listing when a higher attempt misses the bar" with scenarios {
  (setup, poles) = each(
    ("-w 46 -s 5.5 -b 2.00", "2.90/55"),
    ("-w 49 -s 4.9 -b 1.75", "2.80/62 2.80/66"),
    ("-w 45 -s 5.2 -b 2.10", "3.00/37 3.00/43"),
    ("-w 59 -s 5.2 -b 2.30", "3.00/54 3.00/59"),
  )

  expect_rack_agrees(setup, poles)
}

// Few drawn command lines have a best that misses a bar which an imagined pole clears.
test "the summary agrees with the listing when only imagined poles clear the bar" with scenarios {
  (setup, poles) = each(
    ("-w 65 -s 5.2 -b 1.87", "2.99/83"),
    ("-w 65 -s 5.2 -b 1.87", "2.99/83 2.99/84"),
    ("-w 46 -s 4.3 -b 1.48", "2.86/50"),
    ("-w 39 -s 4.9 -b 2.40", "3.05/53"),
  )

  expect_rack_agrees(setup, poles)
}

test "an empty side's reason agrees with the listing" with scenarios {
  (setup, poles) = each(
    ("-w 65 -s 5.2 -b 1.87", "2.99/58 2.99/83"),
    ("-w 35 -s 4.2 -b 1.80", "2.60/100"),
    // Only a softer pole goes higher, so the empty stiff side says nothing of it.
    ("-w 46 -s 5.5 -b 2.60", "2.90/350"),
    ("-w 20 -s 5 -b 2.00", "6.50/7"),
  )

  expect_rack_agrees(setup, poles)
}
