// Runs the real main, and reads back what it wrote.
import server/scenarios { read_file, run_command }
import ../main { with_tool }
import ../rack { Meters, Pole }
import ../technique { Timing }
import ../vault { Attempt }

// Checks the poles in the listing, each with its number of lines, and all that follows the listing.
pub fn expect_report(arguments: Str, poles: [(Str, Int)], ending: Str) {
  with_tool(() => {
    run = run_command(arguments)
    expect run.exit_code == 0
    (listing, rest) = run.stdout.cut_text("\n\n")
    rows = listing.lines()[1..].map(line => line.words().list())
    expect rows.map(row => row[0]) == poles.flat_map(((pole, count)) => List.filled(count, pole))
    expect Set.of(rows.map(row => row[..4].join(" "))).size == rows.size
    expect rest == "{ending}\n"
  })
}

// This and `output_of` have to be called inside `with_tool`.
pub fn saved_picture() -> Text { read_file("vault.svg") else panic("the picture was saved") }

pub data Output {
  lines: List<Line>,
  pole_table: Text,
  conclusion: Text,
  accounts: List<Text>,
  svg: Text,
}

// The poles have to be in metric.
pub fn output_of(arguments: Str) -> Output {
  run = run_command(arguments)
  expect run.exit_code == 0 and run.stderr == ""
  parts = run.stdout.split_text("\n\n").map(part => copy part)
  Output {
    lines: parts[0].lines()[1..].map(line => read_line(line)),
    pole_table: parts[1],
    conclusion: parts[2],
    accounts: parts[3..],
    svg: saved_picture(),
  }
}

// Returns the rest of the conclusion's line that starts with `title`.
pub fn Output.after(self, title: Str) -> Text? {
  copy @conclusion.cut_text("\n{title}: ").1.map(rest => rest.cut('\n').0)
}

pub fn Output.lines_on(self, pole: Pole) -> List<Line> {
  @lines.filter(line => line.attempt.pole == pole)
}

// A line of the listing, without its bend. `swing` and `release` are as they're written.
pub data Line {
  attempt: Attempt,
  is_imagined: Bool,
  height: Meters?,
  outcome: Text,
  swing: Text,
  release: Text,
}

fn read_line(line: Str) -> Line {
  [pole, grip, swing, release, _, height, outcome] = line.words().list() else panic("7 columns")
  Line {
    attempt: Attempt {
      pole: Pole.read(pole.trim_suffix("*")) else panic("it's a pole"),
      grip: Meters.read(grip) else panic("it's a grip"),
      timing: Timing { swing_ms: read_ms(swing), release_ms: read_ms(release) },
    },
    is_imagined: pole.ends_with("*"),
    height: Meters.read(height),
    outcome,
    swing,
    release,
  }
}

type Seconds = Decimal(3)

fn read_ms(seconds: Str) -> Int { (Seconds.read(seconds) else panic("it's a time")).units }

// Having no height counts as less than any.
pub fn Line.centimeters(self) -> Int { @height?.units else -1 }

// The rest are the words that other parts of the output should have for a line. They share no code
// with words.stet.
pub fn Line.pole_name(self) -> Text {
  if @is_imagined { "{@attempt.pole} (not in the rack)" } else { "{@attempt.pole}" }
}

pub fn Line.technique(self) -> Text {
  "grip {@attempt.grip} m, swing at {@swing} s, release at {@release} s"
}

pub fn Line.fate(self) -> Text {
  if @height is some(height) { return "{@outcome}, good for {height} m" }
  match @outcome {
    "missed" => "missed, and would at any height"
    "stalled" => "stalled short of the bar"
    else => @outcome
  }
}

pub fn Line.account(self) -> Text { "{@attempt.pole}, {@technique()}: {@fate()}." }
