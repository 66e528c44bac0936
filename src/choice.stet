// What one --show asks for: a pole, perhaps a grip, and then perhaps a timing too.
import ./label { GivenPole }
import ./rack { Meters, Pole }
import ./technique { Timing }
import ./vault { Attempt }

pub data Choice { pole: Pole, grip: Meters? = none, timing: Timing? = none }

// The same as the command line gives it, where the pole may have a label.
pub data GivenChoice { pole: GivenPole, grip: Meters? = none, timing: Timing? = none }

pub type GivenChoices = List<GivenChoice> where it.size <= 3, "can be given at most three times"

type Seconds = Decimal(2)

pub fn Choice.fits(self, attempt: Attempt) -> Bool {
  attempt
    == Attempt { pole: @pole, grip: @grip else attempt.grip, timing: @timing else attempt.timing }
}

pub fn GivenChoice.metric(self) -> Choice {
  // main's claim about what's searched relies on this.
  claim result.pole == @pole.metric and result.grip == @grip and result.timing == @timing

  Choice { pole: @pole.metric, grip: @grip, timing: @timing }
}

pub GivenChoice is Shown {
  fn text(self) -> Text {
    var parts: List<Text> = ["{@pole}"]
    if @grip is some(grip) { parts.push("{grip}") }
    if @timing is some(timing) {
      parts.push("{Seconds.units(timing.swing_ms / 10)},{Seconds.units(timing.release_ms / 10)}")
    }

    parts.join(",")
  }
}

pub GivenChoice is FromText {
  misfit = "has to be POLE, POLE,GRIP or POLE,GRIP,SWING,RELEASE, such as 4.20/70,3.85,0.1,0.85, with a pole in meters and kilograms or labeled as in 14ft/140lb or 13ft6in/135lb, a grip from 2.60 m to the pole's length, a swing from 0 to 0.3 s, a release from 0.8 to 1.4 s, and at most two decimals"

  fn read(text: Str) -> GivenChoice? {
    parts = text.split(',').list()
    pole = try GivenPole.read(parts[0])
    metric_parts = if pole.label is none { parts[..] } else { parts[1..] }
    if not metric_parts.all(part => part.split('/').all(number => is_plain(number))) { return none }

    match parts[1..] {
      [] => GivenChoice { pole }
      [grip] => GivenChoice { pole, grip: try read_grip(grip, pole.metric) }
      [grip, swing, release] => GivenChoice {
        pole,
        grip: try read_grip(grip, pole.metric),
        timing: try read_timing(swing, release),
      }
      else => none
    }
  }
}

// A Decimal would also take a sign, an exponent, and any number of zeros at the end.
fn is_plain(number: Str) -> Bool {
  number.bytes.all(byte => byte.is_digit() or byte == '.') and (number.cut('.').1 else "").size <= 2
}

fn read_grip(text: Str, pole: Pole) -> Meters? {
  grip = try Meters.read(text)
  if rack.lowest_grip <= grip <= pole.length { grip } else { none }
}

fn read_timing(swing_text: Str, release_text: Str) -> Timing? {
  (swing, release) = (try Seconds.read(swing_text), try Seconds.read(release_text))
  if not (0 <= swing <= 0.3 and 0.8 <= release <= 1.4) { return none }
  Timing { swing_ms: swing.units * 10, release_ms: release.units * 10 }
}
