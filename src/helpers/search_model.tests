// A slow model of the search, from README.md and NOTES.md. It shares no code with search.stet.
import ../motion { Vaulter }
import ../rack { Meters, Pole }
import ../technique { Timing }
import ../vault { Attempt, BarHeight }
import ./jumps { Jump }
import ./runs { Line }

// Goes through every attempt that could be named, in the report's order, and keeps those to search.
// They have the usual grips and times, or those that --show names.
pub fn searched_on(pole: Pole, grips: [Meters] = [], timings: [Timing] = []) -> List<Attempt> {
  var attempts = List<Attempt>()
  for grip in reverse 260..=pole.length.units {
    if grip % 10 != 0 and not grips.has(Meters.units(grip)) { continue }
    for swing_ms in 0..=300 by 10 {
      if swing_ms % 100 != 0 and not timings.any(named => named.swing_ms == swing_ms) { continue }
      for release_ms in 800..=1400 by 10 {
        if release_ms % 100 == 0 or timings.any(named => named.release_ms == release_ms) {
          attempts.push(Attempt {
            pole,
            grip: Meters.units(grip),
            timing: Timing { swing_ms, release_ms },
          })
        }
      }
    }
  }

  attempts
}

pub fn stiffness(pole: Pole) -> Int { pole.rating.units * pole.length.units.pow(2) }

pub fn highest(lines: [Line]) -> Int { lines.map(line => line.centimeters()).max() else -1 }

// Returns the height of the best of the lines, which is one that cleared the bar if any did.
pub fn best_height(lines: [Line]) -> Int {
  cleared = lines.filter(line => line.outcome == "cleared")
  if cleared.is_empty() { highest(lines) } else { highest(cleared) }
}

// This leaves out the tie-breaks.
pub fn is_best_of(pick: Line, lines: [Line]) -> Bool {
  lines.has(pick)
    and pick.centimeters() == best_height(lines)
    and (pick.outcome == "cleared") == lines.any(line => line.outcome == "cleared")
}

// Returns the first of the lines that none did better than.
pub fn first_best(lines: [Line], vaulter: Vaulter, bar_height: BarHeight) -> Line {
  level = lines.filter(line => is_best_of(line, lines))
  winner = level.max_by(
    line => (
      line.outcome != "overbent",
      Jump { vaulter, attempt: line.attempt }.trial(bar_height).peak_mm,
    )
  )
  winner else panic("some line fits")
}
