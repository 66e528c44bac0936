// A slow model of the search, from README.md. It shares no code with search.stet.
import ../rack { Meters, Pole }
import ../technique { Timing }
import ../vault { Attempt }

// Goes through every attempt that could be named, in the report's order, and keeps those to search.
// They have the usual grips and times, or those that --show names.
pub fn searched_on(pole: Pole, grips: [Meters] = [], timings: [Timing] = []) -> List<Attempt> {
  var attempts = List<Attempt>()
  for grip in reverse 260..=pole.length.units {
    if grip % 10 != 0 and not grips.has(Meters.units(grip)) { continue }
    for swing_ms in 0..=300 by 10 {
      if swing_ms % 100 != 0 and not timings.any(named => named.swing_ms == swing_ms) { continue }
      for release_ms in 800..=1400 by 10 {
        if release_ms % 100 == 0 or timings.any(named => named.release_ms == release_ms) {
          attempts.push(Attempt {
            pole,
            grip: Meters.units(grip),
            timing: Timing { swing_ms, release_ms },
          })
        }
      }
    }
  }

  attempts
}
