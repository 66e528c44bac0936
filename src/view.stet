// Fits the view around the attempts that a picture shows. Lengths are in meters.
import vectors { vec2 }
import ./body { Point }
import ./film { Film }
import ./rack
import ./vault { BarHeight, bar_x, mat }

// A view has at least this much room, even if she stays well inside it.
const room_before_takeoff = 1.0  // This shows her last stride.
const room_beyond_bar = 2.0      // This shows the mat, and holds the bar's label.
const room_above_bar = 0.5       // That label stands above the bar's level.
const room_above_peak = 0.9      // The peak is of her center of mass, and this is half her height.
const ground_depth = 0.45        // This shows the bottom of the box.

const least_mat_length = 5.0
const body_margin = 0.02  // The drawing is rounded, so she needs a little room at an edge.

// The part of the world that's in view. Scenes share one, so that they can be compared.
pub data View { left: F64, bottom: F64, width: F64, height: F64, mat_end: F64 }

// `aspect` is the view's width over its height.
pub fn View.around(films: [Film], bar_height: BarHeight, aspect: F64) -> View {
  var left = 0.0, top = rack.to_float(bar_height) + room_above_bar
  for film in films {
    left = min(left, film.frame(0).posture.center.x - room_before_takeoff)
    top = max(top, F64(film.trial.peak_mm) / 1000.0 + room_above_peak)
    top = max(top, rack.to_float(film.trial.attempt.pole.length))
  }

  right = bar_x + room_beyond_bar
  (body_low, body_high) = body_bounds(films)
  low = vec2(left, -ground_depth).min(body_low)
  high = vec2(right, top).max(body_high)
  span = max(high.x - low.x, (high.y - low.y) * aspect)

  // It's centered on the take-off and the bar, unless that would leave some of her out.
  centered = (left + right - span) / 2.0
  View {
    left: min(max(centered, high.x - span), low.x),
    bottom: low.y,
    width: span,
    height: span / aspect,
    mat_end: max(mat.x + least_mat_length, body_high.x),
  }
}

// Returns the corners of a rectangle that holds all of her, from each take-off on.
fn body_bounds(films: [Film]) -> (Point, Point) {
  var low = films[0].frame(0).posture.center, high = low
  for film in films {
    for frame in film.flight.frames {
      for limb in frame.posture.joints().limbs() {
        room = vec2(1.0, 1.0) * (limb.radius + body_margin)
        low = low.min(limb.from.min(limb.to) - room)
        high = high.max(limb.from.max(limb.to) + room)
      }
    }
  }

  (low, high)
}
