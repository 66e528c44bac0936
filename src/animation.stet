// SVG paths that move. They use SVG's own animation, so a picture needs no script.
import markup
import ./body { Point }

const slow_motion = 3
const sample_ms = 20

// A loop that all of a picture's moving parts share. Times count from the take-off. A viewer that
// can't animate shows the moment `still_ms`.
pub data Timeline { start_ms: Int, end_ms: Int, still_ms: Int }

// Returns path data for a line through some points, in the drawing's own units.
pub fn line(points: [Point]) -> Text {
  "M" + points.map(point => "{number(point.x)} {number(point.y)}").join(" ")
}

pub fn number(value: F64) -> Text { value.to_fixed(1).without_trailing_zeros() }

// Returns a path that follows `points_at`, which has to give the same number of points each time.
pub fn Timeline.path(self, class: Str, points_at: fn(Int) -> List<Point>) -> Html {
  var shapes = List<Text>()
  for ms in @start_ms..=@end_ms by sample_ms { shapes.push(line(points_at(ms))) }
  duration_ms = (shapes.size - 1) * sample_ms * slow_motion

  // An Html template doesn't take data in `values`. These are only numbers, so they're safe there.
  motion = markup.any_html(
    "<animate attributeName='d' dur='{duration_ms}ms' repeatCount='indefinite' values='{shapes.join(";")}'/>"
  )

  "<path class='{class}' d='{line(points_at(@still_ms))}'>{motion}</path>\n"
}
