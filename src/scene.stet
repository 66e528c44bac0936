// Draws one attempt from the side. The drawing's units are centimeters, with y pointing down.
import markup
import vectors { vec2 }
import ./animation { Timeline, line, number }
import ./bar
import ./body { Joints, Limb, Point }
import ./film { Film, Shot }
import ./miss
import ./motion { box }
import ./rack { Meters }
import ./spring { gravity }
import ./vault { BarHeight, Verdict, bar_x, mat }
import ./view { View }

pub const width = 420
pub const height = 340
pub const aspect = F64(width) / F64(height)

const bar_radius = 0.05   // This is larger than life, so it hangs from the bar's true top.
const pole_radius = 0.03  // As style.html draws it.
const near_miss: Meters = 0.10
const ghost_spacing_ms = 250

fn drawn(points: [Point]) -> List<Point> { points.map(point => vec2(point.x, -point.y) * 100.0) }

// A picture needs this once. It isn't done with nested svg elements, as each has its own clock.
pub fn clip() -> Html {
  "<clipPath id='scene'><rect width='{width}' height='{height}'/></clipPath>"
}

pub fn draw(film: Film, bar_height: BarHeight, view: View, timeline: Timeline) -> Html {
  corner = drawn([vec2(view.left, view.bottom + view.height)])[0]
  scale = (F64(width) / (view.width * 100.0)).to_fixed(5)
  parts: List<Html> = [
    backdrop(view, bar_height),
    ghosts(film),
    timeline.path("pole", ms => drawn(film.shot(ms).pole)),
    vaulter(film, timeline),
    crack(film, timeline),
    crossbar(film, bar_height, timeline),
  ]
  placement = "scale({scale}) translate({number(-corner.x)} {number(-corner.y)})"
  "<g clip-path='url(#scene)'><g transform='{placement}'>\n{parts}</g></g>\n"
}

fn rectangle(class: Str, low: Point, high: Point) -> Html {
  corners = drawn([low, vec2(high.x, low.y), high, vec2(low.x, high.y)])
  "<path class='{class}' d='{line(corners)}Z'/>\n"
}

fn backdrop(view: View, bar_height: BarHeight) -> Html {
  left = view.left
  right = view.left + view.width
  font_size = number(view.width * 2.6)
  var parts: List<Html> = [rectangle("sky", vec2(left, 0.0), vec2(right, view.height))]
  var meters = 1.0
  while meters < view.bottom + view.height - 0.3 {
    parts.push("""
      <path class='grid' d='{line(drawn([vec2(left, meters), vec2(right, meters)]))}'/>
      <text class='muted' x='{number(left * 100.0 + 10.0)}' y='{number(-meters * 100.0 - 6.0)}' font-size='{font_size}'>{meters} m</text>
      """)
    meters += 1.0
  }

  top = rack.to_float(bar_height)
  parts.push(rectangle("runway", vec2(left, view.bottom), vec2(right, 0.0)))
  parts.push(rectangle("mat", vec2(mat.x, 0.0), vec2(view.mat_end, mat.y)))
  parts.push("""
    <path class='box' d='{line(drawn([vec2(-0.9, 0.0), box, vec2(0.08, box.y), vec2(0.14, 0.0)]))}Z'/>
    <path class='standard' d='{line(drawn([vec2(bar_x, mat.y), vec2(bar_x, top - bar_radius)]))}'/>
    <path class='bar-level' d='{line(drawn([vec2(bar_x, top), vec2(right, top)]))}'/>
    <text class='bar-label' x='{number(right * 100.0 - 10.0)}' y='{number(-top * 100.0 - 8.0)}' font-size='{font_size}'>bar {bar_height} m</text>
    """)
  "{parts}\n"
}

fn trunk(joints: Joints) -> List<Point> {
  // This stops short of the shoulder, to leave a neck.
  drawn([joints.hip, joints.hip.mix(joints.shoulder, 0.85)])
}

fn head(joints: Joints) -> List<Point> { drawn([joints.head, joints.head]) }

fn arms(joints: Joints) -> List<Point> { drawn([joints.shoulder, joints.elbow(), joints.hand]) }

// Faint copies show the whole attempt at once, as in a strobe photograph.
fn ghosts(film: Film) -> Html {
  var copies = List<Html>(), track = List<Point>()
  for ms in 0..=film.end_ms() by ghost_spacing_ms {
    shot = film.shot(ms)
    is_held = ms < film.let_go_ms
    pole: Html = if is_held { "<path class='pole' d='{line(drawn(shot.pole))}'/>" } else { "" }
    copies.push("""
      {pole}<path class='legs' d='{line(drawn(shot.legs))}'/><path class='trunk' d='{line(trunk(shot.joints))}'/>
      <path class='head' d='{line(head(shot.joints))}'/><path class='arms' d='{line(arms(shot.joints))}'/>
      """)
  }

  for ms in 0..=film.end_ms() by 20 { track.push(film.frame(ms).posture.center) }
  "<g class='ghosts'>{copies}</g>\n<path class='track' d='{line(drawn(track))}'/>\n"
}

fn vaulter(film: Film, timeline: Timeline) -> Html {
  Html.join([
    timeline.path("legs", ms => drawn(film.shot(ms).legs)),
    timeline.path("trunk", ms => trunk(film.shot(ms).joints)),
    timeline.path("head", ms => head(film.shot(ms).joints)),
    timeline.path("arms", ms => arms(film.shot(ms).joints)),
  ])
}

// A star bursts from the middle of a pole as it overbends.
fn crack(film: Film, timeline: Timeline) -> Html {
  if not film.flight.is_overbent { return "" }

  pole = film.shot(film.end_ms()).pole
  middle = pole[pole.size / 2 - 1]
  timeline.path("crack", ms => {
    size = (F64(ms - film.end_ms() + 20) / 40.0).clamp(0.0, 1.0)
    drawn(
      List.filled_by(
        16,
        i => middle
          + body.axis((F64(i) * 22.5).to_radians()) * (size * if i % 2 == 0 { 0.38 } else { 0.15 }),
      )
    )
  })
}

fn gap_to_body(joints: Joints, point: Point) -> F64 {
  joints.limbs().map(limb => limb.gap_to(point)).min() else panic("a body has limbs")
}

fn pole_touches_bar(shot: Shot, center: Point) -> Bool {
  for i in 1..shot.pole.size {
    piece = Limb { from: shot.pole[i - 1], to: shot.pole[i], radius: pole_radius }
    if piece.gap_to(center) < bar_radius { return true }
  }

  false
}

// The pole is on show for the whole of the timeline, and goes on toppling after the landing.
fn pole_knock_ms(film: Film, center: Point, timeline: Timeline) -> Int? {
  steps = (timeline.end_ms - timeline.start_ms) / vault.step_ms
  times = List.filled_by(steps + 1, step => timeline.start_ms + step * vault.step_ms)
  times.first_where(ms => pole_touches_bar(film.shot(ms), center))
}

// Returns the attempt's height, or the one that it would have but for the bow of the pole.
fn body_height(film: Film) -> Meters? {
  if film.trial.verdict.height is some(reached) { return reached }
  if film.flight.rides_pole_into_bar() { return none }
  Meters.units(try bar.highest_bar_cm(film.flight.path(), vault.bar_x_mm))
}

fn bar_center(bar_height: BarHeight) -> Point {
  vec2(bar_x, rack.to_float(bar_height) - bar_radius)
}

// Returns when the bar starts to fall, or none if it stays up. The drawn bar and body aren't quite
// the shapes that were judged, so the verdict settles a close call.
fn knock_time_ms(film: Film, bar_height: BarHeight, timeline: Timeline) -> Int? {
  claim if film.trial.verdict.outcome == :cleared { result is none }
  claim if film.trial.verdict is Verdict { outcome: :missed, height: some(reached) } {
    if bar_height - reached <= 0.10 { result is not none }
  }

  // Nobody is seen to pass over a bar that stays up, and then told that they missed it.
  claim if film.trial.verdict.outcome == :missed
      and bar.passes_over(film.flight.path(), vault.bar_x_mm, bar_height.units * 10) {
    result is not none
  }

  // A bar that she's said to have touched always falls.
  claim if miss.reason(film, bar_height) == :touched { result is not none }

  // The pole never goes through a bar that isn't cleared, and leaves it standing.
  claim if film.trial.verdict.outcome != :cleared
      and pole_knock_ms(film, bar_center(bar_height), timeline) is some(touch_ms) {
    result is some(ms) and ms <= touch_ms
  }

  if film.trial.verdict.outcome == :cleared { return none }

  pole_ms = pole_knock_ms(film, bar_center(bar_height), timeline)

  // If the body got over, only the pole can have missed.
  if vault.goes_over_bar(film.flight.path(), bar_height) { return pole_ms else film.let_go_ms }

  body_ms = body_knock_ms(film, bar_height) else return pole_ms
  min(body_ms, pole_ms else body_ms)
}

fn body_knock_ms(film: Film, bar_height: BarHeight) -> Int? {
  center = bar_center(bar_height)
  times = List.filled_by(film.flight.frames.size, step => step * vault.step_ms)
  touch_ms = times.first_where(ms => gap_to_body(film.shot(ms).joints, center) < bar_radius)
  if touch_ms is not none { return touch_ms }

  // This takes in a bar below the body's height, which it only misses if a limb swings into it.
  is_near_miss = body_height(film) is some(reached) and bar_height - reached <= near_miss
  if is_near_miss or miss.reason(film, bar_height) == :touched {
    closest_ms = times.min_by(ms => gap_to_body(film.shot(ms).joints, center))
    return closest_ms else panic("there's a take-off")
  }

  none
}

fn crossbar(film: Film, bar_height: BarHeight, timeline: Timeline) -> Html {
  rest = bar_center(bar_height)
  knocked_ms = knock_time_ms(film, bar_height, timeline)
  fall_time = (2.0 * (rest.y - bar_radius - mat.y) / gravity).sqrt()
  timeline.path("crossbar", ms => {
    var place = rest
    if knocked_ms is some(start) and ms > start {
      time = min(F64(ms - start) / 1000.0, fall_time)
      place += vec2(0.6 * time, -0.5 * gravity * time * time)
    }

    drawn([place, place])
  })
}
