// Draws one attempt from the side. The drawing's units are centimeters, with y pointing down.
import markup
import vectors { vec2 }
import ./animation { Timeline, line, number }
import ./bar_fall { bar_center, bar_radius }
import ./body { Joints, Point }
import ./film { Film }
import ./motion { box }
import ./rack
import ./spring { gravity }
import ./vault { BarHeight, bar_x, mat }
import ./view { View }

pub const width = 420
pub const height = 340
pub const aspect = F64(width) / F64(height)

const ghost_spacing_ms = 250

fn drawn(points: [Point]) -> List<Point> { points.map(point => vec2(point.x, -point.y) * 100.0) }

// A picture needs this once. It isn't done with nested svg elements, as each has its own clock.
pub fn clip() -> Html {
  "<clipPath id='scene'><rect width='{width}' height='{height}'/></clipPath>"
}

pub fn draw(film: Film, bar_height: BarHeight, view: View, timeline: Timeline) -> Html {
  corner = drawn([vec2(view.left, view.bottom + view.height)])[0]
  scale = (F64(width) / (view.width * 100.0)).to_fixed(5)
  parts: List<Html> = [
    backdrop(view, bar_height),
    ghosts(film),
    timeline.path("pole", ms => drawn(film.shot(ms).pole)),
    vaulter(film, timeline),
    crack(film, timeline),
    crossbar(film, bar_height, timeline),
  ]
  placement = "scale({scale}) translate({number(-corner.x)} {number(-corner.y)})"
  "<g clip-path='url(#scene)'><g transform='{placement}'>\n{parts}</g></g>\n"
}

fn rectangle(class: Str, low: Point, high: Point) -> Html {
  corners = drawn([low, vec2(high.x, low.y), high, vec2(low.x, high.y)])
  "<path class='{class}' d='{line(corners)}Z'/>\n"
}

fn backdrop(view: View, bar_height: BarHeight) -> Html {
  left = view.left
  right = view.left + view.width
  font_size = number(view.width * 2.6)
  var parts: List<Html> = [rectangle("sky", vec2(left, 0.0), vec2(right, view.height))]
  var meters = 1.0
  while meters < view.bottom + view.height - 0.3 {
    parts.push("""
      <path class='grid' d='{line(drawn([vec2(left, meters), vec2(right, meters)]))}'/>
      <text class='muted' x='{number(left * 100.0 + 10.0)}' y='{number(-meters * 100.0 - 6.0)}' font-size='{font_size}'>{meters} m</text>
      """)
    meters += 1.0
  }

  top = rack.to_float(bar_height)
  parts.push(rectangle("runway", vec2(left, view.bottom), vec2(right, 0.0)))
  parts.push(rectangle("mat", vec2(mat.x, 0.0), vec2(view.mat_end, mat.y)))
  parts.push("""
    <path class='box' d='{line(drawn([vec2(-0.9, 0.0), box, vec2(0.08, box.y), vec2(0.14, 0.0)]))}Z'/>
    <path class='standard' d='{line(drawn([vec2(bar_x, mat.y), vec2(bar_x, top - bar_radius)]))}'/>
    <path class='bar-level' d='{line(drawn([vec2(bar_x, top), vec2(right, top)]))}'/>
    <text class='bar-label' x='{number(right * 100.0 - 10.0)}' y='{number(-top * 100.0 - 8.0)}' font-size='{font_size}'>bar {bar_height} m</text>
    """)
  "{parts}\n"
}

fn trunk(joints: Joints) -> List<Point> {
  // This stops short of the shoulder, to leave a neck.
  drawn([joints.hip, joints.hip.mix(joints.shoulder, 0.85)])
}

fn head(joints: Joints) -> List<Point> { drawn([joints.head, joints.head]) }

fn arms(joints: Joints) -> List<Point> { drawn([joints.shoulder, joints.elbow(), joints.hand]) }

// Faint copies show the whole attempt at once, as in a strobe photograph.
fn ghosts(film: Film) -> Html {
  var copies = List<Html>(), track = List<Point>()
  for ms in 0..=film.end_ms() by ghost_spacing_ms {
    shot = film.shot(ms)
    is_held = ms < film.let_go_ms
    pole: Html = if is_held { "<path class='pole' d='{line(drawn(shot.pole))}'/>" } else { "" }
    copies.push("""
      {pole}<path class='legs' d='{line(drawn(shot.legs))}'/><path class='trunk' d='{line(trunk(shot.joints))}'/>
      <path class='head' d='{line(head(shot.joints))}'/><path class='arms' d='{line(arms(shot.joints))}'/>
      """)
  }

  for ms in 0..=film.end_ms() by 20 { track.push(film.frame(ms).posture.center) }
  "<g class='ghosts'>{copies}</g>\n<path class='track' d='{line(drawn(track))}'/>\n"
}

fn vaulter(film: Film, timeline: Timeline) -> Html {
  Html.join([
    timeline.path("legs", ms => drawn(film.shot(ms).legs)),
    timeline.path("trunk", ms => trunk(film.shot(ms).joints)),
    timeline.path("head", ms => head(film.shot(ms).joints)),
    timeline.path("arms", ms => arms(film.shot(ms).joints)),
  ])
}

// A star bursts from the middle of a pole as it overbends.
fn crack(film: Film, timeline: Timeline) -> Html {
  if not film.flight.is_overbent { return "" }

  pole = film.shot(film.end_ms()).pole
  middle = pole[pole.size / 2 - 1]
  timeline.path("crack", ms => {
    size = (F64(ms - film.end_ms() + 20) / 40.0).clamp(0.0, 1.0)
    drawn(
      List.filled_by(
        16,
        i => middle
          + body.axis((F64(i) * 22.5).to_radians()) * (size * if i % 2 == 0 { 0.38 } else { 0.15 }),
      )
    )
  })
}

fn crossbar(film: Film, bar_height: BarHeight, timeline: Timeline) -> Html {
  rest = bar_center(bar_height)
  knocked_ms = bar_fall.start_ms(film, bar_height, timeline)
  fall_time = (2.0 * (rest.y - bar_radius - mat.y) / gravity).sqrt()
  timeline.path("crossbar", ms => {
    var place = rest
    if knocked_ms is some(start) and ms > start {
      time = min(F64(ms - start) / 1000.0, fall_time)
      place += vec2(0.6 * time, -0.5 * gravity * time * time)
    }

    drawn([place, place])
  })
}
