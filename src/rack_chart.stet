// Draws a row for each pole: the height of its best attempt, and how all of its trials ended.
import markup
import ./animation { number }
import ./lesson { Lesson }
import ./rack { Pole }
import ./vault { Outcome }

const rows_top = 62
const row_height = 24

const heights_right = 710.0
const outcomes_left = 880.0
const outcomes_width = 406.0

pub fn height(lesson: Lesson) -> Int { rows_top + row_height * lesson.poles.size + 14 }

// The poles' names end before this. A label can be as long as 20ft11in/1102lb.
fn heights_left(lesson: Lesson) -> F64 {
  if lesson.labels.any(label => label.metric() is some(pole) and lesson.is_in_rack(pole)) {
    140.0
  } else {
    110.0
  }
}

pub fn draw(lesson: Lesson) -> Html {
  // A pole that misses the bar can go higher than the best.
  heights = lesson.poles.filter_map(pole => lesson.best_on(pole).verdict.height)
  tallest = max(lesson.bar_height, heights.max() else lesson.bar_height)
  left = heights_left(lesson)
  per_meter = (heights_right - left) / rack.to_float(tallest)
  bar_x = number(left + rack.to_float(lesson.bar_height) * per_meter)

  var rows = List<Html>()
  for index, pole in lesson.poles {
    rows.push("""
      <g transform='translate(0 {rows_top + row_height * index})'>
      <text class='plain' x='14' y='14'>{lesson.name(pole)}</text>{highest(lesson, pole, left, per_meter)}{outcomes(lesson, pole)}
      </g>
      """)
  }

  var legend = List<Html>()
  for index, outcome in Outcome.all {
    x = outcomes_left + 90.0 * F64(index)
    legend.push("""
      <rect class='{outcome.name}' x='{x}' y='41' width='11' height='11'/>
      <text class='small' x='{x + 16.0}' y='51'>{outcome.name}</text>
      """)
  }

  """
    <text class='heading' x='14' y='25'>Each pole at its own best grip and timing</text>
    <text class='small muted' x='14' y='51'>softest first</text>
    <text class='heading' x='{outcomes_left}' y='25'>Every combination on that pole</text>
    {legend}{rows}
    <path class='bar-level' d='M{bar_x} {rows_top - 6}V{height(lesson) - 12}'/>
    <text class='small bar-label' x='{bar_x}' y='51'>bar {lesson.bar_height} m</text>
    """
}

fn highest(lesson: Lesson, pole: Pole, left: F64, per_meter: F64) -> Html {
  best = lesson.best_on(pole)
  cleared = best.verdict.height
    else return "<text class='small muted' x='{left}' y='14'>clears no bar</text>"
  weight = if pole == lesson.best.attempt.pole { "bold" } else { "normal" }
  """
    <rect class='{best.verdict.outcome.name}' x='{left}' width='{number(rack.to_float(cleared) * per_meter)}' height='18' rx='2'/>
    <text class='small' font-weight='{weight}' x='{heights_right + 10.0}' y='14'>{cleared} m, grip {best.attempt.grip} m</text>
    """
}

fn outcomes(lesson: Lesson, pole: Pole) -> Html {
  trials = lesson.trials_on(pole)
  var parts = List<Html>(), x = outcomes_left
  for outcome in Outcome.all {
    count = trials.count(trial => trial.verdict.outcome == outcome)
    width = outcomes_width * F64(count) / F64(trials.size)
    parts.push("""
      <rect class='{outcome.name}' x='{number(x)}' width='{number(width)}' height='18'><title>{count} {outcome.name}</title></rect>
      """)
    x += width
  }

  Html.join(parts)
}
