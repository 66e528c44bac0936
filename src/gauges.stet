// Draws an attempt's energy as moving bars, beside a chart of the same amounts over time.
import markup
import vectors { vec2 }
import ./animation { Timeline, line, number }
import ./body { Point }
import ./energy { Store, whole_joules }
import ./film { Film }

pub const height = 170

const plot_top = 26.0
const plot_bottom = 144.0
const bars_left = 14.0
const bar_spacing = 41.0
const bar_width = 30.0
const chart_left = 232.0
const chart_right = 406.0

// The range of joules on show. Gauges share one, so that they can be compared.
pub data Scale { low: F64, high: F64 }

// Height goes below zero if the vaulter comes down lower than the take-off, and speed makes up for
// it.
pub fn Scale.around(films: [Film]) -> Scale {
  var low = 0.0, high = 0.0
  for film in films {
    high = max(high, film.vaulter.budget().supply)
    for frame in film.flight.frames {
      low = min(low, frame.energy.height)
      high = max(high, max(frame.energy.motion, frame.energy.lost))
    }
  }

  Scale { low, high }
}

fn Scale.y(self, joules: F64) -> F64 {
  plot_bottom - (plot_bottom - plot_top) * (joules - @low) / (@high - @low)
}

fn chart_x(timeline: Timeline, ms: Int) -> F64 {
  share = F64(ms - timeline.start_ms) / F64(timeline.end_ms - timeline.start_ms)
  chart_left + (chart_right - chart_left) * share
}

pub fn draw(film: Film, scale: Scale, timeline: Timeline) -> Html {
  var parts: List<Html> = [axes(film.vaulter.budget().supply, scale, timeline)]
  for index, store in Store.all {
    left = bars_left + bar_spacing * F64(index) + 4.0
    parts.push(timeline.path("energy-bar {store.name}", ms => {
      top = scale.y(store.amount(film.shot(ms).energy))
      [
        vec2(left, scale.y(0.0)),
        vec2(left, top),
        vec2(left + bar_width, top),
        vec2(left + bar_width, scale.y(0.0)),
      ]
    }))

    var history = List<Point>()
    for ms in timeline.start_ms..=film.end_ms() by 10 {
      history.push(vec2(chart_x(timeline, ms), scale.y(store.amount(film.shot(ms).energy))))
    }

    parts.push("""
      <text class='tiny middle' x='{left + bar_width / 2.0}' y='{plot_bottom + 15.0}'>{store.label}</text>
      <path class='history {store.name}' d='{line(history)}'/>
      """)
  }

  parts.push(timeline.path("cursor", ms => {
    x = chart_x(timeline, min(ms, film.end_ms()))
    [vec2(x, plot_top), vec2(x, plot_bottom)]
  }))

  Html.join(parts)
}

fn axes(supply: F64, scale: Scale, timeline: Timeline) -> Html {
  var ticks = List<Html>()
  for second in 0..=timeline.end_ms / 1000 {
    x = number(chart_x(timeline, second * 1000))
    ticks.push("<text class='tiny muted middle' x='{x}' y='{plot_bottom + 15.0}'>{second} s</text>")
  }

  """
    <text class='tiny muted' x='{bars_left}' y='{number(scale.y(supply) - 6.0)}'>The five bars add up to {whole_joules(supply)} J: run-up plus muscle</text>
    <path class='limit' d='M{bars_left} {number(scale.y(supply))}H{chart_right}'/>
    <path class='axis' d='M{bars_left} {number(scale.y(0.0))}H{chart_right}'/>
    {ticks}
    """
}
