// Lays out the whole SVG.
import markup
import ./account
import ./animation { Timeline }
import ./film { Film }
import ./gauges { Scale }
import ./lesson { Lesson, Side }
import ./rack_chart
import ./report
import ./scene { View }

const style: Html = embed "style.html"

const margin = 20
const page_width = 3 * scene.width + 4 * margin
const panels_top = 88
const header_height = 110
const table_top = header_height + scene.height + gauges.height
const line_height = 18
const panel_height = table_top + 5 * line_height + 14
const panels_bottom = panels_top + panel_height
const note_height = 28

const pause_ms = 500  // The last frame stays up this long before the loop starts again.

pub fn draw(shown: Lesson) -> Text {
  best = Film(shown.vaulter, shown.best)
  soft = shown.too_soft.map(trial => Film(shown.vaulter, trial))
  stiff = shown.too_stiff.map(trial => Film(shown.vaulter, trial))
  films = [soft, some(best), stiff].filter_map(each_film => each_film)
  view = View.around(films, shown.bar_height)
  scale = Scale.around(films)
  timeline = Timeline {
    start_ms: -film.run_up_ms,
    end_ms: (films.map(each_film => each_film.end_ms()).max() else best.end_ms()) + pause_ms,
    still_ms: best.deepest_bend_ms(),
  }

  var panels = List<Html>()
  for column, (title, attempt) in [
    (Side.soft.title, soft),
    ("Best", best),
    (Side.stiff.title, stiff),
  ] {
    contents = if attempt is some(filmed) {
      panel(shown, title, filmed, view, scale, timeline)
    } else {
      empty_panel(title)
    }

    panels.push("""
      <g transform='translate({margin + column * (scene.width + margin)} {panels_top})'>
      <rect class='card' width='{scene.width}' height='{panel_height}' rx='8'/>
      {contents}</g>
      """)
  }

  var note: Html = "", chart_top = panels_bottom + margin
  if report.higher_line(shown) is some(line) {
    note = "<text class='plain' font-weight='bold' x='{margin}' y='{chart_top + 9}'>{line}</text>"
    chart_top += note_height
  }

  page_height = chart_top + rack_chart.height(shown) + 44
  page: Html = """
    <svg xmlns='http://www.w3.org/2000/svg' viewBox='0 0 {page_width} {page_height}'>
    <title>Bending Toward the Bar</title>
    {style}{scene.clip()}
    <rect class='page' width='{page_width}' height='{page_height}'/>
    <text class='title' x='{margin}' y='44'>Bending Toward the Bar</text>
    <text class='plain' x='{margin}' y='70'>{report.setup(shown)} The grip and the timing are the same in each attempt below. Only the pole differs.</text>
    {panels}{note}
    <g transform='translate({margin} {chart_top})'>
    <rect class='card' width='{page_width - 2 * margin}' height='{rack_chart.height(shown)}' rx='8'/>
    {rack_chart.draw(shown)}</g>
    <text class='small muted' x='{margin}' y='{page_height - 17}'>{report.energy_check(shown)}</text>
    </svg>
    """
  page.xml() + "\n"
}

fn panel(
  shown: Lesson,
  title: Str,
  filmed: Film,
  view: View,
  scale: Scale,
  timeline: Timeline,
) -> Html {
  trial = filmed.trial
  var remarks = List<Html>()
  for index, remark in account.remarks(filmed, shown.bar_height) {
    remarks.push("<text class='small' x='14' y='{81 + line_height * index}'>{remark}</text>\n")
  }

  """
    <text class='heading' x='14' y='25'>{title}: {report.pole_name(shown, trial)}</text>
    <text class='plain {trial.verdict.outcome.name}' font-weight='bold' x='14' y='45'>{report.fate(trial)}</text>
    <text class='small muted' x='14' y='63'>{report.grip_and_timing(trial.attempt, shown.time_decimals())}</text>
    {remarks}<g transform='translate(0 {header_height})'>{scene.draw(filmed, shown.bar_height, view, timeline)}</g>
    <g transform='translate(0 {header_height + scene.height})'>{gauges.draw(filmed, scale, timeline)}</g>
    <g transform='translate(0 {table_top})'>{energy_table(filmed)}</g>
    """
}

fn energy_table(filmed: Film) -> Html {
  var parts = List<Html>()
  for index, row in account.energy_table(filmed) {
    tone = if index == 0 { "small muted" } else { "small" }
    y = line_height * (index + 1)
    parts.push("\n<text class='{tone}' x='14' y='{y}'>{row[0]}</text>")
    for column in 1..row.size {
      parts.push("<text class='{tone} end' x='{82 + 54 * column}' y='{y}'>{row[column]}</text>")
    }
  }

  Html.join(parts)
}

fn empty_panel(title: Str) -> Html {
  """
    <text class='heading' x='14' y='25'>{title}</text>
    <text class='plain muted' x='14' y='45'>{report.no_contrast}</text>
    """
}
