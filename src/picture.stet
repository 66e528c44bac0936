// Lays out the whole SVG.
import markup
import ./animation { Timeline }
import ./contrast { Side }
import ./film { Film, run_up_ms }
import ./gauges { Scale }
import ./lesson { Lesson }
import ./rack_chart
import ./scene
import ./vault { Attempt, Trial }
import ./view { View }
import ./words

const style: Html = embed "style.html"

const margin = 20
const page_width = 3 * scene.width + 4 * margin
const panels_top = 88
const header_height = 110
const caption_spacing = 15  // This leaves the header room for all three remarks.
const table_top = header_height + scene.height + gauges.height
const line_height = 18
const panel_height = table_top + 5 * line_height + 14
const panels_bottom = panels_top + panel_height
const note_height = 28

const pause_ms = 500  // The last frame stays up this long before the loop starts again.

// A panel with no film has the sentences of `excuse` in its place.
data Panel { heading: Text, film: Film?, excuse: List<Text> = [] }

fn Panel.of(lesson: Lesson, prefix: Str, trial: Trial) -> Panel {
  Panel { heading: "{prefix}{words.pole_name(lesson, trial)}", film: Film(lesson.vaulter, trial) }
}

fn side_panel(lesson: Lesson, side: Side) -> Panel {
  trial = lesson.example(side)
    else return Panel { heading: side.title, film: none, excuse: words.no_example(lesson, side) }
  Panel.of(lesson, "{side.title}: ", trial)
}

fn panels_of(lesson: Lesson) -> List<Panel> {
  // If --show names any attempts, the panels are just those, in order.
  claim if not lesson.shown.is_empty() {
    result.size == lesson.shown.size and every i, trial in lesson.shown {
      result[i].film is some(film) and identical(film.trial, trial)
    }
  }

  if not lesson.shown.is_empty() {
    return lesson.shown.map(trial => Panel.of(lesson, "", trial))
  }

  [side_panel(lesson, :soft), Panel.of(lesson, "Best: ", lesson.best), side_panel(lesson, :stiff)]
}

fn introduction(lesson: Lesson) -> Text {
  setup = words.setup(lesson)
  match lesson.shown.size {
    0 =>
      "{setup} The grip and the timing are the same in each attempt below. Only the pole differs."
    1 => setup
    else => "{setup} {differences(lesson.shown.map(trial => trial.attempt))}"
  }
}

// The attempts can't all be the same.
fn differences(attempts: [Attempt]) -> Text {
  var names = List<Str>()
  if attempts.any(attempt => attempt.pole != attempts[0].pole) { names.push("pole") }
  if attempts.any(attempt => attempt.grip != attempts[0].grip) { names.push("grip") }
  if attempts.any(attempt => attempt.timing != attempts[0].timing) { names.push("timing") }
  match names {
    [only] => "Only the {only} differs."
    [first, second] => "Only the {first} and the {second} differ."
    else => "The pole, the grip and the timing all differ."
  }
}

pub fn draw(lesson: Lesson) -> Text {
  panels = panels_of(lesson)
  films = panels.filter_map(panel => panel.film)
  view = View.around(films, lesson.bar_height, scene.aspect)
  scale = Scale.around(films)
  last_ms = films.map(film => film.end_ms()).max() else panic("there's a best trial")
  timeline = Timeline {
    start_ms: -run_up_ms,
    end_ms: last_ms + pause_ms,
    still_ms: Film(lesson.vaulter, lesson.shown.first() else lesson.best).deepest_bend_ms(),
  }

  // Fewer than three panels keep their size, and are centered.
  left = (page_width + margin - panels.size * (scene.width + margin)) / 2
  var cards = List<Html>()
  for column, panel in panels {
    contents = if panel.film is some(film) {
      filled_panel(lesson, film, view, scale, timeline)
    } else {
      empty_panel(panel.excuse)
    }

    cards.push("""
      <g transform='translate({left + column * (scene.width + margin)} {panels_top})'>
      <rect class='card' width='{scene.width}' height='{panel_height}' rx='8'/>
      <text class='heading' x='14' y='25'>{panel.heading}</text>
      {contents}</g>
      """)
  }

  var notes = List<Html>(), chart_top = panels_bottom + margin
  for line in words.beyond_the_rack(lesson) {
    notes.push(
      "<text class='plain' font-weight='bold' x='{margin}' y='{chart_top + 9}'>{line}</text>"
    )
    chart_top += note_height
  }

  page_height = chart_top + rack_chart.height(lesson) + 44
  page: Html = """
    <svg xmlns='http://www.w3.org/2000/svg' viewBox='0 0 {page_width} {page_height}'>
    <title>Bending Toward the Bar</title>
    {style}{scene.clip()}
    <rect class='page' width='{page_width}' height='{page_height}'/>
    <text class='title' x='{margin}' y='44'>Bending Toward the Bar</text>
    <text class='plain' x='{margin}' y='70'>{introduction(lesson)}</text>
    {cards}{notes}
    <g transform='translate({margin} {chart_top})'>
    <rect class='card' width='{page_width - 2 * margin}' height='{rack_chart.height(lesson)}' rx='8'/>
    {rack_chart.draw(lesson)}</g>
    <text class='small muted' x='{margin}' y='{page_height - 17}'>{words.energy_check(lesson)}</text>
    </svg>
    """
  page.xml() + "\n"
}

fn filled_panel(lesson: Lesson, film: Film, view: View, scale: Scale, timeline: Timeline) -> Html {
  trial = film.trial
  var remarks = List<Html>()
  for index, remark in words.remarks(film, lesson.bar_height) {
    remarks.push("<text class='small' x='14' y='{75 + caption_spacing * index}'>{remark}</text>\n")
  }

  """
    <text class='plain {trial.verdict.outcome.name}' font-weight='bold' x='14' y='45'>{words.fate(trial)}</text>
    <text class='small muted' x='14' y='60'>{words.grip_and_timing(trial.attempt, lesson.time_decimals())}</text>
    {remarks}<g transform='translate(0 {header_height})'>{scene.draw(film, lesson.bar_height, view, timeline)}</g>
    <g transform='translate(0 {header_height + scene.height})'>{gauges.draw(film, scale, timeline)}</g>
    <g transform='translate(0 {table_top})'>{energy_table(film)}</g>
    """
}

fn energy_table(film: Film) -> Html {
  var parts = List<Html>()
  for index, row in words.energy_table(film) {
    tone = if index == 0 { "small muted" } else { "small" }
    y = line_height * (index + 1)
    parts.push("\n<text class='{tone}' x='14' y='{y}'>{row[0]}</text>")
    for column in 1..row.size {
      parts.push("<text class='{tone} end' x='{82 + 54 * column}' y='{y}'>{row[column]}</text>")
    }
  }

  Html.join(parts)
}

fn empty_panel(sentences: [Text]) -> Html {
  var lines = List<Html>()
  for index, sentence in sentences {
    lines.push("<text class='plain muted' x='14' y='{45 + line_height * index}'>{sentence}</text>")
  }

  Html.join(lines)
}
