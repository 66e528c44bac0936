// Returns when the drawn bar is first seen to move.
pub fn first_move_ms(film: Film, bar_height: BarHeight) -> Int? {
  timeline = Timeline { start_ms: -400, end_ms: film.end_ms() + 500, still_ms: 0 }
  drawing = crossbar(film, bar_height, timeline).text()
  values = drawing.cut_text("values='").1 else panic("it's animated")
  places = values.cut('\'').0.split(';').list()
  places.find_where(place => place != places[0]).map(sample => sample * 20 - 400)
}
