import ./helpers/drawing { shapes }

// Returns when the drawn bar is first seen to move.
pub fn first_move_ms(film: Film, bar_height: BarHeight) -> Int? {
  timeline = Timeline { start_ms: -400, end_ms: film.end_ms() + 500, still_ms: 0 }
  places = shapes(crossbar(film, bar_height, timeline).text(), "crossbar")
  places.find_where(place => place != places[0]).map(sample => sample * 20 - 400)
}
