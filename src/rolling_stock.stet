// Draws the cars and the trim engine.
import extra/tui { Frame, Run, Style }
import ./cut { Car, Cut }
import ./grid { car_cell, lead_row, row_at }
import ./layout { Junction, Line, Track, car_length, cell, track_end }
import ./look
import ./trim { Engine }
import ./yard { Yard }

const cars_previewed = 4
pub const trim_engine_width = 6

// The next cars stand on the hump, and are listed below it.
pub fn draw_waiting(edit frame: Frame, yard: Yard) {
  list_row = lead_row + 3
  if not yard.waiting().is_empty() { frame.put(1, list_row, "Next over the hump", look.faint) }
  for place, car in yard.waiting().first_items(cars_previewed) {
    draw_car(edit frame, car, :lead, yard.pushed_to - place * car_length)
    details = Run { text: " {car.weight.tons} t, {car.train.town}" }
    frame.put_row(1, list_row + 1 + place, [look.car(car), details])
  }
}

pub fn draw_cuts(edit frame: Frame, cuts: [Cut]) {
  for cut in cuts {
    for place, car in cut.cars { draw_car(edit frame, car, cut.line, cut.nose_of(place)) }
  }
}

fn draw_car(edit frame: Frame, car: Car, line: Line, nose: Int) {
  (column, row) = car_cell(line, nose)
  frame.put_row(column, row, [look.car(car)])
}

// The keys that call the trim engine, the cars that it will pull, and the engine itself. Those cars
// are drawn over the ones from `draw_cuts`.
pub fn draw_trim(edit frame: Frame, yard: Yard, engine: Engine) {
  for track in Track.all { draw_trim_key(edit frame, yard, track, engine) }
  if engine.track() is some(track) { draw_cars_to_pull(edit frame, yard, track) }
  if engine is :working(track, _) { draw_trim_engine(edit frame, yard, track) }
}

// No car, sign or spill is ever drawn at the far end of this row, which is above the track's
// engine.
fn trim_key_row(track: Track) -> Int { row_at(track.line, track_end / cell) - 2 }

// It lights up at the track that the trim engine is called to.
fn draw_trim_key(edit frame: Frame, yard: Yard, track: Track, engine: Engine) {
  if trim.trims_left(yard) <= 0 or not trim.needs_trim(yard, track) { return }
  is_called = engine.track() == track
  label = "{look.trim_key(track)} {if is_called { "TRIM" } else { "trim" }}"
  frame.put(track_end / cell, trim_key_row(track), label, Style {
    ..look.warning,
    reverse: is_called,
  })
}

fn draw_cars_to_pull(edit frame: Frame, yard: Yard, track: Track) {
  (_, pulled) = yard.plan_trim(track)
  for cut in yard.cuts {
    for place, car in cut.cars {
      (column, row) = car_cell(cut.line, cut.nose_of(place))
      if pulled.has(car) { frame.put_row(column, row, [look.car_to_pull(car)]) }
    }
  }
}

// It stands behind the last car. If that would put it on the switch or beyond, where it could hide
// another track's cars, it stands beside the track's key.
fn draw_trim_engine(edit frame: Frame, yard: Yard, track: Track) {
  last = yard.cuts.last_where(cut => cut.line == track.line) else panic("it only works on cars")
  behind = last.tail() / cell - trim_engine_width
  (column, row) = if behind * cell >= Junction.upper.switch_at + layout.switch_length {
    (behind, row_at(track.line, behind))
  } else {
    (track_end / cell - trim_engine_width - 1, trim_key_row(track))
  }

  frame.put(column, row, "▟", look.warning)
  frame.append("TRIM", Style { ..look.warning, reverse: true })
  frame.append("▙", look.warning)
}
