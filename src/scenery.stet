// The parts of the picture that stay in one place: the hump, the rails, the brakes, the switches
// and each track's engine.
import extra/tui { Frame, Style }
import ./grid { direction, hump_height, hump_top, lead_row, row_at }
import ./layout { Junction, Line, Track, cell, track_end }
import ./look
import ./report
import ./yard { Yard }

const rising_rail = "\u{2571}"
const falling_rail = "\u{2572}"

const live_rail = Style { bold: true }
const idle_rail = Style { color: :numbered(240) }
const grass = Style { color: :green, dim: true }

pub fn draw(yard: Yard) -> Frame {
  var frame = Frame.new((grid.columns, grid.rows))
  draw_rails(edit frame, yard)
  for junction in Junction.all {
    draw_brake(edit frame, yard, junction)
    draw_switch(edit frame, yard, junction)
  }

  for track in Track.all { draw_engine(edit frame, report.train_on(yard, track)) }
  frame
}

// The route that a car from the hump would take stands out from the rest.
fn draw_rails(edit frame: Frame, yard: Yard) {
  for depth in 1..=hump_height {
    frame.put(0, lead_row - hump_height + depth, "░".repeat(hump_top + depth), grass)
  }

  for track in Track.all { draw_route(edit frame, track.line, idle_rail, "─") }
  draw_route(edit frame, yard.switches.follow(:lead, track_end), live_rail, "━")
}

fn draw_route(edit frame: Frame, line: Line, style: Style, straight: Str) {
  for column in 0..track_end / cell {
    row = row_at(line, column)
    rise = row_at(line, column - 1) - row_at(line, column + 1)
    rail = if rise == 2 { rising_rail } else if rise == -2 { falling_rail } else { straight }
    frame.put(column, row, rail, style)
  }
}

fn draw_brake(edit frame: Frame, yard: Yard, junction: Junction) {
  column = junction.brake_at / cell
  row = row_at(junction.approach, column)
  is_gripping = yard.brakes.is_gripping(junction)
  (jaw, style) = if is_gripping { ("█", look.bad) } else { ("▒", look.plain) }
  frame.put(column, row, jaw.repeat(layout.brake_length / cell), style)

  // A car hides the jaws, so the label lights up too.
  label = "{look.brake_key(junction)} {if is_gripping { "BRAKE" } else { "brake" }}"
  frame.put(column, row + 1, label, Style { ..style, reverse: is_gripping })
}

fn draw_switch(edit frame: Frame, yard: Yard, junction: Junction) {
  column = junction.switch_at / cell
  row = row_at(junction.approach, column)
  side = yard.switches.side(junction)
  is_locked = yard.is_locked(junction)
  style = if is_locked { look.bad } else { look.warning }
  (blade, arrow) = if side is :up { (rising_rail, "▲") } else { (falling_rail, "▼") }

  frame.put(column, row, "●", style)
  frame.put(column + 1, row + direction(side), blade, style)
  frame.put(column + 1, row - direction(side), " ", look.plain)
  label = "{arrow} {look.switch_key(junction)} {if is_locked { "locked" } else { "switch" }}"
  frame.put(column + 4, row, label, style)
}

fn draw_engine(edit frame: Frame, train: report.Train) {
  column = track_end / cell
  row = row_at(train.track.line, column)
  frame.put(column, row - 1, "▄▄   ▗▖", look.ink(train.track))
  frame.put(
    column,
    row,
    "{look.route_key(train.track)} {train.track.town}",
    look.paint(train.track),
  )
  frame.append("▙", look.ink(train.track))
  if train.is_complete() {
    frame.put(column, row + 1, "✓ ready", look.good)
  } else if train.is_mixed() {
    frame.put(column, row + 1, "✗ mixed", look.bad)
  } else {
    frame.put(column + 1, row + 1, "{train.delivered()} of {train.booked}", look.faint)
  }
}
