// The list at the end of a shift.
import extra/term_ui as ui
import extra/tui { Run }
import ./contact { Damage, damage_by_car }
import ./cut { Car }
import ./game { Game }
import ./layout { Line, Track }
import ./look
import ./report { Report, Stray, Train }
import ./shift { Shift }

const entries_width = 76
const entry_gap = 2

// The rows for the faults, in between the trains and the verdict.
const fault_rows = 15

pub fn show(game: Game) { show_list(game.shift, Report.new(game.yard)) }

fn show_list(shift: Shift, list: Report) {
  damage = damage_by_car(list.crashes)
  faults = section(
    "Cars misrouted",
    list.misrouted.size,
    list.misrouted.map(stray => stray_entry(stray)),
  )
    + section("Cars stranded", list.stranded.size, list.stranded.map(car => car_entry(car)))
    + section("Crates broken", list.crates_broken, damage.map(each => damage_entry(each)))

  ui.panel("End of the {shift.title.lower_ascii()} shift", height: :fill, () => {
    ui.label(heading(list), style: look.bold)
    for train in list.trains { ui.styled_text(train_line(train)) }
    if faults.size < fault_rows { ui.label("") }
    for row in faults { ui.label(row.text, style: row.style) }

    ui.spacer()
    ui.styled_text([verdict(list)])
  })
}

fn heading(list: Report) -> Text {
  "Trains completed: {list.trains_completed()} of {list.trains.size}"
    + "     Trims used: {list.trims_used}     Cars pulled: {list.cars_pulled}"
}

// The engine comes first, and then its cars in the order that they arrived.
fn train_line(train: Train) -> List<Run> {
  (symbol, style) = if train.is_complete() { ("✓", look.good) } else { ("✗", look.bad) }
  tally = if train.is_mixed() { "mix" } else { "{train.delivered()}/{train.booked}" }
  var runs: List<Run> = [
    Run { text: " {symbol} {tally} ", style },
    Run { text: " {train.track.town} ", style: look.paint(train.track) },
  ]
  for car in train.coupled { runs.push(look.car(car)) }
  runs
}

fn car_entry(car: Car) -> Text { "#{car.number} {car.train.letter}" }

fn stray_entry(stray: Stray) -> Text { "{car_entry(stray.car)}→{place(stray.line)}" }

fn damage_entry(damage: Damage) -> Text {
  "#{damage.car.number}: {damage.crates} at {look.speed(damage.hardest)} mph"
}

fn place(line: Line) -> Str {
  Track.all.first_where(track => track.line == line)?.letter else panic("cuts only rest on a track")
}

// Returns a run for each row. The entries are set in columns, as many to a row as will fit.
fn section(title: Str, total: Int, entries: [Text]) -> List<Run> {
  style = if total == 0 { look.bold } else { look.bad }
  var rows: List<Run> = [Run { text: "{title}: {total}", style }]
  widest = entries.map(entry => entry.char_count()).max() else return rows
  for row in entries.chunks(entries_width / (widest + entry_gap)) {
    rows.push(Run { text: "  " + row.map(entry => entry.pad_end(widest + entry_gap)).join("") })
  }

  rows
}

fn verdict(list: Report) -> Run {
  if list.waiting > 0 {
    left = list.waiting.with_noun("car", "cars")
    return Run { text: "The yard backed up to the hump, with {left} still to go.", style: look.bad }
  }

  if list.is_faultless() {
    return Run { text: "A faultless shift. Not so much as an egg was cracked.", style: look.good }
  }

  if list.is_all_delivered_intact() {
    return Run {
      text: "Every train is made up and nothing broke, thanks to the trim engine.",
      style: look.good,
    }
  }

  advice = if not list.misrouted.is_empty() {
    "Set each switch as soon as the car before has cleared it."
  } else if not list.stranded.is_empty() {
    "Stop braking once the tag turns green. Light cars need only a touch."
  } else {
    "Every train is made up. Heavy cars need both brakes as the tracks fill."
  }

  Run { text: advice, style: look.warning }
}
