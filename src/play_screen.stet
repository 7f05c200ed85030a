// The screen during a shift: the score, the yard and the radio.
import extra/term_ui as ui
import extra/tui { Frame, Run }
import ./contact { Contact }
import ./cut { Car, tick }
import ./game { Game }
import ./grid
import ./keys
import ./layout { Junction, Track }
import ./look
import ./radio { News }
import ./report { Report }
import ./trim { Refusal }

// The picture comes after the score's one line.
pub const picture_row = 1

pub fn show(game: Game, picture: Frame) {
  score_line(game)
  ui.canvas(height: :fixed(grid.rows), (edit frame) => {
    frame.put_frame(0, 0, picture)
    frame.put_row(1, 0, trim_line(game))
  })

  ui.separator()
  ui.canvas((edit frame) => {
    for row, item in game.radio.lines { frame.put_row(1, row, radio_line(item)) }
  })
}

// Runs the clock, and takes the keys that work the yard.
pub fn control(edit game: Game) {
  if ui.every("tick", tick) { game.advance() }
  for junction in Junction.all {
    if keys.is_pressed(:char(look.switch_key(junction))) { game.throw(junction) }
    if keys.is_pressed(:char(look.brake_key(junction))) { game.squeeze(junction) }
  }

  for track in Track.all {
    if keys.is_pressed(:char(look.route_key(track))) { game.set_route(track) }
    if keys.is_pressed(:char(look.trim_key(track))) { game.call(track) }
  }

  if game.is_last_call() and keys.is_pressed(:enter, help: "end the shift") { game.end_last_call() }
}

fn score_line(game: Game) {
  score = Report.new(game.yard)
  cars = game.yard.cars.size
  ui.styled_text([
    Run { text: " {game.shift.title} shift", style: look.bold },
    Run { text: "   Cars {cars - score.waiting}/{cars}" },
    Run { text: "   Trains {score.trains_completed()}/{score.trains.size}" },
    faults("   Misrouted", score.misrouted.size),
    faults("   Crates broken", score.crates_broken),
  ])
}

// This goes in the picture's top row, which is empty until near its end.
fn trim_line(game: Game) -> List<Run> {
  [
    Run { text: "Trims left {trim.trims_left(game.yard)}   " },
    Run { text: trim_status(game), style: look.warning },
  ]
}

fn trim_status(game: Game) -> Text {
  if game.is_last_call() {
    seconds = (tick * game.countdown).ms().ceil_div(1000)
    return "Last call for a trim: the shift ends in {seconds} s"
  }

  track = game.engine.track() else return ""
  doing = if game.engine is :called(_) { "called to" } else { "working on" }
  (_, pulled) = game.yard.plan_trim(track)
  "Trim engine {doing} {track.town}"
    + if pulled.is_empty() { "" } else { ", to pull {look.pull_arrow} cars" }
}

fn faults(title: Str, count: Int) -> Run {
  Run { text: "{title} {count}", style: if count == 0 { look.plain } else { look.bad } }
}

fn radio_line(item: News) -> List<Run> {
  match item {
    :coupled(contact) => about(contact.car, coupling(contact))
    :misrouted(stray) =>
      about(stray.car, Run { text: "missed the turn for {stray.car.train.town}.", style: look.bad })
    :stranded(car) => about(car, Run { text: "stopped short of its train.", style: look.warning })
    :completed(track) => [Run { text: "The {track.town} train is complete!", style: look.good }]
    :switch_locked(junction) => [
      Run {
        text: "Switch {look.switch_key(junction)} can't move while a car is on it.",
        style: look.warning,
      },
    ]
    :call_refused(reason) => [Run { text: refusal(reason), style: look.warning }]
    :called(track) => [Run { text: "The hump has stopped for a trim on {track.town}." }]
    :stayed_away(track) => [
      Run { text: "{track.town} no longer needs trimming, so no trim was used." },
    ]
    :trimmed(track, shoved, pulled) => [Run { text: trimming(track, shoved, pulled) }]
  }
}

fn refusal(reason: Refusal) -> Text {
  match reason {
    :none_left => "No trims are left."
    :busy => "The trim engine is already called or working."
    :not_needed(track) => "{track.town} doesn't need trimming."
  }
}

fn trimming(track: Track, shoved: Size, pulled: Size) -> Text {
  var deeds = List<Text>()
  if shoved > 0 { deeds.push("shoved {shoved.with_noun("car", "cars")} home") }
  if pulled > 0 { deeds.push("pulled {pulled.with_noun("car", "cars")} back") }
  "The trim engine {deeds.join(" and ")} on {track.town}."
}

fn about(car: Car, remark: Run) -> List<Run> {
  [look.car(car), Run { text: " #{car.number} ", style: look.faint }, remark]
}

fn coupling(contact: Contact) -> Run {
  speed = look.speed(contact.closing_speed)
  if contact.crates() == 0 { return Run { text: "coupled gently, at {speed} mph." } }
  crates = contact.crates().with_noun("crate", "crates")
  Run { text: "hit at {speed} mph and broke {crates}!", style: look.bad }
}
