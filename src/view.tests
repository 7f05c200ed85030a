// A Session runs the view with no terminal.
import ./cut { tick }
import ./layout { Switches }

type Desk { game: Game, session: ui.Session }

fn Desk.new() -> Desk {
  var desk = Desk { game: Game.new(:day, 1), session: ui.Session.new((80, 24)) }
  _ = desk.screen()
  desk
}

fn Desk.screen(edit self) -> Text {
  edit game = @game
  @session.render((edit provider) => with ui.View = edit provider { show(edit game) }).text()
}

fn Desk.press(edit self, keys: Str) {
  @session.send_keys(keys)
  _ = @screen()
}

fn Desk.wait(edit self, time: Duration) {
  for _ in 0..time.ms() / tick.ms() {
    @session.advance(tick)
    _ = @screen()
  }
}

test "a car is let go every seven seconds on the day shift" {
  var desk = Desk.new()
  desk.wait(6900ms)
  expect desk.screen().contains("Cars 0/12")
  desk.wait(200ms)
  expect desk.screen().contains("Cars 1/12")
}

test "the left hand's keys throw the switches" {
  (key, expected) = each(
    ("s", Switches { first: :down }),
    ("w", Switches { upper: :down }),
    ("x", Switches { lower: :down }),
  )
  var desk = Desk.new()
  desk.press(key)
  expect desk.game.yard.switches == expected
}

test "the right hand's keys squeeze the brakes, which let go by themselves" {
  key = each("j", "u", "m")
  var desk = Desk.new()
  desk.press(key)
  expect desk.screen().contains("{key} BRAKE") and desk.screen().count("BRAKE") == 1
  desk.wait(250ms)
  expect not desk.screen().contains("BRAKE")
}

test "the radio says why a switch didn't move" {
  var desk = Desk.new()
  while not desk.game.yard.is_locked(:first) { desk.wait(tick) }
  desk.press("s")
  expect desk.screen().contains("Switch s can't move while a car is on it.")
}

test "a crash is on the radio and in the score" {
  var desk = Desk.new()
  while desk.game.yard.contacts.is_empty() { desk.wait(tick) }
  crates = desk.game.yard.crates_broken()
  expect desk.screen().contains("Crates broken {crates}")
  expect desk.screen().contains("and broke {crates} crates!")
}
