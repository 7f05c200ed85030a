// A player's desk, for tests that press keys and read the screen. Its Session needs no terminal.
import extra/term_ui as ui
import extra/tui { Frame }
import ./app { App }
import ./cut { tick }
import ./forecast
import ./game { Game }
import ./grid
import ./look
import ./player
import ./shift { Shift }
import ./title_screen
import ./view
import ./yard { Yard }

pub data Desk { app: App, session: ui.Session, has_caps_lock: Bool = false }

pub fn Desk.at_title(size: (Int, Int) = (80, 24)) -> Desk {
  var desk = Desk { app: App { seed: 1 }, session: ui.Session.new(size) }
  _ = desk.screen()
  desk
}

pub fn Desk.playing(shift: Shift, seed: u64) -> Desk {
  var desk = Desk { ..Desk.at_title(), app: App { seed } }
  desk.press("{title_screen.shift_key(shift)}")
  desk
}

pub type Screen = title | shift | pause | last_call | list | too_small

pub fn Desk.showing(screen: Screen) -> Desk {
  var desk = if screen is :title { Desk.at_title() } else { Desk.playing(:day, 1) }
  match screen {
    :title => {}
    :shift => desk.wait(tick)
    :pause => desk.press(" ")
    :last_call | :list => {
      edit game = desk.app.game else panic("no shift is being played")
      while not game.is_last_call() { game.advance() }
      if screen is :list { game.end_last_call() }
    }
    :too_small => desk.session.resize((60, 20))
  }

  _ = desk.screen()
  desk
}

// Plays a day shift whose last car is for Cedar, without a fault until that car is let go.
pub fn Desk.before_last_car() -> Desk {
  var seed: u64 = 0
  while Shift.day.deal(seed).cars[11].train != :c { seed += 1 }
  var desk = Desk.playing(:day, seed)
  while not desk.yard().waiting().is_empty() { desk.play_carefully() }
  desk
}

// Goes on to strand that car, and stops on the tick that the last call begins.
pub fn Desk.with_last_car_stranded() -> Desk {
  var desk = Desk.before_last_car()
  while desk.yard().cuts.last()?.line != :lower { desk.play_carefully() }
  while not desk.yard().is_over() {
    if desk.yard().cuts.last()?.line != :c { desk.play_carefully(ticks: 0) }
    if forecast.arrivals(desk.yard()).last() is some(some(:gentle(_))) { desk.press("m") }
    desk.wait(tick)
  }

  desk
}

pub fn Desk.game(self) -> Game { @app.game else panic("no shift is being played") }

pub fn Desk.yard(self) -> Yard { @game().yard }

fn Desk.frame(edit self) -> Frame {
  edit app = @app
  @session.render((edit provider) => with ui.View = edit provider { view.show(edit app) })
}

pub fn Desk.screen(edit self) -> Text { @frame().text() }

pub fn Desk.cells(edit self) -> List<List<Char>> { grid.cells_of(@frame()) }

// The four rows that the radio has during a shift, oldest first.
pub fn Desk.radio(edit self) -> List<Text> { @screen().lines()[18..22].map(row => "{row.trim()}") }

// The numbers on the spills of broken crates, row by row.
pub fn Desk.spills(edit self) -> List<Int> {
  @screen().split('*').list()[1..].map(rest => {
    rest[..rest.bytes.find_where(byte => not byte.is_digit()) else rest.size].to_int()
      else panic("a spill has no number")
  })
}

pub fn Desk.press(edit self, keys: Str) {
  @session.send_keys(if @has_caps_lock { keys.upper_ascii() } else { keys })
  _ = @screen()
}

// Each tap takes a quarter of a second.
pub fn Desk.tap(edit self, key: Str, times: Size) {
  for _ in 0..times {
    @press(key)
    @wait(250ms)
  }
}

pub fn Desk.wait(edit self, time: Duration) {
  for _ in 0..time.ms() / tick.ms() {
    @session.advance(tick)
    _ = @screen()
  }
}

pub fn Desk.wait_for(edit self, text: Str) {
  for _ in 0..5000 {
    if @screen().contains(text) { return }
    @wait(tick)
  }

  panic("it never showed {text}")
}

// Presses the careful player's next key, if there is one, and waits until the one after.
pub fn Desk.play_carefully(edit self, ticks: Int = player.ticks_per_key) {
  match player.next_move(@yard()) {
    some(:throw(junction)) => @press("{look.switch_key(junction)}")
    some(:squeeze(junction)) => @press("{look.brake_key(junction)}")
    none => {}
  }

  @wait(tick * ticks)
}

// Runs the game without drawing each tick, until the yard has come to a stop.
pub fn Desk.skip_to_the_end(edit self) {
  edit game = @app.game else panic("no shift is being played")
  while not game.yard.is_over() { game.advance() }
}

// The list comes after exactly this long. Returns it.
pub fn Desk.list_after(edit self, time: Duration) -> Text {
  @wait(time - tick)
  expect not @screen().contains("End of the")
  @wait(tick)
  expect @screen().contains("End of the")
  @screen()
}
