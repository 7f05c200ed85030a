import ./cut { Cut }
import ./layout
import ./player

type Habit = idle | careful | never_brakes | overbrakes

fn screen_after(habit: Habit) -> Text {
  var game = Game.new(:night, 1)
  while not game.yard.is_over() {
    match player.next_move(game.yard) {
      some(:throw(junction)) if habit != :idle => game.throw(junction)
      some(:squeeze(junction)) if habit is :careful | :overbrakes => game.squeeze(junction)
      else => {}
    }

    if habit is :overbrakes and game.yard.cuts.any(cut => is_last_and_moving(cut)) {
      game.squeeze(:upper)
      game.squeeze(:lower)
    }

    for _ in 0..player.ticks_per_key { game.advance() }
  }

  var session = ui.Session.new((80, 23))  // The last row is for the keys.
  session.render((edit provider) => with ui.View = edit provider { show(game) }).text()
}

fn is_last_and_moving(cut: Cut) -> Bool {
  cut.cars[0].number == 24 and cut.nose > 28 * layout.cell and cut.speed > 1000
}

test "a faultless shift lists each train with its cars in their order" {
  screen = screen_after(:careful)
  expect screen.contains("Trains completed: 4 of 4") and screen.contains("A faultless shift.")
  expect screen.contains("✓ 6/6  Alder [A=][A=][A=][A-][A≡][A≡]")
  expect screen.contains("Cars misrouted: 0") and screen.contains("Crates broken: 0")
}

test "there's room for every car to have broken something" {
  screen = screen_after(:never_brakes)
  expect screen.contains("Crates broken: 93") and screen.count(" mph") == 24
  expect screen.contains("#1: 2 at 5.4 mph") and screen.contains("Every train is made up.")
}

test "a stranded car is listed" {
  screen = screen_after(:overbrakes)
  expect screen.contains("Trains completed: 3 of 4") and screen.contains("Cars stranded: 1")
  expect screen.contains("#24 ") and screen.contains("Stop braking")
}

test "a blocked yard is explained, and the longest possible train fits on its row" {
  screen = screen_after(:idle)
  expect screen.contains("Cars misrouted: 12") and screen.count("→A") == 12
  expect screen.lines().any(line => line.contains("✗ mix  Alder") and line.count("[") == 16)
  expect screen.contains("The yard backed up to the hump, with 8 cars still to go.")
}
