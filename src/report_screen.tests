import ./app { App }
import ./careless { CarelessPlayer, Habits }
import ./contact { Contact }
import ./cut { Cut, Speed, Weight }
import ./player
import ./view
import ./yard { Waybill, Yard }

type Habit = idle | careful | never_brakes | overbrakes

fn screen_after(habit: Habit) -> Text {
  var game = Game.new(:night, 1)
  while not game.yard.is_over() {
    match player.next_move(game.yard) {
      some(:throw(junction)) if habit != :idle => game.throw(junction)
      some(:squeeze(junction)) if habit is :careful | :overbrakes => game.squeeze(junction)
      else => {}
    }

    if habit is :overbrakes and game.yard.cuts.any(cut => is_last_and_moving(cut)) {
      game.squeeze(:upper)
      game.squeeze(:lower)
    }

    for _ in 0..player.ticks_per_key { game.advance() }
  }

  screen_of(Report.new(game.yard))
}

fn screen_of(list: Report) -> Text {
  var session = ui.Session.new((80, 23))  // The last row is for the keys.
  session.render((edit provider) => with ui.View = edit provider { show_list(:night, list) }).text()
}

fn is_last_and_moving(cut: Cut) -> Bool {
  cut.cars[0].number == 24 and cut.nose > 28 * layout.cell and cut.speed > 1000
}

test "a faultless shift lists each train with its cars in their order" {
  screen = screen_after(:careful)
  expect screen.contains("Trains completed: 4 of 4") and screen.contains("A faultless shift.")
  expect screen.contains("✓ 6/6  Alder [A=][A=][A=][A-][A≡][A≡]")
  expect screen.contains("Cars misrouted: 0") and screen.contains("Crates broken: 0")
}

test "there's room for every car to have broken something" {
  screen = screen_after(:never_brakes)
  expect screen.contains("Crates broken: 93") and screen.count(" mph") == 24
  expect screen.contains("#1: 2 at 5.4 mph") and screen.contains("Every train is made up.")
}

test "a stranded car is listed" {
  screen = screen_after(:overbrakes)
  expect screen.contains("Trains completed: 3 of 4") and screen.contains("Cars stranded: 1")
  expect screen.contains("#24 ") and screen.contains("Stop braking")
}

test "a blocked yard is explained, and the longest possible train fits on its row" {
  screen = screen_after(:idle)
  expect screen.contains("Cars misrouted: 12") and screen.count("→A") == 12
  expect screen.lines().any(line => line.contains("✗ mix  Alder") and line.count("[") == 16)
  expect screen.contains("The yard backed up to the hump, with 8 cars still to go.")
}

// What's written inside the border, with one space between words.
fn words_on(screen: Str) -> Text {
  rows = screen.lines()[1..22].map(row => "{row.trim_prefix("│").trim_suffix("│")}")
  rows.join(" ").words().list().join(" ")
}

// Every word that the list should have before its verdict, in order.
fn words_for(list: Report) -> Text {
  var words = "Trains completed: {list.trains.count(train => train.is_complete())} of 4"
  words.add(" Trims used: {list.trims_used} Cars pulled: {list.cars_pulled}")
  for train in list.trains {
    own = train.coupled.count(car => car.train == train.track)
    words.add(if train.is_complete() { " ✓" } else { " ✗" })
    words.add(if train.is_mixed() { " mix" } else { " {own}/{train.booked}" })
    words.add(" {train.track.town}")
    if not train.coupled.is_empty() { words.add(" ") }
    for car in train.coupled { words.add("[{car.train.letter}{look.load(car.weight)}]") }
  }

  words.add(" Cars misrouted: {list.misrouted.size}")
  for stray in list.misrouted {
    words.add(" #{stray.car.number} {stray.car.train.letter}→{stray.line.name.upper_ascii()}")
  }

  words.add(" Cars stranded: {list.stranded.size}")
  for car in list.stranded { words.add(" #{car.number} {car.train.letter}") }

  words.add(" Crates broken: {list.crates_broken}")
  for at, crash in list.crashes {
    if list.crashes[..at].any(earlier => earlier.car == crash.car) { continue }
    hits = list.crashes
      .filter(each => each.car == crash.car)
      .map(each => (each.closing_speed + 99) / 100)
    (crates, tenths) = (hits.sum(hit => (hit - 31) / 10), hits.max() else 0)
    words.add(" #{crash.car.number}: {crates} at {tenths / 10}.{tenths % 10} mph")
  }

  words
}

fn expect_whole_list(screen: Str, list: Report) {
  expect words_on(screen) == "{words_for(list)} {verdict(list).text}"
}

fn careless_night(seed: u64, habits: Habits) -> Game {
  var game = Game.new(:night, seed), careless = CarelessPlayer.new(seed, habits)
  while not game.is_over() { careless.play_tick(edit game) }
  game
}

// As the player sees it, with the keys below.
fn smallest_screen(game: Game) -> Text {
  var app = App { seed: 0, game }, session = ui.Session.new((80, 24))
  session.render((edit provider) => with ui.View = edit provider { view.show(edit app) }).text()
}

// These are among the longest lists of 30,000 shifts that were played at random.
test "a night with strays, stranded cars and crashes together is listed in full" {
  (seed, throws, squeezes) = each((789, 1, 3), (543, 5, 5), (385, 20, 5))
  game = careless_night(u64(seed), Habits { throws, squeezes })
  list = Report.new(game.yard)
  expect list.misrouted.size >= 19 and list.stranded.size >= 1 and list.crashes.size >= 21

  screen = smallest_screen(game)
  expect_whole_list(screen, list)
  expect screen.lines()[..23] == screen_of(list).lines() and screen.lines()[23].contains("retry")
}

test "any careless night is listed in full" (seed: u64, throws: u8, squeezes: u8) {
  game = careless_night(seed, Habits { throws: throws % 21, squeezes: squeezes % 8 })
  expect_whole_list(smallest_screen(game), Report.new(game.yard))
}

test "any careless night with trims is listed in full" (seed: u64, throws: u8, squeezes: u8) {
  habits = Habits { throws: throws % 21, squeezes: squeezes % 8, calls: :throughout_a_last_call }
  game = careless_night(seed, habits)
  expect_whole_list(smallest_screen(game), Report.new(game.yard))
}

// The most that a car reaches by itself, on any shift, if it's never braked.
fn top_speed() -> Speed {
  var top: Speed = 0
  for shift in Shift.all {
    for weight in Weight.all {
      var yard = Yard.new([Waybill { train: :a, weight }], shift.headway)
      while not yard.is_over() {
        yard.advance()
        for cut in yard.cuts { top = max(top, cut.speed) }
      }
    }
  }

  top
}

// After four trips, the worst mix leaves no row to spare. So this fails if a shift gets more cars.
test "there's room for every car to crash at top speed, and to be misrouted or stranded too" {
  closing_speed = top_speed()
  trips = each(1..=4)
  most = Shift.all.map(shift => shift.car_count()).max() else panic("there are no shifts")
  cars =
    List.filled_by(most, at => Car { number: at + 1, train: Track.all[at % 4], weight: :heavy })
  crashes = List.filled_by(trips * most, at => Contact {
    car: cars[at % most],
    closing_speed,
    line: :a,
    position: 0,
  })

  for strays in 0..=most {
    list = Report {
      trains: Track.all.map(track => Train { track, coupled: cars[..16], booked: 6 }),
      misrouted: cars[most - strays..].map(car => Stray { car, line: :d }),
      stranded: cars[..most - strays],
      crashes,
      crates_broken: crashes.sum(crash => crash.crates()),
      waiting: 0,
      trims_used: trips - 1,
      cars_pulled: (trips - 1) * most,
    }

    expect_whole_list(screen_of(list), list)
  }
}

// Every train is complete after one trim, and these cars hit at these speeds.
fn trimmed_list(hits: [(Int, Speed)]) -> Report {
  crashes = hits.map(((number, closing_speed)) => Contact {
    car: Car { number, train: :a, weight: :light },
    closing_speed,
    line: :a,
    position: 0,
  })

  Report {
    trains: Track.all.map(track => Train { track, coupled: [], booked: 0 }),
    misrouted: [],
    stranded: [],
    crashes,
    crates_broken: crashes.sum(crash => crash.crates()),
    waiting: 0,
    trims_used: 1,
    cars_pulled: 2,
  }
}

test "a car that broke crates on two trips is listed once, with its total and its hardest hit" {
  (first, second) = each((6500, 4600), (4600, 6500))
  screen = screen_of(trimmed_list([(7, first), (2, 5000), (7, second)]))
  expect screen.contains("Crates broken: 5") and screen.count("#7") == 1
  expect screen.contains("#7: 4 at 6.5 mph  #2: 1 at 5.0 mph")
  expect not screen.contains("trim engine")
}

test "a shift that a trim saved isn't faultless, and the last line credits the trim engine" {
  screen = screen_of(trimmed_list([]))
  expect screen.contains("Trains completed: 4 of 4     Trims used: 1     Cars pulled: 2")
  expect screen.lines()[21].contains("thanks to the trim engine")
    and not screen.contains("faultless")
}
