import ./cut { Car, is_in_brake, tick }
import ./desk { Desk, Screen }
import ./layout { Line, Switches, Track }
import ./look

test "a car is let go every seven seconds on the day shift" {
  var desk = Desk.playing(:day, 1)
  desk.wait(6900ms)
  expect desk.screen().contains("Cars 0/12")
  desk.wait(200ms)
  expect desk.screen().contains("Cars 1/12")
}

test "the left hand's keys throw the switches" {
  (key, expected) = each(
    ("s", Switches { first: :down }),
    ("w", Switches { upper: :down }),
    ("x", Switches { lower: :down }),
  )
  var desk = Desk.playing(:day, 1)
  desk.press(key)
  expect desk.yard().switches == expected
}

test "the right hand's keys squeeze the brakes, which let go by themselves" {
  key = each("j", "u", "m")
  var desk = Desk.playing(:day, 1)
  desk.press(key)
  expect desk.screen().contains("{key} BRAKE") and desk.screen().count("BRAKE") == 1
  desk.wait(250ms)
  expect not desk.screen().contains("BRAKE")
}

test "the radio says why a switch didn't move" {
  var desk = Desk.playing(:day, 1)
  while not desk.yard().is_locked(:first) { desk.wait(tick) }
  desk.press("s")
  expect desk.screen().contains("Switch s can't move while a car is on it.")
}

test "a crash is on the radio and in the score" {
  var desk = Desk.playing(:day, 1)
  while desk.yard().contacts.is_empty() { desk.wait(tick) }
  crates = desk.yard().crates_broken()
  expect desk.screen().contains("Crates broken {crates}")
  expect desk.screen().contains("#1 hit at ") and desk.screen().contains("broke {crates} crates!")
}

test "the score keeps up with a shift that's left to itself" {
  var desk = Desk.playing(:day, 1)
  while not desk.yard().is_over() {
    yard = desk.yard()
    let_go = yard.cuts.sum(cut => cut.cars.size)
    strays = yard.cuts.sum(cut => cut.cars.count(car => match cut.line {
      :lead => false
      :upper => car.train is :c | :d
      else => car.train != :a
    }))

    crates = yard.contacts.sum(contact => max(contact.closing_speed - 3001, 0) / 1000)
    expect desk.screen().lines()[0].trim()
      == "Day shift   Cars {let_go}/12   Trains 0/4   Misrouted {strays}   Crates broken {crates}"
    desk.wait(1s)
  }
}

test "a completed train is in the score" {
  var desk = Desk.playing(:day, 1)
  while not desk.screen().contains("train is complete!") {
    expect desk.screen().contains("Trains 0/4")
    desk.play_carefully()
  }

  expect desk.screen().contains("Trains 1/4")
}

test "a stranded car is on the radio" {
  var desk = Desk.playing(:day, 1)
  if desk.yard().cars[0].train is :c | :d { desk.press("s") }
  if desk.yard().cars[0].train is :b | :d { desk.press("wx") }
  while not desk.yard().cuts.any(cut => cut.is_at_rest()) {
    if desk.yard().cuts.first() is some(cut) and cut.speed > 2000 { desk.press("um") }
    desk.wait(tick)
  }

  expect desk.screen().contains("#1 stopped short of its train.")
}

test "a retry has the same cars, and a new shift has others" {
  var desk = Desk.playing(:day, 1)
  fresh = desk.yard()
  desk.wait(1s)
  desk.press(" r")
  expect desk.yard() == fresh and not desk.screen().contains("Paused")
  desk.press(" t1")
  expect desk.yard().cars != fresh.cars and not desk.screen().contains("Paused")
}

test "the shift waits while the terminal is too small" {
  var desk = Desk.playing(:day, 1)
  desk.session.resize(each((79, 24), (80, 23)))
  expect desk.screen().contains("80 by 24")
  before = desk.yard()
  desk.wait(1s)
  expect desk.yard() == before

  desk.session.resize((80, 24))
  desk.wait(1s)
  expect desk.yard().pushed_to > before.pushed_to
}

test "a larger terminal has the same screen in its middle" {
  var usual = Desk.at_title(), large = Desk.at_title((120, 40))
  expect large.screen().lines()[8].trim_end()
    == " ".repeat(20) + usual.screen().lines()[0].trim_end()
}

test "a whole shift can be won from the keyboard" {
  var desk = Desk.playing(:day, 1)
  while not desk.game().is_over() { desk.play_carefully() }
  expect desk.screen().contains("A faultless shift.")
  desk.press("q")
  expect desk.session.has_quit()
}

test "no keys at any size make the view panic" (choices: List<u8>, columns: u8, rows: u8) {
  var desk = Desk.at_title((columns, rows % 64))
  for choice in choices.first_items(20) {
    events = desk.session.active_events()
    if not events.is_empty() { desk.session.send_event(events[choice % events.size]) }
    desk.wait(tick)
    expect desk.screen().lines().size <= rows % 64
  }
}

test "each track's letter calls the trim engine, and the radio says why it won't come" {
  (key, town) = each(("a", "Alder"), ("b", "Birch"), ("c", "Cedar"), ("d", "Dover"))
  var desk = Desk.playing(:day, 1)
  before = desk.yard()
  desk.press(key)
  expect desk.screen().contains("{town} doesn't need trimming.")
  desk.wait(tick)
  expect desk.yard().pushed_to > before.pushed_to
}

test "a capital calls the trim engine, and what it pulls leaves the count of cars" {
  var desk = Desk.playing(:day, 3)
  desk.wait_for("Cars 2/12")
  desk.wait(1s)
  desk.press("Ab")
  expect desk.screen().contains("The hump has stopped for a trim on Alder.")
  expect desk.screen().contains("The trim engine is already called or working.")
  desk.wait_for("The trim engine pulled 2 cars back on Alder.")
  expect desk.screen().contains("Cars 0/12   Trains 0/4   Misrouted 0   Crates broken 5")
}

test "a last call counts down ten seconds, which a refused call doesn't put off, and Enter cuts short" {
  var desk = Desk.with_last_car_stranded()
  var refused = copy desk, hurried = copy desk
  expect desk.screen().contains("Last call for a trim: the shift ends in 10 s")
  expect desk.screen().lines()[23].contains("end the shift")
  list = desk.list_after(10s)
  expect list.contains("3 of 4") and list.contains("Cars stranded: 1") and list.contains("#12 C")

  refused.wait(4s)
  refused.press("a")
  expect refused.screen().contains("Alder doesn't need") and refused.screen().contains("in 6 s")
  expect refused.list_after(6s) == list

  hurried.press("\r")
  expect hurried.screen() == list
}

test "a call in the countdown saves the shift, three seconds later" {
  var desk = Desk.with_last_car_stranded()
  desk.wait(each(0s, 9950ms))
  desk.press("c\r")
  expect not desk.screen().contains("Last call")
  list = desk.list_after(3s)
  expect list.contains("4 of 4     Trims used: 1     Cars pulled: 0")
  expect list.contains("Cars stranded: 0") and list.contains("thanks to the trim engine")
}

test "whatever stops the clock stops the countdown and the engine" {
  start = Desk.with_last_car_stranded()
  for (key, time) in [("", 10s), ("c", 3s)] {
    var paused = copy start
    paused.press(key)
    paused.wait(1s)
    var shrunk = copy paused

    paused.press(" \rc")
    paused.wait(60s)
    paused.press(" ")
    _ = paused.list_after(time - 1s)

    shrunk.session.resize((79, 24))
    shrunk.press("\rc")
    shrunk.wait(60s)
    shrunk.session.resize((80, 24))
    _ = shrunk.screen()
    _ = shrunk.list_after(time - 1s)
  }
}

test "there's no last call if no track needs a trim" {
  var desk = Desk.before_last_car()
  while not desk.yard().is_over() { desk.play_carefully(ticks: 1) }
  expect desk.screen().contains("A faultless shift.")
}

test "Enter does nothing outside a last call" {
  screen = each(Screen.all)
  var desk = Desk.showing(screen)
  before = desk.app
  desk.press("\r")
  expect (desk.app == before) == (screen != :last_call)
}

test "the same cars can be pulled three times, and then there's no last call" {
  var desk = Desk.playing(:day, 3)
  fresh = desk.game()
  for trims in 0..3 {
    desk.skip_to_the_end()
    expect desk.yard().cuts
        .map(cut => cut.cars.map(car => "{car.train.letter}{car.number}").join(" "))
      == ["D1 B2 A3 A4 B5 B6 D7 D8 A9 C10 C11 C12"]
    expect desk.screen()
      .contains("12/12   Trains 0/4   Misrouted 9   Crates broken {53 * (trims + 1)}")
    expect desk.screen()
      .contains("Trims left {3 - trims}   Last call for a trim: the shift ends in 10 s")

    desk.wait(2s)
    desk.press("a")
    desk.wait(3s)
    expect desk.yard().cuts.is_empty()
    expect desk.screen()
      .contains(" 0/12   Trains 0/4   Misrouted 0   Crates broken {53 * (trims + 1)}")
  }

  desk.skip_to_the_end()
  list = desk.screen()
  expect list.contains("0 of 4     Trims used: 3     Cars pulled: 36")
  expect list.contains("Cars misrouted: 9") and list.contains("Crates broken: 212")
  for number in 1..=12 { expect list.count("#{number}: ") == 1 }

  desk.press("r")
  expect desk.game() == fresh
  expect desk.screen().contains("Trims left 3") and desk.screen().contains("Crates broken 0")
}

test "a yard that has backed up to the hump gets a last call, and a trim sets it going again" {
  var desk = Desk.playing(:night, 1)
  desk.skip_to_the_end()
  expect desk.screen().contains("Last call") and desk.screen().contains("Cars 16/24")

  var ignored = copy desk
  expect ignored.list_after(10s)
    .contains("The yard backed up to the hump, with 8 cars still to go.")

  desk.press("a")
  desk.wait(3s)
  desk.press("sw")
  expect desk.yard().switches == Switches { first: :down, upper: :down }
  desk.wait(5s)
  expect desk.yard().cuts.last()?.cars == [desk.yard().cars[16]]
}

test "the screen follows the trim engine from its call until it has gone" {
  var desk = Desk.playing(:day, 3)
  desk.wait_for("Cars 2/12")
  desk.wait(1s)
  expect desk.screen().lines()[1].words().list().join(" ") == "Trims left 3 a trim"

  desk.press("a")
  expect desk.screen().contains("Trims left 3   Trim engine called to Alder, to pull « cars")
  expect desk.screen().contains("a TRIM") and desk.screen().contains("«D-«")
  expect not desk.screen().contains("▟TRIM▙")

  desk.wait_for("Trim engine working on Alder")
  expect desk.screen().contains("━▟TRIM▙«B=««D-«1 Alder")
  desk.wait(3s)
  expect desk.screen().lines()[1].trim() == "Trims left 2"
  expect not desk.screen().contains("TRIM") and not desk.screen().contains("«")
}

// What's written above the car with this number, which has to lead its cut. That's enough to hold
// its own tag if that has moved a little, but not all of another car's.
fn Desk.tag_of(edit self, number: Int) -> Text {
  cut = @yard().cuts.first_where(each => each.cars[0].number == number) else panic("it leads none")
  column = (cut.nose - layout.car_length) / layout.cell
  car = look.car(cut.cars[0]).text.char_list()
  rows = @cells()
  row = rows.find_where(each => each[column..column + 4] == car) else panic("it's hidden")
  rows[row - 1][column - 2..column + 7].map(char => "{char}").join("")
}

// Car 1, for Dover, is braked so early that car 2, for Cedar, will catch up with it at x. This
// stops ten seconds into the shift.
fn Desk.with_car_2_too_close() -> Desk {
  var desk = Desk.playing(:night, 1)
  desk.press("4")
  desk.wait(7s)
  desk.tap("j", 5)
  desk.wait(1750ms)
  desk
}

test "a car that's too close behind another for the switch to move is tagged as close" {
  var desk = Desk.with_car_2_too_close()
  expect desk.tag_of(1).contains("short")
  for _ in 0..=120 {
    expect desk.tag_of(2).contains("close")
    if desk.yard().is_locked(:lower) { desk.press("3") }
    desk.wait(tick)
  }

  desk.wait(200ms)
  expect desk.screen().contains("#2 missed the turn for Cedar.")
  expect desk.tag_of(2).contains("3.4✓ ✗")
}

test "one more tap saves a car that's tagged as close" {
  var desk = Desk.with_car_2_too_close()
  desk.wait(2s)
  expect desk.tag_of(2).contains("close")
  desk.tap("j", 1)
  expect desk.tag_of(2).contains("4.1!")

  desk.wait(2750ms)
  for _ in 0..60 {
    desk.press("3")
    desk.wait(tick)
  }

  desk.wait(2s)
  expect desk.yard().cuts[1].line == :c and desk.yard().cuts[1].cars[0].number == 2
}

test "a green tag doesn't allow for a hit from behind" {
  var desk = Desk.playing(:night, 8)
  desk.wait(7s)
  desk.tap("j", 4)
  while desk.yard().contacts.is_empty() {
    expect desk.tag_of(1).contains("3.4✓")
    desk.wait(tick)
  }

  expect desk.tag_of(1).contains("5.2!")
}

// The numbers on the marks for broken crates, row by row.
fn Desk.marks(edit self) -> List<Int> {
  @screen().split('*').list()[1..].map(rest => {
    rest[..rest.bytes.find_where(byte => not byte.is_digit()) else rest.size].to_int()
      else panic("a mark has no number")
  })
}

test "a crash on the way to Cedar is added to the mark of one on the way to Alder" {
  var desk = Desk.playing(:night, 7)
  desk.skip_to_the_end()
  _ = desk.screen()
  desk.press("a")
  desk.wait(3s)
  desk.press("3")
  desk.skip_to_the_end()
  expect desk.screen().contains("Last call") and desk.screen().contains("Crates broken 132")
  expect desk.marks().sum() == 132
  expect desk.screen().lines()[10..13].any(row => row.contains("*9"))
}

test "a mark for broken crates is left out while a tag, a car or a cross is in its way" {
  var desk = Desk.playing(:day, 1)
  desk.press("4")
  desk.wait(23s)
  desk.tap("j", 8)
  var now = 25s
  for (time, shown) in [
    (31_900ms, "  2.9✓"),
    (32_200ms, "*2\u{2572}2.9✓"),
    (32_500ms, "[A=]2.9✓"),
    (32_800ms, "  ✗  2.9✓"),
    (33s, "*2 ✗  2.9✓"),
    (34s, "*2\u{2572}   ✗  2.9✓"),
  ] {
    desk.wait(time - now)
    now = time
    expect desk.screen().lines()[12].starts_with(" Next over the hump    {shown}")
  }
}

test "a crash is on the radio, though it makes four cars miss their turn" {
  var desk = Desk.playing(:evening, 12)
  desk.press("3")
  desk.wait(48s)
  for _ in 0..33s.ms() / tick.ms() {
    desk.press("j")
    desk.wait(tick)
  }

  desk.wait(7s)
  expect desk.screen().contains("Crates broken 34")
  desk.wait_for("Crates broken 35")
  radio = desk.screen().lines()[18..22].map(row => "{row}")
  expect radio[0].contains("#10 hit at ") and radio[0].contains("broke 1 crate!")
  for at in 1..4 {
    expect radio[at].contains("#{10 + at} missed the turn for Dover.")
  }
}
