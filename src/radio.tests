// game.tests has the news that each key and each tick bring.
import ./cut { tick }
import ./desk { Desk }
import ./layout { track_end }

type Line = crash | gentle | stranded

// Each is about another car, so that no two are alike.
fn line_of(kind: Line, number: Int) -> News {
  car = Car { number, train: :a, weight: :light }
  match kind {
    :crash => :coupled(Contact { car, closing_speed: 4001, line: :a, position: track_end })
    :gentle => :coupled(Contact { car, closing_speed: 4000, line: :a, position: track_end })
    :stranded => :stranded(car)
  }
}

test "of a tick's lines, the last four crashes are kept, and the latest others fill the rest" {
  size = each(0..=7)
  for mix in 0..3.pow(size) {
    kinds = List.filled_by(size, at => Line.all[mix / 3.pow(at) % 3])
    places = List.filled_by(size, at => at)
    crashes = copy places.filter(at => kinds[at] is :crash).last_items(4)
    others = copy places.filter(at => kinds[at] is not :crash).last_items(4 - crashes.size)
    expect fit_on_radio(places.map(at => line_of(kinds[at], at)))
      == (crashes + others).sorted().map(at => line_of(kinds[at], at))
  }
}

test "the radio says why a switch didn't move" {
  var desk = Desk.playing(:day, 1)
  while not desk.yard().is_locked(:first) { desk.wait(tick) }
  desk.press("s")
  expect desk.screen().contains("Switch s can't move while a car is on it.")
}

test "a gentle coupling is on the radio, with its speed" {
  var desk = Desk.playing(:day, 7)
  desk.press("3")
  desk.wait(9s)
  desk.press("j")
  desk.wait(13500ms)
  expect not desk.screen().contains("coupled")
  desk.wait(1s)
  expect desk.radio().has("[C-] #1 coupled gently, at 3.8 mph.")
}

test "a stranded car is on the radio" {
  var desk = Desk.playing(:day, 1)
  if desk.yard().cars[0].train is :c | :d { desk.press("s") }
  if desk.yard().cars[0].train is :b | :d { desk.press("wx") }
  while not desk.yard().cuts.any(cut => cut.is_at_rest()) {
    if desk.yard().cuts.first() is some(cut) and cut.speed > 2000 { desk.press("um") }
    desk.wait(tick)
  }

  expect desk.screen().contains("#1 stopped short of its train.")
}

test "a crash is on the radio and in the score" {
  var desk = Desk.playing(:day, 1)
  while desk.yard().contacts.is_empty() { desk.wait(tick) }
  crates = desk.yard().crates_broken()
  expect desk.screen().contains("Crates broken {crates}")
  expect desk.screen().contains("#1 hit at ") and desk.screen().contains("broke {crates} crates!")
}

test "a crash is on the radio, though it makes four cars miss their turn" {
  var desk = Desk.playing(:evening, 12)
  desk.press("3")
  desk.wait(48s)
  for _ in 0..33s.ms() / tick.ms() {
    desk.press("j")
    desk.wait(tick)
  }

  desk.wait(7s)
  expect desk.screen().contains("Crates broken 34")
  desk.wait_for("Crates broken 35")
  radio = desk.radio()
  expect radio[0].contains("#10 hit at ") and radio[0].contains("broke 1 crate!")
  for at in 1..4 {
    expect radio[at].contains("#{10 + at} missed the turn for Dover.")
  }
}
