import ./cut { tick }
import ./desk { Desk }

test "the first game in README.md goes as it says" {
  var desk = Desk.playing(:day, 7)
  desk.press("3")
  desk.wait(9s)
  expect desk.screen().lines()[7..14] == [
    "A-][C-]━━━              \u{2571}              ─────────────────────────────────2 Birch▙",
    "░░░░░░░░░░\u{2572}5.1!                                                          0 of 3",
    "░░░░░░░░░░░[C-]▒▒▒▒▒━━●   ▼ s switch",
    "             j brake   \u{2572}                                                ▄▄   ▗▖",
    "                        \u{2572}              ━━━━━━━━━━━━━━━━━━━━━━━━━━━━━━━━━3 Cedar▙",
    " Next over the hump      \u{2572}            \u{2571}                                  0 of 3",
    " [C-] 40 t, Cedar         ━━▒▒▒▒▒▒▒━━●   ▲ x switch",
  ]

  desk.press("j")
  expect desk.screen().lines()[8].contains("3.8✓")
  desk.wait(14_500ms)
  expect desk.radio().has("[C-] #1 coupled gently, at 3.8 mph.")
}

test "a whole shift can be won from the keyboard" {
  var desk = Desk.playing(:day, 1)
  while not desk.game().is_over() { desk.play_carefully() }
  expect desk.screen().contains("A faultless shift.")
  desk.press("q")
  expect desk.session.has_quit()
}

test "a retry has the same cars, and a new shift has others" {
  var desk = Desk.playing(:day, 1)
  fresh = desk.yard()
  desk.wait(1s)
  desk.press(" r")
  expect desk.yard() == fresh and not desk.screen().contains("Paused")
  desk.press(" t1")
  expect desk.yard().cars != fresh.cars and not desk.screen().contains("Paused")
}

test "Space and Esc do nothing at the final list, and the title then deals the next seed's cars" {
  var desk = Desk.playing(:day, 3)
  desk.wait_for("Last call")
  desk.press("\r")
  list = desk.screen()
  expect list.contains("Cars misrouted: 9") and list.contains("Crates broken: 53")
  expect list.lines()[21].contains("Set each switch as soon as the car before has cleared it.")

  before = desk.app
  for key in [" ", "\x1b"] {
    desk.press(key)
    expect desk.screen() == list and desk.app == before
  }

  desk.press("t1")
  expect desk.yard().cars == Shift.day.deal(4).cars
  expect desk.screen().lines()[13..17].map(row => "{row.trim().cut(' ').0}")
    == ["[B-]", "[D≡]", "[A-]", "[D-]"]
}

test "the shift waits while the terminal is too small" {
  var desk = Desk.playing(:day, 1)
  desk.session.resize(each((79, 24), (80, 23)))
  expect desk.screen().contains("80 by 24")
  before = desk.yard()
  desk.wait(1s)
  expect desk.yard() == before

  desk.session.resize((80, 24))
  desk.wait(1s)
  expect desk.yard().pushed_to > before.pushed_to
}

test "a larger terminal has the same screen in its middle" {
  var usual = Desk.at_title(), large = Desk.at_title((120, 40))
  expect large.screen().lines()[8].trim_end()
    == " ".repeat(20) + usual.screen().lines()[0].trim_end()
}

test "no keys at any size make the view panic" (choices: List<u8>, columns: u8, rows: u8) {
  var desk = Desk.at_title((columns, rows % 64))
  for choice in choices.first_items(20) {
    events = desk.session.active_events()
    if not events.is_empty() { desk.session.send_event(events[choice % events.size]) }
    desk.wait(tick)
    expect desk.screen().lines().size <= rows % 64
  }
}
