// Caps Lock, and keys that are pressed by mistake.
import ./desk { Desk, Screen }
import ./layout { Switches }

// Every key that types something, apart from Space.
type Slip = u8 where 33 <= it <= 126
type Slips = List<Slip> where it.size <= 20

// The same shift is still being played afterward.
fn expect_harmless(take desk: Desk, keys: [Slip]) {
  before = desk.yard()
  for key in keys { desk.press("{Char(key)}") }
  expect not desk.session.has_quit() and not desk.app.is_paused and not desk.game().is_over()
  expect desk.yard().cars == before.cars and desk.yard().pushed_to == before.pushed_to
}

test "with Caps Lock on, the keys work the yard, and are still shown as small letters" {
  var desk = Desk.playing(:day, 1)
  desk.press("SWXJUM")
  expect desk.yard().switches == Switches { first: :down, upper: :down, lower: :down }
  for label in ["▼ s switch", "▼ w switch", "▼ x switch", "j BRAKE", "u BRAKE", "m BRAKE"] {
    expect desk.screen().contains(label)
  }
}

test "with Caps Lock on, R retries and T goes to the title from a pause" {
  var desk = Desk.playing(:day, 1)
  fresh = desk.yard()
  desk.wait(1s)
  desk.press(" ")
  expect desk.screen().contains("Paused") and not desk.session.has_quit()
  desk.press("R")
  expect desk.yard() == fresh and not desk.screen().contains("Paused")
  desk.press(" T")
  expect desk.screen().contains("GENTLY DOWN THE HUMP")
}

test "on every screen, each capital does exactly what its small letter does" {
  screen = each(Screen.all)
  start = Desk.showing(screen)
  for letter in "abcdefghijklmnopqrstuvwxyz".chars {
    var small = copy start, capital = Desk { ..start, has_caps_lock: true }
    small.press("{letter}")
    capital.press("{letter}")
    expect capital.session.has_quit() == small.session.has_quit()
    expect capital.app == small.app and capital.screen() == small.screen()
  }
}

test "a whole shift in capitals ends with the same list as in small letters" {
  lists = [false, true].map(has_caps_lock => {
    var desk = Desk { ..Desk.playing(:day, 1), has_caps_lock }
    while not desk.game().is_over() { desk.play_carefully() }
    desk.screen()
  })

  expect lists[1] == lists[0]
}

test "during a shift, q and Q do nothing, but q quits in a pause" {
  var desk = Desk.playing(:day, 1)
  for key in ["q", "q", "Q", "Q"] {
    before = desk.yard().pushed_to
    desk.tap(key, 1)
    expect not desk.session.has_quit() and not desk.screen().contains("Paused")
    expect desk.yard().pushed_to > before
  }

  desk.press(" q")
  expect desk.session.has_quit()
}

test "no letter, digit or punctuation key stops a shift, however often it's tapped" {
  desk = Desk.showing(each(Screen.shift, Screen.last_call))
  for key in 33..=126 { expect_harmless(desk, List.filled(3, Slip(key))) }
}

test "no run of letters, digits and punctuation stops a shift" (keys: Slips) {
  expect_harmless(Desk.showing(:shift), keys)
}
