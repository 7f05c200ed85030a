// The number keys, which set the route to a track.
import ./cut { is_in_brake, tick }
import ./desk { Desk, Screen }
import ./layout { Line, Track }
import ./look
import ./player

// Reads back the arrows of s, w and x, and the track that the lit line runs to.
fn Desk.route(edit self) -> Text {
  screen = @screen()
  arrows = ["s", "w", "x"].map(key => if screen.contains("▲ {key} ") { "▲" } else { "▼" })
  past_switches = @cells().map(row => copy row[39..])
  lit = Track.all.filter(track => past_switches[3 + 4 * Int(track)].has('━'))
  "{arrows.join("")} {lit.map(track => track.town).join(" ")}"
}

test "each track shows its number by its name, throughout a shift" {
  var desk = Desk.showing(each(Screen.shift, Screen.pause, Screen.last_call))
  for name in ["1 Alder▙", "2 Birch▙", "3 Cedar▙", "4 Dover▙"] {
    expect desk.screen().contains(name)
  }
}

test "each number sets the route to its track, and the radio says nothing" {
  var desk = Desk.playing(:day, 3)
  for (key, route) in [
    ("4", "▼▲▼ Dover"),
    ("2", "▲▼▼ Birch"),
    ("3", "▼▼▲ Cedar"),
    ("1", "▲▲▲ Alder"),
  ] {
    desk.press(key)
    expect desk.route() == route and desk.game().radio.lines.is_empty()
  }
}

test "a route key can be pressed again, and mixed with a switch's own key" {
  var desk = Desk.playing(:day, 3)
  for _ in 0..5 {
    desk.press("4")
    expect desk.route() == "▼▲▼ Dover"
  }

  desk.press("x")
  expect desk.route() == "▼▲▲ Cedar"
  desk.press("4")
  expect desk.route() == "▼▲▼ Dover"
}

test "the number that starts a shift sets no route, and nor does one in a pause" {
  var desk = Desk.at_title()
  desk.press(each("1", "2", "3"))
  expect desk.route() == "▲▲▲ Alder"
  desk.press(" 4 ")
  expect desk.route() == "▲▲▲ Alder" and not desk.app.is_paused
}

test "holding the number that starts a shift goes on to set that route" {
  var desk = Desk.at_title()
  desk.press("333")
  expect desk.screen().contains("Night shift") and desk.route() == "▼▲▲ Cedar"
}

test "a route key only works in a shift or its last call, and isn't kept for later" {
  screen = each(Screen.all)
  var desk = Desk.showing(screen)
  before = desk.app
  desk.press(if screen is :title { "4" } else { "1234" })
  desk.session.resize((80, 24))
  _ = desk.screen()
  expect (desk.app != before) == (screen is :shift | :last_call)
}

test "a route can be set in a last call or a trim, which take their usual time" {
  var desk = Desk.with_last_car_stranded()
  desk.wait(4s)
  for (keys, time, trims) in [("2", 6s, 0), ("c2", 3s, 1)] {
    var routed = copy desk
    routed.press(keys)
    expect routed.route() == "▲▼▲ Birch"
    expect routed.list_after(time).contains("Trims used: {trims}")
  }
}

test "a route steers a car only at the switches that it has yet to reach" {
  (key, route, line, misrouted) = each(("3", "▼▲▲ Cedar", Line.c, 1), ("1", "▲▲▼ Alder", Line.d, 0))
  var desk = Desk.playing(:day, 3)
  desk.press("4")
  desk.wait(12_500ms)
  expect is_in_brake(desk.yard().cuts[0].line, desk.yard().cuts[0].nose, :lower)
  desk.press(key)
  expect desk.route() == route

  while desk.yard().cuts[0].line == :lower { desk.wait(tick) }
  expect desk.yard().cuts[0].line == line and desk.screen().contains("Misrouted {misrouted}")
}

test "one route key for each car completes every train" {
  var desk = Desk.playing(:day, 3)
  desk.wait(2s)
  for key in "421122441333".chars {
    desk.wait(7s)
    desk.press("{key}")
  }

  desk.wait_for("End of the day shift")
  for text in [
    "4 of 4     Trims used: 0",
    "Cars misrouted: 0",
    "Cars stranded: 0",
    "Crates broken: 39",
  ] {
    expect desk.screen().contains(text)
  }
}

test "a shift with route keys in place of s, w and x can be faultless" {
  var desk = Desk.playing(:day, 3)
  while not desk.game().is_over() {
    if player.next_move(desk.yard()) is some(:throw(junction)) {
      next = desk.yard().cuts.filter(cut => cut.line == junction.approach)[0]
      desk.press("{look.route_key(next.cars[0].train)}")
      desk.wait(tick * player.ticks_per_key)
    } else {
      desk.play_carefully()
    }
  }

  expect desk.screen().contains("A faultless shift.")
}
