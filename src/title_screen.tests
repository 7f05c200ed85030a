import ./desk { Desk }

test "the title fits, and each number starts its shift" {
  (key, heading) = each(("1", "Day shift"), ("2", "Evening shift"), ("3", "Night shift"))
  var desk = Desk.at_title()
  expect desk.screen().contains("Night shift: 24 cars, 5 seconds apart")
  expect not desk.screen().contains("…")
  desk.press(key)
  expect desk.screen().contains("{heading}   Cars 0/")
}

test "the title explains the route keys, and still has its first and last lines" {
  var desk = Desk.at_title()
  shown = desk.screen()
  expect shown.contains("1 2 3 4 in a shift, set the route to Alder, Birch, Cedar or Dover")
  expect shown.lines()[0].contains("GENTLY DOWN THE HUMP")
  expect shown.lines()[22].contains("Night shift") and shown.lines()[23].contains("quit")
}

test "the title says to tap a brake, and doesn't offer holding it" {
  var desk = Desk.at_title()
  expect desk.screen().contains("squeeze a brake for a moment: tap, again and again if need be")
  expect not desk.screen().lower_ascii().contains("hold")
}

test "the title explains the trim engine's keys, a stuck car and a cross" {
  var desk = Desk.at_title()
  for text in [
    "a b c d call the trim engine",
    "Enter   end",
    "stuck   stranded",
    "✗       misrouted",
  ] {
    expect desk.screen().contains(text)
  }
}

test "the title explains a close tag" {
  var desk = Desk.at_title()
  expect desk.screen()
    .contains("close   too close to the car ahead for a switch to move between them")
}
