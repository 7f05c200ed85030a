import ./desk { Desk }

test "a crash on the way to Cedar is added to the spill of one on the way to Alder" {
  var desk = Desk.playing(:night, 7)
  desk.skip_to_the_end()
  _ = desk.screen()
  desk.press("a")
  desk.wait(3s)
  desk.press("3")
  desk.skip_to_the_end()
  expect desk.screen().contains("Last call") and desk.screen().contains("Crates broken 132")
  expect desk.spills().sum() == 132
  expect desk.screen().lines()[10..13].any(row => row.contains("*9"))
}

test "a spill moves out of the way of a switch that's thrown, and back again" {
  var desk = Desk.playing(:night, 7)
  desk.skip_to_the_end()
  _ = desk.screen()
  desk.press("a")
  desk.wait(3s)
  brake_row = 10
  expect desk.screen().lines()[brake_row].contains("j brake")
  column = desk.screen().lines()[brake_row].cut_text("*5").0.char_count()
  for (keys, row, other_row) in [
    ("", brake_row, brake_row + 1),
    ("s", brake_row + 1, brake_row),
    ("s", brake_row, brake_row + 1),
  ] {
    desk.press(keys)
    expect desk.cells()[row][column..column + 2] == ['*', '5']
    expect desk.cells()[other_row][column] != '*' and desk.spills().sum() == 65
  }
}

test "a spill is left out while a tag, a car or a cross is in its way" {
  var desk = Desk.playing(:day, 1)
  desk.press("4")
  desk.wait(23s)
  desk.tap("j", 8)
  var now = 25s
  for (time, shown) in [
    (31_900ms, "  2.9✓"),
    (32_200ms, "*2\u{2572}2.9✓"),
    (32_500ms, "[A=]2.9✓"),
    (32_800ms, "  ✗  2.9✓"),
    (33s, "*2 ✗  2.9✓"),
    (34s, "*2\u{2572}   ✗  2.9✓"),
  ] {
    desk.wait(time - now)
    now = time
    expect desk.screen().lines()[12].starts_with(" Next over the hump    {shown}")
  }
}
