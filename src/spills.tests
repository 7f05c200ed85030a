import ./desk { Desk }

// The numbers on the marks for broken crates, row by row.
fn Desk.marks(edit self) -> List<Int> {
  @screen().split('*').list()[1..].map(rest => {
    rest[..rest.bytes.find_where(byte => not byte.is_digit()) else rest.size].to_int()
      else panic("a mark has no number")
  })
}

test "a crash on the way to Cedar is added to the mark of one on the way to Alder" {
  var desk = Desk.playing(:night, 7)
  desk.skip_to_the_end()
  _ = desk.screen()
  desk.press("a")
  desk.wait(3s)
  desk.press("3")
  desk.skip_to_the_end()
  expect desk.screen().contains("Last call") and desk.screen().contains("Crates broken 132")
  expect desk.marks().sum() == 132
  expect desk.screen().lines()[10..13].any(row => row.contains("*9"))
}

test "a mark for broken crates is left out while a tag, a car or a cross is in its way" {
  var desk = Desk.playing(:day, 1)
  desk.press("4")
  desk.wait(23s)
  desk.tap("j", 8)
  var now = 25s
  for (time, shown) in [
    (31_900ms, "  2.9✓"),
    (32_200ms, "*2\u{2572}2.9✓"),
    (32_500ms, "[A=]2.9✓"),
    (32_800ms, "  ✗  2.9✓"),
    (33s, "*2 ✗  2.9✓"),
    (34s, "*2\u{2572}   ✗  2.9✓"),
  ] {
    desk.wait(time - now)
    now = time
    expect desk.screen().lines()[12].starts_with(" Next over the hump    {shown}")
  }
}
