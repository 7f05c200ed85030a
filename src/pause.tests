import ./cut { Car }
import ./desk { Desk }
import ./shift { Shift }

// The first column and the end of each tag and each spill in a row of the yard.
fn labels_in(chars: [Char]) -> List<(Int, Int)> {
  var labels = List<(Int, Int)>()
  for at, char in chars {
    var start = at, end = at + 1
    if char is '*' | '.' {
      while char == '.' and chars[start - 1].is_digit() { start -= 1 }
      while chars[end].is_digit() { end += 1 }
      labels.push((start, if char == '.' { end + 1 } else { end }))
    } else if ["short", "close", "stuck"].any(word => chars[at..].starts_with(word.char_list())) {
      labels.push((at, at + 5))
    }
  }

  labels
}

// Pauses, and resumes. Returns how many tags and spills the side of the box would have cut.
fn Desk.check_pause(edit self) -> Int {
  running = @cells()
  @press(" ")
  paused = @cells()
  @press(" ")

  top = paused.find_where(row => row.has('╭')) else panic("there's no box")
  left = paused[top].find('╭') else panic("it's there")
  right = paused[top].find('╮') else panic("the box has no corner")
  var cut = 0
  for row in top - 2..top + 5 {
    for (start, end) in labels_in(running[row]) {
      own = List.filled_by(end - start, at => start + at)
      outside = own.filter(at => not (top <= row < top + 3 and left <= at <= right))
      still_shown = outside.filter(at => paused[row][at] == running[row][at])
      expect still_shown == if outside == own { own } else { [] }
      if 0 < outside.size < own.size { cut += 1 }
    }
  }

  cut
}

test "a pause stops the clock and the levers, and Space or Esc begins or ends one" {
  var desk = Desk.playing(:day, 1)
  desk.press(each(" ", "\x1b"))
  before = desk.yard()
  desk.press("sj")
  desk.wait(1s)
  expect desk.screen().contains("Paused") and not desk.session.has_quit()
  expect desk.yard() == before

  desk.press(each(" ", "\x1b"))
  desk.wait(1s)
  expect desk.yard().pushed_to > before.pushed_to
}

test "the box of a pause leaves no part of a spill showing" {
  var seed: u64 = 0
  while Shift.day.deal(seed).cars[0] != Car { number: 1, train: :a, weight: :heavy } { seed += 1 }
  var desk = Desk.playing(:day, seed)
  desk.press("3")
  for _ in 0..2 {
    desk.skip_to_the_end()
    _ = desk.screen()
    desk.press("c")
    desk.wait(3s)
  }

  desk.skip_to_the_end()
  expect desk.screen().lines()[12].contains("*12✗ mixed")
  desk.press(" ")
  expect desk.screen().lines()[12].contains("╯  ✗ mixed")
  desk.press(" ")
  expect desk.screen().lines()[12].contains("*12✗ mixed")
}

test "in a pause, each tag and spill is whole or left out, in a terminal of any size" {
  set_time_limit(120s)
  size = each((80, 24), (81, 25), (83, 26), (120, 41))
  var cut = 0
  for seed in 1..=3 {
    var desk = Desk.playing(:day, u64(seed))
    desk.session.resize(size)
    _ = desk.screen()
    desk.press("3")
    while not desk.game().is_over() {
      cut += desk.check_pause()
      edit game = desk.app.game else panic("no shift is being played")
      if game.is_last_call() { game.call(:c) }
      for _ in 0..20 { game.advance() }
    }
  }

  expect cut > 0
}
