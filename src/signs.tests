import ./cut { tick }
import ./desk { Desk }
import ./layout
import ./look

// What's written above the car with this number, which has to lead its cut. That's enough to hold
// its own tag if that has moved a little, but not all of another car's.
fn Desk.tag_of(edit self, number: Int) -> Text {
  cut = @yard().cuts.first_where(each => each.cars[0].number == number) else panic("it leads none")
  column = (cut.nose - layout.car_length) / layout.cell
  car = look.car(cut.cars[0]).text.char_list()
  rows = @cells()
  row = rows.find_where(each => each[column..column + 4] == car) else panic("it's hidden")
  rows[row - 1][column - 2..column + 7].map(char => "{char}").join("")
}

// Car 1, for Dover, is braked so early that car 2, for Cedar, will catch up with it at x. This
// stops ten seconds into the shift.
fn Desk.with_car_2_too_close() -> Desk {
  var desk = Desk.playing(:night, 1)
  desk.press("4")
  desk.wait(7s)
  desk.tap("j", 5)
  desk.wait(1750ms)
  desk
}

test "a car that's too close behind another for the switch to move is tagged as close" {
  var desk = Desk.with_car_2_too_close()
  expect desk.tag_of(1).contains("short")
  for _ in 0..=120 {
    expect desk.tag_of(2).contains("close")
    if desk.yard().is_locked(:lower) { desk.press("3") }
    desk.wait(tick)
  }

  desk.wait(200ms)
  expect desk.screen().contains("#2 missed the turn for Cedar.")
  expect desk.tag_of(2).contains("3.4✓ ✗")
}

test "one more tap saves a car that's tagged as close" {
  var desk = Desk.with_car_2_too_close()
  desk.wait(2s)
  expect desk.tag_of(2).contains("close")
  desk.tap("j", 1)
  expect desk.tag_of(2).contains("4.1!")

  desk.wait(2750ms)
  for _ in 0..60 {
    desk.press("3")
    desk.wait(tick)
  }

  desk.wait(2s)
  expect desk.yard().cuts[1].line == :c and desk.yard().cuts[1].cars[0].number == 2
}

test "a green tag doesn't allow for a hit from behind" {
  var desk = Desk.playing(:night, 8)
  desk.wait(7s)
  desk.tap("j", 4)
  while desk.yard().contacts.is_empty() {
    expect desk.tag_of(1).contains("3.4✓")
    desk.wait(tick)
  }

  expect desk.tag_of(1).contains("5.2!")
}
