import ./desk { Desk }
import ./layout { Switches }

test "a car is let go every seven seconds on the day shift" {
  var desk = Desk.playing(:day, 1)
  desk.wait(6900ms)
  expect desk.screen().contains("Cars 0/12")
  desk.wait(200ms)
  expect desk.screen().contains("Cars 1/12")
}

test "the left hand's keys throw the switches" {
  (key, expected) = each(
    ("s", Switches { first: :down }),
    ("w", Switches { upper: :down }),
    ("x", Switches { lower: :down }),
  )
  var desk = Desk.playing(:day, 1)
  desk.press(key)
  expect desk.yard().switches == expected
}

test "the right hand's keys squeeze the brakes, which let go by themselves" {
  key = each("j", "u", "m")
  var desk = Desk.playing(:day, 1)
  desk.press(key)
  expect desk.screen().contains("{key} BRAKE") and desk.screen().count("BRAKE") == 1
  desk.wait(250ms)
  expect not desk.screen().contains("BRAKE")
}

test "the score keeps up with a shift that's left to itself" {
  var desk = Desk.playing(:day, 1)
  while not desk.yard().is_over() {
    yard = desk.yard()
    let_go = yard.cuts.sum(cut => cut.cars.size)
    strays = yard.cuts.sum(cut => cut.cars.count(car => match cut.line {
      :lead => false
      :upper => car.train is :c | :d
      else => car.train != :a
    }))

    crates = yard.contacts.sum(contact => max(contact.closing_speed - 3001, 0) / 1000)
    expect desk.screen().lines()[0].trim()
      == "Day shift   Cars {let_go}/12   Trains 0/4   Misrouted {strays}   Crates broken {crates}"
    desk.wait(1s)
  }
}

test "a completed train is in the score" {
  var desk = Desk.playing(:day, 1)
  while not desk.screen().contains("train is complete!") {
    expect desk.screen().contains("Trains 0/4")
    desk.play_carefully()
  }

  expect desk.screen().contains("Trains 1/4")
}
