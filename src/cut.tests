import ./layout { cell }

fn lone(weight: Weight, line: Line, nose: Int, speed: Speed) -> Cut {
  Cut { cars: [Car { number: 1, train: :a, weight }], line, nose, speed }
}

fn gripping(junction: Junction) -> Brakes {
  var brakes = Brakes.new()
  brakes.squeeze(junction)
  brakes
}

fn speed_lost_to(brakes: Brakes, cut: Cut) -> Int {
  cut.next_speed(Brakes.new()) - cut.next_speed(brakes)
}

test "a car gathers speed on the hump, and loses it on the level" {
  weight = each(Weight.all)
  expect lone(weight, :lead, 11 * cell, 2 * mph).next_speed(Brakes.new()) > 2 * mph
  expect lone(weight, :a, 60 * cell, 2 * mph).next_speed(Brakes.new()) < 2 * mph
}

test "a brake slows a heavy car less than a light one" {
  light = speed_lost_to(gripping(:first), lone(:light, :lead, 18 * cell, 8 * mph))
  heavy = speed_lost_to(gripping(:first), lone(:heavy, :lead, 18 * cell, 8 * mph))
  expect light > heavy and heavy > 0
}

test "a brake only slows a car that's in it" {
  expect speed_lost_to(gripping(:upper), lone(:light, :upper, 32 * cell, 8 * mph)) > 0
  expect speed_lost_to(gripping(:lower), lone(:light, :upper, 32 * cell, 8 * mph)) == 0
  expect speed_lost_to(gripping(:upper), lone(:light, :upper, 28 * cell, 8 * mph)) == 0
  expect speed_lost_to(gripping(:upper), lone(:light, :a, 39 * cell - 1, 8 * mph)) > 0
  expect speed_lost_to(gripping(:upper), lone(:light, :a, 39 * cell, 8 * mph)) == 0
}

test "a brake can hold a car still, and it rolls on when it's let go" {
  held = lone(each(Weight.all), :lead, 18 * cell, 0)
  expect held.next_speed(gripping(:first)) == 0
  expect held.next_speed(Brakes.new()) > 0
}

test "a squeeze lasts a quarter of a second" {
  var brakes = gripping(:lower), time = 0s
  while brakes.is_gripping(:lower) {
    brakes.advance()
    time += tick
  }

  expect time == 250ms
}

test "a car that has reached the engine stays there" {
  expect lone(:heavy, :a, layout.track_end, 3 * mph).next_speed(Brakes.new()) == 0
}

// A cut that kept a tiny speed would hold up the end of the shift for many minutes.
test "a cut that's balanced between the slope and the level doesn't creep on" {
  (on_level, on_slope) = each((2, 3), (3, 5))
  cars =
    List.filled_by(on_level + on_slope, at => Car { number: at + 1, train: :a, weight: :medium })
  cut = Cut { cars, line: :a, nose: layout.level_from + on_level * car_length, speed: 3 }
  expect cut.next_speed(Brakes.new()) < 3
}
