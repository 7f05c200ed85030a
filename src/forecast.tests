import ./careless { CarelessPlayer, Habits, Rate }
import ./cut { Car, Cut, Weight }
import ./game { Game }
import ./layout { Junction, Side, Track }
import ./report { Report }
import ./shift { Shift }
import ./yard { Waybill }

type Taps = Int where 0 <= it <= 12

// Lets the next car go, and taps the first brake once it's in there.
fn Yard.hump_and_tap(edit self, taps: Taps) {
  number = @humped + 1
  while @humped < number or @cuts[@cuts.size - 1].nose < 14 * layout.cell { @advance() }
  for _ in 0..taps {
    for _ in 0..5 { @advance() }
    @squeeze(:first)
  }
}

// Does what a player would to send each car to its own train.
fn Yard.steer(edit self) {
  for junction in Junction.all {
    next = @cuts.first_where(cut => cut.line == junction.approach) else continue
    wanted = Side.all.first_where(side => leads_to(junction.exit(side), next.cars[0].train.line))
    if wanted is some(side) and side != @switches.side(junction) { _ = @throw(junction) }
  }
}

fn Yard.cut_with(self, number: Int) -> Cut {
  @cuts.first_where(cut => cut.cars.any(car => car.number == number)) else panic("it isn't there")
}

fn Yard.is_misrouted(self, number: Int) -> Bool {
  Report.new(self).misrouted.any(stray => stray.car.number == number)
}

// Plays on without the brakes until this car stops, and says how it fared. That's none if another
// car runs into it first, which its tag doesn't try to foresee.
fn outcome(take yard: Yard, number: Int) -> Arrival? {
  was_misrouted = yard.is_misrouted(number)
  var hardest: Speed = 0, fastest: Speed = 0, crates = 0
  while not yard.cut_with(number).is_at_rest() {
    (before, known) = (yard.cut_with(number), yard.contacts.size)
    speed = before.next_speed(yard.brakes)
    yard.steer()
    yard.advance()
    if yard.cut_with(number).cars.last() != before.cars.last() { return none }
    for contact in yard.contacts[known..].filter(each => before.cars.has(each.car)) {
      hardest = max(hardest, contact.closing_speed)
      fastest = max(fastest, speed)
      crates += contact.crates()
    }
  }

  if crates > 0 { return :hard(fastest) }
  if not yard.cut_with(number).is_home() { return :short }
  if yard.is_misrouted(number) and not was_misrouted { :close } else { :gentle(hardest) }
}

test "a car with the yard to itself arrives exactly as forecast, even in the middle of a squeeze" {
  var yard = Yard.new([Waybill { train: :a, weight: each(Weight.all) }], 100)
  yard.hump_and_tap(each(0..=12))
  expect arrivals(yard) == [outcome(yard, 1)]
}

test "the forecast allows for a car ahead that's still rolling, whether or not it gets home" {
  var yard = Yard.new(List.filled(2, Waybill { train: :a, weight: :light }), 400)
  yard.hump_and_tap(each(0, 3))
  yard.hump_and_tap(0)
  expect arrivals(yard)[yard.cuts.size - 1] == outcome(yard, 2)
}

test "the forecast is for the car's own track, before the switches are set for it" {
  waybills = [Waybill { train: :a, weight: :heavy }, Waybill { train: :d, weight: :heavy }]
  var yard = Yard.new(waybills, 100)
  yard.hump_and_tap(0)
  yard.hump_and_tap(0)
  forecast = arrivals(yard)[1]
  expect yard.throw(:first) and yard.throw(:lower)
  expect forecast == outcome(yard, 2)
}

test "a car at rest has no forecast" {
  var yard = Yard.new([Waybill { train: :a, weight: :light }], 100)
  yard.hump_and_tap(each(0, 4))
  while not yard.is_over() { yard.advance() }
  expect arrivals(yard) == [none]
}

// Nine cars are more than a track holds, so the last of them stands on its switch.
test "the forecast allows for an overflowing track that keeps a car from its own" {
  waybills = List.filled(9, Waybill { train: :a, weight: :heavy })
  var yard = Yard.new(waybills + [Waybill { train: :b, weight: :light }], 400)
  while yard.humped < 9 { yard.advance() }
  yard.hump_and_tap(2)
  expect not yard.throw(:upper) and outcome(yard, 10) is :hard(_)
  expect arrivals(yard)[yard.cuts.size - 1] == outcome(yard, 10)
}

test "the forecast allows for catching up with another train's car that's held in a brake" {
  waybills = [Waybill { train: :b, weight: :light }, Waybill { train: :a, weight: :light }]
  var yard = Yard.new(waybills, 140)
  while yard.humped < 2 or yard.cuts[1].nose < 25 * layout.cell {
    yard.squeeze(:upper)
    if yard.humped == 2 and 15 <= yard.cuts[1].nose / layout.cell < 16 { yard.squeeze(:first) }
    yard.advance()
  }

  expect outcome(yard, 2) is :hard(_)
  expect arrivals(yard)[1] == outcome(yard, 2)
}

test "a car that will only join a stranded one, short of its train, is tagged as short" {
  var yard = Yard.new(List.filled(2, Waybill { train: :a, weight: :light }), 800)
  yard.hump_and_tap(5)
  yard.hump_and_tap(4)
  forecast = arrivals(yard)[1]
  while not yard.is_over() { yard.advance() }
  expect yard.cuts.size == 1 and not yard.cuts[0].is_home() and yard.crates_broken() == 0
  expect forecast == :short
}

// The player leaves a car with a green tag alone, and it must then be in its own train on the final
// list, with nothing broken. That's unless it's misrouted already, or another car runs into it.
fn expect_safe_to_leave(take yard: Yard, car: Car) {
  if yard.is_misrouted(car.number) { return }
  while not yard.cut_with(car.number).is_at_rest() {
    (before, known) = (yard.cut_with(car.number), yard.contacts.size)
    yard.steer()
    yard.advance()
    if yard.cut_with(car.number).cars.last() != before.cars.last() { return }
    expect yard.contacts[known..].all(each => each.crates() == 0 or not before.cars.has(each.car))
  }

  expect report.train_on(yard, car.train).coupled.has(car)
}

// Checks that each tag would come true, and returns what they said.
fn check_each_tag(yard: Yard) -> List<Arrival> {
  var checked = List<Arrival>()
  for at, tag in arrivals(yard) {
    expect (tag is none) == yard.cuts[at].is_at_rest()
    forecast = tag else continue
    if forecast is :gentle(_) { expect_safe_to_leave(yard, yard.cuts[at].cars[0]) }
    really = outcome(yard, yard.cuts[at].cars[0].number) else continue
    expect forecast == really
    checked.push(forecast)
  }

  checked
}

// Presses keys at random while there are cars to come, and every so often checks that each tag
// would come true. Returns what those tags said.
fn check_tags(shift: Shift, seed: u64, habits: Habits, period: Size) -> List<Arrival> {
  var game = Game.new(shift, seed), careless = CarelessPlayer.new(seed, habits)
  var checked = List<Arrival>()
  for _ in 0..(shift.car_count() + 1) * shift.headway {
    careless.play_tick(edit game)
    if careless.one_in(period) { checked.append(check_each_tag(game.yard)) }
  }

  checked
}

test "tags of every kind come true on careless shifts" {
  shift = each(Shift.all)
  var checked = List<Arrival>()
  for (throws, squeezes) in [(0, 5), (2, 0), (2, 10), (5, 20), (20, 40)] {
    checked.append(check_tags(shift, 1, Habits { throws, squeezes }, period: 50))
  }

  expect checked.has(:short) and checked.any(tag => tag is :gentle(_))
  expect checked.any(tag => tag is :hard(_))
}

test "every tag comes true, whatever was pressed before" (
  shift: Shift,
  seed: u64,
  throws: Rate,
  squeezes: Rate,
) {
  _ = check_tags(shift, seed, Habits { throws, squeezes }, period: 400)
}

// Cars that are braked at the top bunch up at the switches, which keys at random seldom make them
// do with a green tag. This taps each car there, and checks the tags once a second.
fn check_bunch(waybills: [Waybill], taps: [Taps]) -> List<Arrival> {
  var checked = List<Arrival>()
  var yard = Yard.new(waybills, Shift.night.headway), taps_left = copy taps, ticks = 0
  while not yard.is_over() {
    is_in_brake = yard.cuts.last() is some(last) and last.nose >= 14 * layout.cell
    if ticks % 5 == 0 and is_in_brake and taps_left[yard.humped - 1] > 0 {
      yard.squeeze(:first)
      taps_left[yard.humped - 1] -= 1
    }

    if ticks % 20 == 0 { checked.append(check_each_tag(yard)) }
    yard.steer()
    yard.advance()
    ticks += 1
  }

  checked
}

test "a green tag is safe to leave, for any two cars that part at any switch" {
  first = Waybill { train: each(Track.a, Track.d), weight: each(Weight.all) }
  second = Waybill { train: each(Track.all), weight: each(Weight.all) }
  for ahead in 0..=8 {
    for behind in 0..=8 { _ = check_bunch([first, second], [ahead, behind]) }
  }
}

test "a car is only tagged as close if it has to part from the car ahead" {
  train = each(Track.c, Track.d)
  waybills = [Waybill { train: :d, weight: :light }, Waybill { train, weight: :medium }]
  expect check_bunch(waybills, [5, 1]).has(:close) == (train is :c)
}

data Tapped { waybill: Waybill, taps: Taps }
type Bunch = List<Tapped> where it.size <= 6

test "a green tag is safe to leave, in any bunch of cars" (bunch: Bunch) {
  _ = check_bunch(bunch.map(each => each.waybill), bunch.map(each => each.taps))
}

test "coupled cars go by the front one, though it will drag the other away from its train" {
  waybills = [Waybill { train: :d, weight: :light }, Waybill { train: :a, weight: :heavy }]
  var yard = Yard.new(waybills, 60)
  while yard.contacts.is_empty() or arrivals(yard)[0] is some(:hard(_)) {
    yard.squeeze(:first)
    yard.advance()
  }

  expect yard.cuts.size == 1 and not yard.is_misrouted(2)
  expect arrivals(yard)[0] is some(:gentle(_))
}
