import ./cut { Weight }
import ./yard { Waybill }

type Taps = Int where 0 <= it <= 12

// Lets the next car go, and taps the first brake once it's in there.
fn Yard.hump_and_tap(edit self, taps: Taps) {
  number = @humped + 1
  while @humped < number or @cuts[@cuts.size - 1].nose < 14 * layout.cell { @advance() }
  for _ in 0..taps {
    for _ in 0..5 { @advance() }
    @squeeze(:first)
  }
}

fn outcome(take yard: Yard, number: Int) -> Arrival {
  while not yard.is_over() { yard.advance() }
  contact = yard.contacts.first_where(each => each.car.number == number) else return :short
  if contact.crates() == 0 { :gentle(contact.closing_speed) } else { :hard(contact.closing_speed) }
}

test "a car with the yard to itself arrives exactly as forecast, even in the middle of a squeeze" {
  var yard = Yard.new([Waybill { train: :a, weight: each(Weight.all) }], 100)
  yard.hump_and_tap(each(0..=12))
  expect arrivals(yard) == [outcome(yard, 1)]
}

test "the forecast allows for a car ahead that's still rolling, whether or not it gets home" {
  var yard = Yard.new(List.filled(2, Waybill { train: :a, weight: :light }), 400)
  yard.hump_and_tap(each(0, 3))
  yard.hump_and_tap(0)
  expect arrivals(yard)[yard.cuts.size - 1] == outcome(yard, 2)
}

test "the forecast is for the car's own track, before the switches are set for it" {
  waybills = [Waybill { train: :a, weight: :heavy }, Waybill { train: :d, weight: :heavy }]
  var yard = Yard.new(waybills, 100)
  yard.hump_and_tap(0)
  yard.hump_and_tap(0)
  forecast = arrivals(yard)[1]
  expect yard.throw(:first) and yard.throw(:lower)
  expect forecast == outcome(yard, 2)
}

test "a car at rest has no forecast" {
  var yard = Yard.new([Waybill { train: :a, weight: :light }], 100)
  yard.hump_and_tap(each(0, 4))
  while not yard.is_over() { yard.advance() }
  expect arrivals(yard) == [none]
}

// Nine cars are more than a track holds, so the last of them stands on its switch.
test "the forecast allows for an overflowing track that keeps a car from its own" {
  waybills = List.filled(9, Waybill { train: :a, weight: :heavy })
  var yard = Yard.new(waybills + [Waybill { train: :b, weight: :light }], 400)
  while yard.humped < 9 { yard.advance() }
  yard.hump_and_tap(2)
  expect not yard.throw(:upper) and outcome(yard, 10) is :hard(_)
  expect arrivals(yard)[yard.cuts.size - 1] == outcome(yard, 10)
}

test "the forecast allows for catching up with another train's car that's held in a brake" {
  waybills = [Waybill { train: :b, weight: :light }, Waybill { train: :a, weight: :light }]
  var yard = Yard.new(waybills, 140)
  while yard.humped < 2 or yard.cuts[1].nose < 25 * layout.cell {
    yard.squeeze(:upper)
    if yard.humped == 2 and 15 <= yard.cuts[1].nose / layout.cell < 16 { yard.squeeze(:first) }
    yard.advance()
  }

  expect outcome(yard, 2) is :hard(_)
  expect arrivals(yard)[1] == outcome(yard, 2)
}

test "a car that will only join a stranded one, short of its train, is tagged as short" {
  var yard = Yard.new(List.filled(2, Waybill { train: :a, weight: :light }), 800)
  yard.hump_and_tap(5)
  yard.hump_and_tap(4)
  forecast = arrivals(yard)[1]
  while not yard.is_over() { yard.advance() }
  expect yard.cuts.size == 1 and not yard.cuts[0].is_home() and yard.crates_broken() == 0
  expect forecast == :short
}
