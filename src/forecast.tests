import ./cut { Weight }
import ./yard { Waybill }

type Taps = Int where 0 <= it <= 12

// Lets the next car go, and taps the first brake once it's in there.
fn Yard.hump_and_tap(edit self, taps: Taps) {
  number = @humped + 1
  while @humped < number or @cuts[@cuts.size - 1].nose < 14 * layout.cell { @advance() }
  for _ in 0..taps {
    for _ in 0..5 { @advance() }
    @squeeze(:first)
  }
}

fn outcome(take yard: Yard, number: Int) -> Arrival {
  while not yard.is_over() { yard.advance() }
  contact = yard.contacts.first_where(each => each.car.number == number) else return :short
  if contact.crates() == 0 { :gentle(contact.closing_speed) } else { :hard(contact.closing_speed) }
}

test "a car with the yard to itself arrives exactly as forecast, even in the middle of a squeeze" {
  var yard = Yard.new([Waybill { train: :a, weight: each(Weight.all) }], 100)
  yard.hump_and_tap(each(0..=12))
  expect arrivals(yard) == [outcome(yard, 1)]
}

test "the forecast allows for a car ahead that's still rolling, whether or not it gets home" {
  var yard = Yard.new(List.filled(2, Waybill { train: :a, weight: :light }), 400)
  yard.hump_and_tap(each(0, 3))
  yard.hump_and_tap(0)
  expect arrivals(yard)[yard.cuts.size - 1] == outcome(yard, 2)
}

test "the forecast is for the car's own track, before the switches are set for it" {
  waybills = [Waybill { train: :a, weight: :heavy }, Waybill { train: :d, weight: :heavy }]
  var yard = Yard.new(waybills, 100)
  yard.hump_and_tap(0)
  yard.hump_and_tap(0)
  forecast = arrivals(yard)[1]
  expect yard.throw(:first) and yard.throw(:lower)
  expect forecast == outcome(yard, 2)
}

test "a car at rest has no forecast" {
  var yard = Yard.new([Waybill { train: :a, weight: :light }], 100)
  yard.hump_and_tap(each(0, 4))
  while not yard.is_over() { yard.advance() }
  expect arrivals(yard) == [none]
}
