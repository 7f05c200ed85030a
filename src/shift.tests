import ./player
import ./report { Report }

fn played_carefully(take yard: Yard) -> Report {
  while not yard.is_over() {
    if player.next_move(yard) is some(move) { player.make(edit yard, move) }
    for _ in 0..player.ticks_per_key { yard.advance() }
  }

  Report.new(yard)
}

test "every train is dealt the same number of cars" (shift: Shift, seed: u64) {
  cars = shift.deal(seed).cars
  expect cars.size == shift.car_count()
  expect Track.all.all(track => cars.count(car => car.train == track) == shift.cars_per_train)
}

test "the seed decides the cars" {
  expect Shift.day.deal(1).cars == Shift.day.deal(1).cars
  expect Shift.day.deal(1).cars != Shift.day.deal(2).cars
}

test "a careful player finishes without a fault" {
  report = played_carefully(each(Shift.all).deal(u64(each(0..20))))
  expect report.crashes.is_empty() and report.stranded.is_empty() and report.misrouted.is_empty()
  expect report.is_faultless()
}

test "a careful player finishes any deal without a fault" (shift: Shift, seed: u64) {
  expect played_carefully(shift.deal(seed)).is_faultless()
}

// A seed would seldom give these. The weights repeat, and the trains come in runs of one length.
test "a careful player finishes the most lopsided deals without a fault" {
  shift = each(Shift.all)
  weights = each<List<Weight>>([:light], [:heavy], [:light, :heavy], [:heavy, :light])
  trains = each<List<Track>>([:a, :b, :c, :d], [:a, :c, :b, :d])
  run = each(1, shift.cars_per_train)
  waybills = List.filled_by(shift.car_count(), at => Waybill {
    train: trains[at / run % 4],
    weight: weights[at % weights.size],
  })

  expect played_carefully(Yard.new(waybills, shift.headway)).is_faultless()
}
