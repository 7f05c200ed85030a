import ./yard { Waybill }

// Sends a medium car for each of these trains toward track A. The second brake is held on the cars
// whose numbers are in `overbraked`, and the others aren't braked at all.
fn all_sent_to_a(trains: [Track], overbraked: [Int] = []) -> Report {
  var yard = Yard.new(trains.map(train => Waybill { train, weight: :medium }), 400)
  while not yard.is_over() {
    if overbraked.has(yard.humped) and yard.cuts.any(cut => cut.speed > 2000) {
      yard.squeeze(:upper)
    }

    yard.advance()
  }

  Report.new(yard)
}

test "a train is complete when all of its cars are coupled to its engine" {
  report = all_sent_to_a([:a, :a])
  expect report.trains[0].is_complete()
    and report.trains[0].coupled.map(car => car.number) == [1, 2]
  expect report.misrouted.is_empty() and report.stranded.is_empty() and report.waiting == 0
}

test "a stray spoils its own train, and one whose cars it gets among" {
  report = all_sent_to_a([:a, :b, :c, :d, :a])
  expect report.trains.map(train => train.is_complete()) == [false, false, false, false]
  expect report.trains[0].delivered() == 2 and report.trains[0].coupled.size == 5
  expect report.misrouted.map(stray => (stray.car.number, stray.line))
    == [(2, :a), (3, :a), (4, :a)]
}

test "a stray that comes after all of a train's cars doesn't spoil it" {
  report = all_sent_to_a([:a, :a, :b])
  expect report.trains[0].is_complete() and not report.trains[1].is_complete()
}

test "a car that stops short leaves its train incomplete" {
  report = all_sent_to_a([:a, :a], overbraked: [2])
  expect report.stranded.map(car => car.number) == [2] and not report.trains[0].is_complete()
}

test "a car that stops short on the wrong track is only listed as misrouted" {
  report = all_sent_to_a([:b], overbraked: [1])
  expect report.misrouted.size == 1 and report.stranded.is_empty()
}

// By their energy, these two arrive at 6.4 and 6.8 mph.
test "broken crates are listed by car, and are a fault even if every train is complete" {
  report = all_sent_to_a([:a, :a])
  expect report.crashes.map(crash => (crash.car.number, crash.crates())) == [(1, 3), (2, 3)]
  expect report.crates_broken == 6 and report.trains_completed() == 4 and not report.is_faultless()
}
