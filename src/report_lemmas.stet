// Steps toward the claims in report.stet.
part of report

proof fn has_one_fate(yard: Yard, car: Car) {
  require yard.cars.has(car)
  claim if has_ended(yard) {
    times_in(yard.cuts, car, cut => is_at_engine(cut, car.train))
        + times_in(yard.cuts, car, cut => is_astray(cut, car))
        + times_in(yard.cuts, car, cut => is_stranded(cut, car))
        + yard.lineup[yard.humped..].count(each => each == car)
      == 1
  }

  if not has_ended(yard) { return }
  fates_add_up(yard.cuts, car)
}

proof fn fates_add_up(cuts: [Cut], car: Car) {
  require every cut in cuts {
    Int(is_at_engine(cut, car.train)) + Int(is_astray(cut, car)) + Int(is_stranded(cut, car)) == 1
  }

  claim times_in(cuts, car, cut => is_at_engine(cut, car.train))
      + times_in(cuts, car, cut => is_astray(cut, car))
      + times_in(cuts, car, cut => is_stranded(cut, car))
    == cuts.sum(cut => cut.cars.count(each => each == car))

  if cuts.size > 0 { fates_add_up(cuts[..cuts.size - 1], car) }
}

proof fn searching_fewer_finds_fewer(cuts: [Cut], car: Car, track: Track) {
  claim times_in(cuts, car, cut => is_at_engine(cut, track))
    <= cuts.sum(cut => cut.cars.count(each => each == car))
}

// If some of the shift's cars include as many as a train was booked, they include all of its cars.
proof fn full_count_has_every_car(some_cars: [Car], cars: [Car], track: Track) {
  require every car: Car {
    some_cars.count(each => each == car) <= cars.count(each => each == car) <= 1
  }

  spec found = some_cars.count(car => car.train == track)
  spec booked = cars.count(car => car.train == track)
  claim found <= booked
  claim (found == booked) == every car in cars { car.train != track or some_cars.has(car) }

  last = cars.last() else {
    prove some_cars.size == 0 or some_cars.count(each => each == some_cars[0]) > 0
    return
  }

  rest = cars[..cars.size - 1]
  if some_cars.find(last) is some(at) {
    full_count_has_every_car(some_cars.without(at), rest, track)
  } else {
    full_count_has_every_car(some_cars, rest, track)
  }
}

// A train's first `booked` cars are its own exactly when it has them all, ahead of any strays.
proof fn own_cars_come_first(cars: [Car], booked: Int, track: Track) {
  spec found = cars.count(car => car.train == track)

  require cars.count(car => car.train == track) <= booked

  claim (cars.size >= booked and every at in 0..booked { cars[at].train == track })
    == (found == booked and has_strays_last(cars, track))

  if cars.size == 0 { return }
  if cars[0].train == track {
    own_cars_come_first(cars[1..], booked - 1, track)
  } else {
    own_cars_come_first(cars[1..], cars[1..].count(car => car.train == track), track)
  }
}
