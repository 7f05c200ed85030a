// Steps toward the claims in yard.stet.
part of yard

// No car is in the list twice, if each is numbered by its place.
pub proof fn numbers_are_unique(cars: [Car], car: Car) {
  require every at in 0..cars.size { cars[at].number == at + 1 }
  claim cars.count(each => each == car) <= if car.number <= cars.size { 1 } else { 0 }

  if cars.size > 0 { numbers_are_unique(cars[..cars.size - 1], car) }
}

pub proof fn no_car_is_in_two_cuts(yard: Yard, first: Int, second: Int, car: Car) {
  require 0 <= first < second < yard.cuts.size
  claim not (yard.cuts[first].cars.has(car) and yard.cuts[second].cars.has(car))

  numbers_are_unique(yard.cars, car)
}

// Shoving a track's cars home only moves the last one forward, and they're in order of arrival.
proof fn row_fits_its_track(yard: Yard, track: Track, count: Int) {
  require 0 <= count <= yard.cuts.size

  spec row = row_on(yard.cuts[..count], track)
  claim is_ascending(row, yard.lineup[..yard.humped])
  claim row.size == 0 or any at in 0..count {
    yard.cuts[at].line == track.line
      and tail_of(yard.cuts[at]) <= track_end - row.size * car_length
      and yard.cuts[at].cars.last() == row.last()
  }

  if count == 0 { return }
  row_fits_its_track(yard, track, count - 1)
  prove yard.cuts[..count][..count - 1] == yard.cuts[..count - 1]
}

proof fn first_cars_are_in_order(row: [Car], count: Int, trips: [Car]) {
  require is_ascending(row, trips) and 0 <= count <= row.size
  claim count == 0 or is_in_order(row[..count], trips)

  if count > 1 { first_cars_are_in_order(row, count - 1, trips) }
}

proof fn each_car_is_on_the_track_or_off_it(cuts: [Cut], track: Track, car: Car) {
  claim cuts.sum(cut => cut.cars.count(each => each == car))
    == row_on(cuts, track).count(each => each == car)
      + cuts.filter(cut => cut.line != track.line).sum(cut => cut.cars.count(each => each == car))

  if cuts.size > 0 {
    each_car_is_on_the_track_or_off_it(cuts[..cuts.size - 1], track, car)
  }
}

proof fn each_leader_is_on_the_track_or_off_it(cuts: [Cut], track: Track, car: Car) {
  claim cuts.count(cut => cut.cars[0] == car and cut.nose != track_end)
    == cuts.count(cut => cut.line == track.line and cut.cars[0] == car and cut.nose != track_end)
      + cuts
        .filter(cut => cut.line != track.line)
        .count(cut => cut.cars[0] == car and cut.nose != track_end)

  if cuts.size > 0 {
    each_leader_is_on_the_track_or_off_it(cuts[..cuts.size - 1], track, car)
  }
}

proof fn other_cuts_keep_their_places(cuts: [Cut], track: Track, trips: [Car]) {
  require every later in 0..cuts.size {
    every earlier in 0..later { keeps_behind(cuts[later], cuts[earlier], trips) }
  }

  spec others = cuts.filter(cut => cut.line != track.line)
  claim every later in 0..others.size {
    every earlier in 0..later { keeps_behind(others[later], others[earlier], trips) }
  }

  last = cuts.last() else return
  rest = cuts[..cuts.size - 1]
  other_cuts_keep_their_places(rest, track, trips)
  prove every cut in rest.filter(each => each.line != track.line) { keeps_behind(last, cut, trips) }
}
