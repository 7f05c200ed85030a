// What became of each car and each train. It can be asked at any time, for the running score.
part report_lemmas

import ./contact { Contact, crates_for }
import ./cut { Brakes, Car, Cut, mph, rests_only_on_the_level, stays_put }
import ./layout { Line, Track, leads_to, track_end, turns_to }
import ./yard { Yard, has_ended, numbers_are_unique }

pub type Fate = rolling | delivered | stranded | misrouted

// The car's cut has made a turn that isn't on the way to the car's train.
pub spec fn is_astray(cut: Cut, car: Car) -> Bool {
  not turns_to(cut.line).is_prefix_of(turns_to(car.train.line))
}

// The car is on its way, but has stopped for good unless another pushes it.
pub spec fn is_stranded(cut: Cut, car: Car) -> Bool {
  not is_astray(cut, car) and cut.nose < track_end and stays_put(cut, Brakes.new())
}

pub spec fn is_at_engine(cut: Cut, track: Track) -> Bool {
  cut.line == track.line and cut.nose == track_end
}

// How many times a car is among those in the yard, if only the cuts that pass a test are searched.
pub spec fn times_in(cuts: [Cut], car: Car, is_searched: fn(Cut) -> Bool) -> Int {
  cuts.sum(cut => if is_searched(cut) { cut.cars.count(each => each == car) } else { 0 })
}

// The fate of one of this cut's cars.
pub fn fate(cut: Cut, car: Car) -> Fate {
  claim (result is :misrouted) == is_astray(cut, car)
  claim if cut.nose <= track_end { (result is :stranded) == is_stranded(cut, car) }

  if not leads_to(cut.line, car.train.line) { return :misrouted }
  if cut.is_home() { return :delivered }
  if cut.is_at_rest() { :stranded } else { :rolling }
}

// `coupled` is the cars that are joined to the engine, from the engine back, with any strays.
// `booked` is how many cars belong in the train.
pub data Train { track: Track, coupled: List<Car>, booked: Size }

pub fn Train.delivered(self) -> Size { @coupled.count(car => car.train == @track) }

// A stray among a train's own cars spoils it. One that comes after them all can be left behind.
pub fn Train.is_mixed(self) -> Bool {
  @coupled.first_items(@booked).any(car => car.train != @track)
}

pub fn Train.is_complete(self) -> Bool { @coupled.size >= @booked and not @is_mixed() }

// None of these cars that belongs on the track is behind one that doesn't.
pub spec fn has_strays_last(cars: [Car], track: Track) -> Bool {
  every at in 1..cars.size { cars[at].train != track or cars[at - 1].train == track }
}

pub fn train_on(yard: Yard, track: Track) -> Train {
  claim result.track == track and result.booked == yard.cars.count(car => car.train == track)
  claim every cut in yard.cuts {
    if is_at_engine(cut, track) { result.coupled == cut.cars }
  }

  claim every car: Car {
    result.coupled.count(each => each == car)
      == times_in(yard.cuts, car, cut => is_at_engine(cut, track))
  }

  // A train is complete when all of its cars are coupled to its engine, with no stray among them.
  claim result.is_complete()
      == ((every car in yard.cars { car.train != track or result.coupled.has(car) })
        and has_strays_last(result.coupled, track)) by {
    prove every car: Car {
      result.coupled.count(each => each == car) <= yard.cars.count(each => each == car) <= 1
    } by {
      numbers_are_unique(yard.cars, car)
      searching_fewer_finds_fewer(yard.cuts, car, track)
    }

    full_count_has_every_car(result.coupled, yard.cars, track)
    own_cars_come_first(result.coupled, result.booked, track)
  }

  home = yard.cuts.first_where(cut => cut.line == track.line and cut.is_home())
  Train {
    track,
    coupled: if home is some(cut) { cut.cars } else { [] },
    booked: yard.cars.count(car => car.train == track),
  }
}

pub data Stray { car: Car, line: Line }

pub data Report {
  trains: List<Train>,
  misrouted: List<Stray>,
  stranded: List<Car>,
  // The contacts that broke something, in the order that they happened.
  crashes: List<Contact>,
  crates_broken: Int,
  // The cars that are on the hump. At the end, there are some only if the yard is blocked.
  waiting: Size,
  trims_used: Size,
  // A car counts each time that it was pulled.
  cars_pulled: Size,
}

pub fn Report.new(yard: Yard) -> Report {
  // The total is what the contacts broke, and the crashes that are listed add up to it.
  claim result.crates_broken == yard.contacts.sum(contact => crates_for(contact.closing_speed))
  claim result.crashes == yard.contacts.filter(contact => contact.closing_speed > 4 * mph)
  claim result.crates_broken == result.crashes.sum(crash => crates_for(crash.closing_speed))

  // A car is listed as misrouted or stranded exactly when it is, and with the line that it's on.
  claim every car: Car {
    result.misrouted.count(stray => stray.car == car)
      == times_in(yard.cuts, car, cut => is_astray(cut, car))
  }

  claim every stray in result.misrouted {
    any cut in yard.cuts { cut.line == stray.line and cut.cars.has(stray.car) }
  }

  claim every car: Car {
    result.stranded.count(each => each == car)
      == times_in(yard.cuts, car, cut => is_stranded(cut, car))
  }

  claim result.trains.size == 4
    and every track: Track { result.trains[Int(track)] == train_on(yard, track) }
  claim result.waiting == yard.lineup.size - yard.humped
  claim result.trims_used == yard.trims_used
  claim result.cars_pulled == yard.lineup.size - yard.cars.size

  // At the end, each car is in its own train, misrouted, stranded or waiting, and only one.
  claim if has_ended(yard) {
    every car in yard.cars {
      result.trains[Int(car.train)].coupled.count(each => each == car)
          + result.misrouted.count(stray => stray.car == car)
          + result.stranded.count(each => each == car)
          + yard.lineup[yard.humped..].count(each => each == car)
        == 1
    }
  } by {
    prove every car in yard.cars {
      not has_ended(yard)
        or times_in(yard.cuts, car, cut => is_at_engine(cut, car.train))
            + times_in(yard.cuts, car, cut => is_astray(cut, car))
            + times_in(yard.cuts, car, cut => is_stranded(cut, car))
            + yard.lineup[yard.humped..].count(each => each == car)
          == 1
    } by {
      has_one_fate(yard, car)
    }
  }

  // At the end, each stray is listed with one of the four tracks.
  claim if has_ended(yard) {
    every stray in result.misrouted { stray.line is :a | :b | :c | :d }
  } by {
    prove every cut in yard.cuts {
      not stays_put(cut, Brakes.new()) or cut.nose > layout.level_from
    } by {
      rests_only_on_the_level(cut)
    }
  }

  // A shift is only called faultless if every car is in its own train, nothing was broken and no
  // trim was used.
  claim if result.is_faultless() {
    (every car in yard.cars { result.trains[Int(car.train)].coupled.has(car) })
      and yard.trims_used == 0
      and every contact in yard.contacts { contact.closing_speed <= 4 * mph }
  }

  // And it always is if every train is complete with no trim, and every contact was at a walking
  // pace.
  claim if (every track: Track { result.trains[Int(track)].is_complete() })
      and yard.trims_used == 0
      and every contact in yard.contacts { contact.closing_speed <= 4 * mph } {
    result.is_faultless()
  }

  // The tally counts each complete train once.
  claim result.trains_completed() == Track.all.count(track => train_on(yard, track).is_complete())

  var misrouted = List<Stray>(), stranded = List<Car>()
  for at, cut in yard.cuts {
    invariant every car: Car {
      misrouted.count(stray => stray.car == car)
        == times_in(yard.cuts[..at], car, each => is_astray(each, car))
    }

    invariant every car: Car {
      stranded.count(each => each == car)
        == times_in(yard.cuts[..at], car, each => is_stranded(each, car))
    }

    invariant every stray in misrouted {
      any each in yard.cuts { each.line == stray.line and each.cars.has(stray.car) }
    }

    spec strays_before = misrouted
    spec stranded_before = stranded
    for place, car in cut.cars {
      invariant every other: Car {
        misrouted.count(stray => stray.car == other)
          == strays_before.count(stray => stray.car == other)
            + if is_astray(cut, other) { cut.cars[..place].count(each => each == other) } else { 0 }
      }

      invariant every other: Car {
        stranded.count(each => each == other)
          == stranded_before.count(each => each == other)
            + if is_stranded(cut, other) {
              cut.cars[..place].count(each => each == other)
            } else {
              0
            }
      }

      invariant every stray in misrouted {
        any each in yard.cuts { each.line == stray.line and each.cars.has(stray.car) }
      }

      match fate(cut, car) {
        :misrouted => misrouted.push(Stray { car, line: cut.line })
        :stranded => stranded.push(car)
        :rolling | :delivered => {}
      }
    }
  }

  Report {
    trains: Track.all.map(track => train_on(yard, track)),
    misrouted: misrouted.sorted_by(stray => stray.car.number),
    stranded: stranded.sorted_by(car => car.number),
    crashes: yard.contacts.filter(contact => contact.crates() > 0),
    crates_broken: yard.crates_broken(),
    waiting: yard.waiting().size,
    trims_used: yard.trims_used,
    cars_pulled: yard.cars_pulled(),
  }
}

pub fn Report.trains_completed(self) -> Size { @trains.count(train => train.is_complete()) }

pub fn Report.is_all_delivered_intact(self) -> Bool {
  @trains_completed() == @trains.size and @crates_broken == 0
}

pub fn Report.is_faultless(self) -> Bool { @is_all_delivered_intact() and @trims_used == 0 }
