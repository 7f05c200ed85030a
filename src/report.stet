// What became of each car and each train. It can be asked at any time, for the running score.
import ./contact { Contact, crates_for }
import ./cut { Car, Cut, mph }
import ./layout { Line, Track, leads_to }
import ./yard { Yard }

pub type Fate = rolling | delivered | stranded | misrouted

// The fate of one of this cut's cars.
pub fn fate(cut: Cut, car: Car) -> Fate {
  if not leads_to(cut.line, car.train.line) { return :misrouted }
  if cut.is_home() { return :delivered }
  if cut.is_at_rest() { :stranded } else { :rolling }
}

// `coupled` is the cars that are joined to the engine, from the engine back, with any strays.
// `booked` is how many cars belong in the train.
pub data Train { track: Track, coupled: List<Car>, booked: Size }

pub fn Train.delivered(self) -> Size { @coupled.count(car => car.train == @track) }

// A stray among a train's own cars spoils it. One that comes after them all can be left behind.
pub fn Train.is_mixed(self) -> Bool {
  @coupled.first_items(@booked).any(car => car.train != @track)
}

pub fn Train.is_complete(self) -> Bool { @coupled.size >= @booked and not @is_mixed() }

pub fn train_on(yard: Yard, track: Track) -> Train {
  home = yard.cuts.first_where(cut => cut.line == track.line and cut.is_home())
  Train {
    track,
    coupled: if home is some(cut) { cut.cars } else { [] },
    booked: yard.cars.count(car => car.train == track),
  }
}

pub data Stray { car: Car, line: Line }

pub data Report {
  trains: List<Train>,
  misrouted: List<Stray>,
  stranded: List<Car>,
  // The contacts that broke something, in the order that they happened.
  crashes: List<Contact>,
  crates_broken: Int,
  // The cars that haven't been let go. At the end, there are some only if the yard is blocked.
  waiting: Size,
}

pub fn Report.new(yard: Yard) -> Report {
  // The total is what the contacts broke, and the crashes that are listed add up to it.
  claim result.crates_broken == yard.contacts.sum(contact => crates_for(contact.closing_speed))
  claim result.crashes == yard.contacts.filter(contact => contact.closing_speed > 4 * mph)
  claim result.crates_broken == result.crashes.sum(crash => crates_for(crash.closing_speed))

  var misrouted = List<Stray>(), stranded = List<Car>()
  for cut in yard.cuts {
    for car in cut.cars {
      match fate(cut, car) {
        :misrouted => misrouted.push(Stray { car, line: cut.line })
        :stranded => stranded.push(car)
        :rolling | :delivered => {}
      }
    }
  }

  Report {
    trains: Track.all.map(track => train_on(yard, track)),
    misrouted: misrouted.sorted_by(stray => stray.car.number),
    stranded: stranded.sorted_by(car => car.number),
    crashes: yard.contacts.filter(contact => contact.crates() > 0),
    crates_broken: yard.crates_broken(),
    waiting: yard.waiting().size,
  }
}

pub fn Report.trains_completed(self) -> Size { @trains.count(train => train.is_complete()) }

pub fn Report.is_faultless(self) -> Bool {
  @trains_completed() == @trains.size and @crates_broken == 0
}
