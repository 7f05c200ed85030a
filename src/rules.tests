// Plays whole shifts at random, while an inspector checks the rules after every tick and every key.
// The inspector follows single cars, from the spec's words, and calls none of the yard's rules.
import random
import ./cut { Car }
import ./layout { Junction, Line, Side, cell }
import ./report { Report }
import ./shift { Shift }
import ./yard { Yard }

const car_length = 4 * cell
const engine_at = 72 * cell

// `turns` are the settings that the car found. `coupled_to` is the number of the car ahead, or 0
// for an engine.
data Watched { car: Car, nose: Int, turns: List<Side> = [], coupled_to: Int? = none }

type Inspector { cars: List<Watched> = [] }

fn switch_position(turns_before: Int) -> Int {
  if turns_before == 0 { 22 * cell } else { 37 * cell }
}

fn switch_after(turns: [Side]) -> Junction {
  match turns {
    [] => :first
    [:up] => :upper
    else => :lower
  }
}

fn line_after(turns: [Side]) -> Line {
  match turns {
    [] => :lead
    [:up] => :upper
    [:down] => :lower
    [:up, :up] => :a
    [:up, :down] => :b
    [:down, :up] => :c
    else => :d
  }
}

fn share_rails(first: Watched, second: Watched) -> Bool {
  common = min(first.turns.size, second.turns.size)
  first.turns[..common] == second.turns[..common]
}

fn Inspector.has_car_on(self, junction: Junction) -> Bool {
  for watched in @cars {
    for made in 0..watched.turns.size {
      is_clear = watched.nose - car_length >= switch_position(made) + 2 * cell
      if switch_after(watched.turns[..made]) == junction and not is_clear { return true }
    }
  }

  false
}

fn Inspector.watch(edit self, yard: Yard) {
  var seen = 0
  for cut in yard.cuts {
    var ahead: Int? = if cut.nose == engine_at { 0 } else { none }
    for place, car in cut.cars {
      nose = cut.nose - place * car_length
      if car.number > @cars.size { @cars.push(Watched { car, nose }) }
      edit watched = @cars[car.number - 1]
      expect watched.car == car and watched.nose <= nose <= engine_at
      watched.nose = nose

      // A coupling is for good.
      expect watched.coupled_to is none or watched.coupled_to == ahead
      watched.coupled_to = ahead
      ahead = car.number

      if watched.turns.size < 2 and nose > switch_position(watched.turns.size) {
        watched.turns.push(yard.switches.side(switch_after(watched.turns)))
      }

      seen += 1
    }

    leader = @cars[cut.cars[0].number - 1]
    expect cut.line == line_after(leader.turns)
    expect cut.cars.all(car => share_rails(leader, @cars[car.number - 1]))
  }

  expect seen == @cars.size and seen == yard.humped
  @check_spacing()
}

// A car stays behind the last one that came over the hump onto its rails, and is coupled to that
// one exactly when they touch.
fn Inspector.check_spacing(self) {
  for at, watched in @cars {
    ahead = @cars[..at].last_where(other => share_rails(other, watched)) else continue
    gap = ahead.nose - car_length - watched.nose
    expect gap >= 0
    expect watched.coupled_to == if gap == 0 { some(ahead.car.number) } else { none }
  }
}

// The car at the front of those that this one is coupled to, whose way it has to go.
fn Inspector.leader_of(self, watched: Watched) -> Watched {
  if watched.coupled_to is some(ahead) and ahead > 0 {
    @leader_of(@cars[ahead - 1])
  } else {
    watched
  }
}

fn Inspector.engine_of(self, watched: Watched) -> Line? {
  leader = @leader_of(watched)
  if leader.coupled_to == 0 { line_after(leader.turns) } else { none }
}

fn can_reach(turns: [Side], line: Line) -> Bool {
  if turns.size == 2 { return line_after(turns) == line }
  can_reach(turns + [:up], line) or can_reach(turns + [:down], line)
}

fn Inspector.check_report(self, yard: Yard) {
  list = Report.new(yard)
  for train in list.trains {
    made_up = @cars.filter(each => @engine_of(each) == train.track.line).map(each => each.car)
    expect train.coupled == made_up
    own = yard.cars.filter(car => car.train == train.track)
    expect train.is_complete() == (made_up.first_items(own.size) == own)
  }

  for watched in @cars {
    is_astray = not can_reach(@leader_of(watched).turns, watched.car.train.line)
    expect list.misrouted.any(stray => stray.car == watched.car) == is_astray
    expect list.stranded.has(watched.car) == (not is_astray and @engine_of(watched) is none)
    contacts = yard.contacts.count(contact => contact.car == watched.car)
    expect contacts == if watched.coupled_to is none { 0 } else { 1 }
  }

  expect list.waiting == yard.cars.size - @cars.size
  expect list.crates_broken == list.crashes.sum(crash => (crash.closing_speed - 3001) / 1000)
}

// How many ticks in a hundred have a key of each kind, from none to frantic.
type Rate = Int where 0 <= it <= 40

// Keys are pressed for as long as the cars should take. The shift then has as long again to end,
// and two minutes more.
fn play_at_random(shift: Shift, seed: u64, throws: Rate, squeezes: Rate) {
  var yard = shift.deal(seed), inspector = Inspector {}, rng = random.new(seed), ticks = 0
  busy_ticks = (shift.car_count() + 2) * shift.headway
  while not yard.is_over() {
    expect ticks < 2 * busy_ticks + 2400
    junction = Junction.all[rng.below(3)]
    if ticks < busy_ticks and rng.below(100) < squeezes { yard.squeeze(junction) }
    if ticks < busy_ticks and rng.below(100) < throws {
      before = yard.switches
      _ = yard.throw(junction)
      expect (yard.switches == before) == inspector.has_car_on(junction)
    }

    yard.advance()
    inspector.watch(yard)
    ticks += 1
  }

  inspector.check_report(yard)
}

test "the rules hold through a whole shift, at every pace of play" {
  play_at_random(each(Shift.all), u64(each(0..3)), each(0, 2, 40), each(0, 3, 10, 40))
}

test "the rules hold through a day shift, whatever is pressed" (
  seed: u64,
  throws: Rate,
  squeezes: Rate,
) {
  play_at_random(:day, seed, throws, squeezes)
}
