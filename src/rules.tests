// Plays whole shifts at random, while an inspector checks the rules after every tick and every key.
// The inspector follows single cars, from the spec's words, and calls none of the yard's rules.
import random
import ./cut { Car, Speed }
import ./layout { Junction, Line, Side, cell }
import ./report { Report }
import ./shift { Shift }
import ./yard { Yard }

const car_length = 4 * cell
const engine_at = 72 * cell

// `turns` are the settings that the car found. `coupled_to` is the number of the car ahead, or 0
// for an engine. `leader` is the number of the car at the front of those that it's coupled to,
// whose way it has to go. The speed is the inspector's own, and is never read from the yard.
data Watched {
  car: Car,
  nose: Int,
  speed: Int,
  leader: Int,
  turns: List<Side> = [],
  coupled_to: Int? = none,
}

type Inspector {
  hump_speed: Int,
  cars: List<Watched> = [],
  // Each car that has run into something, and the difference in speed.
  hits: List<(Car, Speed)> = [],
  ticks: Int = 0,
  // The tick at which each junction's brake lets go.
  releases: [Int; 3] = [0; 3],
}

fn switch_position(turns_before: Int) -> Int {
  if turns_before == 0 { 22 * cell } else { 37 * cell }
}

fn switch_after(turns: [Side]) -> Junction {
  match turns {
    [] => :first
    [:up] => :upper
    else => :lower
  }
}

fn line_after(turns: [Side]) -> Line {
  match turns {
    [] => :lead
    [:up] => :upper
    [:down] => :lower
    [:up, :up] => :a
    [:up, :down] => :b
    [:down, :up] => :c
    else => :d
  }
}

fn share_rails(first: Watched, second: Watched) -> Bool {
  common = min(first.turns.size, second.turns.size)
  first.turns[..common] == second.turns[..common]
}

fn Inspector.has_car_on(self, junction: Junction) -> Bool {
  for watched in @cars {
    for made in 0..watched.turns.size {
      is_clear = watched.nose - car_length >= switch_position(made) + 2 * cell
      if switch_after(watched.turns[..made]) == junction and not is_clear { return true }
    }
  }

  false
}

fn Inspector.note_squeeze(edit self, junction: Junction) { @releases[Int(junction)] = @ticks + 5 }

fn Inspector.force_on(self, watched: Watched) -> Int {
  middle = watched.nose - car_length / 2
  slope = if middle < 12 * cell { 230 } else if middle < 42 * cell { 32 } else { 0 }
  force = watched.car.weight.tons * (slope - watched.car.weight.drag)
  for made, brake_at in [13 * cell, 28 * cell] {
    if watched.nose <= brake_at or watched.nose - car_length >= brake_at + 7 * cell { continue }
    if @ticks < @releases[Int(switch_after(watched.turns[..made]))] { return force - 6400 }
  }

  force
}

fn Inspector.tons_led_by(self, leader: Int) -> Int {
  @cars.sum(each => if each.leader == leader { each.car.weight.tons } else { 0 })
}

fn Inspector.set_speed(edit self, leader: Int, speed: Int) {
  for edit each in @cars {
    if each.leader == leader { each.speed = speed }
  }
}

fn Inspector.gather_speed(edit self) {
  for leader in 1..=@cars.size {
    if @cars[leader - 1].coupled_to is not none { continue }
    force = @cars.sum(each => if each.leader == leader { @force_on(each) } else { 0 })
    gain = force / @tons_led_by(leader)
    @set_speed(leader, max(@cars[leader - 1].speed + if gain == 0 { -1 } else { gain }, 0))
  }
}

// The car with this number has just been coupled to what's ahead of it.
fn Inspector.note_hit(edit self, number: Int, coupled_to: Int) {
  speed = @cars[number - 1].speed
  speed_ahead = if coupled_to == 0 { 0 } else { @cars[coupled_to - 1].speed }
  @hits.push((@cars[number - 1].car, (speed - speed_ahead).abs()))

  leader = if coupled_to == 0 { number } else { @cars[coupled_to - 1].leader }
  momentum = @tons_led_by(leader) * speed_ahead + @tons_led_by(number) * speed
  for edit each in @cars {
    if each.leader == number { each.leader = leader }
  }

  is_held = @cars[leader - 1].coupled_to == 0
  @set_speed(leader, if is_held { 0 } else { momentum / @tons_led_by(leader) })
}

// Follows the yard through the tick that it has just made.
fn Inspector.watch(edit self, yard: Yard) {
  @gather_speed()
  @ticks += 1

  var seen = 0, couplings = List<(Int, Int)>()
  for cut in yard.cuts {
    var ahead: Int? = if cut.nose == engine_at { 0 } else { none }
    for place, car in cut.cars {
      nose = cut.nose - place * car_length
      is_new = car.number > @cars.size
      if is_new {
        @cars.push(Watched { car, nose, speed: @hump_speed, leader: car.number })
      }

      edit watched = @cars[car.number - 1]
      expect watched.car == car and watched.nose <= nose <= engine_at

      // It goes as far as its speed takes it, or less if its cut has just met something.
      expect nose <= watched.nose + watched.speed
      expect is_new or ahead is not none or nose == watched.nose + watched.speed
      watched.nose = nose

      // A coupling is for good.
      expect watched.coupled_to is none or watched.coupled_to == ahead
      if watched.coupled_to is none and ahead is some(number) {
        couplings.push((car.number, number))
      }

      watched.coupled_to = ahead
      ahead = car.number

      if watched.turns.size < 2 and nose > switch_position(watched.turns.size) {
        watched.turns.push(yard.switches.side(switch_after(watched.turns)))
      }

      seen += 1
    }

    leader = @cars[cut.cars[0].number - 1]
    expect cut.line == line_after(leader.turns)
    expect cut.cars.all(car => share_rails(leader, @cars[car.number - 1]))
  }

  expect seen == @cars.size and seen == yard.humped
  @check_spacing()

  for (number, coupled_to) in couplings.sorted() { @note_hit(number, coupled_to) }
  expect yard.contacts.map(contact => (contact.car, contact.closing_speed)) == @hits
}

// A car stays behind the last one that came over the hump onto its rails, and is coupled to that
// one exactly when they touch.
fn Inspector.check_spacing(self) {
  for at, watched in @cars {
    ahead = @cars[..at].last_where(other => share_rails(other, watched)) else continue
    gap = ahead.nose - car_length - watched.nose
    expect gap >= 0
    expect watched.coupled_to == if gap == 0 { some(ahead.car.number) } else { none }
  }
}

fn Inspector.leader_of(self, watched: Watched) -> Watched { @cars[watched.leader - 1] }

fn Inspector.engine_of(self, watched: Watched) -> Line? {
  leader = @leader_of(watched)
  if leader.coupled_to == 0 { line_after(leader.turns) } else { none }
}

fn can_reach(turns: [Side], line: Line) -> Bool {
  if turns.size == 2 { return line_after(turns) == line }
  can_reach(turns + [:up], line) or can_reach(turns + [:down], line)
}

fn Inspector.check_report(self, yard: Yard) {
  list = Report.new(yard)
  for train in list.trains {
    made_up = @cars.filter(each => @engine_of(each) == train.track.line).map(each => each.car)
    expect train.coupled == made_up
    own = yard.cars.filter(car => car.train == train.track)
    expect train.is_complete() == (made_up.first_items(own.size) == own)
  }

  for watched in @cars {
    is_astray = not can_reach(@leader_of(watched).turns, watched.car.train.line)
    expect list.misrouted.any(stray => stray.car == watched.car) == is_astray
    expect list.stranded.has(watched.car) == (not is_astray and @engine_of(watched) is none)
    contacts = yard.contacts.count(contact => contact.car == watched.car)
    expect contacts == if watched.coupled_to is none { 0 } else { 1 }
  }

  expect list.waiting == yard.cars.size - @cars.size
  crashes = @hits.filter(((_, speed)) => speed > 4000)
  expect list.crashes.map(crash => (crash.car, crash.closing_speed)) == crashes
  expect list.crates_broken == crashes.sum(((_, speed)) => (speed - 3001) / 1000)
  expect @cars.all(each => each.speed == 0)
}

// How many ticks in a hundred have a key of each kind, from none to frantic.
type Rate = Int where 0 <= it <= 40

// Keys are pressed for as long as the cars should take. The shift then has as long again to end,
// and two minutes more.
fn play_at_random(shift: Shift, seed: u64, throws: Rate, squeezes: Rate) {
  var yard = shift.deal(seed), rng = random.new(seed), ticks = 0
  var inspector = Inspector { hump_speed: car_length / shift.headway }
  busy_ticks = (shift.car_count() + 2) * shift.headway
  while not yard.is_over() {
    expect ticks < 2 * busy_ticks + 2400
    junction = Junction.all[rng.below(3)]
    if ticks < busy_ticks and rng.below(100) < squeezes {
      yard.squeeze(junction)
      inspector.note_squeeze(junction)
    }

    if ticks < busy_ticks and rng.below(100) < throws {
      before = yard.switches
      _ = yard.throw(junction)
      expect (yard.switches == before) == inspector.has_car_on(junction)
    }

    yard.advance()
    inspector.watch(yard)
    ticks += 1
  }

  inspector.check_report(yard)
}

test "the rules hold through a whole shift, at every pace of play" {
  play_at_random(each(Shift.all), u64(each(0..3)), each(0, 2, 40), each(0, 3, 10, 40))
}

test "the rules hold through a day shift, whatever is pressed" (
  seed: u64,
  throws: Rate,
  squeezes: Rate,
) {
  play_at_random(:day, seed, throws, squeezes)
}
