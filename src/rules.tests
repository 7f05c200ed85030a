// Plays whole shifts at random, while an inspector checks the rules after every tick and every key.
// The inspector follows single cars, from the spec's words, and calls none of the yard's rules.
import ./careless { CarelessPlayer, Habits, Press, Rate }
import ./cut { Car, Speed }
import ./game { Game }
import ./layout { Junction, Line, Side, Track, cell }
import ./report { Report }
import ./shift { Shift }
import ./yard { Yard }

const car_length = 4 * cell
const engine_at = 72 * cell

// `turns` are the settings that the car found. `coupled_to` is the number of the car ahead, or 0
// for an engine. `leader` is the number of the car at the front of those that it's coupled to,
// whose way it has to go. The speed is the inspector's own, and is never read from the yard.
data Watched {
  car: Car,
  nose: Int,
  speed: Int,
  leader: Int,
  turns: List<Side> = [],
  coupled_to: Int? = none,
}

type Inspector {
  hump_speed: Int,
  // The cars in the yard, in the order of their latest trips.
  cars: List<Watched> = [],
  waiting: List<Car>,
  // Each car that has run into something, and the difference in speed.
  hits: List<(Car, Speed)> = [],
  ticks: Int = 0,
  // The tick at which each junction's brake lets go.
  releases: [Int; 3] = [0; 3],
  // The track that the trim engine is called to, and the ticks that it has worked there.
  called_to: Track? = none,
  ticks_worked: Int = 0,
  // How long the shift has only been waiting for a last call.
  ticks_idle: Int = 0,
  trims: Int = 0,
  pulled: List<Car> = [],
}

fn Inspector.place_of(self, number: Int) -> Size {
  @cars.find_where(each => each.car.number == number) else panic("car {number} isn't in the yard")
}

fn Inspector.numbered(self, number: Int) -> read Watched { @cars[@place_of(number)] }

fn switch_position(turns_before: Int) -> Int {
  if turns_before == 0 { 22 * cell } else { 37 * cell }
}

fn switch_after(turns: [Side]) -> Junction {
  match turns {
    [] => :first
    [:up] => :upper
    else => :lower
  }
}

fn line_after(turns: [Side]) -> Line {
  match turns {
    [] => :lead
    [:up] => :upper
    [:down] => :lower
    [:up, :up] => :a
    [:up, :down] => :b
    [:down, :up] => :c
    else => :d
  }
}

fn share_rails(first: Watched, second: Watched) -> Bool {
  common = min(first.turns.size, second.turns.size)
  first.turns[..common] == second.turns[..common]
}

fn Inspector.has_car_on(self, junction: Junction) -> Bool {
  for watched in @cars {
    for made in 0..watched.turns.size {
      is_clear = watched.nose - car_length >= switch_position(made) + 2 * cell
      if switch_after(watched.turns[..made]) == junction and not is_clear { return true }
    }
  }

  false
}

fn Inspector.note_squeeze(edit self, junction: Junction) { @releases[Int(junction)] = @ticks + 5 }

fn unbraked_force_on(watched: Watched) -> Int {
  middle = watched.nose - car_length / 2
  slope = if middle < 12 * cell { 230 } else if middle < 42 * cell { 32 } else { 0 }
  watched.car.weight.tons * (slope - watched.car.weight.drag)
}

fn Inspector.force_on(self, watched: Watched) -> Int {
  force = unbraked_force_on(watched)
  for made, brake_at in [13 * cell, 28 * cell] {
    if watched.nose <= brake_at or watched.nose - car_length >= brake_at + 7 * cell { continue }
    if @ticks < @releases[Int(switch_after(watched.turns[..made]))] { return force - 6400 }
  }

  force
}

fn Inspector.tons_led_by(self, leader: Int) -> Int {
  @cars.sum(each => if each.leader == leader { each.car.weight.tons } else { 0 })
}

fn Inspector.set_speed(edit self, leader: Int, speed: Int) {
  for edit each in @cars {
    if each.leader == leader { each.speed = speed }
  }
}

fn Inspector.gather_speed(edit self) {
  for leader in @cars.filter(each => each.coupled_to is none).map(each => each.car.number) {
    force = @cars.sum(each => if each.leader == leader { @force_on(each) } else { 0 })
    gain = force / @tons_led_by(leader)
    @set_speed(leader, max(@numbered(leader).speed + if gain == 0 { -1 } else { gain }, 0))
  }
}

// The car with this number has just been coupled to what's ahead of it.
fn Inspector.note_hit(edit self, number: Int, coupled_to: Int) {
  speed = @numbered(number).speed
  speed_ahead = if coupled_to == 0 { 0 } else { @numbered(coupled_to).speed }
  @hits.push((@numbered(number).car, (speed - speed_ahead).abs()))

  leader = if coupled_to == 0 { number } else { @numbered(coupled_to).leader }
  momentum = @tons_led_by(leader) * speed_ahead + @tons_led_by(number) * speed
  for edit each in @cars {
    if each.leader == number { each.leader = leader }
  }

  is_held = @numbered(leader).coupled_to == 0
  @set_speed(leader, if is_held { 0 } else { momentum / @tons_led_by(leader) })
}

// Follows the yard through the tick that it has just made.
fn Inspector.watch(edit self, yard: Yard) {
  @gather_speed()
  @ticks += 1

  var seen = 0, couplings = List<(Int, Int)>()
  for cut in yard.cuts {
    var ahead: Int? = if cut.nose == engine_at { 0 } else { none }
    for place, car in cut.cars {
      nose = cut.nose - place * car_length
      is_new = not @cars.any(each => each.car == car)
      if is_new {
        expect @waiting.remove(0) == car
        @cars.push(Watched { car, nose, speed: @hump_speed, leader: car.number })
      }

      at = @place_of(car.number)
      edit watched = @cars[at]
      expect watched.car == car and watched.nose <= nose <= engine_at

      // It goes as far as its speed takes it, or less if its cut has just met something.
      expect nose <= watched.nose + watched.speed
      expect is_new or ahead is not none or nose == watched.nose + watched.speed
      watched.nose = nose

      // A coupling is for good.
      expect watched.coupled_to is none or watched.coupled_to == ahead
      if watched.coupled_to is none and ahead is some(number) {
        couplings.push((car.number, number))
      }

      watched.coupled_to = ahead
      ahead = car.number

      if watched.turns.size < 2 and nose > switch_position(watched.turns.size) {
        watched.turns.push(yard.switches.side(switch_after(watched.turns)))
      }

      seen += 1
    }

    leader = @numbered(cut.cars[0].number)
    expect cut.line == line_after(leader.turns)
    expect cut.cars.all(car => share_rails(leader, @numbered(car.number)))
  }

  expect seen == @cars.size and yard.waiting() == @waiting and seen + @pulled.size == yard.humped
  @check_spacing()

  for (number, coupled_to) in couplings.sorted_by(((behind, _)) => @place_of(behind)) {
    @note_hit(number, coupled_to)
  }

  expect yard.contacts.map(contact => (contact.car, contact.closing_speed)) == @hits
}

// A car stays behind the last one that came over the hump onto its rails, and is coupled to that
// one exactly when they touch.
fn Inspector.check_spacing(self) {
  for at, watched in @cars {
    ahead = @cars[..at].last_where(other => share_rails(other, watched)) else continue
    gap = ahead.nose - car_length - watched.nose
    expect gap >= 0
    expect watched.coupled_to == if gap == 0 { some(ahead.car.number) } else { none }
  }
}

fn Inspector.leader_of(self, watched: Watched) -> Watched { @numbered(watched.leader) }

fn Inspector.engine_of(self, watched: Watched) -> Line? {
  leader = @leader_of(watched)
  if leader.coupled_to == 0 { line_after(leader.turns) } else { none }
}

fn can_reach(turns: [Side], line: Line) -> Bool {
  if turns.size == 2 { return line_after(turns) == line }
  can_reach(turns + [:up], line) or can_reach(turns + [:down], line)
}

fn Inspector.check_report(self, yard: Yard) {
  list = Report.new(yard)
  for train in list.trains {
    made_up = @cars.filter(each => @engine_of(each) == train.track.line).map(each => each.car)
    expect train.coupled == made_up
    own = yard.cars.filter(car => car.train == train.track)
    expect train.is_complete()
      == (made_up.first_items(own.size).sorted_by(car => car.number) == own)
  }

  for watched in @cars {
    is_astray = not can_reach(@leader_of(watched).turns, watched.car.train.line)
    expect list.misrouted.any(stray => stray.car == watched.car) == is_astray
    expect list.stranded.has(watched.car) == (not is_astray and @engine_of(watched) is none)
    contacts = yard.contacts.count(contact => contact.car == watched.car)
    expect contacts
      == @pulled.count(car => car == watched.car) + if watched.coupled_to is none { 0 } else { 1 }
  }

  expect list.waiting == yard.cars.size - @cars.size
  expect list.trims_used == @trims and list.cars_pulled == @pulled.size
  crashes = @hits.filter(((_, speed)) => speed > 4000)
  expect list.crashes.map(crash => (crash.car, crash.closing_speed)) == crashes
  expect list.crates_broken == crashes.sum(((_, speed)) => (speed - 3001) / 1000)
  expect @cars.all(each => each.speed == 0)
}

// The car has stopped, and the slope wouldn't start it again.
fn Inspector.is_at_rest(self, watched: Watched) -> Bool {
  if watched.speed > 0 { return false }
  force = @cars.sum(each => if each.leader == watched.leader { unbraked_force_on(each) } else { 0 })
  @engine_of(watched) is not none or force < @tons_led_by(watched.leader)
}

fn Inspector.is_all_at_rest(self) -> Bool { @cars.all(each => @is_at_rest(each)) }

fn Inspector.cars_on(self, track: Track) -> List<Watched> {
  @cars.filter(each => line_after(@leader_of(each).turns) == track.line)
}

fn Inspector.needs_trim(self, track: Track) -> Bool {
  @cars_on(track)
    .any(each => each.car.train != track or (@is_at_rest(each) and @engine_of(each) is none))
}

fn Inspector.note_call(edit self, track: Track) {
  if @trims == 3 or @called_to is not none or not @needs_trim(track) { return }
  (@called_to, @ticks_worked, @ticks_idle) = (track, 0, 0)
}

// Each car that had nothing coupled ahead of it is met at no speed.
fn Inspector.trim(edit self, track: Track) {
  row = @cars_on(track)
  var has_met_stray = false
  for place, watched in row {
    if watched.coupled_to is none { @hits.push((watched.car, 0)) }
    at = @place_of(watched.car.number)
    has_met_stray = has_met_stray or watched.car.train != track
    if has_met_stray {
      @cars.remove(at)
      @waiting.push(watched.car)
      @pulled.push(watched.car)
    } else {
      @cars[at] = Watched {
        ..watched,
        nose: engine_at - place * car_length,
        leader: row[0].car.number,
        turns: row[0].turns,
        coupled_to: if place == 0 { 0 } else { row[place - 1].car.number },
      }
    }
  }

  @trims += 1
  @called_to = none
}

// Follows the trim engine, the hump and the last call through a tick, as well as the cars.
fn Inspector.advance(edit self, edit game: Game) {
  hump = (game.yard.humped, game.yard.pushed_to)
  was_stopped = @called_to is not none
  if not was_stopped and game.yard.is_over() { @ticks_idle += 1 }
  if @called_to is some(track) and @is_all_at_rest() {
    @ticks_worked += 1
    if @ticks_worked == 60 { @trim(track) }
  }

  game.advance()
  @watch(game.yard)
  if was_stopped { expect (game.yard.humped, game.yard.pushed_to) == hump }
  if @called_to is some(track) and @is_all_at_rest() and not @needs_trim(track) {
    @called_to = none
  }

  expect game.engine.track() == @called_to
  expect (game.engine is :working(_, _)) == (@called_to is not none and @is_all_at_rest())
  could_end = @called_to is none and game.yard.is_over()
  expect game.is_over()
    == (could_end
      and (@ticks_idle == 200 or @trims == 3 or not Track.all.any(track => @needs_trim(track))))
}

// Each switch on the way ends up pointing to the track, unless a car is on it.
fn Inspector.set_route(self, edit game: Game, track: Track) {
  before = game.yard.switches
  game.set_route(track)
  approaches: List<List<Side>> = [[], [:up], [:down]]
  for turns in approaches {
    junction = switch_after(turns)
    wanted = Side.all.first_where(side => can_reach(turns + [side], track.line))
    expect game.yard.switches.side(junction)
      == if wanted is some(side) and not @has_car_on(junction) {
        side
      } else {
        before.side(junction)
      }
  }
}

fn Inspector.press(edit self, edit game: Game, key: Press) {
  match key {
    :squeeze(junction) => {
      game.squeeze(junction)
      @note_squeeze(junction)
    }
    :throw(junction) => {
      before = game.yard.switches
      game.throw(junction)
      expect (game.yard.switches == before) == @has_car_on(junction)
    }
    :route(track) => @set_route(edit game, track)
    :call(track) => {
      game.call(track)
      @note_call(track)
    }
  }
}

// The brakes are squeezed for as long as the waiting cars should take, at first and after each
// trim. The shift then has as long again to end, and two minutes more.
fn inspect_careless_shift(shift: Shift, seed: u64, habits: Habits) -> Report {
  var game = Game.new(shift, seed), careless = CarelessPlayer.new(seed, habits)
  var inspector = Inspector { hump_speed: car_length / shift.headway, waiting: game.yard.cars }
  var busy_ticks = (shift.car_count() + 2) * shift.headway
  while not game.is_over() {
    expect inspector.ticks < 2 * busy_ticks + 2400
    for key in careless.next_keys(game, may_brake: inspector.ticks < busy_ticks) {
      inspector.press(edit game, key)
    }

    trims = inspector.trims
    inspector.advance(edit game)
    if inspector.trims > trims {
      busy_ticks = inspector.ticks + (inspector.waiting.size + 2) * shift.headway
    }
  }

  inspector.check_report(game.yard)
  Report.new(game.yard)
}

test "the rules hold through a whole shift, at every pace of play" {
  habits = Habits { throws: each(0, 2, 40), squeezes: each(0, 3, 10, 40) }
  _ = inspect_careless_shift(each(Shift.all), u64(each(0..3)), habits)
}

test "the rules hold through a day shift, whatever is pressed" (
  seed: u64,
  throws: Rate,
  squeezes: Rate,
) {
  _ = inspect_careless_shift(:day, seed, Habits { throws, squeezes })
}

test "the rules hold through whole shifts with trims, at every pace of play" {
  (shift, throws, squeezes) = (each(Shift.all), each(0, 2, 40), each(0, 10, 40))
  lists = [0, 10, 40].map(calls => {
    habits = Habits { throws, squeezes, calls: :in_ten_thousand(calls) }
    inspect_careless_shift(shift, u64(calls), habits)
  })

  expect lists.any(list => list.trims_used == 3 and list.cars_pulled > 0)
}

test "the rules hold through a day shift with trims, whatever is pressed" (
  seed: u64,
  throws: Rate,
  squeezes: Rate,
  calls: Rate,
) {
  habits = Habits { throws, squeezes, calls: :in_ten_thousand(calls) }
  _ = inspect_careless_shift(:day, seed, habits)
}

test "the rules hold through whole shifts with route keys among the others" {
  (shift, throws, squeezes, routes) = (each(Shift.all), each(0, 2), each(0, 10, 40), each(2, 40))
  habits = Habits { throws, squeezes, routes, calls: :in_ten_thousand(20) }
  _ = inspect_careless_shift(shift, u64(routes + squeezes), habits)
}
