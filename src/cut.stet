// Cars, and how they roll. A *cut* is the railroad's word for one car, or several that are coupled.
//
// Time moves in ticks, and a speed is the distance covered in one tick.
import ./layout { Junction, Line, Track, car_length, leads_to, turns_before, turns_to }

pub const tick = 50ms
pub const mph = 1000

// How long a brake grips after it's squeezed.
const squeeze_ticks = 5

// A brake pulls equally hard on every car, so it slows a heavy one less. This is tons times the
// speed that's lost in a tick.
const brake_force = 6400

// The speed that a car gains in a tick on the hump, and on the gentle fall after it.
const hump_gain = 230
const fall_gain = 32

pub type Speed = Int where it >= 0

// `drag` is the speed that's lost in a tick on level ground. Heavy cars roll farther.
pub table Weight | tons: Int | drag: Int {
  light          | 40        | 24
  medium         | 55        | 20
  heavy          | 70        | 17
}

// `number` is the car's place in the order that they first come over the hump, counted from 1.
pub data Car { number: Int, train: Track, weight: Weight }

// The cars are listed from the front. `nose` is the first one's position, and `line` is its line.
pub data Cut { cars: List<Car>, line: Line, nose: Int, speed: Speed } where cars.size > 0

// How many more ticks each junction's brake will grip for.
pub type Brakes { ticks_left: [Size; 3] = [0; 3] }

pub fn Brakes.new() -> Brakes {
  claim every junction: Junction { grip_left(result, junction) == 0 }

  Brakes {}
}

pub spec fn grip_left(brakes: Brakes, junction: Junction) -> Int {
  brakes.ticks_left[Int(junction)]
}

pub fn Brakes.squeeze(edit self, junction: Junction) { @ticks_left[Int(junction)] = squeeze_ticks }

pub fn Brakes.is_gripping(self, junction: Junction) -> Bool { @ticks_left[Int(junction)] > 0 }

pub fn Brakes.advance(edit self) {
  claim every junction: Junction {
    grip_left(self, junction) == max(grip_left(old self, junction) - 1, 0)
  }

  for edit ticks in @ticks_left {
    if ticks > 0 { ticks -= 1 }
  }
}

pub inline fn Cut.length(self) -> Int { @cars.size * car_length }

// Where the last car ends, for the claims.
pub spec fn tail_of(cut: Cut) -> Int { cut.nose - cut.cars.size * car_length }

pub inline fn Cut.tail(self) -> Int {
  claim result == tail_of(self)

  @nose - @length()
}

// The position of one car's nose. The first car's place is 0.
pub inline fn Cut.nose_of(self, place: Size) -> Int { @nose - place * car_length }

pub fn Cut.tons(self) -> Int {
  claim 40 * @cars.size <= result <= 70 * @cars.size

  @cars.sum(car => car.weight.tons)
}

// Enough for the arithmetic of a tick not to overflow. Every cut in a yard is well within this.
pub spec fn is_in_bounds(cut: Cut) -> Bool {
  0 <= tail_of(cut) and cut.nose <= layout.track_end and cut.speed <= 2 * layout.track_end
}

// Whether the cut is coupled to the engine at the end of its track.
pub fn Cut.is_home(self) -> Bool { @nose == layout.track_end }

// What it means for one car to be on a switch: its route goes through the junction, and the two
// have some length of rail in common. `line` is the line of its cut.
pub spec fn stands_on(line: Line, nose: Int, junction: Junction) -> Bool {
  turns_before(junction).is_prefix_of(turns_to(line))
    and max(nose - car_length, junction.switch_at)
      < min(nose, junction.switch_at + layout.switch_length)
}

pub spec fn has_car_on(cut: Cut, junction: Junction) -> Bool {
  any place in 0..cut.cars.size { stands_on(cut.line, cut.nose - place * car_length, junction) }
}

// Whether any part of the cut is on this junction's switch.
pub fn Cut.is_on_switch(self, junction: Junction) -> Bool {
  claim result == has_car_on(self, junction)

  spec nearest = min((@nose - junction.switch_at - 1) / car_length, @cars.size - 1)
  prove if leads_to(junction.approach, @line)
      and @nose > junction.switch_at
      and tail_of(self) < junction.switch_at + layout.switch_length {
    0 <= nearest and stands_on(@line, @nose - nearest * car_length, junction)
  }

  leads_to(junction.approach, @line)
    and @nose > junction.switch_at
    and @tail() < junction.switch_at + layout.switch_length
}

// The speed that a car gains in a tick from the slope under its middle.
fn slope(middle: Int) -> Int {
  if middle < layout.hump_foot {
    hump_gain
  } else if middle < layout.level_from {
    fall_gain
  } else {
    0
  }
}

// Whether any part of the car whose nose is at `nose` is in this junction's brake. `line` is the
// line of its cut.
pub fn is_in_brake(line: Line, nose: Int, junction: Junction) -> Bool {
  leads_to(junction.approach, line)
    and nose > junction.brake_at
    and nose - car_length < junction.brake_at + layout.brake_length
}

// The force on one car from the slope, its own drag and the brakes that grip it.
spec fn force_on(car: Car, line: Line, nose: Int, brakes: Brakes) -> Int {
  middle = nose - car_length / 2
  gain = if middle >= layout.level_from {
    0
  } else if middle >= layout.hump_foot {
    fall_gain
  } else {
    hump_gain
  }

  car.weight.tons * (gain - car.weight.drag)
    - grip_on(line, nose, :first, brakes)
    - grip_on(line, nose, :upper, brakes)
    - grip_on(line, nose, :lower, brakes)
}

spec fn grip_on(line: Line, nose: Int, junction: Junction, brakes: Brakes) -> Int {
  is_gripped = grip_left(brakes, junction) > 0
    and leads_to(junction.approach, line)
    and junction.brake_at < nose < junction.brake_at + layout.brake_length + car_length
  if is_gripped { brake_force } else { 0 }
}

// What `next_speed` works out. Claims use this, since its arithmetic can't overflow.
pub spec fn free_speed(cut: Cut, brakes: Brakes) -> Int {
  opaque

  claim result >= 0
  claim if cut.nose == layout.track_end { result == 0 }

  tons = cut.cars.sum(car => car.weight.tons)
  if cut.nose == layout.track_end or tons <= 0 { return 0 }
  force = range_list(0, cut.cars.size)
    .sum(place => force_on(cut.cars[place], cut.line, cut.nose - place * car_length, brakes))
  max(cut.speed + if force / tons == 0 { -1 } else { force / tons }, 0)
}

// The cut's speed after one more tick, if it doesn't touch anything.
pub inline fn Cut.next_speed(self, brakes: Brakes) -> Speed {
  claim result == free_speed(self, brakes)
  claim result <= @speed + hump_gain

  if @is_home() { return 0 }

  var force = 0
  for place, car in @cars {
    invariant force == range_list(0, place)
      .sum(done => force_on(@cars[done], @line, @nose - done * car_length, brakes))

    // No car adds more than the hump gives it, or takes away more than its drag and every brake.
    invariant -25_000 * place <= force <= hump_gain * @cars[..place].sum(done => done.weight.tons)

    nose = @nose_of(place)
    spec force_ahead = force
    force += car.weight.tons * (slope(nose - car_length / 2) - car.weight.drag)
    for junction in Junction.all {
      if brakes.is_gripping(junction) and is_in_brake(@line, nose, junction) {
        force -= brake_force
      }
    }

    // Without this step, the proof of the sum is slow.
    prove force == force_ahead + force_on(car, @line, nose, brakes)
  }

  // A cut whose forces balance slows a little, or it could creep along for many minutes. Drag and
  // brakes can stop a cut, but never push it backward.
  gain = force / @tons()
  max(@speed + if gain == 0 { -1 } else { gain }, 0)
}

// Whether the cut has stopped, and wouldn't move even with every brake off.
pub fn Cut.is_at_rest(self) -> Bool {
  claim result == stays_put(self, Brakes.new())

  @speed == 0 and @next_speed(Brakes.new()) == 0
}

pub spec fn stays_put(cut: Cut, brakes: Brakes) -> Bool {
  cut.speed == 0 and free_speed(cut, brakes) == 0
}

pub proof fn brakes_never_start_a_cut(cut: Cut, brakes: Brakes) {
  claim if stays_put(cut, Brakes.new()) { stays_put(cut, brakes) }

  brakes_only_pull_back(cut, brakes, cut.cars.size)
}

proof fn brakes_only_pull_back(cut: Cut, brakes: Brakes, count: Int) {
  require 0 <= count <= cut.cars.size
  claim range_list(0, count)
      .sum(place => force_on(cut.cars[place], cut.line, cut.nose - place * car_length, brakes))
    <= range_list(0, count).sum(
      place => force_on(cut.cars[place], cut.line, cut.nose - place * car_length, Brakes.new())
    )

  if count > 0 { brakes_only_pull_back(cut, brakes, count - 1) }
}

// The slope keeps a cut rolling until its first car has reached the level.
pub proof fn rests_only_on_the_level(cut: Cut) {
  claim if stays_put(cut, Brakes.new()) { cut.nose > layout.level_from }

  if cut.nose > layout.level_from { return }
  slope_beats_drag(cut, cut.cars.size)
}

proof fn slope_beats_drag(cut: Cut, count: Int) {
  require cut.nose <= layout.level_from and 0 <= count <= cut.cars.size
  claim range_list(0, count).sum(
    place => force_on(cut.cars[place], cut.line, cut.nose - place * car_length, Brakes.new())
  ) >= cut.cars[..count].sum(car => car.weight.tons)

  if count > 0 { slope_beats_drag(cut, count - 1) }
}

// The speed of two rows of cars once they're coupled: their whole momentum over their whole weight.
pub spec fn shared_speed(front: [Car], front_speed: Int, back: [Car], back_speed: Int) -> Int {
  front_tons = front.sum(car => car.weight.tons)
  back_tons = back.sum(car => car.weight.tons)
  if front_tons + back_tons <= 0 { return 0 }
  (front_tons * front_speed + back_tons * back_speed) / (front_tons + back_tons)
}

// Couples `behind` to this cut's tail. They share their momentum, unless an engine holds them.
pub fn Cut.attach(edit self, behind: Cut) {
  proved require is_in_bounds(self) and is_in_bounds(behind)
  claim @cars == old @cars + behind.cars and @line == old @line and @nose == old @nose
  claim @speed
    == if @nose == layout.track_end {
      0
    } else {
      shared_speed(old @cars, old @speed, behind.cars, behind.speed)
    }

  claim @speed <= max(old @speed, behind.speed)

  momentum = @tons() * @speed + behind.tons() * behind.speed
  @speed = if @is_home() { 0 } else { momentum / (@tons() + behind.tons()) }
  @cars.extend(behind.cars)
}
