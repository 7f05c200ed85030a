// The yard during a shift: where every car is, and the only ways that this can change.
part yard_lemmas

import ./contact { Contact, crates_for }
import ./cut {
  Brakes, Car, Cut, Speed, Weight, brakes_never_start_a_cut, free_speed, grip_left, has_car_on,
  rests_only_on_the_level, shared_speed, stays_put, tail_of,
}
import ./layout { Junction, Side, Switches, Track, car_length, leads_to, track_end }
import ./motion { has_rolled_into, is_true_contact, rolling_left, row_speed }

// A car rolls free once its middle is over the crest, which is when its nose is here.
const release_at = layout.crest + car_length / 2

pub data Waybill { train: Track, weight: Weight }

// The time between one car and the next, in ticks.
pub type Headway = Int where 1 <= it <= car_length

pub type Yard {
  // All of the shift's cars, by number.
  pub readonly cars: List<Car>,
  // The cars in the order that they go over the hump, once for each trip. The first `humped` of
  // them have been let go.
  pub readonly lineup: List<Car>,
  pub readonly humped: Size = 0,
  // The nose of the next car to be let go.
  pub readonly pushed_to: Int = release_at - car_length,
  push_speed: Speed,
  // The cars that are in the yard. Of any on the same rails, the earliest come first.
  pub readonly cuts: List<Cut> = [],
  pub readonly switches: Switches = Switches {},
  pub readonly brakes: Brakes = Brakes.new(),
  pub readonly contacts: List<Contact> = [],
  pub readonly trims_used: Size = 0,
}
  claim @humped <= @lineup.size and @cars.size <= @lineup.size

  // No car has jumped to another line, and none is on a switch that's set against it.
  claim every cut in @cuts { is_on_the_rails(cut, @switches) }

  // No car has run into or past another, the engine, or the cars that are waiting. There's always a
  // gap between two cuts, so cars that touch are coupled.
  claim every later in 0..@cuts.size {
    every earlier in 0..later {
      keeps_behind(@cuts[later], @cuts[earlier], @lineup[..@humped])
    }
  }
  claim every cut in @cuts { @pushed_to <= tail_of(cut) and cut.nose <= track_end }
  claim 0 <= @pushed_to < release_at and 1 <= @push_speed <= car_length

  // An engine holds its cars still.
  claim every cut in @cuts { cut.nose < track_end or cut.speed == 0 }

  // A cut is no faster than the distance that it has come, which keeps its speed from overflowing.
  claim every cut in @cuts { cut.speed <= cut.nose }

  // Coupled cars stand in the order that they last came over the hump.
  claim every cut in @cuts { is_in_order(cut.cars, @lineup[..@humped]) }
  claim every at in 0..@cars.size { @cars[at].number == at + 1 }

  // Each of the shift's cars is either in the yard or waiting, just once, and no other is.
  claim every car: Car {
    @cuts.sum(cut => cut.cars.count(each => each == car))
        + @lineup[@humped..].count(each => each == car)
      == @cars.count(each => each == car)
  }

  // A car has had one contact on each trip, unless there's still nothing coupled ahead of it.
  claim every car: Car {
    @contacts.count(contact => contact.car == car)
        + @cuts.count(cut => cut.cars[0] == car and cut.nose != track_end)
      == @lineup[..@humped].count(each => each == car)
  }

  // No contact is ever changed or forgotten.
  claim every method { (old @contacts).is_prefix_of(@contacts) }

  // Whatever is done to the yard, a switch that has a car on it stays as it is.
  claim every method {
    every junction: Junction {
      if any cut in old @cuts { has_car_on(cut, junction) } {
        @switches.side(junction) == (old @switches).side(junction)
      }
    }
  }

spec fn is_on_the_rails(cut: Cut, switches: Switches) -> Bool {
  fits_junction(cut, :first, switches.first)
    and fits_junction(cut, :upper, switches.upper)
    and fits_junction(cut, :lower, switches.lower)
}

// A cut whose route goes through a junction is on the approach until its nose passes the switch.
// From then until its tail is clear, it's on the branch that the switch is set for.
spec fn fits_junction(cut: Cut, junction: Junction, side: Side) -> Bool {
  if not leads_to(junction.approach, cut.line) { return true }
  if cut.nose <= junction.switch_at { return cut.line == junction.approach }
  if tail_of(cut) >= junction.switch_at + layout.switch_length {
    return cut.line != junction.approach
  }

  leads_to(junction.exit(side), cut.line)
}

// Until their routes part, a later cut is behind an earlier one, clear of it, and has later cars.
spec fn keeps_behind(later: Cut, earlier: Cut, trips: [Car]) -> Bool {
  have_parted = not leads_to(later.line, earlier.line) and not leads_to(earlier.line, later.line)
  have_parted
    or (later.nose < tail_of(earlier)
      and latest_trip(later.cars[0], trips)
        > latest_trip(earlier.cars[earlier.cars.size - 1], trips))
}

spec fn is_in_order(cars: [Car], trips: [Car]) -> Bool {
  is_ascending(cars, trips)
    and latest_trip(cars[0], trips) <= latest_trip(cars[cars.size - 1], trips)
}

spec fn is_ascending(cars: [Car], trips: [Car]) -> Bool {
  every at in 1..cars.size {
    latest_trip(cars[at - 1], trips) < latest_trip(cars[at], trips)
  }
}

// Where the car last comes among these trips over the hump, counted from 1.
spec fn latest_trip(car: Car, trips: [Car]) -> Int {
  claim 0 <= result <= trips.size

  last = trips.last() else return 0
  if last == car { trips.size } else { latest_trip(car, trips[..trips.size - 1]) }
}

// No car is moving, or would move with the brakes off.
pub spec fn is_still(cuts: [Cut]) -> Bool {
  every cut in cuts { stays_put(cut, Brakes.new()) }
}

// Nothing more can happen without a trim: all is still, and the hump has no cars left or has one in
// its way.
pub spec fn has_ended(yard: Yard) -> Bool {
  is_still(yard.cuts)
    and (yard.humped == yard.lineup.size
      or any cut in yard.cuts { tail_of(cut) <= yard.pushed_to + yard.push_speed })
}

// A limit on the ticks that the shift has left, if no brake is squeezed again. It's far too high to
// be an estimate. It doesn't depend on the switches.
pub spec fn work_left(yard: Yard) -> Int {
  pushing_left = (yard.lineup.size - yard.humped) * 2 * track_end + release_at - yard.pushed_to
  braking_left =
    grip_left(yard.brakes, :first) + grip_left(yard.brakes, :upper) + grip_left(yard.brakes, :lower)
  pushing_left + rolling_left(yard.cuts) + braking_left
}

pub spec fn differs_only_in_switches(now: Yard, before: Yard) -> Bool {
  identical(now, Yard { ..before, switches: now.switches })
}

pub fn Yard.new(waybills: [Waybill], headway: Headway) -> Yard {
  var cars = List<Car>()
  for at, waybill in waybills {
    cars.push(Car { number: at + 1, train: waybill.train, weight: waybill.weight })
  }

  Yard { cars, lineup: cars, push_speed: car_length / headway }
}

pub fn Yard.waiting(self) -> [Car] { @lineup[@humped..] }

pub fn Yard.is_locked(self, junction: Junction) -> Bool {
  @cuts.any(cut => cut.is_on_switch(junction))
}

// Returns false, and does nothing, if a car is on the switch.
pub fn Yard.throw(edit self, junction: Junction) -> Bool {
  claim never panics
  claim result == every cut in old @cuts { not has_car_on(cut, junction) }
  claim every other: Junction {
    (@switches.side(other) != (old @switches).side(other)) == (result and other == junction)
  }

  claim identical(self, Yard { ..old self, switches: @switches })

  if @is_locked(junction) { return false }
  @switches.flip(junction)
  true
}

pub fn Yard.squeeze(edit self, junction: Junction) {
  claim never panics
  claim identical(self, Yard { ..old self, brakes: @brakes })

  // That brake grips for five ticks from now, however long it had left.
  claim every other: Junction {
    grip_left(@brakes, other) == if other == junction { 5 } else { grip_left(old @brakes, other) }
  }

  @brakes.squeeze(junction)
}

// Moves everything on by one tick. Earlier cuts go first, so each rolls up to where the one ahead
// of it is now.
pub fn Yard.advance(edit self, is_hump_stopped: Bool = false) {
  claim never panics
  claim @switches == old @switches and @cars == old @cars and @lineup == old @lineup
  claim @trims_used == old @trims_used
  claim if is_hump_stopped { @humped == old @humped and @pushed_to == old @pushed_to }
  claim every junction: Junction {
    grip_left(@brakes, junction) == max(grip_left(old @brakes, junction) - 1, 0)
  }

  spec start = old @cuts
  spec brakes = old @brakes

  // Every cut is still there, by itself or as a part of a longer one.
  claim every before in start {
    any after in @cuts {
      any place in 0..after.cars.size { has_rolled_into(before, after, place, @switches, brakes) }
    }
  }

  // Each new contact has the speed at which its cars really met.
  claim every new in (old @contacts).size..@contacts.size {
    any index in 0..start.size {
      any after in @cuts {
        any place in 0..after.cars.size {
          has_rolled_into(start[index], after, place, @switches, brakes)
            and is_true_contact(@contacts[new], start[..index], start[index], after, place, brakes)
        }
      }
    }
  }

  // A cut carries on at the speed that its cars share, unless it's home or has just been let go.
  claim every after in @cuts {
    after.nose == track_end
      or (@humped > old @humped and after.cars == [@lineup[old @humped]])
      or after.speed == row_speed(after.cars, start, brakes)
  }

  // Every tick brings the end of the shift nearer, unless all is still and the hump can't move.
  claim terminates
  claim if has_ended(old self) or (is_hump_stopped and is_still(start)) {
    @cuts == start and @humped == old @humped and @pushed_to == old @pushed_to
  } else {
    0 <= work_left(self) < work_left(old self)
  }

  // For each cut that has rolled, the index of the cut that it's in now, and its place in that.
  spec var into: List<Int> = []
  spec var places: List<Int> = []

  // For each new contact, the cut that made it.
  spec var makers: List<Int> = []
  spec known = @contacts.size
  prove every cut in start { not stays_put(cut, Brakes.new()) or stays_put(cut, brakes) } by {
    brakes_never_start_a_cut(cut, brakes)
  }

  var at = 0
  while at < @cuts.size {
    decreases @cuts.size - at
    invariant not is_still(start) or (@cuts == start and at == into.size)

    // Either some cut has made progress, or those that have rolled all stayed put.
    invariant rolling_left(@cuts) < rolling_left(start)
      or (@cuts == start and every cut in start[..at] { stays_put(cut, brakes) })

    // The cuts from `at` on haven't been touched, and the rest are where the claims say.
    invariant at <= @cuts.size and places.size == into.size and into.size <= start.size
    invariant @cuts[at..] == start[into.size..]
    invariant every done in 0..into.size {
      0 <= into[done] < at
        and has_rolled_into(start[done], @cuts[into[done]], places[done], @switches, brakes)
    }

    invariant every rolled in 0..at {
      @cuts[rolled].nose == track_end
        or @cuts[rolled].speed == row_speed(@cuts[rolled].cars, start[..into.size], brakes)
    }

    invariant @contacts.size == known + makers.size
    invariant every new in 0..makers.size {
      index = makers[new]
      0 <= index < into.size
        and is_true_contact(
          @contacts[known + new],
          start[..index],
          start[index],
          @cuts[into[index]],
          places[index],
          brakes,
        )
    }

    spec was = @cuts
    spec index = into.size
    prove every other in 0..at { was[other].cars.last() != was[at].cars.last() } by {
      no_car_is_in_two_cuts(self, other, at, was[at].cars[was[at].cars.size - 1])
    }

    if @roll(at) is some(ahead) {
      spec into = into + [ahead]
      spec places = places + [was[ahead].cars.size]
    } else {
      spec into = into + [at]
      spec places = places + [0]
      at += 1
    }

    spec makers = if @contacts.size > known + makers.size { makers + [index] } else { makers }
  }

  // Without this step, the proof of the speeds is slow.
  prove start[..into.size] == start
  prove if is_still(start) { @cuts == start and has_ended(self) == has_ended(old self) }
  if not is_hump_stopped { @push() }
  @brakes.advance()
}

// A tick for the forecast to try on a copy of the yard. The hump waits, and the cuts after `last`
// stand still. Returns the index of the cut that `last` is in afterward.
pub fn Yard.rehearse(edit self, last: Size) -> Size {
  require last < @cuts.size
  claim result < @cuts.size
  claim terminates
  claim stays_put(old @cuts[last], Brakes.new()) or 0 <= work_left(self) < work_left(old self)

  var at = 0, own = last
  while at < own {
    invariant own < @cuts.size and @cuts[own] == old @cuts[last]
    invariant rolling_left(@cuts) <= rolling_left(old @cuts)

    if @roll(at) is none { at += 1 } else { own -= 1 }
  }

  joined = @roll(own)
  @brakes.advance()
  joined else own
}

// Moves a cut as far as its speed takes it, or until it touches something. If that's another cut,
// it joins that one, whose index is returned.
fn Yard.roll(edit self, at: Size) -> Size? {
  require at < @cuts.size
  spec before = old @cuts[at]
  spec speed = free_speed(before, old @brakes)

  // Joining a cut is one contact, at the difference in their speeds.
  claim if result is some(ahead) {
    front = (old @cuts)[ahead]
    joined = @cuts[ahead]
    ahead < at
      and @cuts == (old @cuts).without(at).with_item_at(ahead, joined)
      and joined.nose == front.nose
      and joined.line == front.line
      and joined.cars == front.cars + before.cars
      and (joined.nose == track_end
        or joined.speed == shared_speed(front.cars, front.speed, before.cars, speed))
      and has_rolled_into(before, joined, front.cars.size, @switches, @brakes)
      and is_one_more(@contacts, old @contacts, before.cars[0], (speed - front.speed).abs())
  }

  claim if result is none {
    @cuts.size == (old @cuts).size
      and @cuts == (old @cuts).with_item_at(at, @cuts[at])
      and @cuts[at].cars == before.cars
      and (@cuts[at].nose == track_end or @cuts[at].speed == speed)
      and has_rolled_into(before, @cuts[at], 0, @switches, @brakes)
  }

  // Reaching the engine is one contact, at the car's whole speed.
  claim if result is none {
    if @cuts[at].nose == track_end and before.nose != track_end {
      is_one_more(@contacts, old @contacts, before.cars[0], speed)
    } else {
      @contacts == old @contacts
    }
  }

  claim if stays_put(before, @brakes) {
    @cuts == old @cuts
  } else {
    rolling_left(@cuts) < rolling_left(old @cuts)
  }

  if @cuts[at].is_home() { return none }

  clear = @clear_until(at)
  edit cut = @cuts[at]
  cut.speed = cut.next_speed(@brakes)
  cut.nose = min(cut.nose + cut.speed, clear)
  cut.line = @switches.follow(cut.line, cut.nose)
  if cut.is_home() {
    @contacts.push(contact_of(cut, 0))
    cut.speed = 0
    return none
  }

  ahead = try cut_touched_by(@cuts, at)
  behind = @cuts.remove(at)
  @contacts.push(contact_of(behind, @cuts[ahead].speed))
  @cuts[ahead].attach(behind)
  ahead
}

// Where a cut would first touch something, as the switches are set now.
fn Yard.clear_until(self, at: Size) -> Int {
  require at < @cuts.size
  claim @cuts[at].nose <= result <= track_end
  claim every ahead in @cuts[..at] {
    if leads_to(ahead.line, @switches.follow(@cuts[at].line, track_end)) {
      result <= tail_of(ahead)
    }
  }

  claim result == track_end or any ahead in @cuts[..at] {
    leads_to(ahead.line, @switches.follow(@cuts[at].line, track_end)) and result == tail_of(ahead)
  }

  bound_for = @switches.follow(@cuts[at].line, track_end)
  var clear = track_end
  for ahead in @cuts[..at] {
    if leads_to(ahead.line, bound_for) { clear = min(clear, ahead.tail()) }
  }

  clear
}

inline fn cut_touched_by(cuts: [Cut], at: Size) -> Size? {
  behind = cuts[at]
  cuts[..at].find_where(ahead => leads_to(behind.line, ahead.line) and ahead.tail() == behind.nose)
}

spec fn is_one_more(after: [Contact], before: [Contact], car: Car, difference: Int) -> Bool {
  after.size == before.size + 1
    and after[..before.size] == before
    and after[before.size].car == car
    and after[before.size].closing_speed == difference
}

fn contact_of(behind: Cut, speed_ahead: Speed) -> Contact {
  closing_speed = (behind.speed - speed_ahead).abs()
  Contact { car: behind.cars[0], closing_speed, line: behind.line, position: behind.nose }
}

pub fn Yard.crates_broken(self) -> Int {
  claim result == @contacts.sum(contact => crates_for(contact.closing_speed))

  @contacts.sum(contact => contact.crates())
}

// The hump's engine waits while there's a car in its way.
fn Yard.can_push(self) -> Bool {
  @humped < @lineup.size and @cuts.all(cut => cut.tail() > @pushed_to + @push_speed)
}

fn Yard.push(edit self) {
  claim @cuts == old @cuts
    or (@cuts.size == (old @cuts).size + 1
      and @cuts[..@cuts.size - 1] == old @cuts
      and @humped > old @humped
      and @cuts[@cuts.size - 1].cars == [@lineup[old @humped]])
  claim work_left(self) <= work_left(old self)
  claim if has_ended(old self) { identical(self, old self) }
  claim if old @humped < @lineup.size
      and every cut in old @cuts { tail_of(cut) > old @pushed_to + @push_speed } {
    work_left(self) < work_left(old self)
  }

  if not @can_push() { return }

  // The next car isn't in the yard, so its new trip changes the order of none that are.
  spec next = @lineup[@humped]
  spec trips = @lineup[..@humped + 1]
  prove trips[..trips.size - 1] == @lineup[..@humped] and latest_trip(next, trips) == @humped + 1
  prove every cut in @cuts { not cut.cars.has(next) } by { numbers_are_unique(@cars, next) }

  @pushed_to += @push_speed
  if @pushed_to < release_at { return }

  @cuts.push(Cut { cars: [@lineup[@humped]], line: :lead, nose: @pushed_to, speed: @push_speed })
  @humped += 1
  @pushed_to -= car_length
}

pub fn Yard.is_at_rest(self) -> Bool {
  claim result == is_still(@cuts)

  @cuts.all(cut => cut.is_at_rest())
}

// Whether nothing more can happen without a trim: every car is at rest, and either the last has
// been let go or the cars have backed up to the hump.
pub fn Yard.is_over(self) -> Bool {
  claim result == has_ended(self)

  not @can_push() and @is_at_rest()
}

// A track's cars from its engine back, ignoring gaps. A car is on the track that its cut's front
// is.
pub spec fn row_on(cuts: [Cut], track: Track) -> [Car] {
  claim if every cut in cuts { cut.line != track.line } { result.size == 0 }

  last = cuts.last() else return []
  ahead = row_on(cuts[..cuts.size - 1], track)
  if last.line == track.line { ahead + last.cars } else { ahead }
}

// Returns the cars that a trim would leave on the track, and those that it would pull.
pub fn Yard.plan_trim(self, track: Track) -> (List<Car>, List<Car>) {
  claim result.0 + result.1 == row_on(@cuts, track)
  claim every car in result.0 { car.train == track }
  claim result.1.size == 0 or result.1[0].train != track

  var row = List<Car>()
  for cut in @cuts {
    if cut.line == track.line { row.extend(cut.cars) }
  }

  pulled = row.split_off(row.find_where(car => car.train != track) else row.size)
  (row, pulled)
}

// Shoves the track's cars home, and sends the first stray and all behind it back to the hump.
pub fn Yard.trim(edit self, track: Track) {
  proved require is_still(@cuts)
  spec row = row_on(old @cuts, track)
  spec kept_count = row.find_where(car => car.train != track) else row.size

  // Only the track's own cars are left on it, all coupled to their engine.
  claim every cut in @cuts {
    cut.line != track.line
      or (cut.nose == track_end and every car in cut.cars { car.train == track })
  }

  // They're the ones before the first stray. The rest join the waiting cars, front one first.
  claim row_on(@cuts, track) == row[..kept_count]
  claim @lineup == old @lineup + row[kept_count..]

  // No other track is touched, and nothing breaks.
  claim @cuts.filter(cut => cut.line != track.line)
    == (old @cuts).filter(cut => cut.line != track.line)
  claim every new in (old @contacts).size..@contacts.size { @contacts[new].closing_speed == 0 }
  claim identical(self, Yard {
    ..old self,
    cuts: @cuts,
    lineup: @lineup,
    contacts: @contacts,
    trims_used: old @trims_used + 1,
  })

  (kept, pulled) = @plan_trim(track)
  spec trips = @lineup[..@humped]
  prove kept == row[..kept_count] and pulled == row[kept_count..]
  prove @cuts[..@cuts.size] == @cuts
  proof row_fits_its_track(self, track, @cuts.size)
  proof first_cars_are_in_order(row, kept_count, trips)
  prove every cut in @cuts { cut.line is :a | :b | :c | :d } by { rests_only_on_the_level(cut) }
  prove every car: Car {
    @cuts.sum(cut => cut.cars.count(each => each == car))
      == kept.count(each => each == car)
        + pulled.count(each => each == car)
        + @cuts
          .filter(cut => cut.line != track.line)
          .sum(cut => cut.cars.count(each => each == car))
  } by {
    each_car_is_on_the_track_or_off_it(@cuts, track, car)
  }

  // The engine first closes every gap, which is the one contact of the car behind that gap.
  for at, cut in @cuts {
    invariant (old @contacts).is_prefix_of(@contacts)
    invariant every new in (old @contacts).size..@contacts.size {
      @contacts[new].closing_speed == 0
    }

    invariant every car: Car {
      @contacts.count(contact => contact.car == car)
        == (old @contacts).count(contact => contact.car == car) + @cuts[..at].count(
          each => each.line == track.line and each.cars[0] == car and each.nose != track_end
        )
    }

    if cut.line == track.line and not cut.is_home() { @contacts.push(contact_of(cut, 0)) }
  }

  @cuts.retain(cut => cut.line != track.line)
  spec others = @cuts
  proof other_cuts_keep_their_places(old @cuts, track, trips)
  prove every cut in others {
    not leads_to(cut.line, track.line) and not leads_to(track.line, cut.line)
  }

  prove row_on(others, track).size == 0 and others.filter(cut => cut.line != track.line) == others
  prove every car: Car {
    @contacts.count(contact => contact.car == car)
        + others.count(cut => cut.cars[0] == car and cut.nose != track_end)
      == trips.count(each => each == car)
  } by {
    each_leader_is_on_the_track_or_off_it(old @cuts, track, car)
  }

  if not kept.is_empty() {
    @cuts.push(Cut { cars: kept, line: track.line, nose: track_end, speed: 0 })
  }

  @lineup.extend(pulled)
  prove @lineup[..@humped] == trips and @lineup[@humped..] == old @lineup[@humped..] + pulled
  @trims_used += 1
}

// A car counts each time that it's pulled.
pub fn Yard.cars_pulled(self) -> Size { @lineup.size - @cars.size }
