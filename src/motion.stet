// What one tick does to the cars, in the words that the yard's claims use. None of this is run.
import ./contact { Contact }
import ./cut { Brakes, Car, Cut, free_speed, shared_speed }
import ./layout { Switches, car_length, track_end }

// All of `before`'s cars are in `after`, from `place` on, still together and in the same order.
// They have taken each switch the way that it's set. They've gone forward by their speed, or by
// less if they met something.
pub spec fn has_rolled_into(
  before: Cut,
  after: Cut,
  place: Int,
  switches: Switches,
  brakes: Brakes,
) -> Bool {
  distance = after.nose - place * car_length - before.nose
  0 <= place <= after.cars.size - before.cars.size
    and after.cars[place..place + before.cars.size] == before.cars
    and after.line == switches.follow(before.line, after.nose)
    and 0 <= distance <= free_speed(before, brakes)
    and (distance == free_speed(before, brakes) or place > 0 or after.nose == track_end)
}

// How fast a row of coupled cars is going, short of the engine, once these cuts have rolled. The
// row is usually one of the cuts, but it's several if they've coupled in this same tick.
pub spec fn row_speed(row: [Car], cuts: [Cut], brakes: Brakes) -> Int {
  last = cuts.last() else return 0
  earlier = cuts[..cuts.size - 1]
  if row.last() != last.cars.last() { return row_speed(row, earlier, brakes) }
  if row.size <= last.cars.size { return free_speed(last, brakes) }

  front = row[..row.size - last.cars.size]
  shared_speed(front, row_speed(front, earlier, brakes), last.cars, free_speed(last, brakes))
}

// `contact` is what happened as `before` joined `after` at `place`, with the `earlier` cuts ahead
// of it. It's charged to the car that came from behind, and has the difference in their speeds.
pub spec fn is_true_contact(
  contact: Contact,
  earlier: [Cut],
  before: Cut,
  after: Cut,
  place: Int,
  brakes: Brakes,
) -> Bool {
  if not (0 <= place <= after.cars.size) { return false }
  speed_ahead = if after.nose == track_end {
    0
  } else {
    row_speed(after.cars[..place], earlier, brakes)
  }

  contact.car == before.cars[0]
    and contact.closing_speed == (free_speed(before, brakes) - speed_ahead).abs()
}

// This falls whenever a cut moves, stops or joins another. Distance counts double, so that it also
// falls when a cut starts to move.
pub spec fn rolling_left(cuts: [Cut]) -> Int {
  cuts.sum(cut => 2 * (track_end - cut.nose) + if cut.speed > 0 { 1 } else { 0 })
}
