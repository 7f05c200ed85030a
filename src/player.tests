// A careful player for tests, who only goes by what the screen shows.
import ./cut { is_in_brake, mph }
import ./forecast
import ./layout { Junction, leads_to }
import ./yard { Yard }

pub type Move = throw(Junction) | squeeze(Junction)

// The player presses at most one key in this many ticks, which is four keys a second.
pub const ticks_per_key = 5

pub fn next_move(yard: Yard) -> Move? {
  if Junction.all.first_where(junction => should_throw(yard, junction)) is some(junction) {
    return :throw(junction)
  }

  // The last brakes come first, since the cars in them have no other chance.
  for junction in reverse Junction.all {
    if should_squeeze(yard, junction) { return :squeeze(junction) }
  }

  none
}

pub fn make(edit yard: Yard, move: Move) {
  match move {
    :throw(junction) => _ = yard.throw(junction)
    :squeeze(junction) => yard.squeeze(junction)
  }
}

fn should_throw(yard: Yard, junction: Junction) -> Bool {
  next = yard.cuts.first_where(cut => cut.line == junction.approach) else return false
  exit = junction.exit(yard.switches.side(junction))
  not yard.is_locked(junction) and not leads_to(exit, next.cars[0].train.line)
}

fn should_squeeze(yard: Yard, junction: Junction) -> Bool {
  at = yard.cuts.find_where(cut => is_in_brake(cut.line, cut.nose, junction)) else return false

  // Braking early lets the next car catch up. So wait until half of the car is in the brake, and
  // leave to the second brake what it can manage.
  if yard.cuts[at].nose < junction.brake_at + layout.car_length / 2 { return false }
  forecast.arrivals(yard)[at] is some(:hard(speed)) and (junction != :first or speed > 6 * mph)
}
