// How each car will arrive if it isn't braked any more, which is what the player steers by.
import ./contact { walking_pace }
import ./cut { Speed }
import ./layout { Junction, leads_to }
import ./yard { Yard, work_left }

// `gentle` has the greatest difference in speed at any contact that's to come. `hard` has the most
// that the car itself will be doing at one, which tells the player how much there is to brake off.
// The two only differ when it runs into a car that's still rolling.
//
// `close` takes the place of `gentle` if the car has yet to miss its turn, but will, since a car
// ahead will keep the switch from moving.
pub type Arrival = short | close | gentle(Speed) | hard(Speed)

// There's one for each of the yard's cuts, which is none if it's at rest.
pub fn arrivals(yard: Yard) -> List<Arrival?> {
  // Every frame waits for this.
  claim terminates

  List.filled_by(yard.cuts.size, at => if yard.cuts[at].is_at_rest() {
    none
  } else {
    some(arrival(copy yard, at))
  })
}

// Rolls a copy of the yard until this cut stops, along with any that it joins on the way. The cuts
// behind it are left out, since the player has yet to brake those.
fn arrival(take yard: Yard, start: Size) -> Arrival {
  claim terminates

  car = yard.cuts[start].cars[0]
  is_on_course = leads_to(yard.cuts[start].line, car.train.line)
  var at = start, hardest: Speed = 0, fastest: Speed = 0
  while not yard.cuts[at].is_at_rest() {
    decreases work_left(yard)

    (leader, known) = (yard.cuts[at].cars[0], yard.contacts.size)
    speed = yard.cuts[at].next_speed(yard.brakes)
    set_switches(edit yard)
    at = yard.rehearse(at)
    contact = yard.contacts[known..].first_where(each => each.car == leader) else continue
    hardest = max(hardest, contact.closing_speed)
    fastest = max(fastest, speed)
  }

  if hardest > walking_pace { return :hard(fastest) }
  if not yard.cuts[at].is_home() { return :short }
  if is_on_course and yard.cuts[at].line != car.train.line { :close } else { :gentle(hardest) }
}

// The player is supposed to throw each switch for the next car, as soon as it's free.
fn set_switches(edit yard: Yard) {
  claim yard.cuts == (old yard).cuts and work_left(yard) == work_left(old yard)

  for junction in Junction.all {
    next = yard.cuts.first_where(cut => cut.line == junction.approach) else continue
    own = next.cars[0].train.line
    is_set = leads_to(junction.exit(yard.switches.side(junction)), own)
    if leads_to(junction.approach, own) and not is_set { _ = yard.throw(junction) }
  }
}
