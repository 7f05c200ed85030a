// How each car will arrive if it isn't braked any more, which is what the player steers by.
import ./contact { walking_pace }
import ./cut { Brakes, Cut, Speed }
import ./layout { Line, leads_to, track_end }
import ./yard { Yard }

pub type Arrival = short | gentle(Speed) | hard(Speed)

// There's one for each of the yard's cuts, which is none if it's at rest.
//
// This supposes that each cut goes to its first car's train if it still can, and that the cuts
// ahead of it have stopped by the time it gets there.
pub fn arrivals(yard: Yard) -> List<Arrival?> {
  var clear_until = Map<Line, Int>(), all = List<Arrival?>()
  for cut in yard.cuts {
    line = likely_track(yard, cut)
    edit clear = clear_until.get_or_insert(line, track_end)
    last = coast(cut, line, yard.brakes, clear)
    all.push(if cut.is_at_rest() { none } else { arrival(last, clear) })
    clear = last.tail()
  }

  all
}

fn likely_track(yard: Yard, cut: Cut) -> Line {
  own = cut.cars[0].train.line
  if leads_to(cut.line, own) { own } else { yard.switches.follow(cut.line, track_end) }
}

// Rolls a cut by itself along `line`, until it stops or reaches `clear`.
fn coast(start: Cut, line: Line, brakes_at_start: Brakes, clear: Int) -> Cut {
  var cut = Cut { ..start, line }, brakes = copy brakes_at_start
  while cut.nose < clear and not cut.is_at_rest() {
    cut.speed = cut.next_speed(brakes)
    cut.nose = min(cut.nose + cut.speed, clear)
    brakes.advance()
  }

  cut
}

fn arrival(last: Cut, clear: Int) -> Arrival {
  if last.nose < clear { return :short }
  if last.speed <= walking_pace { :gentle(last.speed) } else { :hard(last.speed) }
}
