// What happens to the cargo when a car runs into something.
import ./cut { Car, Speed, mph }
import ./layout { Line }

pub const walking_pace = 4 * mph

// `car` ran into the car or the engine ahead of it, which was slower by `closing_speed`.
pub data Contact { car: Car, closing_speed: Speed, line: Line, position: Int }

// The rule below, for claims that add crates up.
pub spec fn crates_for(closing_speed: Int) -> Int { max(closing_speed - 3 * mph - 1, 0) / mph }

// One crate breaks for each mile an hour, or part of one, above a walking pace.
pub fn crates_broken(closing_speed: Speed) -> Int {
  claim result == crates_for(closing_speed)
  claim (result == 0) == (closing_speed <= 4 * mph)
  claim if result != 0 { (3 + result) * mph < closing_speed <= (4 + result) * mph }

  if closing_speed <= walking_pace { 0 } else { (closing_speed - walking_pace).ceil_div(mph) }
}

pub fn Contact.crates(self) -> Int { crates_broken(@closing_speed) }

// Coupling more gently never breaks more.
pub proof fn gentler_is_never_worse(gentler: Speed, harder: Speed) {
  claim if gentler <= harder { crates_broken(gentler) <= crates_broken(harder) }
}

expect [0, 4000, 4001, 5000, 5001, 9500].map(speed => crates_broken(speed)) == [0, 0, 1, 1, 2, 6]
