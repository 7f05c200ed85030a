// What happens to the cargo when a car runs into something.
import ./cut { Car, Speed, mph }
import ./layout { Line }

pub const walking_pace = 4 * mph

// `car` ran into the car or the engine ahead of it, which was slower by `closing_speed`.
pub data Contact { car: Car, closing_speed: Speed, line: Line, position: Int }

// The rule below, for claims that add crates up.
pub spec fn crates_for(closing_speed: Int) -> Int { max(closing_speed - 3 * mph - 1, 0) / mph }

// One crate breaks for each mile an hour, or part of one, above a walking pace.
pub fn crates_broken(closing_speed: Speed) -> Int {
  claim result == crates_for(closing_speed)
  claim (result == 0) == (closing_speed <= 4 * mph)
  claim if result != 0 { (3 + result) * mph < closing_speed <= (4 + result) * mph }

  if closing_speed <= walking_pace { 0 } else { (closing_speed - walking_pace).ceil_div(mph) }
}

pub fn Contact.crates(self) -> Int { crates_broken(@closing_speed) }

// All that one car broke, on all of its trips.
pub data Damage { car: Car, crates: Int, hardest: Speed }

// Each car is listed once, in the order of its first crash.
pub fn damage_by_car(crashes: [Contact]) -> List<Damage> {
  claim is_damage_from(result, crashes)

  var listed = List<Damage>()
  for at, crash in crashes {
    invariant is_damage_from(listed, crashes[..at])

    if listed.find_where(each => each.car == crash.car) is some(known) {
      listed[known].crates += crash.crates()
      listed[known].hardest = max(listed[known].hardest, crash.closing_speed)
    } else {
      listed.push(Damage { car: crash.car, crates: crash.crates(), hardest: crash.closing_speed })
    }
  }

  listed
}

// Each car that crashed is listed once, with its total and its hardest hit, and no other is.
spec fn is_damage_from(listed: [Damage], crashes: [Contact]) -> Bool {
  (every crash in crashes {
    any each in listed {
      each.car == crash.car and crash.closing_speed <= each.hardest
    }
  })
    and (every each in listed {
      each.crates == crates_of(each.car, crashes) and any crash in crashes {
        crash.car == each.car and crash.closing_speed == each.hardest
      }
    })
    and (every later in 0..listed.size {
      every earlier in 0..later { listed[earlier].car != listed[later].car }
    })
    and listed.sum(each => each.crates) == crashes.sum(crash => crates_for(crash.closing_speed))
}

spec fn crates_of(car: Car, crashes: [Contact]) -> Int {
  crashes.sum(crash => if crash.car == car { crates_for(crash.closing_speed) } else { 0 })
}

// Coupling more gently never breaks more.
pub proof fn gentler_is_never_worse(gentler: Speed, harder: Speed) {
  claim if gentler <= harder { crates_broken(gentler) <= crates_broken(harder) }
}

expect [0, 4000, 4001, 5000, 5001, 9500].map(speed => crates_broken(speed)) == [0, 0, 1, 1, 2, 6]
