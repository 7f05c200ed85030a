// The plan of the yard. Cars roll from left to right, through two of the three junctions:
//
//                              ┌─ upper ─ brake ─ switch ─┬─ A
//                              │                          └─ B
//     hump ─ brake ─ switch ───┤
//                              │                          ┌─ C
//                              └─ lower ─ brake ─ switch ─┴─ D
//
// A position is a distance from the left edge, and means the same on every line.

// The distance that one column of the screen shows.
pub const cell = 32_000

pub const car_length = 4 * cell
pub const crest = 8 * cell
pub const hump_foot = 12 * cell
pub const brake_length = 7 * cell
pub const switch_length = 2 * cell

// The ground falls gently up to here, so that a car by itself can't come to rest on a switch.
pub const level_from = 42 * cell

// Where each track's engine stands, with its brakes on.
pub const track_end = 72 * cell

pub type Side = up | down

// A stretch of rail that begins at the hump or at a switch.
pub type Line = lead | upper | lower | a | b | c | d

// A sorting track, and the train that's made up on it.
pub table Track | line: Line | letter: Str | town: Str {
  a             | :a         | "A"         | "Alder"
  b             | :b         | "B"         | "Birch"
  c             | :c         | "C"         | "Cedar"
  d             | :d         | "D"         | "Dover"
}

// A brake, and the switch that comes after it.
pub table Junction | approach: Line | up: Line | down: Line | brake_at: Int | switch_at: Int {
  first            | :lead          | :upper   | :lower     | 13 * cell     | 22 * cell
  upper            | :upper         | :a       | :b         | 28 * cell     | 37 * cell
  lower            | :lower         | :c       | :d         | 28 * cell     | 37 * cell
}

// The plan again, for the claims: the turns that take a car from the hump onto each line.
pub spec fn turns_to(line: Line) -> [Side] {
  match line {
    :lead => []
    :upper => [:up]
    :lower => [:down]
    :a => [:up, :up]
    :b => [:up, :down]
    :c => [:down, :up]
    :d => [:down, :down]
  }
}

// The turns that a car has made when it comes to this junction.
pub spec fn turns_before(junction: Junction) -> [Side] {
  match junction {
    :first => []
    :upper => [:up]
    :lower => [:down]
  }
}

// The way that this switch has to point for a car to reach the track, if it's on the way there.
pub spec fn turn_toward(junction: Junction, track: Track) -> Side? {
  (made, needed) = (turns_before(junction), turns_to(track.line))
  if made.is_prefix_of(needed) { needed.get(made.size) } else { none }
}

pub proof fn tables_follow_the_plan(junction: Junction, track: Track, other: Track) {
  claim turns_to(junction.approach) == turns_before(junction)

  // Each track is two turns from the hump, and is nobody else's.
  claim turns_to(track.line).size == 2
  claim (track.line == other.line) == (track == other)
}

pub proof fn leads_to_follows_the_plan(from: Line, to: Line) {
  claim leads_to(from, to) == turns_to(from).is_prefix_of(turns_to(to))
}

pub fn Junction.exit(self, side: Side) -> Line {
  claim turns_to(result) == turns_before(self) + [side]

  if side is :up { @up } else { @down }
}

// Whether a car on `from` is on `to` already, or could still be switched there.
pub table leads_to(from: Line, to: Line) -> Bool {
  :lead  | _                  => true
  :upper | :upper or :a or :b => true
  :lower | :lower or :c or :d => true
  _      | _                  => from == to
}

// How each switch is set.
pub data Switches { first: Side = :up, upper: Side = :up, lower: Side = :up }

pub fn Switches.side(self, junction: Junction) -> Side {
  claim result == [@first, @upper, @lower][Int(junction)]

  match junction {
    :first => @first
    :upper => @upper
    :lower => @lower
  }
}

pub fn Switches.flip(edit self, junction: Junction) {
  other: Side = if @side(junction) is :up { :down } else { :up }
  match junction {
    :first => @first = other
    :upper => @upper = other
    :lower => @lower = other
  }
}

// Whether this switch is on the way to the track, and points away from it.
pub fn Switches.is_set_against(self, junction: Junction, track: Track) -> Bool {
  claim result == (turn_toward(junction, track) is some(side) and side != @side(junction))

  leads_to(junction.approach, track.line)
    and not leads_to(junction.exit(@side(junction)), track.line)
}

// The line that a car's nose is on once it has rolled from `line` to `position`.
pub fn Switches.follow(self, line: Line, position: Int) -> Line {
  // A car keeps to the turns that it has made, and takes each new switch the way that it's set.
  claim leads_to(line, result)
  claim every junction: Junction {
    if leads_to(line, junction.approach) and leads_to(junction.approach, result) {
      if position > junction.switch_at {
        leads_to(junction.exit(@side(junction)), result)
      } else {
        result == junction.approach
      }
    }
  }

  @cross(:lower, @cross(:upper, @cross(:first, line, position), position), position)
}

fn Switches.cross(self, junction: Junction, line: Line, position: Int) -> Line {
  has_reached = line == junction.approach and position > junction.switch_at
  if has_reached { junction.exit(@side(junction)) } else { line }
}
