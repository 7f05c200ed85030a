// Finds room for the signs, which are tags and crosses, that share a row of the picture.
import extra/tui { Run }
import ./layout { car_length, cell }

const car_width = car_length / cell

// The tag of a car that's rolling matters most, and a cross least.
pub type Kind = forecast | stuck | cross

// `car` is the first column of the sign's own car. `usual` is where the sign begins if it has room.
pub data Sign { kind: Kind, run: Run, car: Int, usual: Int }

pub data Placed { sign: Sign, column: Int }

fn Sign.width(self) -> Size { @run.text.char_count() }

// The first column after the sign.
pub fn Placed.end(self) -> Int { @column + @sign.width() }

// The signs are listed from left to right, with a cross after its own car's tag, and they keep that
// order. `cars` has the first column of each car that's in the signs' own row, as on a slope.
pub fn arrange(signs: [Sign], cars: [Int]) -> List<Placed> {
  claim is_legible(result, cars)

  var plan = Plan { signs, cars, choices: List.filled(signs.size, Choice.left_out) }
  ranked = List.filled_by(signs.size, at => at).sorted_by(at => (Int(signs[at].kind), at))

  // Tags get room first, even if that takes it from a cross.
  for at in ranked {
    if signs[at].kind != :cross { _ = plan.choose(at, :anywhere) }
  }

  // A cross is left out before its own car's tag is.
  wanted = ranked.filter(
    at => at == 0 or signs[at - 1].car != signs[at].car or plan.choices[at - 1] != :left_out
  )

  // What nothing crowds stays put, and the other crosses get the room that's left.
  for at in wanted {
    if not is_crowded(signs, at) { _ = plan.choose(at, :column(signs[at].usual)) }
  }

  for at in wanted {
    if plan.choices[at] is :left_out { _ = plan.choose(at, :anywhere) }
  }

  // Each of the rest moves no farther than it has to.
  for at in wanted {
    if plan.choices[at] != :anywhere { continue }
    for column in signs[at].columns(cars).sorted_by(each => (each - signs[at].usual).abs()) {
      if plan.choose(at, :column(column)) { break }
    }
  }

  plan.placed
}

// There's a space between any two signs, and each is in a place that's allowed.
spec fn is_legible(row: [Placed], cars: [Int]) -> Bool {
  (every right in 0..row.size {
    every left in 0..right {
      row[left].column + row[left].sign.run.text.char_count() < row[right].column
    }
  }) and every each in row { may_begin_at(each.sign, each.column, cars) }
}

// The sign is where it usually is or has a column in common with its own car, and it's clear of the
// cars in its row.
spec fn may_begin_at(sign: Sign, column: Int, cars: [Int]) -> Bool {
  (column == sign.usual or meets_car(sign, column, sign.car))
    and every car in cars { not meets_car(sign, column, car) }
}

spec fn meets_car(sign: Sign, column: Int, car: Int) -> Bool {
  column <= car + 3 and column + sign.run.text.char_count() - 1 >= car
}

// Whether the sign would touch another, if both were where they usually are.
fn is_crowded(signs: [Sign], at: Size) -> Bool {
  own = signs[at]
  signs[..at].any(left => left.usual + left.width() >= own.usual)
    or signs[at + 1..].any(right => own.usual + own.width() >= right.usual)
}

// The columns that the sign may begin at, from left to right.
fn Sign.columns(self, cars: [Int]) -> List<Int> {
  claim every column in result { may_begin_at(self, column, cars) }

  var columns = List<Int>()
  for column in @car - @width()..=max(@usual, @car + car_width) {
    is_near = column == @usual or @overlaps(column, @car)
    if is_near and not cars.any(car => @overlaps(column, car)) { columns.push(column) }
  }

  columns
}

fn Sign.overlaps(self, column: Int, car: Int) -> Bool { car - @width() < column < car + car_width }

type Choice = left_out | anywhere | column(Int)

// What has been decided so far for each sign, and one arrangement that meets all of that.
type Plan { signs: [Sign], cars: [Int], choices: List<Choice>, placed: List<Placed> = [] }
  claim is_legible(@placed, @cars)

// Returns false, and does nothing, if there's no room for this along with the earlier choices.
fn Plan.choose(edit self, at: Size, choice: Choice) -> Bool {
  var choices = @choices
  choices[at] = choice
  @placed = pack(@signs, choices, @cars) else return false
  @choices = choices
  true
}

// Puts each sign as far left as it can go, so if this finds no room, there is none.
fn pack(signs: [Sign], choices: [Choice], cars: [Int]) -> List<Placed>? {
  claim if result is some(row) { is_legible(row, cars) }

  var row = List<Placed>()
  for at, sign in signs {
    if choices[at] is :left_out { continue }
    column = try sign.columns(cars).first_where(each => {
      is_chosen = choices[at] is :anywhere or choices[at] == :column(each)
      is_chosen and row.all(left => left.end() < each)
    })

    row.push(Placed { sign, column })
  }

  row
}
