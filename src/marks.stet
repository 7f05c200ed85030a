// Finds room for the tags and crosses that share a row of the picture.
import extra/tui { Run }
import ./layout { car_length, cell }

const car_width = car_length / cell

// The tag of a car that's rolling matters most, and a cross least.
pub type Kind = forecast | stuck | cross

// `car` is the first column of the mark's own car. `usual` is where the mark begins if it has room.
pub data Mark { kind: Kind, run: Run, car: Int, usual: Int }

pub data Placed { mark: Mark, column: Int }

fn Mark.width(self) -> Size { @run.text.char_count() }

// The first column after the mark.
pub fn Placed.end(self) -> Int { @column + @mark.width() }

// The marks are listed from left to right, with a cross after its own car's tag, and they keep that
// order. `cars` has the first column of each car that's in the marks' own row, as on a slope.
pub fn arrange(marks: [Mark], cars: [Int]) -> List<Placed> {
  claim is_legible(result, cars)

  var plan = Plan { marks, cars, choices: List.filled(marks.size, Choice.left_out) }
  ranked = List.filled_by(marks.size, at => at).sorted_by(at => (Int(marks[at].kind), at))

  // Tags get room first, even if that takes it from a cross.
  for at in ranked {
    if marks[at].kind != :cross { _ = plan.choose(at, :anywhere) }
  }

  // A cross is left out before its own car's tag is.
  wanted = ranked.filter(
    at => at == 0 or marks[at - 1].car != marks[at].car or plan.choices[at - 1] != :left_out
  )

  // What nothing crowds stays put, and the other crosses get the room that's left.
  for at in wanted {
    if not is_crowded(marks, at) { _ = plan.choose(at, :column(marks[at].usual)) }
  }

  for at in wanted {
    if plan.choices[at] is :left_out { _ = plan.choose(at, :anywhere) }
  }

  // Each of the rest moves no farther than it has to.
  for at in wanted {
    if plan.choices[at] != :anywhere { continue }
    for column in marks[at].columns(cars).sorted_by(each => (each - marks[at].usual).abs()) {
      if plan.choose(at, :column(column)) { break }
    }
  }

  plan.placed
}

// There's a space between any two marks, and each is in a place that's allowed.
spec fn is_legible(row: [Placed], cars: [Int]) -> Bool {
  (every right in 0..row.size {
    every left in 0..right {
      row[left].column + row[left].mark.run.text.char_count() < row[right].column
    }
  }) and every each in row { may_begin_at(each.mark, each.column, cars) }
}

// The mark is where it usually is or has a column in common with its own car, and it's clear of the
// cars in its row.
spec fn may_begin_at(mark: Mark, column: Int, cars: [Int]) -> Bool {
  (column == mark.usual or meets_car(mark, column, mark.car))
    and every car in cars { not meets_car(mark, column, car) }
}

spec fn meets_car(mark: Mark, column: Int, car: Int) -> Bool {
  column <= car + 3 and column + mark.run.text.char_count() - 1 >= car
}

// Whether the mark would touch another, if both were where they usually are.
fn is_crowded(marks: [Mark], at: Size) -> Bool {
  own = marks[at]
  marks[..at].any(left => left.usual + left.width() >= own.usual)
    or marks[at + 1..].any(right => own.usual + own.width() >= right.usual)
}

// The columns that the mark may begin at, from left to right.
fn Mark.columns(self, cars: [Int]) -> List<Int> {
  claim every column in result { may_begin_at(self, column, cars) }

  var columns = List<Int>()
  for column in @car - @width()..=max(@usual, @car + car_width) {
    is_near = column == @usual or @overlaps(column, @car)
    if is_near and not cars.any(car => @overlaps(column, car)) { columns.push(column) }
  }

  columns
}

fn Mark.overlaps(self, column: Int, car: Int) -> Bool { car - @width() < column < car + car_width }

type Choice = left_out | anywhere | column(Int)

// What has been decided so far for each mark, and one arrangement that meets all of that.
type Plan { marks: [Mark], cars: [Int], choices: List<Choice>, placed: List<Placed> = [] }
  claim is_legible(@placed, @cars)

// Returns false, and does nothing, if there's no room for this along with the earlier choices.
fn Plan.choose(edit self, at: Size, choice: Choice) -> Bool {
  var choices = @choices
  choices[at] = choice
  @placed = pack(@marks, choices, @cars) else return false
  @choices = choices
  true
}

// Puts each mark as far left as it can go, so if this finds no room, there is none.
fn pack(marks: [Mark], choices: [Choice], cars: [Int]) -> List<Placed>? {
  claim if result is some(row) { is_legible(row, cars) }

  var row = List<Placed>()
  for at, mark in marks {
    if choices[at] is :left_out { continue }
    column = try mark.columns(cars).first_where(each => {
      is_chosen = choices[at] is :anywhere or choices[at] == :column(each)
      is_chosen and row.all(left => left.end() < each)
    })

    row.push(Placed { mark, column })
  }

  row
}
