import ./careless { CarelessPlayer, Habits, Rate }
import ./cut { Car }
import ./desk { Desk }
import ./forecast
import ./game { Game }
import ./grid { car_cell, columns, rows }
import ./layout { Junction, Side, Switches, Track }
import ./picture { Picture }
import ./rolling_stock
import ./signs
import ./trim { Engine }
import ./yard { Waybill, Yard }

// A spill of broken crates, as it's read from a picture.
data Seen { column: Int, row: Int, crates: Int }

fn Seen.end(self) -> Int { @column + "*{@crates}".size }

// Every star has to have a number.
fn spills_in(cells: [List<Char>]) -> List<Seen> {
  var seen = List<Seen>()
  for row, chars in cells {
    for column, char in chars {
      if char != '*' { continue }
      rest = chars[column + 1..]
      digits = rest[..rest.find_where(each => not each.is_digit()) else rest.size]
      crates = digits.map(each => "{each}").join("").to_int() else panic("a spill has no number")
      seen.push(Seen { column, row, crates })
    }
  }

  seen
}

// The picture of a yard that has no cars.
fn empty_yard(switches: Switches) -> Frame {
  var yard = Yard.new([], 100)
  for junction in Junction.all {
    if switches.side(junction) is :down { expect yard.throw(junction) }
  }

  Picture.new(yard, :idle).draw()
}

// A crash at this column of the route to a track.
fn crash_at(track: Track, column: Int, crates: Int) -> Contact {
  route = Switches {
    first: if track is :a | :b { :up } else { :down },
    upper: if track is :a { :up } else { :down },
    lower: if track is :c { :up } else { :down },
  }

  Contact {
    car: Car { number: 1, train: track, weight: :light },
    closing_speed: 4000 + 1000 * crates,
    line: route.follow(:lead, column * cell),
    position: column * cell,
  }
}

// For a picture that has no cars in the yard.
fn draw_crashes(edit frame: Frame, contacts: [Contact]) {
  draw(edit frame, arrange(contacts, frame, []))
}

// Draws the spills of these crashes on the picture, and reads them back. They have to add up, and
// be all that has changed.
fn check_spills(take frame: Frame, contacts: [Contact]) -> List<Seen> {
  bare = cells_of(frame)
  draw_crashes(edit frame, contacts)
  var cells = cells_of(frame)
  seen = spills_in(cells)
  expect seen.sum(spill => spill.crates) == contacts.sum(contact => contact.crates())
  for spill in seen {
    for column in spill.column..spill.end() { cells[spill.row][column] = ' ' }
  }

  expect cells == bare
  seen
}

// Reads back a whole picture. It has just those spills of an empty yard that nothing is in the way
// of, and the tags and crosses that it would have with no spills. Returns how many are left out.
fn check_spills_among_cars(yard: Yard, engine: Engine) -> Int {
  cells = cells_of(Picture.new(yard, engine).draw())
  var frame = Frame.new((columns, rows))
  picture.draw_cuts(edit frame, yard.cuts, signs.arrange(yard.cuts, forecast.arrivals(yard)))
  var tags = cells_of(frame), covered = Set<(Int, Int)>()
  for cut in yard.cuts {
    for place in 0..cut.cars.size {
      (column, row) = car_cell(cut.line, cut.nose_of(place))
      for at in column..column + 4 {
        covered.add((at, row))
        tags[row][at] = ' '
      }
    }
  }

  for row, chars in cells {
    for at, char in chars {
      if char == '▟' {
        covered.extend(List.filled_by(rolling_stock.trim_engine_width, each => (at + each, row)))
      }

      expect tags[row][at] == ' ' or tags[row][at] == char
    }
  }

  var shown = List<Seen>(), left_out = 0
  for spill in check_spills(empty_yard(yard.switches), yard.contacts) {
    own = List.filled_by(spill.end() - spill.column, each => spill.column + each)
    is_clear = tags[spill.row][spill.column - 1..spill.end() + 1].all(char => char == ' ')
    if is_clear and not own.any(at => covered.has((at, spill.row))) {
      shown.push(spill)
    } else {
      expect own.all(
        at => covered.has((at, spill.row)) or cells[spill.row][at] == tags[spill.row][at]
      )
      left_out += 1
    }
  }

  expect spills_in(cells) == shown
  left_out
}

// Returns how many times a spill was left out of a picture.
fn check_careless_night(seed: u64, throws: Rate, squeezes: Rate, period: Size) -> Int {
  habits = Habits { throws, squeezes, calls: :throughout_a_last_call }
  var game = Game.new(:night, seed), careless = CarelessPlayer.new(seed, habits), left_out = 0
  while not game.is_over() {
    careless.play_tick(edit game, may_brake: game.yard.humped < game.yard.cars.size)
    if careless.one_in(period) { left_out += check_spills_among_cars(game.yard, game.engine) }
  }

  left_out
}

type Column = Int where 10 <= it <= 72
type Offset = Int where 0 <= it <= 8
type Crates = Int where 1 <= it <= 12
data Crash { track: Track, offset: Offset, crates: Crates }

// A crash can't be staged at every spot, so the spill is drawn on the picture of an empty yard.
test "a crash anywhere has its spill close by, which covers nothing" {
  var yard = Yard.new([], 100)
  if each(false, true) {
    for junction in Junction.all { expect yard.throw(junction) }
  }

  line = each(Track.all).line

  // A spill may reach a column farther to the right for each extra digit. One of three digits
  // is too wide for the wedge of a switch, and there it goes below the other branch.
  (crashes, reach, max_rows) = each((1, 0, 3), (4, 1, 3), (40, 2, 5))
  bare = cells_of(Picture.new(yard, :idle).draw())
  for column in 10..=72 {
    car = Car { number: 1, train: :a, weight: :light }
    var frame = Picture.new(yard, :idle).draw()
    crash = Contact { car, closing_speed: 7000, line, position: column * cell }
    draw_crashes(edit frame, List.filled(crashes, crash))

    var added = ""
    for row, chars in cells_of(frame) {
      for at, char in chars {
        if char == bare[row][at] { continue }
        expect bare[row][at] == ' '
        expect column - 4 <= at < column + reach

        // This is from the crash itself, since a track slopes away from the ends of a long spill.
        expect (row - row_at(line, at.clamp(column - 2, column - 1))).abs() <= max_rows
        added.push_char(char)
      }
    }

    expect added == "*{3 * crashes}"
  }
}

test "spills that would cover each other are added up, and others stay apart" {
  car = Car { number: 1, train: :a, weight: :light }
  crashes = [72, 68, 72, 60, 59, 50, 48, 50].map(column => Contact {
    car,
    closing_speed: 9000,
    line: :a,
    position: column * cell,
  })

  yard = Yard.new([Waybill { train: :a, weight: :light }], 100)
  var frame = Picture.new(yard, :idle).draw()
  draw_crashes(edit frame, crashes)
  expect frame.text().lines()[3].words().filter(word => word.starts_with("*"))
    == ["*15", "*10", "*5", "*10"]
}

test "the spills of any two crashes by a switch add up, whichever tracks they were on the way to" {
  side = each(Side.all)
  frame = empty_yard(Switches { first: side, upper: side, lower: side })
  (first, second, switch) =
    each((Track.a, Track.c, 22), (Track.a, Track.b, 37), (Track.c, Track.d, 37))
  crates = each(5, 12)
  for one in switch - 2..switch + 8 {
    for other in switch - 2..switch + 8 {
      _ = check_spills(frame, [crash_at(first, one, crates), crash_at(second, other, 4)])
    }
  }
}

// The same crashes are tried by each switch, and at one other place.
test "the spills add up to the crates broken, in any heap of crashes" (
  switches: Switches,
  crashes: List<Crash>,
  elsewhere: Column,
) {
  for start in [20, 35, elsewhere] {
    contacts = crashes.map(each => crash_at(each.track, min(start + each.offset, 72), each.crates))
    _ = check_spills(empty_yard(switches), contacts)
  }
}

test "each spill is whole or left out on careless night shifts, and no tag gives way to one" {
  (seed, throws, squeezes) = each((7, 0, 0), (7, 2, 15), (8, 5, 30), (9, 1, 40))
  expect check_careless_night(u64(seed), throws, squeezes, period: 20) > 0
}

test "each spill is whole or left out, whatever is pressed on a night shift" (
  seed: u64,
  throws: Rate,
  squeezes: Rate,
) {
  _ = check_careless_night(seed, throws, squeezes, period: 200)
}

test "a crash on the way to Cedar is added to the spill of one on the way to Alder" {
  var desk = Desk.playing(:night, 7)
  desk.skip_to_the_end()
  _ = desk.screen()
  desk.press("a")
  desk.wait(3s)
  desk.press("3")
  desk.skip_to_the_end()
  expect desk.screen().contains("Last call") and desk.screen().contains("Crates broken 132")
  expect desk.spills().sum() == 132
  expect desk.screen().lines()[10..13].any(row => row.contains("*9"))
}

test "a spill moves out of the way of a switch that's thrown, and back again" {
  var desk = Desk.playing(:night, 7)
  desk.skip_to_the_end()
  _ = desk.screen()
  desk.press("a")
  desk.wait(3s)
  brake_row = 10
  expect desk.screen().lines()[brake_row].contains("j brake")
  column = desk.screen().lines()[brake_row].cut_text("*5").0.char_count()
  for (keys, row, other_row) in [
    ("", brake_row, brake_row + 1),
    ("s", brake_row + 1, brake_row),
    ("s", brake_row, brake_row + 1),
  ] {
    desk.press(keys)
    expect desk.cells()[row][column..column + 2] == ['*', '5']
    expect desk.cells()[other_row][column] != '*' and desk.spills().sum() == 65
  }
}

test "a spill is left out while a tag, a car or a cross is in its way" {
  var desk = Desk.playing(:day, 1)
  desk.press("4")
  desk.wait(23s)
  desk.tap("j", 8)
  var now = 25s
  for (time, shown) in [
    (31_900ms, "  2.9✓"),
    (32_200ms, "*2\u{2572}2.9✓"),
    (32_500ms, "[A=]2.9✓"),
    (32_800ms, "  ✗  2.9✓"),
    (33s, "*2 ✗  2.9✓"),
    (34s, "*2\u{2572}   ✗  2.9✓"),
  ] {
    desk.wait(time - now)
    now = time
    expect desk.screen().lines()[12].starts_with(" Next over the hump    {shown}")
  }
}
