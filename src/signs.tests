import ./careless { CarelessPlayer, Habits }
import ./cut { Car, tick }
import ./desk { Desk }
import ./game { Game }
import ./grid { cells_of, columns }
import ./layout { Line, Track, car_length, cell, leads_to }
import ./picture { Picture }

// Cars for these trains, of which the first begins at this column.
fn cut_at(line: Line, column: Int, trains: [Track]) -> Cut {
  cars = trains.map(train => Car { number: 1, train, weight: :medium })
  Cut { cars, line, nose: column * cell + car_length, speed: 0 }
}

// Draws cuts with the tags that are given, and nothing else. Returns the rows that aren't empty.
fn staged(from_column: Int, cuts: [Cut], arrivals: [Arrival?]) -> List<Text> {
  var frame = Frame.new((columns, rows))
  picture.draw_cuts(edit frame, cuts, arrange(cuts, arrivals))
  frame.text().lines().filter(row => not row.is_blank()).map(row => "{row[from_column..]}")
}

// Stands for the rails and labels that a tag may be drawn over.
const filler = '~'

// A tag or a cross as it would be drawn if its car were alone. `car` is that car's first column.
data Wanted { text: Text, row: Int, column: Int, car: Int }

// They're listed from left to right.
fn wanted_for(cuts: [Cut], arrivals: [Arrival?]) -> List<Wanted> {
  var wanted = List<Wanted>()
  for at, cut in cuts {
    for place, each in cut.cars {
      (car, row) = car_cell(cut.line, cut.nose_of(place))
      text = if place == 0 and not cut.is_home() { tag(arrivals[at]).text } else { "" }
      if text != "" { wanted.push(Wanted { text, row: row - 1, column: car, car }) }
      if leads_to(cut.line, each.train.line) { continue }
      wanted.push(Wanted { text: "✗", row: row - 1, column: car + text.char_count() + 1, car })
    }
  }

  wanted.sorted_by(each => each.car)
}

// Each stretch of writing in a row, with its first column.
fn words_in(chars: [Char]) -> List<(Int, Text)> {
  var words = List<(Int, Text)>()
  for at, char in chars {
    if char == ' ' or char == filler { continue }
    if at == 0 or chars[at - 1] == ' ' or chars[at - 1] == filler { words.push((at, "")) }
    words[words.size - 1].1.push_char(char)
  }

  words
}

fn expect_car(cells: [List<Char>], car: Car, line: Line, nose: Int) {
  (column, row) = car_cell(line, nose)
  expect cells[row][column..column + 4] == look.car(car).text.char_list()
}

// Reads the cuts back from a picture of them. Every car is whole, and all else is a whole tag or
// cross that's where it would be anyway, or above its own car. Returns how many of those there are.
fn check_cuts(cuts: [Cut], arrivals: [Arrival?]) -> Size {
  var frame = Frame.new((columns, rows)), shown = 0
  for row in 0..rows { frame.put(0, row, "{filler}".repeat(columns), look.plain) }
  picture.draw_cuts(edit frame, cuts, arrange(cuts, arrivals))

  var cells = cells_of(frame)
  for cut in cuts {
    for place, car in cut.cars {
      expect_car(cells, car, cut.line, cut.nose_of(place))
      (column, row) = car_cell(cut.line, cut.nose_of(place))
      for at in column..column + 4 { cells[row][at] = filler }
    }
  }

  all_wanted = wanted_for(cuts, arrivals)
  for row, chars in cells {
    wanted = all_wanted.filter(each => each.row == row)
    words = words_in(chars)
    var next = 0
    for at, (column, text) in words {
      end = column + text.char_count()
      found = wanted[next..].find_where(
        each => each.text == text
          and (column == each.column or (column < each.car + 4 and each.car < end))
      )
      next += 1 + (found else panic("{text} at column {column} is no car's, in\n{frame.text()}"))
      if words.get(at + 1)?.0 == end + 1 { expect chars[end] == ' ' }
    }

    // Leaving everything out would be tidy too, but the tag that matters most always has room.
    if wanted.first_where(each => each.text != "✗" and each.text != "stuck") is some(first) {
      expect words.any(((_, text)) => text == first.text)
    }

    shown += words.size
  }

  shown
}

type Gap = Int where 0 <= it <= 3
type Followers = List<Track> where it.size <= 2
type TagSpeed = Int where 0 <= it <= 12_000
type Tagged = short | close | stuck | gentle(TagSpeed) | hard(TagSpeed)

// A cut, and the number of empty columns behind it.
data Queued { leader: Track, followers: Followers, tagged: Tagged, gap: Gap }

// What's written above the car with this number, which has to lead its cut. That's enough to hold
// its own tag if that has moved a little, but not all of another car's.
fn Desk.tag_of(edit self, number: Int) -> Text {
  cut = @yard().cuts.first_where(each => each.cars[0].number == number) else panic("it leads none")
  column = (cut.nose - layout.car_length) / layout.cell
  car = look.car(cut.cars[0]).text.char_list()
  cells = @cells()
  row = cells.find_where(each => each[column..column + 4] == car) else panic("it's hidden")
  cells[row - 1][column - 2..column + 7].map(char => "{char}").join("")
}

// Car 1, for Dover, is braked so early that car 2, for Cedar, will catch up with it at x. This
// stops ten seconds into the shift.
fn Desk.with_car_2_too_close() -> Desk {
  var desk = Desk.playing(:night, 1)
  desk.press("4")
  desk.wait(7s)
  desk.tap("j", 5)
  desk.wait(1750ms)
  desk
}

test "a close tag has the color of a short one" {
  expect tag(:close) == Run { ..tag(:short), text: "close" }
}

test "a misrouted car by itself has its tag above it, and its cross after that" {
  shown = staged(50, [cut_at(:a, 50, [:b])], [:hard(5300)])
  expect shown[0] == "5.3! ✗"
  expect shown[1] == "[B=]"
}

test "a cross gives way to the tag of the car ahead" {
  shown = staged(50, [cut_at(:a, 55, [:b]), cut_at(:a, 50, [:c])], [:short, :hard(5300)])
  expect shown[0] == "5.3! short ✗"
  expect shown[1] == "[C=] [B=]"
}

test "the cross of a car that leads others gives way to a stuck car's tag" {
  shown = staged(42, [cut_at(:a, 56, [:b]), cut_at(:a, 50, [:c, :a, :d])], [none, :short])
  expect shown[0] == " ✗      short stuck ✗"
  expect shown[1] == "[D=][A=][C=]  [B=]"
}

test "the tags of two cars that are about to touch have a space between them" {
  shown = staged(50, [cut_at(:a, 54, [:a]), cut_at(:a, 50, [:a])], [:short, :hard(6600)])
  expect shown[0] == "6.6! short"
  expect shown[1] == "[A=][A=]"
}

test "a tag moves aside for a cross, if that leaves room for both" {
  shown = staged(50, [cut_at(:a, 55, [:a]), cut_at(:a, 50, [:b])], [:short, :hard(5300)])
  expect shown[0] == "5.3! ✗ short"
  expect shown[1] == "[B=] [A=]"
}

test "a cross is left out if a tag needs its place, even if nothing touched it before" {
  shown = staged(39, [cut_at(:a, 47, [:c]), cut_at(:a, 43, [:d, :c])], [none, :short])
  expect shown[0] == " ✗  short stuck"
  expect shown[1] == "[C=][D=][C=]"
}

test "on a slope, a tag moves out from behind the car ahead" {
  shown = staged(31, [cut_at(:a, 36, [:a]), cut_at(:a, 32, [:a])], [:hard(5300), :short])
  expect shown == ["     5.3!", "short[A=]", " [A=]"]
}

// The queue is drawn at every column of its route, so that it's tried on each of the slopes.
test "tags are whole and apart in any queue of cars" (track: Track, queue: List<Queued>) {
  arrivals: List<Arrival?> = queue.map(each => match each.tagged {
    :short => some(Arrival.short)
    :close => some(Arrival.close)
    :stuck => none
    :gentle(speed) => some(Arrival.gentle(speed))
    :hard(speed) => some(Arrival.hard(speed))
  })

  for front in 6..=68 {
    var cuts = List<Cut>(), column = front
    for each in queue {
      if column - 4 * each.followers.size < 6 { break }
      cuts.push(cut_at(track.line, column, [each.leader] + each.followers))
      column -= 4 * (1 + each.followers.size) + each.gap
    }

    _ = check_cuts(cuts, arrivals[..cuts.size])
  }
}

test "tags are whole and apart on careless night shifts, and hide no car on the hump" {
  (seed, squeezes) = each<(u64, Size)>((7, 15), (7, 30), (8, 45))
  var game = Game.new(:night, seed), shown = 0
  var careless = CarelessPlayer.new(seed, Habits { throws: 5, squeezes })
  while not game.yard.is_over() {
    careless.play_tick(edit game, may_brake: not game.yard.waiting().is_empty())
    if not careless.one_in(10) { continue }

    yard = game.yard
    shown += check_cuts(yard.cuts, forecast.arrivals(yard))
    if yard.waiting().first() is some(next) and yard.pushed_to >= car_length {
      expect_car(cells_of(Picture.new(yard, :idle).draw()), next, :lead, yard.pushed_to)
    }
  }

  expect shown > 1000
}

test "a car that's too close behind another for the switch to move is tagged as close" {
  var desk = Desk.with_car_2_too_close()
  expect desk.tag_of(1).contains("short")
  for _ in 0..=120 {
    expect desk.tag_of(2).contains("close")
    if desk.yard().is_locked(:lower) { desk.press("3") }
    desk.wait(tick)
  }

  desk.wait(200ms)
  expect desk.screen().contains("#2 missed the turn for Cedar.")
  expect desk.tag_of(2).contains("3.4✓ ✗")
}

test "one more tap saves a car that's tagged as close" {
  var desk = Desk.with_car_2_too_close()
  desk.wait(2s)
  expect desk.tag_of(2).contains("close")
  desk.tap("j", 1)
  expect desk.tag_of(2).contains("4.1!")

  desk.wait(2750ms)
  for _ in 0..60 {
    desk.press("3")
    desk.wait(tick)
  }

  desk.wait(2s)
  expect desk.yard().cuts[1].line == :c and desk.yard().cuts[1].cars[0].number == 2
}

test "a green tag doesn't allow for a hit from behind" {
  var desk = Desk.playing(:night, 8)
  desk.wait(7s)
  desk.tap("j", 4)
  while desk.yard().contacts.is_empty() {
    expect desk.tag_of(1).contains("3.4✓")
    desk.wait(tick)
  }

  expect desk.tag_of(1).contains("5.2!")
}
