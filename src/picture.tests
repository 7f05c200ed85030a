import ./cut { Weight }
import ./yard { Waybill }

fn one_car(train: Track, weight: Weight) -> Yard { Yard.new([Waybill { train, weight }], 100) }

fn Yard.roll_to(edit self, column: Int) {
  while not @cuts.any(cut => cut.nose >= column * cell) { @advance() }
}

fn text_at(yard: Yard, column: Int, row: Int, width: Int) -> Text {
  var text = ""
  for char in draw(yard).text().lines()[row].pad_end(200).char_list()[column..column + width] {
    text.push_char(char)
  }

  text
}

test "the next cars are listed with their weights and trains" {
  expect draw(one_car(:c, :heavy)).text().contains("[C≡] 70 t, Cedar")
}

test "a car is drawn on the track that the switches sent it to, which is marked as the live one" {
  (track, thrown, row) = each<(Track, List<Junction>, Int)>(
    (:a, [], 2),
    (:b, [:upper], 6),
    (:c, [:first], 10),
    (:d, [:first, :lower], 14),
  )
  var yard = one_car(track, :medium)
  for junction in thrown { expect yard.throw(junction) }
  yard.roll_to(72)
  expect text_at(yard, 67, row, 11) == "━[{track.letter}=] {track.town}"
  expect text_at(yard, 72, row + 1, 7) == "✓ ready"
  expect text_at(yard, 70, row + 1, 2) == "*3"
}

test "a switch shows which way it's set, and when a car locks it" {
  var yard = one_car(:a, :light)
  expect text_at(yard, 26, 8, 10) == "▲ s switch"
  expect yard.throw(:first)
  yard.roll_to(23)
  expect text_at(yard, 26, 8, 10) == "▼ s locked"
}

test "a car's tag follows its braking, from too fast to stuck" {
  var yard = one_car(:a, :light)
  yard.roll_to(31)
  expect text_at(yard, 27, 3, 4) == "5.4!"
  for expected in ["✓ ", "short"] {
    for _ in 0..2 {
      for _ in 0..5 { yard.advance() }
      yard.squeeze(:upper)
    }

    expect draw(yard).text().lines()[3].contains(expected) and draw(yard).text().contains("u BRAKE")
  }

  while not yard.is_over() { yard.advance() }
  expect draw(yard).text().contains("stuck")
}

test "a misrouted car is marked" {
  var yard = one_car(:d, :light)
  yard.roll_to(21)
  expect not draw(yard).text().contains("✗")
  yard.roll_to(23)
  expect draw(yard).text().contains("✗")
}

test "a train with a stray among its cars is marked" {
  var yard =
    Yard.new([Waybill { train: :b, weight: :heavy }, Waybill { train: :a, weight: :heavy }], 100)
  yard.roll_to(72)
  expect text_at(yard, 72, 3, 7) == "✗ mixed"
}

test "crates that break beside a brake don't hide its key" {
  var yard = Yard.new(List.filled(2, Waybill { train: :a, weight: :light }), 140)
  while yard.contacts.is_empty() {
    yard.squeeze(:upper)
    yard.advance()
  }

  while not yard.is_over() { yard.advance() }
  expect text_at(yard, 28, 5, 7) == "u brake"
  expect draw(yard).text().contains("*{yard.contacts[0].crates()}")
}

fn cells_of(frame: Frame) -> List<List<Char>> {
  frame.text().lines().map(row => row.pad_end(columns).char_list())
}

// A crash can't be staged at every spot, so the mark is drawn on the picture of an empty yard.
test "a crash anywhere is marked close by, and covers nothing" {
  var yard = Yard.new([], 100)
  if each(false, true) {
    for junction in Junction.all { expect yard.throw(junction) }
  }

  line = each(Track.all).line
  bare = cells_of(draw(yard))
  for column in 10..=72 {
    car = Car { number: 1, train: :a, weight: :light }
    var frame = draw(yard)
    draw_broken_crates(edit frame, [
      Contact { car, closing_speed: 7000, line, position: column * cell },
    ])

    var added = ""
    for row, chars in cells_of(frame) {
      for at, char in chars {
        if char == bare[row][at] { continue }
        expect bare[row][at] == ' '
        expect column - 4 <= at < column and (row - row_at(line, at)).abs() <= 3
        added.push_char(char)
      }
    }

    expect added == "*3"
  }
}

// Cars for these trains, of which the first begins at this column.
fn cut_at(line: Line, column: Int, trains: [Track]) -> Cut {
  cars = trains.map(train => Car { number: 1, train, weight: :medium })
  Cut { cars, line, nose: column * cell + car_length, speed: 0 }
}

// Draws cuts with the tags that are given, and nothing else. Returns the rows that aren't empty.
fn staged(from_column: Int, cuts: [Cut], arrivals: [Arrival?]) -> List<Text> {
  var frame = Frame.new((columns, rows))
  draw_cuts(edit frame, cuts, arrivals)
  frame.text().lines().filter(row => not row.is_blank()).map(row => "{row[from_column..]}")
}

test "a cross gives way to the tag of the car ahead" {
  shown = staged(50, [cut_at(:a, 55, [:b]), cut_at(:a, 50, [:c])], [:short, :hard(5300)])
  expect shown[0] == "5.3! short ✗"
  expect shown[1] == "[C=] [B=]"
}

test "the cross of a car that leads others gives way to a stuck car's tag" {
  shown = staged(42, [cut_at(:a, 56, [:b]), cut_at(:a, 50, [:c, :a, :d])], [none, :short])
  expect shown[0] == " ✗      short stuck ✗"
  expect shown[1] == "[D=][A=][C=]  [B=]"
}

test "the tags of two cars that are about to touch have a space between them" {
  shown = staged(50, [cut_at(:a, 54, [:a]), cut_at(:a, 50, [:a])], [:short, :hard(6600)])
  expect shown[0] == "6.6! short"
  expect shown[1] == "[A=][A=]"
}

test "a misrouted car by itself has its tag above it, and its cross after that" {
  shown = staged(50, [cut_at(:a, 50, [:b])], [:hard(5300)])
  expect shown[0] == "5.3! ✗"
  expect shown[1] == "[B=]"
}
