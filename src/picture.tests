import ./cut { Weight }
import ./layout { Junction, Track, cell }
import ./yard { Waybill }

fn one_car(train: Track, weight: Weight) -> Yard { Yard.new([Waybill { train, weight }], 100) }

fn Yard.roll_to(edit self, column: Int) {
  while not @cuts.any(cut => cut.nose >= column * cell) { @advance() }
}

fn picture_of(yard: Yard) -> Frame { Picture.new(yard, :idle).draw() }

fn text_at(yard: Yard, column: Int, row: Int, width: Int) -> Text {
  var text = ""
  for char in picture_of(yard)
      .text()
      .lines()[row]
      .pad_end(200)
      .char_list()[column..column + width] {
    text.push_char(char)
  }

  text
}

test "the next cars are listed with their weights and trains" {
  expect picture_of(one_car(:c, :heavy)).text().contains("[C≡] 70 t, Cedar")
}

test "a car is drawn on the track that the switches sent it to, which is lit as the live one" {
  (track, thrown, row) = each<(Track, List<Junction>, Int)>(
    (:a, [], 2),
    (:b, [:upper], 6),
    (:c, [:first], 10),
    (:d, [:first, :lower], 14),
  )
  var yard = one_car(track, :medium)
  for junction in thrown { expect yard.throw(junction) }
  yard.roll_to(72)
  expect text_at(yard, 67, row, 13) == "━[{track.letter}=]{Int(track) + 1} {track.town}▙"
  expect text_at(yard, 72, row + 1, 7) == "✓ ready"
  expect text_at(yard, 70, row + 1, 2) == "*3"
}

test "a switch shows which way it's set, and when a car locks it" {
  var yard = one_car(:a, :light)
  expect text_at(yard, 26, 8, 10) == "▲ s switch"
  expect yard.throw(:first)
  yard.roll_to(23)
  expect text_at(yard, 26, 8, 10) == "▼ s locked"
}

test "a car's tag follows its braking, from too fast to stuck" {
  var yard = one_car(:a, :light)
  yard.roll_to(31)
  expect text_at(yard, 27, 3, 4) == "5.4!"
  for expected in ["✓ ", "short"] {
    for _ in 0..2 {
      for _ in 0..5 { yard.advance() }
      yard.squeeze(:upper)
    }

    expect picture_of(yard).text().lines()[3].contains(expected)
      and picture_of(yard).text().contains("u BRAKE")
  }

  while not yard.is_over() { yard.advance() }
  expect picture_of(yard).text().contains("stuck")
}

test "a misrouted car has a cross" {
  var yard = one_car(:d, :light)
  yard.roll_to(21)
  expect not picture_of(yard).text().contains("✗")
  yard.roll_to(23)
  expect picture_of(yard).text().contains("✗")
}

test "a train with a stray among its cars is shown as mixed" {
  var yard =
    Yard.new([Waybill { train: :b, weight: :heavy }, Waybill { train: :a, weight: :heavy }], 100)
  yard.roll_to(72)
  expect text_at(yard, 72, 3, 7) == "✗ mixed"
}

test "crates that break beside a brake don't hide its key" {
  var yard = Yard.new(List.filled(2, Waybill { train: :a, weight: :light }), 140)
  while yard.contacts.is_empty() {
    yard.squeeze(:upper)
    yard.advance()
  }

  while not yard.is_over() { yard.advance() }
  expect text_at(yard, 28, 5, 7) == "u brake"
  expect picture_of(yard).text().contains("*{yard.contacts[0].crates()}")
}
