// A car's tag, if it has one, and the number of empty columns before the car.
type Tag = blank | narrow | wide | stuck
type Gap = Int where 0 <= it <= 3
data Tagged { gap: Gap, tag: Tag, is_misrouted: Bool }

fn signs_for(queue: [Tagged]) -> List<Sign> {
  var signs = List<Sign>(), car = 0
  for each in queue {
    car += 4 + each.gap
    text = ["", "5.3!", "short", "stuck"][Int(each.tag)]
    kind: Kind = if each.tag is :stuck { :stuck } else { :forecast }
    if text != "" {
      signs.push(Sign { kind, run: Run { text }, car, usual: car })
    }

    if each.is_misrouted {
      signs.push(Sign { kind: :cross, run: Run { text: "✗" }, car, usual: car + text.size + 1 })
    }
  }

  signs
}

// The signs of cars that have no gaps between them. The first car begins at column 4.
fn bunched(tags: [Tag]) -> List<(Int, Int)> {
  signs = signs_for(tags.map(tag => Tagged { gap: 0, tag, is_misrouted: false }))
  arrange(signs, []).map(each => (each.sign.car, each.column))
}

test "four wide tags in a bunch spread out, each still above its own car" {
  expect bunched([:wide, :stuck, :stuck, :wide]) == [(4, 1), (8, 7), (12, 13), (16, 19)]
}

test "of five, a stuck one is left out, or else the one that's farthest from the hump" {
  expect bunched([:wide, :stuck, :wide, :wide, :wide]).map(each => each.0) == [4, 12, 16, 20]
  expect bunched([:wide, :wide, :wide, :wide, :wide]).map(each => each.0) == [4, 8, 12, 16]
}

// The rest of this file is a slow model, which tries every column.

fn cells(placed: Placed) -> List<Int> {
  List.filled_by(placed.sign.run.text.char_count(), at => placed.column + at)
}

fn at_usual(sign: Sign) -> Placed { Placed { sign, column: sign.usual } }

fn has_room(own: Placed, others: [Placed], cars: [Int]) -> Bool {
  cells(own).all(
    column => not cars.any(car => car <= column < car + 4)
      and others.all(
        other => other.sign == own.sign or cells(other).all(taken => (taken - column).abs() > 1)
      )
  )
}

// Signs stand in the order of their cars, with a cross after its own car's tag.
fn is_in_order(own: Placed, others: [Placed]) -> Bool {
  others.all(
    other => (own.column < other.column)
      == ((own.sign.car, own.sign.usual) < (other.sign.car, other.sign.usual))
  )
}

// Whether there's any way to add all of these signs to the ones that are placed.
fn can_add(signs: [Sign], placed: [Placed], cars: [Int]) -> Bool {
  sign = signs.first() else return true
  for column in sign.car - 8..sign.car + 8 {
    own = Placed { sign, column }
    is_allowed = column == sign.usual or cells(own).any(each => sign.car <= each < sign.car + 4)
    if not (is_allowed and has_room(own, placed, cars) and is_in_order(own, placed)) { continue }
    if can_add(signs[1..], placed + [own], cars) { return true }
  }

  false
}

fn outranks(tag: Sign, other: Sign) -> Bool {
  if tag.kind == other.kind { tag.car < other.car } else { tag.kind is :forecast }
}

fn check_arrangement(signs: [Sign], cars: [Int]) {
  placed = arrange(signs, cars)
  shown = placed.map(each => each.sign)
  tags = signs.filter(sign => sign.kind != :cross)
  shown_tags = tags.filter(tag => shown.has(tag))

  // A tag is only left out if it couldn't be shown along with those that matter more.
  for tag in tags.filter(each => not shown.has(each)) {
    expect not can_add(shown_tags.filter(other => outranks(other, tag)) + [tag], [], cars)
    expect not shown.any(sign => sign.car == tag.car)
  }

  // Nothing moves if its usual place is free.
  for each in placed.filter(each => each.column != each.sign.usual) {
    expect not has_room(at_usual(each.sign), placed, cars)
  }

  // What had room to begin with stays there, unless that would cost a tag.
  usual = signs.map(sign => at_usual(sign))
  roomy = usual.filter(each => has_room(each, usual, cars))
  crowded = signs.filter(sign => not roomy.has(at_usual(sign)))
  if can_add(crowded.filter(sign => sign.kind != :cross), roomy, cars) {
    expect roomy.all(each => placed.has(each))
  }

  // If there's room for everything, nothing is left out.
  if can_add(crowded, roomy, cars) { expect shown == signs }
}

type Queue = List<Tagged> where it.size <= 6

// On a slope, the car before the queue or the one after it is in the signs' own row.
test "signs only move or go missing when they have to" (queue: Queue, before: Gap?, after: Gap?) {
  start = 4 + (queue.first()?.gap else 0)
  end = 4 + queue.sum(each => 4 + each.gap)
  cars = [before.map(gap => start - gap - 4), after.map(gap => end + gap)].filter_map(car => car)
  check_arrangement(signs_for(queue), cars)
}

test "above any three cars on the level, signs only move or go missing when they have to" {
  var cars = List<Tagged>()
  for gap in 0..=3 {
    for tag in [Tag.blank, :narrow, :wide] {
      for is_misrouted in [false, true] { cars.push(Tagged { gap, tag, is_misrouted }) }
    }
  }

  for first in cars.filter(car => car.gap == 0) {
    for second in cars {
      for third in cars { check_arrangement(signs_for([first, second, third]), []) }
    }
  }
}
