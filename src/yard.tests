import ./cut { mph }
import ./shift { Shift }

const six_seconds = 120

fn yard_of(weights: [Weight], headway: Headway = six_seconds) -> Yard {
  Yard.new(weights.map(weight => Waybill { train: :a, weight }), headway)
}

fn Yard.run_until(edit self, is_done: fn(Yard) -> Bool) {
  for _ in 0..20_000 {
    if is_done(self) { return }
    @advance()
  }

  panic("it never happened")
}

fn Yard.finish(edit self) { @run_until(yard => yard.is_over()) }

test "cars are let go one headway apart, in order" {
  var yard = yard_of([:light, :heavy], 100)
  for _ in 0..199 { yard.advance() }
  expect yard.humped == 1 and yard.waiting().map(car => car.number) == [2]
  yard.advance()
  expect yard.cuts.map(cut => cut.cars[0].weight) == [:light, :heavy]
}

test "a switch is locked from when a car's nose reaches it until its tail is clear" {
  var yard = yard_of([:medium])
  yard.run_until(now => now.humped == 1)
  while not yard.is_over() {
    nose = yard.cuts[0].nose
    var trial = copy yard
    is_on_it = 22 * layout.cell < nose < 28 * layout.cell
    expect trial.throw(:first) == not is_on_it
    expect (trial.switches == yard.switches) == is_on_it
    yard.advance()
  }
}

test "a car on one branch doesn't lock the switch of the other" {
  var yard = yard_of([:medium])
  yard.run_until(now => now.is_locked(:upper))
  expect yard.throw(:lower) and yard.throw(:first) and not yard.throw(:upper)
}

test "a switch that's thrown between two cars parts them" {
  var yard = yard_of([:medium, :medium])
  yard.run_until(now => now.is_locked(:upper))
  expect yard.throw(:first) and yard.throw(:lower)
  yard.finish()
  expect yard.cuts.map(cut => cut.line) == [:a, :d]
}

test "a switch that's thrown at the last moment still steers the car" {
  var yard = yard_of([:heavy])
  loop {
    var next = copy yard
    next.advance()
    if next.is_locked(:first) { break }
    yard = next
  }

  expect yard.throw(:first)
  yard.finish()
  expect yard.cuts[0].line == :c
}

// One brake isn't enough to stop a heavy car.
test "the shift isn't over while the brakes hold a car" {
  var yard = yard_of([each(Weight.all)])
  for _ in 0..2000 {
    yard.squeeze(:first)
    yard.squeeze(:upper)
    yard.advance()
  }

  expect yard.cuts[0].speed == 0 and not yard.is_over()
}

test "a car that's been stopped anywhere before the level still clears the last switch" {
  var yard = yard_of([each(Weight.all)])
  column = each(12..44)
  yard.run_until(now => now.humped == 1 and now.cuts[0].nose >= column * layout.cell)
  yard.cuts[0].speed = 0
  yard.finish()
  expect yard.cuts[0].line == :a and not yard.is_locked(:upper)
}

test "a shift with no cars is over at once" { expect yard_of([]).is_over() }

fn numbers(cut: Cut) -> List<Int> { cut.cars.map(car => car.number) }

// Puts medium cars on track A, each at a column and a speed, with the first one in front.
fn placed(cars: [(Int, Speed)]) -> Yard {
  require cars.all(((column, _)) => 44 <= column < 72)
  require every at in 1..cars.size { cars[at].0 < cars[at - 1].0 - 4 }

  var yard = yard_of(cars.map(_ => Weight.medium))
  yard.humped = cars.size
  for at, (column, speed) in cars {
    yard.cuts.push(Cut { cars: [yard.cars[at]], line: :a, nose: column * layout.cell, speed })
  }

  yard
}

test "a car that's never braked reaches the engine too fast" {
  var yard = yard_of([each(Weight.all)])
  yard.finish()
  expect yard.cuts[0].is_home() and yard.contacts.size == 1 and yard.crates_broken() > 0
}

test "a car that's braked too much stops short" {
  var yard = placed([(50, 3 * mph)])
  yard.finish()
  expect not yard.cuts[0].is_home() and yard.contacts.is_empty()
}

test "cars couple in the order that they arrive, and each meets a shorter track" {
  var yard = yard_of([:heavy, :light, :medium])
  yard.finish()
  expect yard.cuts.map(cut => numbers(cut)) == [[1, 2, 3]]
  expect yard.contacts.map(contact => contact.position / layout.cell) == [72, 68, 64]
}

test "two fast cars that differ by a walking pace couple without damage" {
  var yard = placed([(50, 9 * mph), (45, 13 * mph)])
  yard.run_until(now => now.contacts.size == 1)
  expect yard.contacts[0].closing_speed == 4 * mph and yard.crates_broken() == 0
  expect yard.cuts.size == 1 and yard.cuts[0].speed > 10 * mph

  // They then hit the engine as one.
  yard.finish()
  expect yard.contacts.map(contact => contact.car.number) == [2, 1] and yard.crates_broken() > 0
}

test "a stranded car can be knocked home by the next one" {
  var yard = placed([(71, 0), (66, 4 * mph)])
  yard.finish()
  expect yard.cuts.size == 1 and yard.cuts[0].is_home() and yard.crates_broken() == 0
}

test "a car that catches another before a switch is dragged the same way" {
  var yard = yard_of([:light, :heavy], 60)
  while yard.contacts.is_empty() {
    yard.squeeze(:first)
    yard.advance()
  }

  yard.run_until(now => now.is_locked(:first))
  while not yard.throw(:first) { yard.advance() }
  expect yard.cuts[0].tail() >= 24 * layout.cell
  yard.finish()
  expect yard.cuts.map(cut => (cut.line, numbers(cut))) == [(:a, [1, 2])]
}

test "cars that all go to one track back up to the hump, which ends the shift" {
  var yard = yard_of(List.filled(24, Weight.heavy))
  yard.finish()
  expect not yard.waiting().is_empty() and yard.is_locked(:first) and yard.is_locked(:upper)
}

// After this tick's drag they're going 1980, 5980 and 11_980. The first two then share 3980.
test "in a pile-up, the last car meets the speed that the first two have just shared" {
  var yard = placed([(60, 2 * mph), (55, 6 * mph), (50, 12 * mph)])
  yard.cuts[2].nose = 52 * layout.cell - 2
  yard.cuts[1].nose = 56 * layout.cell - 1
  yard.advance()
  expect yard.contacts.map(contact => (contact.car.number, contact.closing_speed))
    == [(2, 4 * mph), (3, 8 * mph)]
  expect yard.cuts.map(cut => (numbers(cut), cut.speed)) == [([1, 2, 3], 6646)]
  expect yard.crates_broken() == 4
}

test "a car couples if it only just touches, and not if it stops a hair short" {
  gap = each(0, 1)
  var yard = placed([(60, 0), (55, 25)])
  yard.cuts[1].nose = 56 * layout.cell - 5 - gap
  yard.finish()
  expect yard.cuts.size == 1 + gap and yard.contacts.size == 1 - gap
}

// `standing` has the line of each cut in the yard, the column of its nose and its cars' numbers.
// The other cars are waiting. Each car that's coupled has broken one crate.
fn staged(trains: [Track], standing: [(layout.Line, Int, List<Int>)]) -> Yard {
  cars = Yard.new(trains.map(train => Waybill { train, weight: :medium }), six_seconds).cars
  var cuts = List<Cut>(), contacts = List<Contact>()
  for (line, column, in_cut) in standing {
    nose = column * layout.cell
    cuts.push(Cut { cars: in_cut.map(number => cars[number - 1]), line, nose, speed: 0 })
    for number in in_cut[if nose == track_end { 0 } else { 1 }..] {
      contacts.push(Contact { car: cars[number - 1], closing_speed: 5 * mph, line, position: nose })
    }
  }

  humped = cuts.sum(cut => cut.cars.size)
  Yard { cars, lineup: cars, humped, push_speed: car_length / six_seconds, cuts, contacts }
}

fn Yard.standing(self) -> List<(layout.Line, Int, List<Int>)> {
  @cuts.map(cut => (cut.line, cut.nose / layout.cell, numbers(cut))).sorted_by(each => Int(each.0))
}

fn Yard.waiting_numbers(self) -> List<Int> { @waiting().map(car => car.number) }

fn Yard.trim_at_rest(edit self, track: Track) {
  if not @is_at_rest() { panic("a car is still moving") }
  @trim(track)
}

test "a trim shoves home the cars before the first stray, and pulls the rest, breaking nothing" {
  var yard = staged(
    [:b, :a, :b, :d, :c, :b, :c],
    [(:b, 72, [1]), (:a, 60, [2]), (:b, 64, [3]), (:b, 55, [4, 6]), (:d, 72, [5])],
  )
  yard.trim_at_rest(:b)
  expect yard.standing() == [(:a, 60, [2]), (:b, 72, [1, 3]), (:d, 72, [5])]
  expect yard.waiting_numbers() == [7, 4, 6] and yard.crates_broken() == 3
  expect yard.trims_used == 1 and yard.cars_pulled() == 2
}

test "a trim pulls nothing from a track with no stray, and everything if a stray is first" {
  var yard = staged([:a, :a, :a, :b], [(:a, 66, [1]), (:a, 50, [2]), (:b, 60, [3]), (:b, 50, [4])])
  yard.trim_at_rest(:a)
  expect yard.standing() == [(:a, 72, [1, 2]), (:b, 60, [3]), (:b, 50, [4])]
  expect yard.is_over() and yard.cars_pulled() == 0

  yard.trim_at_rest(:b)
  expect yard.standing() == [(:a, 72, [1, 2])] and yard.waiting_numbers() == [3, 4]
  expect not yard.is_over() and yard.crates_broken() == 0
}

test "pulled cars are humped singly, and couple in the order of their latest trips" {
  var yard = staged([:a, :b, :a, :a], [(:b, 72, [1, 2])])
  yard.trim_at_rest(:b)
  yard.finish()
  expect yard.standing() == [(:a, 72, [3, 4, 1, 2])]
  expect yard.contacts.map(contact => contact.car.number) == [1, 2, 3, 4, 1, 2]
}

test "a trim frees the switches and the hump of a yard that has backed up" {
  var yard = Shift.night.deal(1)
  yard.finish()
  (waiting, on_track) = (yard.waiting_numbers(), numbers(yard.cuts[0]))
  expect not waiting.is_empty() and yard.is_locked(:first) and yard.is_locked(:upper)

  own = yard.cuts[0].cars.find_where(car => car.train != :a) else panic("there's no stray")
  yard.trim_at_rest(:a)
  expect yard.waiting_numbers() == waiting + on_track[own..]
  expect yard.throw(:first) and yard.throw(:upper) and not yard.is_over()
}
