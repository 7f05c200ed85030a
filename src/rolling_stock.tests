import ./careless { CarelessPlayer, Habits }
import ./game { Game }
import ./grid { cells_of }
import ./picture { Picture }

// Reads back the keys, the trim engine and the cars that it will pull. Returns the engine's row.
fn check_trim(yard: Yard, engine: Engine) -> Int? {
  (plain, frame) = (cells_of(Picture.new(yard, :idle).draw()), Picture.new(yard, engine).draw())
  cells = cells_of(frame)
  for at, track in Track.all {
    has_fault = yard.cuts.any(
      cut => cut.line == track.line
        and (cut.cars.any(car => car.train != track) or (cut.is_at_rest() and not cut.is_home()))
    )
    key = if has_fault and yard.trims_used < 3 { "{track.name} trim" } else { "      " }
    expect cells[4 * at][72..78].map(char => char.lower_ascii()) == key.char_list()
    expect cells[4 * at + 2][72..] == "{at + 1} {track.town}▙".char_list()
  }

  var has_met_stray = false
  for cut in yard.cuts {
    is_there = cut.line == engine.track()?.line
    for place, car in cut.cars {
      has_met_stray = has_met_stray or (is_there and car.train != engine.track())
      text = if is_there and has_met_stray {
        look.car_to_pull(car).text
      } else {
        look.car(car).text
      }

      (column, row) = car_cell(cut.line, cut.nose_of(place))
      expect cells[row][column..column + 4] == text.char_list()
    }
  }

  row = frame.text().lines().find_where(line => line.contains("▟TRIM▙"))
  expect (row is not none) == (engine is :working(_, _))
  found = try row

  // It hides nothing but rails, and is on its own track or beside that track's key.
  column = cells[found].find('▟') else panic("it's there")
  expect plain[found][column..column + 6].all(char => char is ' ' | '─' | '━')
  own_row = 4 * Int(engine.track() else panic("it's working")) + 2
  expect found == own_row or found == own_row - 2
  found
}

test "the trim engine and its arrows hide nothing, on careless night shifts" {
  var engine_rows = Set<Int>()
  for seed in 0..12 {
    habits = Habits { throws: seed / 3, squeezes: 5, calls: :in_ten_thousand(10) }
    var game = Game.new(:night, u64(seed)), careless = CarelessPlayer.new(u64(seed), habits)
    while not game.is_over() {
      careless.play_tick(edit game, may_brake: not game.yard.waiting().is_empty())
      if not careless.one_in(100) and game.engine is not :working(_, 1) { continue }
      if check_trim(game.yard, game.engine) is some(row) { engine_rows.add(row) }
    }
  }

  expect engine_rows.has_all(Set.of([0, 2, 6, 10, 14]))
}
