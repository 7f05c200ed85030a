import ./yard { Waybill }

fn game_of(trains: [Track]) -> Game {
  Game { shift: :day, yard: Yard.new(trains.map(train => Waybill { train, weight: :light }), 200) }
}

fn Game.finish(edit self) {
  while not @yard.is_over() { @advance() }
}

test "the radio reports a coupling, and then the train that it completes" {
  var game = game_of([:a])
  game.finish()
  expect game.news is [:coupled(_), :completed(:a)]
}

test "a misrouted car is reported once, though it passes two switches" {
  var game = game_of([:d])
  game.finish()
  expect game.news is [:misrouted(_), :coupled(_)]
}

test "a stranded car is reported" {
  var game = game_of([:a])
  while not game.yard.is_locked(:upper) {
    if game.yard.cuts.any(cut => cut.speed > 2000) { game.squeeze(:upper) }
    game.advance()
  }

  game.finish()
  expect game.news is [:stranded(_)]
}

test "a locked switch is reported once, however often it's tried" {
  var game = game_of([:a])
  while not game.yard.is_locked(:first) { game.advance() }
  for _ in 0..3 { game.throw(:first) }
  expect game.news == [:switch_locked(:first)]
}

test "only the latest news is kept" {
  var game = game_of(List.filled(6, Track.a))
  game.finish()
  expect game.news.size == news_kept and game.news.last() == :completed(:a)
}
