import ./cut { Car }
import ./forecast
import ./layout { Side, Switches }
import ./player { Move }
import ./trim { Refusal }
import ./yard { Waybill }

fn game_of(trains: [Track], headway: Int = 200) -> Game {
  Game {
    shift: :day,
    yard: Yard.new(trains.map(train => Waybill { train, weight: :light }), headway),
  }
}

fn Game.finish(edit self) {
  while not @is_over() { @advance() }
}

test "the radio reports a coupling, and then the train that it completes" {
  var game = game_of([:a])
  game.finish()
  expect game.radio.lines is [:coupled(_), :completed(:a)]
}

test "a misrouted car is reported once, though it passes two switches" {
  var game = game_of([:d])
  game.finish()
  expect game.radio.lines is [:misrouted(_), :coupled(_)]
}

test "a stranded car is reported" {
  var game = game_of([:a])
  while not game.yard.is_locked(:upper) {
    if game.yard.cuts.any(cut => cut.speed > 2000) { game.squeeze(:upper) }
    game.advance()
  }

  game.finish()
  expect game.radio.lines is [:stranded(_)]
}

test "a locked switch is reported once, however often it's tried" {
  var game = game_of([:a])
  while not game.yard.is_locked(:first) { game.advance() }
  for _ in 0..3 { game.throw(:first) }
  expect game.radio.lines == [:switch_locked(:first)]
}

test "only the latest news is kept" {
  var game = game_of(List.filled(6, Track.a))
  game.finish()
  expect game.radio.lines.size == radio.lines_kept and game.radio.lines.last() == :completed(:a)
}

// Far enough apart that each car stops before the next is let go.
const one_at_a_time = 800

fn Game.make(edit self, move: Move?) {
  match move {
    some(:throw(junction)) => @throw(junction)
    some(:squeeze(junction)) => @squeeze(junction)
    none => {}
  }
}

fn Game.play_until(edit self, is_done: fn(Game) -> Bool) {
  for ticks in 0..20_000 {
    if is_done(self) { return }
    if ticks % player.ticks_per_key == 0 { @make(player.next_move(@yard)) }
    @advance()
  }

  panic("it never happened")
}

// Sends the first cars gently to these tracks, whatever their letters, and stops as the next car is
// let go. The player does that by looking at a yard where those are their trains.
fn sent_to(trains: [Track], tracks: [Track]) -> Game {
  var game = game_of(trains, one_at_a_time), ticks = 0
  var pretended = game_of(tracks + trains[tracks.size..], one_at_a_time)
  while game.yard.humped <= tracks.size {
    move = if ticks % player.ticks_per_key == 0 { player.next_move(pretended.yard) } else { none }
    game.make(move)
    pretended.make(move)
    game.advance()
    pretended.advance()
    ticks += 1
  }

  game
}

fn names(cars: [Car]) -> Text { cars.map(car => "{car.train.letter}{car.number}").join(" ") }

fn Game.coupled_on(self, track: Track) -> Text { names(train_on(@yard, track).coupled) }

test "a call stops the hump, and the trim comes three seconds after the last car stops" {
  var game = sent_to([:a, :b, :c, :d, :a, :c, :d, :b], [:a, :a, :c, :d, :a])
  game.play_until(now => now.yard.cuts.last()?.line == :c)
  expect game.coupled_on(:a) == "A1 B2 A5" and names(game.yard.waiting()) == "D7 B8"

  stopped_at = game.yard.pushed_to
  game.call(:a)
  while game.coupled_on(:c) != "C3 C6" {
    expect game.engine == :called(:a)
    game.advance()
  }

  for _ in 0..60 {
    expect game.engine is :working(:a, _) and game.coupled_on(:a) == "A1 B2 A5"
    game.advance()
  }

  expect game.coupled_on(:a) == "A1" and names(game.yard.waiting()) == "D7 B8 B2 A5"
  expect game.radio.lines.last() == :trimmed(:a, 0, 2) and game.yard.pushed_to == stopped_at
  expect trim.trims_left(game.yard) == 2 and Report.new(game.yard).misrouted.is_empty()

  game.advance()
  expect game.yard.pushed_to == stopped_at + layout.car_length / one_at_a_time

  game.play_until(now => now.is_over())
  list = Report.new(game.yard)
  expect list.trains_completed() == 4 and list.crates_broken == 0 and not list.is_faultless()
  expect list.trims_used == 1 and list.cars_pulled == 2 and game.coupled_on(:b) == "B8 B2"
}

// Brakes the car that's next on the lower line until it will stop short, and lets it stop.
fn Game.strand_next(edit self) {
  @play_until(now => now.yard.cuts.last()?.line == :lower)
  while not @yard.is_at_rest() {
    @make(player.next_move(@yard))
    if forecast.arrivals(@yard).last() is some(some(:gentle(_))) { @squeeze(:lower) }
    @advance()
  }
}

test "the engine stays away if another car pushes the stranded one home, and no trim is used" {
  var game = game_of([:a, :d, :d, :b], one_at_a_time)
  game.strand_next()
  while game.yard.cuts.count(cut => cut.line == :d) < 2 { game.advance() }
  expect names(Report.new(game.yard).stranded) == "D2"

  stopped_at = game.yard.pushed_to
  game.call(:d)
  while not game.yard.is_at_rest() {
    expect game.engine == :called(:d)
    game.advance()
  }

  expect game.coupled_on(:d) == "D2 D3" and game.radio.lines.has(:stayed_away(:d))
  expect trim.trims_left(game.yard) == 3 and game.yard.pushed_to == stopped_at
  game.advance()
  expect game.yard.pushed_to > stopped_at
}

test "the radio reports a trim, and then the train that it completes" {
  var game = game_of([:c, :a], one_at_a_time)
  game.strand_next()
  game.call(:c)
  game.play_until(now => now.engine is :idle)
  expect game.radio.lines[1..] == [:called(:c), :trimmed(:c, 1, 0), :completed(:c)]
}

fn Game.expect_refusal(edit self, track: Track, reason: Refusal) {
  before = copy self
  @call(track)
  expect @radio.lines.last() == :call_refused(reason) and self == Game { ..before, radio: @radio }
}

test "a call is refused while the engine waits or works, and a trim leaves other tracks alone" {
  var game = sent_to([:c, :d, :c], [:a, :b])
  game.throw(:first)
  game.expect_refusal(:c, :not_needed(:c))
  game.call(:a)
  expect game.engine == :called(:a)
  while game.engine is not :idle {
    for track in Track.all { game.expect_refusal(track, :busy) }
    game.advance()
  }

  expect game.coupled_on(:a) == "" and game.coupled_on(:b) == "D2"
  game.call(:b)
  expect game.engine is :working(:b, _)
}

test "a stray only makes a track need trimming once it's on that track, but may still be rolling" {
  var game = game_of([:d])
  while game.yard.cuts.first()?.line != :a {
    game.expect_refusal(:a, :not_needed(:a))
    game.advance()
  }

  game.expect_refusal(:d, :not_needed(:d))
  game.call(:a)
  expect game.engine == :called(:a)
}

test "once three trims have been used, that's the reason for every refusal" {
  var game = game_of([:d])
  for _ in 0..3 {
    while not game.yard.is_over() { game.advance() }
    game.call(:a)
    game.expect_refusal(:b, :busy)
    expect not game.is_over()
    while game.engine is not :idle { game.advance() }
  }

  while game.yard.cuts.first()?.line != :a { game.advance() }
  for track in Track.all { game.expect_refusal(track, :none_left) }
}

test "a route sets the two switches on the way, from any setting, and leaves the third" {
  var game = game_of([:a])
  before = Switches { first: each(Side.all), upper: each(Side.all), lower: each(Side.all) }
  for junction in Junction.all {
    if before.side(junction) is :down { game.throw(junction) }
  }

  (track, expected) = each(
    (Track.a, Switches { ..before, first: :up, upper: :up }),
    (Track.b, Switches { ..before, first: :up, upper: :down }),
    (Track.c, Switches { ..before, first: :down, lower: :up }),
    (Track.d, Switches { ..before, first: :down, lower: :down }),
  )
  for _ in 0..2 {
    game.set_route(track)
    expect game.yard.switches == expected and game.radio.lines.is_empty()
  }
}

test "a route leaves a locked first switch, sets the next one, and isn't kept for later" {
  var game = game_of([:a])
  while not game.yard.is_locked(:first) { game.advance() }
  game.set_route(:d)
  expect game.yard.switches == Switches { lower: :down }
    and game.radio.lines == [:switch_locked(:first)]
  game.finish()
  expect game.yard.switches == Switches { lower: :down } and game.coupled_on(:a) == "A1"
}

test "a route sets the first switch, though the next one is locked" {
  var game = game_of([:c])
  game.set_route(:c)
  while not game.yard.is_locked(:lower) { game.advance() }
  game.throw(:first)
  game.set_route(:d)
  expect game.yard.switches == Switches { first: :down }
    and game.radio.lines == [:switch_locked(:lower)]
}

test "the radio says nothing of a locked switch that's already right for the route" {
  var game = game_of([:b])
  while not game.yard.is_locked(:first) { game.advance() }
  game.set_route(:b)
  expect game.yard.switches == Switches { upper: :down } and game.radio.lines.is_empty()
}

test "two locked switches are each reported once, however often the route is tried" {
  var game = game_of([:c, :a], headway: 70)
  game.set_route(:c)
  while game.yard.cuts.first()?.line != :lower or game.yard.is_locked(:first) { game.advance() }
  game.set_route(:a)
  while not game.yard.is_locked(:first) { game.advance() }
  expect game.yard.is_locked(:lower)

  for _ in 0..5 { game.set_route(:d) }
  expect game.yard.switches == Switches {}
  expect game.radio.lines == [:switch_locked(:first), :switch_locked(:lower)]
}

test "a held route key repeats its refusal after other news" {
  var game = game_of([:a])
  while not game.yard.is_locked(:first) { game.advance() }
  game.set_route(:c)
  game.call(:a)
  game.set_route(:c)
  expect game.radio.lines is [:switch_locked(:first), :call_refused(_), :switch_locked(:first)]
}
