// A careless player for tests, who presses keys at random. The careful one is in player.tests.
//
// Some tests picked their seeds for what they bring about. Those shifts change if the random
// numbers are drawn in another order.
import random
import ./game { Game }
import ./layout { Junction, Track }

// `throws`, `squeezes` and `routes` are how many ticks in a hundred have a key of that kind.
pub data Habits { throws: Size, squeezes: Size, routes: Size = 0, calls: Calls = :none_at_all }

// Which ticks have a call for the trim engine, to any track. With `in_ten_thousand`, fifty times as
// many have one during a last call.
pub type Calls = none_at_all | throughout_a_last_call | in_ten_thousand(Size)

// One of those numbers, for a test to generate. It goes from no keys to frantic.
pub type Rate = Int where 0 <= it <= 40

pub type Press = squeeze(Junction) | throw(Junction) | route(Track) | call(Track)

pub type CarelessPlayer { habits: Habits, rng: random.Rng }

pub fn CarelessPlayer.new(seed: u64, habits: Habits) -> CarelessPlayer {
  CarelessPlayer { habits, rng: random.new(seed) }
}

// The keys to press before the next tick. Frequent squeezes can hold a car for ever, so a test that
// has those and waits for the shift to end has to stop them.
pub fn CarelessPlayer.next_keys(edit self, game: Game, may_brake: Bool = true) -> List<Press> {
  var keys = List<Press>()
  junction = Junction.all[@rng.below(3)]
  if may_brake and @rng.below(100) < @habits.squeezes { keys.push(:squeeze(junction)) }
  if @rng.below(100) < @habits.throws { keys.push(:throw(junction)) }
  if @habits.routes > 0 and @rng.below(100) < @habits.routes { keys.push(:route(@any_track())) }
  if @wants_trim(game) { keys.push(:call(@any_track())) }
  keys
}

// Presses the next keys, and lets a tick pass.
pub fn CarelessPlayer.play_tick(edit self, edit game: Game, may_brake: Bool = true) {
  for key in @next_keys(game, may_brake) {
    match key {
      :squeeze(junction) => game.squeeze(junction)
      :throw(junction) => game.throw(junction)
      :route(track) => game.set_route(track)
      :call(track) => game.call(track)
    }
  }

  game.advance()
}

// Picks the ticks for a check that's too slow to make on all of them.
pub fn CarelessPlayer.one_in(edit self, ticks: Size) -> Bool { @rng.below(ticks) == 0 }

fn CarelessPlayer.any_track(edit self) -> Track { Track.all[@rng.below(4)] }

fn CarelessPlayer.wants_trim(edit self, game: Game) -> Bool {
  match @habits.calls {
    :none_at_all => false
    :throughout_a_last_call => game.is_last_call()
    :in_ten_thousand(rate) => @rng.below(10_000) < rate * if game.is_last_call() { 50 } else { 1 }
  }
}
