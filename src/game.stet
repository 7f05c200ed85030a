// One shift as the player meets it: the yard, the trim engine, and the radio's account of them.
import ./contact { Contact }
import ./cut { Car }
import ./layout { Junction, Track }
import ./report { Report, Stray, train_on }
import ./shift { Shift }
import ./trim { Engine, Refusal, has_fault_on }
import ./yard { Yard, is_still }

pub type News =
  | coupled(Contact)
  | misrouted(Stray)
  | stranded(Car)
  | completed(Track)
  | switch_locked(Junction)
  | call_refused(Refusal)
  | called(Track)
  | stayed_away(Track)
  | trimmed(track: Track, shoved: Size, pulled: Size)

pub const news_kept = 4

pub type Game {
  pub readonly shift: Shift,
  pub readonly yard: Yard,
  pub readonly engine: Engine = :idle,
  // The latest news, oldest first.
  pub readonly news: List<News> = [],
}
  // The trim engine never works while a car is moving, and only waits while one is.
  claim if @engine is :working(_, _) { is_still(@yard.cuts) }
  claim if @engine is :called(_) { not is_still(@yard.cuts) }

  // A shift has three trims.
  claim @yard.trims_used <= if @engine is :idle { 3 } else { 2 }

  // A game keeps to one yard, so its cars and its damage are never reset.
  claim every method {
    @yard.cars == (old @yard).cars and (old @yard).contacts.is_prefix_of(@yard.contacts)
  }

pub fn Game.new(shift: Shift, seed: u64) -> Game { Game { shift, yard: shift.deal(seed) } }

pub fn Game.throw(edit self, junction: Junction) {
  if not @yard.throw(junction) { @announce(:switch_locked(junction)) }
}

pub fn Game.squeeze(edit self, junction: Junction) { @yard.squeeze(junction) }

// Calls the trim engine to a track.
pub fn Game.call(edit self, track: Track) {
  spec is_accepted =
    old @yard.trims_used < 3 and old @engine is :idle and has_fault_on(old @yard.cuts, track)
  claim identical(@yard, old @yard)
  claim if is_accepted {
    @engine == if is_still(@yard.cuts) { :working(track, 60) } else { :called(track) }
  } else {
    identical(self, Game { ..old self, news: @news })
  }

  if trim.refusal(@yard, @engine, track) is some(reason) { return @announce(:call_refused(reason)) }
  @engine = trim.answer_call(@yard, track)
  @announce(:called(track))
}

pub fn Game.is_over(self) -> Bool { @engine is :idle and @yard.is_over() }

pub fn Game.advance(edit self) {
  claim Yard.advance.calls.size == 1

  before = Report.new(@yard)
  known_contacts = @yard.contacts.size
  @yard.advance(is_hump_stopped: @engine is not :idle)
  contacts = copy @yard.contacts[known_contacts..]
  engine_news = advance_engine(edit @engine, edit @yard)
  after = Report.new(@yard)

  for contact in contacts { @announce(:coupled(contact)) }
  for stray in after.misrouted {
    if not before.misrouted.any(known => known.car == stray.car) { @announce(:misrouted(stray)) }
  }

  for car in after.stranded {
    if not before.stranded.has(car) { @announce(:stranded(car)) }
  }

  if engine_news is some(item) { @announce(item) }
  for at, train in after.trains {
    if train.is_complete() and not before.trains[at].is_complete() {
      @announce(:completed(train.track))
    }
  }
}

// The trim engine's part of a tick, which comes after the cars have rolled.
fn advance_engine(edit engine: Engine, edit yard: Yard) -> News? {
  proved require if engine is :working(_, _) { is_still(yard.cuts) }

  match copy engine {
    :idle => none
    :called(track) => {
      engine = trim.answer_call(yard, track)
      if engine is :idle { :stayed_away(track) } else { none }
    }
    :working(track, ticks_left) if ticks_left > 1 => {
      engine = :working(track, ticks_left - 1)
      none
    }
    :working(track, _) => {
      (kept, pulled) = yard.plan_trim(track)
      coupled = train_on(yard, track).coupled
      shoved = kept.count(car => not coupled.has(car))
      yard.trim(track)
      engine = :idle
      :trimmed(track, shoved, pulled.size)
    }
  }
}

// A key that's held down doesn't flood the radio.
fn Game.announce(edit self, item: News) {
  if @news.last() == item { return }
  @news.push(item)
  if @news.size > news_kept { _ = @news.remove(0) }
}
