// One shift as the player meets it: the yard, the trim engine, and the radio's account of them.
import ./cut { has_car_on, mph }
import ./layout { Junction, Track, track_end, turn_toward }
import ./radio { News, Radio, crashes_among }
import ./report { Report, train_on }
import ./shift { Shift }
import ./trim { Engine, has_fault_on }
import ./yard { Yard, differs_only_in_switches, has_ended, is_still, work_left }

pub type Game {
  pub readonly shift: Shift,
  pub readonly yard: Yard,
  pub readonly engine: Engine = :idle,
  // The ticks that are left of the last call, or that the next one will have.
  pub readonly countdown: Size = trim.last_call_ticks,
  pub readonly radio: Radio = Radio.new(),
}
  // The trim engine never works while a car is moving, and only waits while one is.
  claim if @engine is :working(_, ticks_left) { is_still(@yard.cuts) and 1 <= ticks_left <= 60 }
  claim if @engine is :called(_) { not is_still(@yard.cuts) }

  // A shift has three trims.
  claim @yard.trims_used <= if @engine is :idle { 3 } else { 2 }

  // Unless the yard is waiting for a last call, that has all of its ten seconds to come.
  claim @countdown == 200 or (@countdown < 200 and @engine is :idle and has_ended(@yard))

  // Nothing starts a shift again once it's over.
  claim every method { not has_finished(old self) or has_finished(self) }

  // A game keeps to one yard, so its cars and its damage are never reset.
  claim every method {
    @yard.cars == (old @yard).cars and (old @yard).contacts.is_prefix_of(@yard.contacts)
  }

// Nothing more can happen without a trim, and there's no time, no trim or no need for one.
spec fn has_finished(game: Game) -> Bool {
  game.engine is :idle
    and has_ended(game.yard)
    and (game.countdown == 0
      or game.yard.trims_used == 3
      or every track: Track { not has_fault_on(game.yard.cuts, track) })
}

// This can't go on for ever. A trim has been used, or else the cars have less left to do, or else
// they have no more and there's less time to wait.
spec fn is_nearer_the_end(now: Game, before: Game) -> Bool {
  if now.yard.trims_used != before.yard.trims_used {
    return before.yard.trims_used < now.yard.trims_used <= 3
  }

  if work_left(now.yard) != work_left(before.yard) {
    return 0 <= work_left(now.yard) < work_left(before.yard)
  }

  0 <= waiting_left(now) < waiting_left(before)
}

// The numbers only put the stages in order, so that this falls from each to the next. The engine
// works for at most 60 ticks, so waiting for the cars counts as 61, and any time before the call as
// 62 or more.
spec fn waiting_left(game: Game) -> Int {
  match game.engine {
    :idle => 62 + game.countdown
    :called(_) => 61
    :working(_, ticks_left) => ticks_left
  }
}

pub fn Game.new(shift: Shift, seed: u64) -> Game { Game { shift, yard: shift.deal(seed) } }

pub fn Game.throw(edit self, junction: Junction) {
  claim identical(self, Game { ..old self, yard: @yard, radio: @radio })
  claim work_left(@yard) == work_left(old @yard) and @yard.trims_used == old @yard.trims_used

  if not @yard.throw(junction) { @radio.announce(:switch_locked(junction)) }
}

// Throws each switch that's set against the track. If a car is on one, the other still moves.
pub fn Game.set_route(edit self, track: Track) {
  // A switch that's on the way and has no car on it points to the track. No other moves.
  claim every junction: Junction {
    is_free = every cut in old @yard.cuts { not has_car_on(cut, junction) }
    @yard.switches.side(junction)
      == if is_free and turn_toward(junction, track) is some(side) {
        side
      } else {
        (old @yard).switches.side(junction)
      }
  }

  // The switches lead to that track, unless a car is on one that had to move.
  claim @yard.switches.follow(:lead, track_end) == track.line or any junction: Junction {
    (old @yard).switches.is_set_against(junction, track)
      and any cut in old @yard.cuts { has_car_on(cut, junction) }
  }

  // A route that's already set is never undone, and the radio says nothing of one that has been
  // set.
  claim if (old @yard).switches.follow(:lead, track_end) == track.line { identical(self, old self) }
  claim if @yard.switches.follow(:lead, track_end) == track.line { @radio == old @radio }

  // No car, brake, trim or countdown changes, so the end of the shift isn't put off.
  claim identical(self, Game { ..old self, yard: @yard, radio: @radio })
  claim differs_only_in_switches(@yard, old @yard) and work_left(@yard) == work_left(old @yard)

  var refusals = List<News>()
  for junction in Junction.all {
    if not @yard.switches.is_set_against(junction, track) { continue }
    if not @yard.throw(junction) { refusals.push(:switch_locked(junction)) }
  }

  @radio.announce_together(refusals)
}

pub fn Game.squeeze(edit self, junction: Junction) { @yard.squeeze(junction) }

// Calls the trim engine to a track.
pub fn Game.call(edit self, track: Track) {
  spec is_accepted = not has_finished(old self)
    and old @yard.trims_used < 3
    and old @engine is :idle
    and has_fault_on(old @yard.cuts, track)
  claim identical(@yard, old @yard)
  claim if is_accepted {
    @engine == (if is_still(@yard.cuts) { :working(track, 60) } else { :called(track) })
      and is_nearer_the_end(self, old self)
  } else {
    identical(self, Game { ..old self, radio: @radio })
  }

  if @is_over() { return }
  if trim.refusal(@yard, @engine, track) is some(reason) {
    return @radio.announce(:call_refused(reason))
  }

  @engine = trim.answer_call(@yard, track)
  @countdown = trim.last_call_ticks
  @radio.announce(:called(track))
}

// Whether the shift would be over, but for the countdown to a last call for a trim.
pub fn Game.is_last_call(self) -> Bool {
  claim result == (@engine is :idle and has_ended(@yard) and not has_finished(self))

  @engine is :idle and @yard.is_over() and @countdown > 0 and trim.is_any_trim_possible(@yard)
}

pub fn Game.end_last_call(edit self) {
  claim identical(self, Game { ..old self, countdown: @countdown })
  claim if (old self).is_last_call() { has_finished(self) } else { @countdown == old @countdown }

  if @is_last_call() { @countdown = 0 }
}

pub fn Game.is_over(self) -> Bool {
  claim result == has_finished(self)

  @engine is :idle and @yard.is_over() and not @is_last_call()
}

pub fn Game.advance(edit self) {
  claim Yard.advance.calls.size == 1
  claim has_finished(old self) or is_nearer_the_end(self, old self)
  claim @countdown == old @countdown - if (old self).is_last_call() { 1 } else { 0 }

  // The hump stands still from the call until the engine has gone.
  claim if old @engine is not :idle {
    @yard.humped == old @yard.humped and @yard.pushed_to == old @yard.pushed_to
  }

  // A trim only comes at the end of the engine's three seconds, on the track that it was called to.
  claim before Yard.trim(_, track) { old @engine == :working(track, 1) }

  // Every crash is on the radio at the end of its tick, unless four more follow it in that tick.
  claim every crash in crashes_among(@yard.contacts[(old @yard).contacts.size..]).last_items(4) {
    @radio.lines.has(crash)
  }

  if @is_last_call() { @countdown -= 1 }
  before = Report.new(@yard)
  known_contacts = @yard.contacts.size
  @yard.advance(is_hump_stopped: @engine is not :idle)
  contacts = copy @yard.contacts[known_contacts..]
  engine_news = advance_engine(edit @engine, edit @yard)
  after = Report.new(@yard)

  // A trim adds contacts, but no crash.
  spec shoves = @yard.contacts[known_contacts + contacts.size..]
  proof filter_none(shoves, contact => contact.closing_speed > 4 * mph)
  @radio.announce_tick(contacts, engine_news, before, after)
}

// The trim engine's part of a tick, which comes after the cars have rolled.
fn advance_engine(edit engine: Engine, edit yard: Yard) -> News? {
  proved require if engine is :working(_, _) { is_still(yard.cuts) }

  match copy engine {
    :idle => none
    :called(track) => {
      engine = trim.answer_call(yard, track)
      if engine is :idle { :stayed_away(track) } else { none }
    }
    :working(track, ticks_left) if ticks_left > 1 => {
      engine = :working(track, ticks_left - 1)
      none
    }
    :working(track, _) => {
      (kept, pulled) = yard.plan_trim(track)
      coupled = train_on(yard, track).coupled
      shoved = kept.count(car => not coupled.has(car))
      yard.trim(track)
      engine = :idle
      :trimmed(track, shoved, pulled.size)
    }
  }
}
