// The trim engine, and the rules for calling it. What a trim does to the cars is in yard.stet.
import ./cut { Cut }
import ./layout { Track }
import ./report { fate, is_astray, is_stranded }
import ./yard { Yard }

pub const trims_per_shift = 3

// Three seconds.
pub const working_ticks = 60

// Ten seconds.
pub const last_call_ticks = 200

// Once it's called, it waits for every car to come to rest.
pub type Engine = idle | called(Track) | working(track: Track, ticks_left: Size)

pub fn Engine.track(self) -> Track? {
  match self {
    :idle => none
    :called(track) | :working(track, _) => track
  }
}

pub type Refusal = none_left | busy | not_needed(Track)

// The track has a stranded car, or a stray, rolling or not.
pub spec fn has_fault_on(cuts: [Cut], track: Track) -> Bool {
  any cut in cuts {
    cut.line == track.line and any car in cut.cars { is_astray(cut, car) or is_stranded(cut, car) }
  }
}

pub fn needs_trim(yard: Yard, track: Track) -> Bool {
  claim result == has_fault_on(yard.cuts, track)

  yard.cuts.any(
    cut => cut.line == track.line and cut.cars.any(car => fate(cut, car) is :misrouted | :stranded)
  )
}

pub fn trims_left(yard: Yard) -> Int { trims_per_shift - yard.trims_used }

pub fn is_any_trim_possible(yard: Yard) -> Bool {
  claim result == (yard.trims_used < 3 and any track: Track { has_fault_on(yard.cuts, track) })

  trims_left(yard) > 0 and Track.all.any(track => needs_trim(yard, track))
}

// The first reason that a call to this track would be refused, if there is one.
pub fn refusal(yard: Yard, engine: Engine, track: Track) -> Refusal? {
  claim (result is some(:none_left)) == (yard.trims_used >= 3)
  claim (result is some(:busy)) == (yard.trims_used < 3 and engine is not :idle)
  claim (result is none)
    == (yard.trims_used < 3 and engine is :idle and has_fault_on(yard.cuts, track))

  if trims_left(yard) <= 0 { return :none_left }
  if engine is not :idle { return :busy }
  if needs_trim(yard, track) { none } else { :not_needed(track) }
}

// What the engine does next, if it has been called to this track and the yard is as it is now.
pub fn answer_call(yard: Yard, track: Track) -> Engine {
  if not yard.is_at_rest() { return :called(track) }
  if needs_trim(yard, track) { :working(track, working_ticks) } else { :idle }
}
