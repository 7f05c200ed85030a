// One shift as the player meets it: the yard, and the radio's account of what happens in it.
import ./contact { Contact }
import ./cut { Car }
import ./layout { Junction, Track }
import ./report { Report, Stray }
import ./shift { Shift }
import ./yard { Yard }

pub type News =
  | coupled(Contact)
  | misrouted(Stray)
  | stranded(Car)
  | completed(Track)
  | switch_locked(Junction)

pub const news_kept = 4

pub type Game {
  pub readonly shift: Shift,
  pub readonly yard: Yard,
  // The latest news, oldest first.
  pub readonly news: List<News> = [],
}
  // A game keeps to one yard, so its cars and its damage are never reset.
  claim every method {
    @yard.cars == (old @yard).cars and (old @yard).contacts.is_prefix_of(@yard.contacts)
  }

pub fn Game.new(shift: Shift, seed: u64) -> Game { Game { shift, yard: shift.deal(seed) } }

pub fn Game.throw(edit self, junction: Junction) {
  if not @yard.throw(junction) { @announce(:switch_locked(junction)) }
}

pub fn Game.squeeze(edit self, junction: Junction) { @yard.squeeze(junction) }

pub fn Game.advance(edit self) {
  claim Yard.advance.calls.size == 1

  before = Report.new(@yard)
  known_contacts = @yard.contacts.size
  @yard.advance()
  after = Report.new(@yard)

  for contact in copy @yard.contacts[known_contacts..] { @announce(:coupled(contact)) }
  for stray in after.misrouted {
    if not before.misrouted.any(known => known.car == stray.car) { @announce(:misrouted(stray)) }
  }

  for car in after.stranded {
    if not before.stranded.has(car) { @announce(:stranded(car)) }
  }

  for at, train in after.trains {
    if train.is_complete() and not before.trains[at].is_complete() {
      @announce(:completed(train.track))
    }
  }
}

// A key that's held down doesn't flood the radio.
fn Game.announce(edit self, item: News) {
  if @news.last() == item { return }
  @news.push(item)
  if @news.size > news_kept { _ = @news.remove(0) }
}
