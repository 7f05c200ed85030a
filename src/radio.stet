// The radio: what counts as news, and which lines of it are kept. play_screen.stet has the words.
import ./contact { Contact }
import ./cut { Car, mph }
import ./layout { Junction, Track }
import ./report { Report, Stray }
import ./trim { Refusal }

pub type News =
  | coupled(Contact)
  | misrouted(Stray)
  | stranded(Car)
  | completed(Track)
  | switch_locked(Junction)
  | call_refused(Refusal)
  | called(Track)
  | stayed_away(Track)
  | trimmed(track: Track, shoved: Size, pulled: Size)

pub const lines_kept = 4

// The latest news, oldest first.
pub type Radio { pub readonly lines: List<News> = [] }

pub fn Radio.new() -> Radio { Radio {} }

// The oldest line makes room for a new one. A key that's held down doesn't flood the radio.
pub fn Radio.announce(edit self, item: News) {
  if @lines.last() == item { return }
  @lines.push(item)
  if @lines.size > lines_kept { _ = @lines.remove(0) }
}

// The lines that one key brings. If it's held down, they mustn't take turns to flood the radio.
pub fn Radio.announce_together(edit self, items: [News]) {
  if @lines.last_items(items.size) == items { return }
  for item in items { @announce(item) }
}

// The news of one tick: the contacts that its rolling cars made, what the trim engine did, and how
// the score changed.
pub fn Radio.announce_tick(
  edit self,
  contacts: [Contact],
  engine_news: News?,
  before: Report,
  after: Report,
) {
  proved require engine_news is not some(:coupled(_))
  claim every crash in crashes_among(contacts).last_items(4) { @lines.has(crash) }

  couplings = contacts.map(contact => News.coupled(contact))
  others = other_news(before, after, engine_news)
  proof filter_none(others, line => line.is_crash())
  proof couplings_keep_crashes(contacts)
  kept = fit_on_radio(couplings + others)
  for at, line in kept {
    invariant every done in kept[..at] { @lines.last_items(at).has(done) }

    @announce(line)
  }
}

// All that the radio has to say of a tick, apart from its contacts.
fn other_news(before: Report, after: Report, engine_news: News?) -> List<News> {
  claim every line in result { line is not :coupled(_) or engine_news == line }

  var lines = List<News>()
  for stray in after.misrouted {
    if not before.misrouted.any(known => known.car == stray.car) { lines.push(:misrouted(stray)) }
  }

  for car in after.stranded {
    if not before.stranded.has(car) { lines.push(:stranded(car)) }
  }

  if engine_news is some(item) { lines.push(item) }
  for at, train in after.trains {
    if train.is_complete() and not before.trains[at].is_complete() {
      lines.push(:completed(train.track))
    }
  }

  lines
}

fn News.is_crash(self) -> Bool { self is :coupled(contact) and contact.crates() > 0 }

// If one tick has more lines than the radio shows, the earliest are dropped, and crashes last of
// all.
fn fit_on_radio(take lines: List<News>) -> List<News> {
  spec crashes = (old lines).filter(line => line.is_crash())
  claim result.size <= 4 and result.filter(line => line.is_crash()) == crashes.last_items(4)

  while lines.size > lines_kept {
    invariant lines.filter(line => line.is_crash()) == crashes
      or (4 <= lines.size <= crashes.size and lines == crashes.last_items(lines.size))

    _ = lines.remove(lines.find_where(line => not line.is_crash()) else 0)
  }

  lines
}

// What the radio has to say of the contacts that were above a walking pace.
pub spec fn crashes_among(contacts: [Contact]) -> [News] {
  contacts.filter(contact => contact.closing_speed > 4 * mph).map(crash => News.coupled(crash))
}

proof fn couplings_keep_crashes(contacts: [Contact]) {
  claim contacts.map(contact => News.coupled(contact)).filter(line => line.is_crash())
    == crashes_among(contacts)

  if contacts.size > 0 { couplings_keep_crashes(contacts[..contacts.size - 1]) }
}
