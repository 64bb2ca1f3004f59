// The readings that the track hasn't reached yet. Scanners' frames arrive in no fixed order, so a
// reading waits here until the other scanners have reported on the same moment.
import server/store
import ./scanners { Flaws, Step }
import ./setup { Setup }
import ./units { Position, ScannerId, Time }

// With this many readings and flaws waiting, the track goes on without the scanners that are
// behind.
const max_load = 10_000

pub data Entry {
  scanner: ScannerId,
  distance_um: Position,
  step: Step,
  flaws: Flaws,
  away_since: Time? = none,  // if its encoder was changed while it was away
}

fn Entry.load(self) -> Int { 1 + @flaws.size }

pub type Backlog {
  entries: store.Table<(ScannerId, Time), Entry> = store.Table(),
  latest: store.Table<ScannerId, Time> = store.Table(),  // when each scanner last reported
  load: Int = 0,
}

pub Backlog is store.Tables

pub fn Backlog.new() -> Backlog { Backlog {} }

pub spec fn Backlog.has(self, entry: Entry) -> Bool {
  @entries.row((entry.scanner, entry.step.until)) == entry
}

pub fn Backlog.add(edit self, take entry: Entry) {
  claim @has(old entry)
  claim every other: Entry {
    if (old self).has(other) { @has(other) }
  }

  @load += entry.load()
  @latest.put(entry.scanner, entry.step.until)
  @entries.insert((entry.scanner, entry.step.until), entry)
}

// Whether to go on waiting for a scanner that has reported up to `time`.
fn Backlog.waits_for(self, setup: Setup, time: Time, newest: Time) -> Bool {
  @load < max_load and newest - time <= 2 * setup.max_silence()
}

// Returns the time of the first reading, once every scanner has had the chance to send an earlier.
pub fn Backlog.first_time(self, setup: Setup) -> Time? {
  oldest = try @entries.all().map(row => row.key().1).min()
  newest = try @latest.all().values().max()
  has_heard_all = setup.scanners.all(scanner => @latest.has(scanner.id))
  if has_heard_all or not @waits_for(setup, oldest, newest) { oldest } else { none }
}

// Returns the time up to which every scanner that's worth waiting for has reported.
pub fn Backlog.horizon(self, setup: Setup) -> Time? {
  times = @latest.all().values()
  newest = try times.max()
  times.filter(time => @waits_for(setup, time, newest)).min() else newest
}

// Returns each scanner's first entry after `time`, if it has one.
pub fn Backlog.next_entries(self, time: Time) -> List<Entry> {
  @latest.all().keys().flat_map(id => @entries.all().under(id).after((id, time)).limit(1).values())
}

// Removes the entries up to `time`, and returns them in the order that they were read.
pub fn Backlog.take_through(edit self, time: Time) -> List<Entry> {
  claim every entry: Entry {
    if (old self).has(entry) { @has(entry) or result.has(entry) }
  }

  var taken = List<Entry>()
  for id in @latest.all().keys() {
    invariant every waiting: Entry {
      if (old self).has(waiting) { @has(waiting) or taken.has(waiting) }
    }

    for (key, entry) in @entries.all().under(id).through((id, time)).to_list() {
      @entries.remove(key)
      taken.push(entry)
    }
  }

  @load -= taken.sum(entry => entry.load())
  taken.sorted_by(entry => entry.step.until)
}

// Chooses whose step goes on the track. The scanner nearest the reel sees best what's wound, so it
// leads whenever its step was measured. If nobody's was, the shortest guess is used.
pub fn choose(entries: [Entry]) -> Entry? {
  claim (result is none) == entries.is_empty()
  claim if result is some(chosen) {
    entries.has(chosen)
      and chosen.step.verdict.is_measured == entries.any(entry => entry.step.verdict.is_measured)
  }

  entries.filter(entry => entry.step.verdict.is_measured).min_by(entry => entry.distance_um)
    else entries.min_by(entry => entry.step.until)
}
