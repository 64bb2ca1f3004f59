// Divides the track into reels. A turn-up is the moment that the sheet is cut over to a new one.
import server/store
import ./refusal { Refusal }
import ./track { Track }
import ./units { Position, Time }

// The mill's own number for a reel. Reel 0 is whatever was wound before the first turn-up.
pub type ReelNumber = u32

// How far one correction may move a turn-up, in microseconds.
const max_correction = 60_000_000

// Where a reel starts.
pub data Cut { reel: ReelNumber, time: Time, position: Position, is_known: Bool }

const reel_zero = Cut { reel: 0, time: 0, position: 0, is_known: false }

// `next` is none while the reel is being wound.
pub data Reel { previous: ReelNumber, cut: Cut, next: Cut? }
  where cut.time <= (next?.time else cut.time)

pub type Reels {
  turn_ups: store.Table<ReelNumber, Time> = store.Table(),
  // A turn-up is in `ahead` until the track reaches it, and from then on in `cuts`.
  ahead: store.Table<Time, ReelNumber> = store.Table(),
  cuts: store.Table<Time, Cut> = store.Table(),
  // The times that have been corrected, each with the one that replaced it.
  corrected: store.Table<(ReelNumber, Time), Time> = store.Table(),
}

pub Reels is store.Tables

pub fn Reels.new() -> Reels { Reels {} }

// The tables agree, and cuts are in the same order on the sheet as they are in time.
pub spec fn Reels.is_valid(self) -> Bool {
  @turn_ups.row(0) is none
    and (every reel: ReelNumber {
      if @turn_ups.row(reel) is some(time) {
        @ahead.row(time) == reel or @cuts.row(time)?.reel == reel
      }
    })
    and (every time: Time {
      if @ahead.row(time) is some(reel) { @turn_ups.row(reel) == time }
    })
    and (every time: Time {
      if @cuts.row(time) is some(cut) { cut.time == time and @turn_ups.row(cut.reel) == time }
    })
    and (every reel: ReelNumber, time: Time {
      if @corrected.row((reel, time)) is not none { @turn_ups.row(reel) is not none }
    })
    and (every time: Time, other: Time {
      if @cuts.row(time) is not none and @ahead.row(other) is not none { time < other }
    })
    and every time: Time, later: Time {
      if time < later and @cuts.row(time) is some(cut) and @cuts.row(later) is some(next) {
        cut.position <= next.position
      }
    }
}

// Whether the paper at `position` is on this reel: it's past the reel's cut, and no later one.
pub spec fn Reels.holds(self, number: ReelNumber, position: Position) -> Bool {
  if number == 0 { return @is_before_cuts(position, after: -1) }

  @turn_ups.row(number) is some(time)
    and @cuts.row(time) is some(cut)
    and cut.position <= position
    and @is_before_cuts(position, after: time)
}

spec fn Reels.is_before_cuts(self, position: Position, after: Int) -> Bool {
  every time: Time {
    if time > after and @cuts.row(time) is some(cut) { position < cut.position }
  }
}

pub proof fn paper_is_on_just_one_reel(reels: Reels, position: Position) {
  require reels.is_valid()
  claim any number: ReelNumber { reels.holds(number, position) }
  claim every a: ReelNumber, b: ReelNumber {
    if reels.holds(a, position) and reels.holds(b, position) { a == b }
  }

  search_back(reels, position, units.max_time)
}

// Goes back in time to the last cut that isn't past the position.
proof fn search_back(reels: Reels, position: Position, time: Int) {
  require reels.is_valid(),
    -1 <= time <= units.max_time,
    reels.is_before_cuts(position, after: time)
  claim any number: ReelNumber { reels.holds(number, position) }
  decreases time + 1

  // The search ends by naming the reel.
  if time < 0 {
    prove reels.holds(0, position)
  } else if reels.cuts.row(time) is some(cut) and cut.position <= position {
    prove reels.holds(cut.reel, position)
  } else {
    search_back(reels, position, time - 1)
  }
}

pub spec fn Reels.has_turn_up(self, reel: ReelNumber, time: Time) -> Bool {
  @turn_ups.row(reel) == time
}

pub fn Reels.has(self, reel: ReelNumber) -> Bool { @turn_ups.has(reel) }

// Whether this turn-up was ever accepted, even if it has been corrected since.
pub spec fn Reels.has_accepted(self, reel: ReelNumber, time: Time) -> Bool {
  @has_turn_up(reel, time) or @corrected.row((reel, time)) is not none
}

// Whether README.md has the server accept this turn-up, as long as it isn't in the future.
pub spec fn Reels.allows(self, track: Track, reel: ReelNumber, time: Time) -> Bool {
  if @has_turn_up(reel, time) { return true }

  reel != 0
    and not track.has_forgotten(time)
    and @follows_others(reel, time)
    and (@turn_ups.row(reel) is none or @is_correctable(reel, time))
}

spec fn Reels.is_correctable(self, reel: ReelNumber, time: Time) -> Bool {
  @turn_ups.row(reel) is some(was)
    and @follows_others(reel, was)
    and -60_000_000 <= time - was <= 60_000_000
    and not @has_accepted(reel, time)
}

spec fn Reels.follows_others(self, reel: ReelNumber, time: Time) -> Bool {
  every other: ReelNumber { other == reel or @rank(other) < time }
}

// No other reel's turn-up or cut has moved since `earlier`, and no turn-up has been forgotten.
pub spec fn Reels.keeps_all_but(self, earlier: Reels, reel: ReelNumber) -> Bool {
  (every other: ReelNumber {
    other == reel or @turn_ups.row(other) == earlier.turn_ups.row(other)
  })
    and (every time: Time {
      if earlier.cuts.row(time) is some(cut) and cut.reel != reel { @cuts.row(time) == cut }
    })
    and every number: ReelNumber, time: Time {
      if earlier.has_accepted(number, time) { @has_accepted(number, time) }
    }
}

// The first reel that's turned up at this time or later.
fn Reels.first_from(self, time: Time) -> ReelNumber? {
  claim if @is_valid() and result is some(first) { @rank(first) >= time }
  claim every other: ReelNumber {
    if @is_valid() and @rank(other) >= time {
      result is some(first) and (first == other or @rank(first) < @rank(other))
    }
  }

  @cuts.all().from(time).next()?.value().reel else @ahead.all().from(time).next()?.value()
}

// The reel with the latest turn-up, whether or not the track has reached it.
pub fn Reels.newest(self) -> ReelNumber {
  claim every other: ReelNumber {
    if @is_valid() and @has(other) { other == result or @rank(other) < @rank(result) }
  }

  @ahead.all().reversed().next()?.value() else @current()
}

// Whether the reel has been turned up at another time, which can't be corrected to this one.
pub fn Reels.is_taken(self, reel: ReelNumber, time: Time) -> Bool {
  claim if @is_valid() {
    result == (@has(reel) and not @has_turn_up(reel, time) and not @is_correctable(reel, time))
  }

  was = @turn_ups.get(reel) else return false
  if time == was { return false }

  // A time that the reel has had before may be an old frame that's sent again.
  reel != @newest() or (time - was).abs() > max_correction or @corrected.has((reel, time))
}

// Starts a new reel, or corrects the newest one's start. Returns the time from which the track is
// divided differently, or none if the turn-up was only sent again.
pub fn Reels.turn_up(edit self, track: Track, reel: ReelNumber, time: Time) -> Time? fails Refusal {
  claim if (old self).is_valid() { @is_valid() }
  claim if fails or (old self).has_turn_up(reel, time) { identical(self, old self) }
  claim if (old self).is_valid() and (old self).has_accepted(reel, time) {
    identical(self, old self)
  }

  claim succeeds == @has_turn_up(reel, time)
  claim if (old self).is_valid() { succeeds == (old self).allows(track, reel, time) }
  claim if (old self).is_valid() { @keeps_all_but(old self, reel) }
  claim if succeeds { (result is none) == (old self).has_turn_up(reel, time) }

  // The wrong time leaves no trace in the reel's cut.
  claim if (old self).is_valid() and succeeds and result is not none {
    if @cuts.row(time) is some(cut) and cut.is_known { track.position_at(time) == cut.position }
  }

  was = @turn_ups.get(reel)
  if was == time { return none }
  if reel == 0 or @is_taken(reel, time) { fail Refusal.reel_taken }
  if @first_from(time) is some(other) and other != reel { fail Refusal.out_of_order }
  if track.has_forgotten(time) { fail Refusal.too_old }

  if was is some(wrong) {
    @ahead.remove(wrong)
    @cuts.remove(wrong)
    @corrected.put((reel, wrong), time)
  }

  @turn_ups.put(reel, time)
  @ahead.insert(time, reel)
  @place_cuts(track)
  min(was else time, time)
}

// Finds where the sheet was cut, for each turn-up that the track has reached.
pub fn Reels.place_cuts(edit self, track: Track) {
  claim if (old self).is_valid() { @is_valid() }
  claim identical(@turn_ups, old @turn_ups) and identical(@corrected, old @corrected)

  // A cut never moves, and one that's called known is where the track was at its time.
  claim every time: Time {
    match (old @cuts).row(time) {
      some(placed) => @cuts.row(time) == placed
      none => if @cuts.row(time) is some(cut) and cut.is_known {
        track.position_at(time) == cut.position
      }
    }
  }

  end = track.end() else return
  while @first_ahead() is some((time, reel)) and time <= end.time {
    cut = cut_after(@latest_cut(), reel, time, track.position_at(time))
    @ahead.remove(time)
    @cuts.insert(time, cut)
  }
}

fn Reels.first_ahead(self) -> (Time, ReelNumber)? {
  claim if result is some((time, reel)) {
    @ahead.row(time) == reel and every other: Time {
      if other < time { @ahead.row(other) is none }
    }
  }

  row = try @ahead.all().next()
  (row.key(), row.value())
}

// `position` is none for a turn-up that came before the first reading.
fn cut_after(previous: Cut, reel: ReelNumber, time: Time, position: Position?) -> Cut {
  // Reels never overlap, so no paper is on two of them.
  claim previous.reel == 0 or result.position >= previous.position
  claim if result.is_known { position == result.position }

  at = position else return Cut { reel, time, position: previous.position, is_known: false }

  // The counts say that the sheet backed up into paper that had been cut off, so they're wrong.
  if previous.reel != 0 and at < previous.position {
    return Cut { reel, time, position: previous.position, is_known: false }
  }

  Cut { reel, time, position: at, is_known: true }
}

fn Reels.latest_cut(self) -> Cut {
  claim every time: Time {
    if @is_valid() and @cuts.row(time) is some(cut) {
      result.reel != 0 and cut.position <= result.position
    }
  }

  @cuts.all().reversed().next()?.value() else reel_zero
}

// The reel that's being wound at the track's end.
pub fn Reels.current(self) -> ReelNumber { @latest_cut().reel }

// The start of the reel that was being wound just before this time.
pub fn Reels.cut_before(self, time: Time) -> Cut {
  claim if @is_valid() {
    @rank(result.reel) < time and every other: Time {
      if @rank(result.reel) < other < time { @cuts.row(other) is none }
    }
  }

  @cuts.all().before(time).reversed().next()?.value() else reel_zero
}

// Whether these are the cuts at the two ends of a numbered reel.
pub spec fn Reels.describes(self, number: ReelNumber, reel: Reel) -> Bool {
  (if number == 0 {
    reel.cut == reel_zero
  } else {
    reel.cut.reel == number
      and @cuts.row(reel.cut.time) == reel.cut
      and @are_adjacent(reel.previous, number)
  })
    and (if reel.next is some(next) {
      @cuts.row(next.time) == next and (number == 0 or next.time > reel.cut.time)
    })
    and every time: Time {
      if (number == 0 or time > reel.cut.time) and @cuts.row(time) is not none {
        reel.next is some(next) and next.time <= time
      }
    }
}

pub spec fn Reels.has_begun(self, number: ReelNumber) -> Bool {
  number == 0 or (@turn_ups.row(number) is some(time) and @cuts.row(time) is not none)
}

// Reels are wound in this order, starting with reel 0.
pub spec fn Reels.rank(self, number: ReelNumber) -> Int {
  if @turn_ups.row(number) is some(time) { time } else { -1 }
}

// Whether these reels were wound one straight after the other.
spec fn Reels.are_adjacent(self, earlier: ReelNumber, later: ReelNumber) -> Bool {
  @rank(earlier) < @rank(later) and every time: Time {
    if @rank(earlier) < time < @rank(later) { @cuts.row(time) is none }
  }
}

pub fn Reels.reel(self, number: ReelNumber) -> Reel fails Refusal {
  claim succeeds == @has_begun(number)
  claim if @is_valid() and succeeds { @describes(number, result) }
  claim every position: Position {
    if @is_valid() {
      @holds(number, position)
        == (succeeds
          and (number == 0 or result.cut.position <= position)
          and if result.next is some(next) { position < next.position })
    }
  }

  claim if @is_valid() and succeeds and number != 0 {
    result.cut.reel == number and @has_turn_up(number, result.cut.time)
  }

  if number == 0 {
    return Reel { previous: 0, cut: reel_zero, next: @cuts.all().next()?.value() }
  }

  time = @turn_ups.get(number) else fail Refusal.unknown_reel
  Reel {
    previous: @cut_before(time).reel,
    cut: @cuts.get(time) else fail Refusal.not_reached,
    next: @cuts.all().after(time).next()?.value(),
  }
}
