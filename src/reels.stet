// Divides the track into reels. A turn-up is the moment that the sheet is cut over to a new one.
import server/store
import ./refusal { Refusal }
import ./track { Track }
import ./units { Position, Time }

// The mill's own number for a reel. Reel 0 is whatever was wound before the first turn-up.
pub type ReelNumber = u32

// Where a reel starts.
pub data Cut { reel: ReelNumber, time: Time, position: Position, is_known: Bool }

const reel_zero = Cut { reel: 0, time: 0, position: 0, is_known: false }

// `next` is none while the reel is being wound.
pub data Reel { previous: ReelNumber, cut: Cut, next: Cut? }

pub type Reels {
  turn_ups: store.Table<ReelNumber, Time> = store.Table(),
  // A turn-up is in `ahead` until the track reaches it, and from then on in `cuts`.
  ahead: store.Table<Time, ReelNumber> = store.Table(),
  cuts: store.Table<Time, Cut> = store.Table(),
}

pub Reels is store.Tables

pub fn Reels.new() -> Reels { Reels {} }

// A turn-up may be sent again, which changes nothing.
pub fn Reels.turn_up(edit self, track: Track, reel: ReelNumber, time: Time) fails Refusal {
  if @turn_ups.get(reel) == time { return }
  if reel == 0 or @turn_ups.has(reel) { fail Refusal.reel_taken }
  if @ahead.all().from(time).next() is not none or @cuts.all().from(time).next() is not none {
    fail Refusal.out_of_order
  }

  if track.has_forgotten(time) { fail Refusal.too_old }

  @turn_ups.insert(reel, time)
  @ahead.insert(time, reel)
  @place_cuts(track)
}

// Finds where the sheet was cut, for each turn-up that the track has reached.
pub fn Reels.place_cuts(edit self, track: Track) {
  end = track.end() else return
  for (time, reel) in @ahead.all().through(end.time).to_list() {
    @ahead.remove(time)
    @cuts.insert(time, cut_after(@latest_cut(), reel, time, track.position_at(time)))
  }
}

// `position` is none for a turn-up that came before the first reading.
fn cut_after(previous: Cut, reel: ReelNumber, time: Time, position: Position?) -> Cut {
  // Reels never overlap, so no paper is on two of them.
  claim previous.reel == 0 or result.position >= previous.position
  claim if result.is_known { position == result.position }

  at = position else return Cut { reel, time, position: previous.position, is_known: false }

  // The counts say that the sheet backed up into paper that had been cut off, so they're wrong.
  if previous.reel != 0 and at < previous.position {
    return Cut { reel, time, position: previous.position, is_known: false }
  }

  Cut { reel, time, position: at, is_known: true }
}

fn Reels.latest_cut(self) -> Cut { @cuts.all().reversed().next()?.value() else reel_zero }

// The reel that's being wound at the track's end.
pub fn Reels.current(self) -> ReelNumber { @latest_cut().reel }

pub fn Reels.reel(self, number: ReelNumber) -> Reel fails Refusal {
  if number == 0 {
    return Reel { previous: 0, cut: reel_zero, next: @cuts.all().next()?.value() }
  }

  time = @turn_ups.get(number) else fail Refusal.unknown_reel
  Reel {
    previous: @cuts.all().before(time).reversed().next()?.value().reel else 0,
    cut: @cuts.get(time) else fail Refusal.not_reached,
    next: @cuts.all().after(time).next()?.value(),
  }
}
